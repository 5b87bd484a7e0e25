// Makes each attempt's scratch folder, and sweeps it away.
part of shot

// The files of one attempt at a frame.
pub type Scratch {
  pub readonly ticket: Ticket,
  pub readonly folder: Path,
  pub readonly output: Path,
  // It's outside the scratch folder, so that it can be kept.
  pub readonly log: Path,
  // Leads to the folder, unless it couldn't be made.
  link: Path?,
}

pub fn Shot.make_scratch(self, ticket: Ticket) -> Scratch {
  claim never uses files except [io.make_folders, Shot.make_link]
  claim before io.make_folders(made, _) { is_inside(made, @work) }
  claim if succeeds {
    result.ticket == ticket
      and is_inside(result.folder, @work)
      and is_inside(result.log, @work)
      and is_inside(result.output, result.folder)
      and if result.link is some(link) { @is_own_link(link) }
  }

  folder = below(@work, "scratch/{@run_name}.{ticket.label()}")
  io.make_folders(folder, durable: false)
  output = below(folder, @names.name_of(ticket.frame))
  log = below(@run_folder(), "{ticket.label()}.log")

  // Most renders can do without the link, so a full /tmp needn't cost the night.
  link = some(@make_link(folder)) catch e {
    Log.line("$TMPDIR may be too long for a socket, since there's no link at {e}")
    none
  }

  Scratch { ticket, folder, output, log, link }
}

pub fn Scratch.sweep(self) {
  claim never uses files except [remove_all, remove_link]
  claim before remove_all(removed) { removed == @folder }
  claim before remove_link(removed) { removed == @link }
  claim if succeeds {
    remove_all returned _ and (@link is none or remove_link returned _)
  }

  remove_all(@folder)
  if @link is some(link) { remove_link(link) }
}

// Removes every scratch folder and its link, including those of a run that was killed.
pub fn Shot.sweep_all(self) {
  claim never uses files except [files.read, remove_all, remove_link]
  claim before remove_all(removed) { is_at(removed, @work, "scratch") }
  claim before remove_link(removed) { @is_own_link(removed) }

  remove_all(below(@work, "scratch"))
  names = io.list_names(link_folder()) catch io.Error { reason: :missing, .. } { return }
  for name in names {
    if name.starts_with(@link_prefix) { remove_link(below(link_folder(), name)) }
  }
}

fn remove_all(folder: Path) {
  claim never uses files except [files.read, io.remove_tree, file_details.chmod]
  claim before io.remove_tree(removed, _) { removed == folder }
  claim before file_details.chmod(changed, _) { is_inside(changed, folder) }
  claim if succeeds { io.remove_tree returned _ }

  io.remove_tree(folder, durable: false) catch io.Error { reason: :denied, .. } {
    // A renderer may have made read-only folders, as by unpacking an archive.
    file_details.chmod(folder, 0o700)
    _ = io.walk(folder, enter: relative => {
      if folder.inside(relative) is some(subfolder) { file_details.chmod(subfolder, 0o700) }
      true
    })

    io.remove_tree(folder, durable: false)
  }
}
