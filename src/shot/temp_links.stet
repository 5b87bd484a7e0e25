// The short link in /tmp to each scratch folder, which is its attempt's $TMPDIR.
part of shot

// It's never the runner's own $TMPDIR, which may be long.
fn link_folder() -> Path { "/tmp" }

spec fn Shot.is_own_link(self, path: Path) -> Bool {
  any name: Text {
    name.starts_with(@link_prefix) and is_at(path, link_folder(), name)
  }
}

// Makes a link of at most 60 bytes, which leaves room for the name of a Unix socket below it. Other
// users share /tmp, so it can't be guessed.
fn Shot.make_link(self, folder: Path) -> Path {
  claim never uses files except [file_details.make_symlink]
  claim before file_details.make_symlink(_, at) { @is_own_link(at) }
  claim if succeeds { @is_own_link(result) }

  link = below(link_folder(), @link_prefix + codec.hex(Random.bytes(6)))
  file_details.make_symlink(folder.any_links(), link)
  link
}

// The attempt's $TMPDIR.
pub fn Scratch.temp_folder(self) -> Path { (@link else @folder).any_links() }

// A render may have put a folder in the link's place. Unlike `remove_all`, this changes no modes,
// since what's denied in /tmp may be another user's trap.
fn remove_link(link: Path) {
  claim never uses files except [io.remove_tree]
  claim before io.remove_tree(removed, _) { removed == link }

  io.remove_tree(link, durable: false)
}
