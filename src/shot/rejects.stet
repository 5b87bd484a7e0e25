// The folder where the artist can look at the outputs that the check rejected. reject_rules.stet
// decides when one may go there.
part of shot

// The folder is resolved, and the frames' links are followed, once at the start.
pub type Rejects { folder: Path, reach: Reach }

// Makes the folder, and fails if rejects couldn't be kept in it.
pub fn Shot.open_rejects(self, folder: Path) -> Rejects {
  claim never uses files except [files.read, io.make_folders]
  claim before io.make_folders(made, _) {
    made == folder and io.is_within(folder, @folder) returned false
  }

  claim if succeeds {
    io.make_folders returned _
      and any resolve(asked) returned real { asked == folder and result.folder == real }
  }

  @approve_folder(folder)
  io.make_folders(folder)
  real_folder = resolve(folder)
  if not is_same_mount(@work, real_folder) {
    fail error.other("{folder} has to be on the same mount as the shot folder")
  }

  for access in [unix.Access.write, :execute] {
    if FileInfo.check_access(real_folder, access) is :failed(reason) {
      fail io.error(folder, reason)
    }
  }

  Rejects { folder: real_folder, reach: @reach_into(real_folder) }
}

// Moves an attempt's output to its frame's name among the rejects, in place of whatever is there.
// That may end up in the scratch folder, so sweep it afterward.
pub fn Shot.keep_reject(self, scratch: Scratch, rejects: Rejects) {
  claim never uses files except [files.read, io.sync_tree, io.rename, io.swap, unlock, relock]
  claim before unlock(path) {
    path == scratch.folder or path == scratch.output or @is_place_for(scratch, rejects, path)
  }

  // Things only move between the attempt's own scratch folder and its own frame's name.
  claim before io.rename(from, to, _) {
    (is_inside(to, scratch.folder) and @is_place_for(scratch, rejects, from))
      or ((from == scratch.output or is_inside(from, scratch.folder))
        and @is_place_for(scratch, rejects, to))
  }

  claim before io.swap(from, to, _) {
    from == scratch.output and @is_place_for(scratch, rejects, to)
  }

  // The output moves as a whole, so its passes can't be mixed with another's.
  claim if succeeds {
    io.rename(scratch.output) returned _ or io.swap(scratch.output) returned true
  }

  Move { place, old_kind, new_kind } = @approve_move(scratch, rejects)
  if new_kind == :folder { io.sync_tree(scratch.output) }

  while_writable([scratch.folder, scratch.output, place], () => {
    // A rename can't replace a folder that has anything in it, or put a folder in a file's place.
    if old_kind is none or (old_kind != :folder and new_kind != :folder) {
      io.rename(scratch.output, place)
    } else if not io.swap(scratch.output, place) {
      scratch.replace_in_two_steps(place)
    }
  })
}

// This is for a disk that can't swap two names, such as NFS.
fn Scratch.replace_in_two_steps(self, place: Path) {
  aside = below(@folder, "replaced-" + codec.hex(Random.bytes(6)))
  io.rename(place, aside, durable: false)
  io.rename(@output, place) catch e {
    if io.stat_no_follow(place) is none { io.rename(aside, place, durable: false) }
    fail e
  }
}
