// The folder where the artist can look at the outputs that the check rejected.
part of shot

pub type Rejects { folder: Path, reach: Reach }

// What the shot's frames lead to in the folder for rejects: some of its names, or for the reason
// given, perhaps all of it.
type Reach = names(Set<Text>) | all(Text)

// Makes the folder, and fails if rejects couldn't be kept in it.
pub fn Shot.open_rejects(self, folder: Path) -> Rejects {
  claim never uses files except [files.read, io.make_folders]
  claim before io.make_folders(made, _) {
    made == folder and io.is_within(folder, @folder) returned false
  }

  claim if succeeds {
    io.make_folders returned _
      and any resolve(asked) returned real { asked == folder and result.folder == real }
  }

  @refuse_unsafe_folder(folder)
  io.make_folders(folder)
  real_folder = resolve(folder)
  if not is_same_mount(@work, real_folder) {
    fail error.other("{folder} has to be on the same mount as the shot folder")
  }

  for access in [unix.Access.write, :execute] {
    if FileInfo.check_access(real_folder, access) is :failed(reason) {
      fail io.error(folder, reason)
    }
  }

  reach = @reach_into(real_folder) catch e { Reach.all("a frame can't be looked into: {e}") }
  Rejects { folder: real_folder, reach }
}

// Follows every link in every frame. One that leads to nothing counts too, since a reject could
// then pass for that frame.
fn Shot.reach_into(self, real_folder: Path) -> Reach {
  // Whatever has a number in its name may be a frame, of another range or another --name.
  frames = io.list_names(@folder).filter(name => name.bytes.any(byte => byte.is_digit()))
  var unvisited = frames.map(name => Lookup { folder: @folder, name })
  var names = Set<Text>(), seen = Set<Text>()
  while unvisited.pop() is some(first) {
    route = route_from(first.folder, first.name)
    for lookup in route.lookups {
      if lookup.folder.display() == real_folder.display() { names.add(lookup.name) }
    }

    end = route.end else continue
    if io.stat(end)?.kind != :folder or not seen.add(end.display()) { continue }
    if io.is_within(real_folder, end) { return :all("a frame leads to {end}") }
    for name in io.list_names(end) { unvisited.push(Lookup { folder: end, name }) }
  }

  :names(names)
}

// A reject would pass for a frame in any shot's folder, and be swept among the scratch folders.
fn Shot.refuse_unsafe_folder(self, folder: Path) {
  if io.is_within(folder, @folder) {
    fail error.other("{folder} has to be outside the shot folder")
  }

  if io.is_within(folder, below(@work, "scratch")) {
    fail error.other("{folder} has to be outside the scratch folders")
  }

  spelled = folder.display()
  start = if spelled.starts_with("/") { root() } else { resolve(".") }
  var path = route_from(start, spelled).end else fail io.error(folder, :invalid)
  while not is_root(path) {
    if is_shot_folder(path) {
      fail error.other("{folder} has to be outside {path}, which is another shot's folder")
    }

    path = parent_of(path)
  }
}

fn is_shot_folder(resolved: Path) -> Bool {
  // A name may be too long to have a work folder.
  work = io.stat(work_folder(resolved)) catch io.Error { reason: :invalid, .. } { none }
  work?.kind == :folder
}

// What can't be read is passed over, or an earlier reject's modes could make it stay for good.
fn is_or_holds_shot(folder: Path) -> Bool {
  if is_shot_folder(folder) { return true }

  entries = io.walk(folder, enter: _ => true, on_failure: (_, e) => {
    if e.reason is not :denied { fail e }
  }) catch io.Error { reason: :denied, .. } {
    return false
  }

  entries.any(entry => entry.stat.kind is :folder and is_shot_folder(entry.path))
}

// Whether the path is the frame's name among the rejects, and the system has said that a change
// there can't reach the shot folder, from inside it or from above.
spec fn Shot.is_place_for(self, scratch: Scratch, rejects: Rejects, path: Path) -> Bool {
  is_at(path, rejects.folder, @names.name_of(scratch.ticket.frame))
    and io.is_within(rejects.folder, @folder) returned false
    and (io.is_within(@folder, path) returned false
      or any io.stat_no_follow(asked) returned stat { asked == path and stat?.kind != :folder })
}

// Moves an attempt's output to its frame's name among the rejects, in place of whatever is there.
// That may end up in the scratch folder, so sweep it afterward.
pub fn Shot.keep_reject(self, scratch: Scratch, rejects: Rejects) {
  claim never uses files except [files.read, io.sync_tree, io.rename, io.swap, unlock, relock]
  claim before unlock(path) {
    path == scratch.folder or path == scratch.output or @is_place_for(scratch, rejects, path)
  }

  // Things only move between the attempt's own scratch folder and its own frame's name.
  claim before io.rename(from, to, _) {
    (is_inside(to, scratch.folder) and @is_place_for(scratch, rejects, from))
      or ((from == scratch.output or is_inside(from, scratch.folder))
        and @is_place_for(scratch, rejects, to))
  }

  claim before io.swap(from, to, _) {
    from == scratch.output and @is_place_for(scratch, rejects, to)
  }

  // The output moves as a whole, so its passes can't be mixed with another's.
  claim if succeeds {
    io.rename(scratch.output) returned _ or io.swap(scratch.output) returned true
  }

  // A link may have taken the folder's place since the start.
  @refuse_unsafe_folder(rejects.folder)
  name = @names.name_of(scratch.ticket.frame)
  place = below(rejects.folder, name)
  match rejects.reach {
    :names(names) => if names.has(name) { fail error.other("a frame leads to {place}") }
    :all(reason) => fail error.other("{reason}")
  }

  old_kind = io.stat_no_follow(place)?.kind
  if old_kind == :folder and (io.is_within(@folder, place) or io.is_within(@work, place)) {
    fail error.other("{place} holds the shot's own files")
  }

  if old_kind == :folder and is_or_holds_shot(place) {
    fail error.other("{place} holds another shot's frames")
  }

  new_kind = io.stat_no_follow(scratch.output)?.kind
  if new_kind is not some(:file | :folder) {
    fail error.other("the check left no file or folder at $OUTPUT")
  }

  if new_kind == :folder { io.sync_tree(scratch.output) }

  while_writable([scratch.folder, scratch.output, place], () => {
    // A rename can't replace a folder that has anything in it, or put a folder in a file's place.
    if old_kind is none or (old_kind != :folder and new_kind != :folder) {
      io.rename(scratch.output, place)
    } else if not io.swap(scratch.output, place) {
      scratch.replace_in_two_steps(place)
    }
  })
}

// This is for a disk that can't swap two names, such as NFS.
fn Scratch.replace_in_two_steps(self, place: Path) {
  aside = below(@folder, "replaced-" + codec.hex(Random.bytes(6)))
  io.rename(place, aside, durable: false)
  io.rename(@output, place) catch e {
    if io.stat_no_follow(place) is none { io.rename(aside, place, durable: false) }
    fail e
  }
}
