// When a reject may be kept. It mustn't pass for a frame of any shot, change a finished frame or
// take the place of a shot's files. `approve_folder` and `approve_move` have all of the rules, and
// the functions after them only find things out. Whether the disk will allow a move at all is for
// `open_rejects` to ask.
part of shot

type Refusal =
  // These are about the folder for rejects, so they also keep a run from starting.
  | in_shot_folder(folder: Path)
  | in_scratch_folders(folder: Path)
  | in_other_shot(folder: Path, shot: Path)
  // These are about one reject.
  | frame_leads_there(place: Path)
  | frames_may_lead_anywhere(reason: Text)
  | holds_own_files(place: Path)
  | holds_other_shot(place: Path)
  | no_output

Refusal is Shown {
  fn text(self) -> LogLine {
    match self {
      :in_shot_folder(folder) => "{folder} has to be outside the shot folder"
      :in_scratch_folders(folder) => "{folder} has to be outside the scratch folders"
      :in_other_shot(folder, shot) =>
        "{folder} has to be outside {shot}, which is another shot's folder"
      :frame_leads_there(place) => "a frame leads to {place}"
      :frames_may_lead_anywhere(reason) => "{reason}"
      :holds_own_files(place) => "{place} holds the shot's own files"
      :holds_other_shot(place) => "{place} holds another shot's frames"
      :no_output => "the check left no file or folder at $OUTPUT"
    }
  }
}

// Fails unless rejects may go in the folder, which needn't exist yet. A reject would pass for a
// frame in any shot's folder, and be swept among the scratch folders.
fn Shot.approve_folder(self, folder: Path) {
  if io.is_within(folder, @folder) { fail Refusal.in_shot_folder(folder) }
  if io.is_within(folder, below(@work, "scratch")) { fail Refusal.in_scratch_folders(folder) }
  if shot_around(folder) is some(shot) { fail Refusal.in_other_shot(folder, shot) }
}

// Where an output is to go, what's there now, and what the output is.
data Move { place: Path, old_kind: system.FileKind?, new_kind: system.FileKind }

// Fails unless the attempt's output may go to its frame's name among the rejects.
fn Shot.approve_move(self, scratch: Scratch, rejects: Rejects) -> Move {
  // A link may have taken the folder's place since the start.
  @approve_folder(rejects.folder)

  // No frame may depend on the name.
  name = @names.name_of(scratch.ticket.frame)
  place = below(rejects.folder, name)
  match rejects.reach {
    :names(names) => if names.has(name) { fail Refusal.frame_leads_there(place) }
    :all(reason) => fail Refusal.frames_may_lead_anywhere(reason)
  }

  // A folder that has the name is swept away with all that it holds.
  old_kind = io.stat_no_follow(place)?.kind
  if old_kind == :folder {
    if io.is_within(@folder, place) or io.is_within(@work, place) {
      fail Refusal.holds_own_files(place)
    }

    if is_or_holds_shot(place) { fail Refusal.holds_other_shot(place) }
  }

  // The check may have removed the output, or put something else in its place.
  new_kind = io.stat_no_follow(scratch.output)?.kind else fail Refusal.no_output
  if new_kind is not :file | :folder { fail Refusal.no_output }
  Move { place, old_kind, new_kind }
}

// Whether the path is the frame's name among the rejects, and the system has said that a change
// there can't reach the shot folder, from inside it or from above.
spec fn Shot.is_place_for(self, scratch: Scratch, rejects: Rejects, path: Path) -> Bool {
  is_at(path, rejects.folder, @names.name_of(scratch.ticket.frame))
    and io.is_within(rejects.folder, @folder) returned false
    and (io.is_within(@folder, path) returned false
      or any io.stat_no_follow(asked) returned stat { asked == path and stat?.kind != :folder })
}

// A folder is known for a shot's by the work folder beside it.
fn is_shot_folder(resolved: Path) -> Bool {
  // A name may be too long to have a work folder.
  work = io.stat(work_folder(resolved)) catch io.Error { reason: :invalid, .. } { none }
  work?.kind == :folder
}

// Returns the shot's folder that `folder` is or would be in, if there's one. `io.is_within` can't
// tell, since it needs a folder to compare with, and nobody has named the other shots'. So this
// looks at each folder on the way up.
fn shot_around(folder: Path) -> Path? {
  spelled = folder.display()
  start = if spelled.starts_with("/") { root() } else { resolve(".") }
  var path = route_from(start, spelled).end else fail io.error(folder, :invalid)
  while not is_root(path) {
    if is_shot_folder(path) { return path }
    path = parent_of(path)
  }

  none
}

// What can't be read is passed over, or an earlier reject's modes could make it stay for good.
fn is_or_holds_shot(folder: Path) -> Bool {
  if is_shot_folder(folder) { return true }

  entries = io.walk(folder, enter: _ => true, on_failure: (_, e) => {
    if e.reason is not :denied { fail e }
  }) catch io.Error { reason: :denied, .. } {
    return false
  }

  entries.any(entry => entry.stat.kind is :folder and is_shot_folder(entry.path))
}

// What the shot's frames lead to in the folder for rejects: some of its names, or for the reason
// given, perhaps all of it.
type Reach = names(Set<Text>) | all(Text)

fn Shot.reach_into(self, real_folder: Path) -> Reach {
  @follow_frames_into(real_folder) catch e { Reach.all("a frame can't be looked into: {e}") }
}

// Follows every link in every frame. One that leads to nothing counts too, since a reject could
// then pass for that frame. It goes by the whole route, and not by whether its end is inside the
// folder, since a reject would also replace a link that the frame only passes through.
fn Shot.follow_frames_into(self, real_folder: Path) -> Reach {
  // Whatever has a number in its name may be a frame, of another range or another --name.
  frames = io.list_names(@folder).filter(name => name.bytes.any(byte => byte.is_digit()))
  var unvisited = frames.map(name => Lookup { folder: @folder, name })
  var names = Set<Text>(), seen = Set<Text>()
  while unvisited.pop() is some(first) {
    route = route_from(first.folder, first.name)
    for lookup in route.lookups {
      if lookup.folder.display() == real_folder.display() { names.add(lookup.name) }
    }

    end = route.end else continue
    if io.stat(end)?.kind != :folder or not seen.add(end.display()) { continue }
    if io.is_within(real_folder, end) { return :all("a frame leads to {end}") }
    for name in io.list_names(end) { unvisited.push(Lookup { folder: end, name }) }
  }

  :names(names)
}
