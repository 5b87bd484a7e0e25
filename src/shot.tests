// The tests of the parts in shot/ share these helpers.
import io
import system { FakeDisk }

with Fs, Disk, FileInfo, FileControl = FakeDisk.new()

fn open_shot(run_name: Str = "monday", folder: Path = "shot") -> Shot {
  Shot.open(folder, NamePattern.read("f.##") else panic("it's a pattern"), run_name)
}

// Writes without syncing, as a renderer does.
fn write(path: Path, contents: Str) { io.save(path, contents, durable: false) }

// Writes a file, or a folder with one pass that's named after its contents.
fn write_output(path: Path, contents: Str, is_folder: Bool) {
  if is_folder { io.make_folders(path, durable: false) }
  write(if is_folder { "{path}/{contents}" } else { path }, contents)
}

// Returns what `write_output` was given, and checks that a folder has just that one pass.
fn read_output(path: Path) -> Text {
  if io.stat_no_follow(path)?.kind != :folder { return io.read_text(path) }
  [pass] = io.list_names(path) else panic("passes were mixed or lost")
  expect io.read_text("{path}/{pass}") == pass
  pass
}

// Returns the scratch folder of an attempt that has written its output.
fn rendered(
  shot: Shot,
  contents: Str = "pixels",
  is_folder: Bool = false,
  frame: FrameNumber = 7,
  round: Int = 1,
) -> Scratch {
  scratch = shot.make_scratch(Ticket { frame, round })
  write_output(scratch.output, contents, is_folder)
  scratch
}

// Puts a frame in the shot folder, with a timing that goes by its number.
fn finish(shot: Shot, frame: FrameNumber, is_folder: Bool = false) {
  scratch = rendered(shot, is_folder: is_folder, frame: frame)
  shot.save_timing(scratch, Cost { wall: 1s * frame, cpu: 1ms * frame })
  expect shot.publish(scratch)
}

fn timed_frames(shot: Shot) -> List<FrameNumber> {
  shot.earlier_timings().finished.map(timed => {
    expect timed.cost == Cost { wall: 1s * timed.frame, cpu: 1ms * timed.frame }
    timed.frame
  })
}

// Returns all that a viewer would find at the paths and below them, wherever links lead.
fn contents_of(paths: [Path]) -> List<Text> {
  var contents = List<Text>(), seen = Set<Int>(), unvisited = copy paths
  while unvisited.pop() is some(path) {
    stat = (io.stat(path) catch _ { none }) else continue
    if stat.kind is :file { contents.push("{path}: {io.read_text(path)}") }
    if stat.kind is :folder and seen.add(stat.inode) {
      unvisited.extend(io.walk(path, enter: _ => false).map(entry => entry.path.any_links()))
    }
  }

  contents
}

test "a second run is refused, however it spells the shot folder" {
  _first = open_shot()
  expect open_shot("tuesday", each<Path>("shot", "shot/", "./shot/.")) fails error.Error { .. }
}

test "the work folder is beside the shot folder, however that's spelled" {
  _ = open_shot(folder: each<Path>("shot", "shot/", "./shot/."))
  expect io.exists("shot.racer") and io.list_names("shot").is_empty()
}
