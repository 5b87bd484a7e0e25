import file_details
import io
import system { FakeDisk }

with Fs, Disk, FileInfo, FileControl = FakeDisk.new()

fn open_shot(run_name: Str = "monday", folder: Path = "shot") -> Shot {
  Shot.open(folder, NamePattern.read("f.##") else panic("it's a pattern"), run_name)
}

// Writes without syncing, as a renderer does.
fn write(path: Path, contents: Str) { io.save(path, contents, durable: false) }

// Writes a file, or a folder with one pass that's named after its contents.
fn write_output(path: Path, contents: Str, is_folder: Bool) {
  if is_folder { io.make_folders(path, durable: false) }
  write(if is_folder { "{path}/{contents}" } else { path }, contents)
}

// Returns what `write_output` was given, and checks that a folder has just that one pass.
fn read_output(path: Path) -> Text {
  if io.stat_no_follow(path)?.kind != :folder { return io.read_text(path) }
  [pass] = io.list_names(path) else panic("passes were mixed or lost")
  expect io.read_text("{path}/{pass}") == pass
  pass
}

// Returns the scratch folder of an attempt that has written its output.
fn rendered(
  shot: Shot,
  contents: Str = "pixels",
  is_folder: Bool = false,
  frame: FrameNumber = 7,
  round: Int = 1,
) -> Scratch {
  scratch = shot.make_scratch(Ticket { frame, round })
  write_output(scratch.output, contents, is_folder)
  scratch
}

// Puts a frame in the shot folder, with a timing that goes by its number.
fn finish(shot: Shot, frame: FrameNumber, is_folder: Bool = false) {
  scratch = rendered(shot, is_folder: is_folder, frame: frame)
  shot.save_timing(scratch, Cost { wall: 1s * frame, cpu: 1ms * frame })
  expect shot.publish(scratch)
}

fn timed_frames(shot: Shot) -> List<FrameNumber> {
  shot.earlier_timings().finished.map(timed => {
    expect timed.cost == Cost { wall: 1s * timed.frame, cpu: 1ms * timed.frame }
    timed.frame
  })
}

// Returns all that a viewer would find at the paths and below them, wherever links lead.
fn contents_of(paths: [Path]) -> List<Text> {
  var contents = List<Text>(), seen = Set<Int>(), unvisited = copy paths
  while unvisited.pop() is some(path) {
    stat = (io.stat(path) catch _ { none }) else continue
    if stat.kind is :file { contents.push("{path}: {io.read_text(path)}") }
    if stat.kind is :folder and seen.add(stat.inode) {
      unvisited.extend(io.walk(path, enter: _ => false).map(entry => entry.path.any_links()))
    }
  }

  contents
}

test "a sweep removes one attempt's files, even from a read-only folder" {
  shot = open_shot()
  (loser, other) = (rendered(shot, "half"), rendered(shot, "half", round: 2))
  io.make_folders("{loser.folder}/cache")
  write("{loser.folder}/cache/texture", "texels")
  file_details.chmod("{loser.folder}/cache", 0o500)
  loser.sweep()
  expect not io.exists(loser.folder) and io.exists(other.output)
}

test "a later run doesn't reuse an earlier run's scratch folders, and can sweep them" {
  left = rendered(open_shot(), "half")
  shot = open_shot("tuesday")
  expect shot.make_scratch(Ticket { frame: 7, round: 1 }).flaw() == :missing
  shot.sweep_all()
  expect not io.exists(left.folder)
}

test "a second run is refused, however it spells the shot folder" {
  _first = open_shot()
  expect open_shot("tuesday", each<Path>("shot", "shot/", "./shot/.")) fails error.Error { .. }
}

test "the last words of a log are its last line, even that of a progress bar" {
  scratch = open_shot().make_scratch(Ticket { frame: 7, round: 1 })
  write(scratch.log, "")
  expect scratch.last_words() == ""
  write(scratch.log, "{"loading\n".repeat(100)}10%\r20%\r\n\n")
  expect scratch.last_words() == "20%"
}

test "the work folder is beside the shot folder, however that's spelled" {
  _ = open_shot(folder: each<Path>("shot", "shot/", "./shot/."))
  expect io.exists("shot.racer") and io.list_names("shot").is_empty()
}

test "a sweep doesn't follow a link that a renderer made to the shot folder" {
  shot = open_shot()
  expect shot.publish(rendered(shot))
  loser = rendered(shot, "half", round: 2)
  file_details.make_symlink("../../../shot", "{loser.folder}/earlier frames")
  if each(true, false) { loser.sweep() } else { shot.sweep_all() }
  expect not io.exists(loser.folder) and io.read_text("shot/f.07") == "pixels"
}

test "an attempt's temporary folder is a short link to its scratch folder, until it's swept" {
  shot = open_shot(folder: "a/very/deep/folder/for/the/second/version/of/the/tenth/shot")
  (first, second) = (rendered(shot, "first"), rendered(shot, "second", round: 2))
  expect first.temp_folder().display().size <= 60
  expect io.read_text("{first.temp_folder()}/f.07") == "first"
  first.sweep()
  expect io.list_names("/tmp").size == 1 and io.read_text("{second.temp_folder()}/f.07") == "second"
  shot.sweep_all()
  expect io.list_names("/tmp").is_empty()
}

test "without /tmp, the temporary folder is the scratch folder itself" {
  io.remove_tree("/tmp")
  scratch = rendered(open_shot())
  expect scratch.temp_folder().display() == scratch.folder.display()
  scratch.sweep()
}

fn last_words_of(log: Str) -> Text {
  scratch = open_shot().make_scratch(Ticket { frame: 7, round: 1 })
  write(scratch.log, log)
  scratch.last_words()
}

test "a colored error is quoted without its colors" {
  expect last_words_of("\u{1b}[31mERROR: no license\u{1b}[0m\n\u{1b}[0m\n") == "ERROR: no license"
}

// These are what renderers, compilers and tput write to set colors.
table Color | code: Str {
  red       | "\u{1b}[1;31m"
  reset     | "\u{1b}[m"
  exact     | "\u{1b}[38;2;255;128;0m"
  by_colons | "\u{1b}[38:5:208m"
  erasing   | "\u{1b}[01m\u{1b}[K"
  tput      | "\u{1b}(B\u{1b}[m"
}

table Piece   | text: Str {
  word        | "mañana"
  like_a_code | "[31m"
  space       | " "
  line_break  | "\n"
  rewind      | "\r"
}

test "colors never change what's quoted" (pieces: List<(Piece, Color, u8)>) {
  var plain = "", colored = ""
  for (piece, color, times) in pieces.first_items(12) {
    plain += piece.text
    colored += piece.text + color.code.repeat(Int(times))
  }

  expect last_words_of(colored) == last_words_of(plain)
}

test "a code that was cut short is dropped, and a long line is quoted by its end" {
  expect last_words_of("oops\n\u{1b}{each("", "[", "[3", "(")}") == "oops"
  expect last_words_of("{"a".repeat(100_000)}\u{1b}[31m!\u{1b}[0m\n") == "{"a".repeat(199)}!"
}
