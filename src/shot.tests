import file_details
import io
import system { FakeDisk }

with Fs, Disk, FileInfo, FileControl = FakeDisk.new()

fn open_shot(run_name: Str = "monday", folder: Path = "shot") -> Shot {
  Shot.open(folder, NamePattern.read("f.##") else panic("it's a pattern"), run_name)
}

// Writes without syncing, as a renderer does.
fn write(path: Path, contents: Str) { io.save(path, contents, durable: false) }

// Writes a file, or a folder with one pass that's named after its contents.
fn write_output(path: Path, contents: Str, is_folder: Bool) {
  if is_folder { io.make_folders(path, durable: false) }
  write(if is_folder { "{path}/{contents}" } else { path }, contents)
}

// Returns what `write_output` was given, and checks that a folder has just that one pass.
fn read_output(path: Path) -> Text {
  if io.stat_no_follow(path)?.kind != :folder { return io.read_text(path) }
  [pass] = io.list_names(path) else panic("passes were mixed or lost")
  expect io.read_text("{path}/{pass}") == pass
  pass
}

// Returns the scratch folder of an attempt that has written its output.
fn rendered(
  shot: Shot,
  contents: Str = "pixels",
  is_folder: Bool = false,
  frame: FrameNumber = 7,
  round: Int = 1,
) -> Scratch {
  scratch = shot.make_scratch(Ticket { frame, round })
  write_output(scratch.output, contents, is_folder)
  scratch
}

// Puts a frame in the shot folder, with a timing that goes by its number.
fn finish(shot: Shot, frame: FrameNumber, is_folder: Bool = false) {
  scratch = rendered(shot, is_folder: is_folder, frame: frame)
  shot.save_timing(scratch, Cost { wall: 1s * frame, cpu: 1ms * frame })
  expect shot.publish(scratch)
}

fn timed_frames(shot: Shot) -> List<FrameNumber> {
  shot.earlier_timings().finished.map(timed => {
    expect timed.cost == Cost { wall: 1s * timed.frame, cpu: 1ms * timed.frame }
    timed.frame
  })
}

// Returns all that a viewer would find at the paths and below them, wherever links lead.
fn contents_of(paths: [Path]) -> List<Text> {
  var contents = List<Text>(), seen = Set<Int>(), unvisited = copy paths
  while unvisited.pop() is some(path) {
    stat = (io.stat(path) catch _ { none }) else continue
    if stat.kind is :file { contents.push("{path}: {io.read_text(path)}") }
    if stat.kind is :folder and seen.add(stat.inode) {
      unvisited.extend(io.walk(path, enter: _ => false).map(entry => entry.path.any_links()))
    }
  }

  contents
}

test "the first output to be published stays, and the second is refused" {
  shot = open_shot()
  (first, second) = (rendered(shot, "first"), rendered(shot, "second", round: 2))
  expect shot.gaps(FrameRange { first: 6, last: 7 }).all() == [6, 7]
  expect shot.publish(first) and not shot.publish(second)
  expect shot.gaps(FrameRange { first: 6, last: 7 }).all() == [6]
  expect io.read_text("shot/f.07") == "first"
}

test "an output has to be a file, or a folder of files, with something in it" {
  scratch = open_shot().make_scratch(Ticket { frame: 7, round: 1 })
  expect scratch.flaw() == :missing
  write(scratch.output, "")
  expect scratch.flaw() == :empty
  write(scratch.output, "pixels")
  expect scratch.flaw() is none

  io.remove(scratch.output)
  io.make_folders("{scratch.output}/passes")
  expect scratch.flaw() == :empty
  write("{scratch.output}/passes/depth", "pixels")
  expect scratch.flaw() is none
  file_details.make_symlink("passes/depth", "{scratch.output}/z")
  expect scratch.flaw() == :not_files
}

test "a frame of several files is whole or absent, whenever the power fails" {
  shot = open_shot()
  scratch = shot.make_scratch(Ticket { frame: 7, round: 1 })
  io.make_folders(scratch.output, durable: false)
  for pass in ["beauty", "depth"] { write("{scratch.output}/{pass}", pass) }

  Disk.power_loss_after = each(0..10)
  is_published = shot.publish(scratch) catch _ { false }
  Disk.restart(each(0..10))

  if is_published or io.exists("shot/f.07") {
    for pass in ["beauty", "depth"] { expect io.read_text("shot/f.07/{pass}") == pass }
  }
}

test "a sweep removes one attempt's files, even from a read-only folder" {
  shot = open_shot()
  (loser, other) = (rendered(shot, "half"), rendered(shot, "half", round: 2))
  io.make_folders("{loser.folder}/cache")
  write("{loser.folder}/cache/texture", "texels")
  file_details.chmod("{loser.folder}/cache", 0o500)
  loser.sweep()
  expect not io.exists(loser.folder) and io.exists(other.output)
}

test "a later run doesn't reuse an earlier run's scratch folders, and can sweep them" {
  left = rendered(open_shot(), "half")
  shot = open_shot("tuesday")
  expect shot.make_scratch(Ticket { frame: 7, round: 1 }).flaw() == :missing
  shot.sweep_all()
  expect not io.exists(left.folder)
}

test "a second run is refused, however it spells the shot folder" {
  _first = open_shot()
  expect open_shot("tuesday", each<Path>("shot", "shot/", "./shot/.")) fails error.Error { .. }
}

test "the last words of a log are its last line, even that of a progress bar" {
  scratch = open_shot().make_scratch(Ticket { frame: 7, round: 1 })
  write(scratch.log, "")
  expect scratch.last_words() == ""
  write(scratch.log, "{"loading\n".repeat(100)}10%\r20%\r\n\n")
  expect scratch.last_words() == "20%"
}

test "the work folder is beside the shot folder, however that's spelled" {
  _ = open_shot(folder: each<Path>("shot", "shot/", "./shot/."))
  expect io.exists("shot.racer") and io.list_names("shot").is_empty()
}

test "a frame that counts as present survives a power failure, even if its move was cut short" {
  shot = open_shot()
  scratch = rendered(shot)
  io.sync(scratch.output)
  io.rename(scratch.output, "shot/f.07", durable: false)
  expect shot.gaps(FrameRange { first: 7, last: 7 }).all().is_empty()
  Disk.restart(each(0..10))
  expect io.read_text("shot/f.07") == "pixels"
}

test "a sweep doesn't follow a link that a renderer made to the shot folder" {
  shot = open_shot()
  expect shot.publish(rendered(shot))
  loser = rendered(shot, "half", round: 2)
  file_details.make_symlink("../../../shot", "{loser.folder}/earlier frames")
  if each(true, false) { loser.sweep() } else { shot.sweep_all() }
  expect not io.exists(loser.folder) and io.read_text("shot/f.07") == "pixels"
}

test "a timing counts while its file or folder is there" {
  (shot, is_folder) = (open_shot(), each(false, true))
  for frame in [3, 1, 2] { finish(shot, frame, is_folder) }
  expect timed_frames(shot) == [1, 2, 3]
  io.remove_tree("shot/f.01")
  write(if is_folder { "shot/f.02/pixels" } else { "shot/f.02" }, each("", "other pixels"))
  expect timed_frames(shot) == [3]
}

test "damage among the timings spoils none that come after it" (damage: List<u8>) {
  shot = open_shot()
  finish(shot, 1)
  file_details.append("shot.racer/timings", concat(["\n", damage]), 0o666)
  finish(shot, 2)
  expect timed_frames(shot) == [1, 2]
}

test "what can't be looked into doesn't pass for a frame" {
  shot = open_shot()
  for frame in [1, 2] { finish(shot, frame, is_folder: true) }
  Fs.denied = ["shot/f.01"]
  expect shot.gaps(FrameRange { first: 1, last: 3 }) == Gaps { absent: [3], placeholders: [1] }
}

test "an attempt's temporary folder is a short link to its scratch folder, until it's swept" {
  shot = open_shot(folder: "a/very/deep/folder/for/the/second/version/of/the/tenth/shot")
  (first, second) = (rendered(shot, "first"), rendered(shot, "second", round: 2))
  expect first.temp_folder().display().size <= 60
  expect io.read_text("{first.temp_folder()}/f.07") == "first"
  first.sweep()
  expect io.list_names("/tmp").size == 1 and io.read_text("{second.temp_folder()}/f.07") == "second"
  shot.sweep_all()
  expect io.list_names("/tmp").is_empty()
}

test "without /tmp, the temporary folder is the scratch folder itself" {
  io.remove_tree("/tmp")
  scratch = rendered(open_shot())
  expect scratch.temp_folder().display() == scratch.folder.display()
  scratch.sweep()
}

fn last_words_of(log: Str) -> Text {
  scratch = open_shot().make_scratch(Ticket { frame: 7, round: 1 })
  write(scratch.log, log)
  scratch.last_words()
}

test "a colored error is quoted without its colors" {
  expect last_words_of("\u{1b}[31mERROR: no license\u{1b}[0m\n\u{1b}[0m\n") == "ERROR: no license"
}

// These are what renderers, compilers and tput write to set colors.
table Color | code: Str {
  red       | "\u{1b}[1;31m"
  reset     | "\u{1b}[m"
  exact     | "\u{1b}[38;2;255;128;0m"
  by_colons | "\u{1b}[38:5:208m"
  erasing   | "\u{1b}[01m\u{1b}[K"
  tput      | "\u{1b}(B\u{1b}[m"
}

table Piece   | text: Str {
  word        | "mañana"
  like_a_code | "[31m"
  space       | " "
  line_break  | "\n"
  rewind      | "\r"
}

test "colors never change what's quoted" (pieces: List<(Piece, Color, u8)>) {
  var plain = "", colored = ""
  for (piece, color, times) in pieces.first_items(12) {
    plain += piece.text
    colored += piece.text + color.code.repeat(Int(times))
  }

  expect last_words_of(colored) == last_words_of(plain)
}

test "a code that was cut short is dropped, and a long line is quoted by its end" {
  expect last_words_of("oops\n\u{1b}{each("", "[", "[3", "(")}") == "oops"
  expect last_words_of("{"a".repeat(100_000)}\u{1b}[31m!\u{1b}[0m\n") == "{"a".repeat(199)}!"
}

test "rejects can't go in the shot folder or the scratch folders, however those are spelled" {
  shot = open_shot()
  file_details.make_symlink("shot", "latest")
  folder = each<Path>(
    "shot",
    "./shot/.",
    "shot/review/bad",
    "latest/bad",
    "shot.racer/../shot/bad",
    "shot.racer/scratch",
    "shot.racer/scratch/bad",
  )
  expect shot.open_rejects(folder) fails error.Error { .. }
  expect io.list_names("shot").is_empty()
}

test "rejects may go beside the shot folder, above it, or with the logs" {
  folder = each<Path>("shot-bad", ".", "shot.racer/rejects")
  _ = open_shot().open_rejects(folder)
  expect io.exists(folder)
}

test "a folder for rejects that can't be written is refused" {
  io.make_folders("bad")
  file_details.chmod("bad", each(0o500, 0o600))
  expect open_shot().open_rejects("bad") fails io.Error { reason: :denied, .. }
}

test "a reject replaces whatever has its name, and touches nothing else" {
  Fs.supports_swaps = each(true, false)
  shot = open_shot()
  rejects = shot.open_rejects("bad")
  finish(shot, 1)
  shot.sweep_all()
  write("bad/notes", "mine")
  match each("nothing", "file", "folder", "link") {
    "file" => write_output("bad/f.07", "old", is_folder: false)
    "folder" => write_output("bad/f.07", "old", is_folder: true)
    "link" => {
      target = each<Path>("../shot", "../shot/f.01", "notes", "nowhere")
      file_details.make_symlink(target, "bad/f.07")
    }
    else => {}
  }

  scratch = rendered(shot, "new", is_folder: each(false, true))
  shot.keep_reject(scratch, rejects)
  scratch.sweep()
  expect io.list_names("bad") == ["f.07", "notes"] and read_output("bad/f.07") == "new"
  expect io.read_text("bad/notes") == "mine" and io.list_names("shot.racer/scratch").is_empty()
  expect io.list_names("shot") == ["f.01"] and io.read_text("shot/f.01") == "pixels"
}

test "a reject never replaces the shot folder, the work folder or one that holds them" {
  (folder, pattern) = each<(Path, Str)>(("v7", "v#"), ("v7/shot", "v#"), ("v7", "v#.racer"))
  shot = Shot.open(folder, NamePattern.read(pattern) else panic("it's a pattern"), "monday")
  finish(shot, 1)
  expect shot.keep_reject(rendered(shot, "new"), shot.open_rejects(".")) fails error.Error { .. }
  expect timed_frames(shot) == [1]
}

test "a reject doesn't follow a link to the shot folder that's made during the run" {
  shot = open_shot()
  rejects = shot.open_rejects("bad")
  io.remove("bad")
  file_details.make_symlink("shot", "bad")
  expect shot.keep_reject(rendered(shot, "new"), rejects) fails error.Error { .. }
  expect io.list_names("shot").is_empty()
}

test "the earlier reject stays if a check removes its output, or leaves a link there" {
  shot = open_shot()
  (rejects, scratch) = (shot.open_rejects("bad"), rendered(shot, "new"))
  write_output("bad/f.07", "old", is_folder: each(false, true))
  io.remove(scratch.output)
  if each(false, true) { file_details.make_symlink("elsewhere", scratch.output) }
  expect shot.keep_reject(scratch, rejects) fails error.Error { .. }
  expect read_output("bad/f.07") == "old"
}

test "a disk fault or a power cut leaves the earlier reject or the new one, and whole" {
  shot = open_shot()
  (rejects, scratch) =
    (shot.open_rejects("bad"), rendered(shot, "new", is_folder: each(false, true)))
  write_output("bad/f.07", "old", is_folder: each(false, true))
  io.sync_tree("bad")

  // A power cut between the two steps may leave neither, so that's only tried with swaps.
  (is_power_cut, has_swaps) = each((true, true), (false, true), (false, false))
  Fs.supports_swaps = has_swaps
  changes = each(0..10)
  if is_power_cut { Disk.power_loss_after = changes } else { Fs.failing_changes = [changes] }

  var is_kept = true
  shot.keep_reject(scratch, rejects) catch _ { is_kept = false }
  scratch.sweep() catch _ {}
  if is_power_cut { Disk.restart(each(0..10)) }
  expect read_output("bad/f.07") == "new" or (not is_kept and read_output("bad/f.07") == "old")
}

fn is_kept(shot: Shot, folder: Path, is_folder: Bool) -> Bool {
  scratch = rendered(shot, "new", is_folder)
  shot.keep_reject(scratch, shot.open_rejects(folder)) catch _ { return false }
  scratch.sweep()
  true
}

test "a reject is kept unless it would go in another shot's folder, or take that folder's place" {
  other = each<Path>("a", "a/b", "a/f.07", "a/f.07/b", "a/b/f.07", "a/f.08", "ab")
  finish(open_shot(folder: other), 7, is_folder: each(false, true))
  file_details.make_symlink("a", "latest")
  file_details.make_symlink("/here/latest/b/..", "absolute")
  io.make_folders("a/b")
  (folder, real) = each<(Path, Path)>(
    ("a", "a"),
    ("./a/", "a"),
    ("a/b/..", "a"),
    ("latest", "a"),
    ("absolute", "a"),
    ("/here/latest/b", "a/b"),
    ("latest/b/new/bad", "a/b/new/bad"),
  )

  (names, frames) = (io.list_names(other), contents_of([other]))
  is_harmless = not io.is_within(real, other) and not io.is_within(other, "{real}/f.07")
  expect is_kept(open_shot(), folder, is_folder: each(false, true)) == is_harmless
  expect io.list_names(other) == names and contents_of([other]) == frames
}

// Frame 7's reject goes to bad/f.07, and g.03 is a frame of another pass.
table Spot     | path: Str {
  frame        | "shot/f.02"
  pass         | "shot/f.02/pass"
  other_frame  | "shot/g.03"
  not_a_frame  | "shot/review"
  reject       | "bad/f.07"
  reject_pass  | "bad/f.07/pass"
  other_reject | "bad/f.08"
  outside      | "store"
  outside_pass | "store/pass"
}

type Target = spot(Spot) | rejects | pass_of(Spot)
type Thing = file | folder | hard_link(Spot) | link(Target) | absolute_link(Target)
type Layout = List<(Spot, Thing)> where it.size <= 8

fn Target.path(self) -> Text {
  match self {
    :spot(spot) => spot.path
    :rejects => "bad"
    :pass_of(spot) => "{spot.path}/pass"
  }
}

// What clashes with an earlier thing is left out.
fn lay_out(layout: Layout) {
  for (spot, thing) in layout {
    path = system.any_path(spot.path)
    {
      io.make_folders(system.any_path("./{spot.path}".cut_last('/').0))
      match thing {
        :file => io.save_new(path, spot.path)
        :folder => io.make_folders(path)
        :hard_link(other) => file_details.make_hard_link(system.any_path(other.path), path)
        :link(target) => file_details.make_symlink(
          system.any_path("../".repeat(spot.path.count("/")) + target.path()),
          path,
        )
        :absolute_link(target) =>
          file_details.make_symlink(system.any_path("/here/{target.path()}"), path)
      }
    } catch _ {}
  }
}

fn expect_frames_are_safe(layout: Layout, is_folder: Bool) {
  shot = open_shot()
  io.make_folders("bad")
  lay_out(layout)
  frames: List<Path> = ["shot/f.02", "shot/g.03"]
  before = contents_of(frames)
  was_kept = is_kept(shot, "bad", is_folder)
  expect contents_of(frames) == before
  if was_kept { return }

  // It was refused for a reason, since a reject with enough passes does change a frame.
  io.remove_tree("bad/f.07")
  for depth in 0..=layout.size + 1 {
    write_output(system.any_path("bad/f.07" + "/pass".repeat(depth)), "black", is_folder: true)
  }

  expect contents_of(frames) != before
}

test "a reject is kept unless it could change a frame" (layout: Layout, is_folder: Bool) {
  expect_frames_are_safe(layout, is_folder)
}

test "a reject can't change a frame that leads to the rejects by way of another link" {
  (hop, end) = (each(Spot.outside, :outside_pass, :other_reject), each(Spot.reject, :reject_pass))
  expect_frames_are_safe(
    [
      (end, each(Thing.file, :link(:spot(:other_frame)))),
      (hop, :absolute_link(each(Target.spot(end), :rejects, :spot(hop)))),
      (each(Spot.frame, :pass, :not_a_frame), :link(each(Target.spot(hop), :spot(:outside)))),
    ],
    is_folder: each(false, true),
  )
}

test "a folder whose name is too long for a shot's can have rejects" {
  expect is_kept(open_shot(), system.any_path("x".repeat(255)), is_folder: false)
}

test "no reject is kept while a frame can't be looked into" {
  shot = open_shot()
  finish(shot, 1, is_folder: true)
  file_details.chmod("shot/f.01", 0o100)
  expect not is_kept(shot, "bad", is_folder: false) and io.list_names("bad").is_empty()
}

// How a render came by a file of its output. `moved` had a second name, which is gone.
type Origin = written | copied | moved | hard_link | linked_to | symbolic_link
type Passes = List<(Origin, Bool)> where 1 <= it.size <= 4

fn make_pass(path: Path, origin: Origin, cache: Path) {
  write(cache, "pixels")
  if origin is :written | :linked_to { write(path, "pixels") }
  if origin is :hard_link | :moved { file_details.make_hard_link(cache, path) }
  if origin is :linked_to | :moved { io.remove(cache) }
  match origin {
    :copied => io.copy_file(cache, path)
    :linked_to => file_details.make_hard_link(path, cache)
    :symbolic_link => file_details.make_symlink(cache.any_links(), path)
    else => {}
  }
}

test "an output has a flaw exactly if writing elsewhere can change it" (
  passes: Passes,
  is_folder: Bool,
) {
  scratch = open_shot().make_scratch(Ticket { frame: 7, round: 1 })
  io.make_folders("cache")
  if is_folder {
    io.make_folders("{scratch.output}/deep/deeper")
    for index, (origin, is_deep) in passes {
      folder: Path = if is_deep { "{scratch.output}/deep/deeper" } else { scratch.output }
      make_pass("{folder}/{index}", origin, "/here/cache/{index}")
    }
  } else {
    make_pass(scratch.output, passes[0].0, "/here/cache/0")
  }

  (flaw, before) = (scratch.flaw(), contents_of([scratch.output.any_links()]))
  for entry in io.walk("cache", enter: _ => true) { io.open_to_write(entry.path).add("later") }
  expect (flaw is none) == (contents_of([scratch.output.any_links()]) == before)
}

fn mode_of(path: Path) -> Int? { file_details.metadata(path, follow: false)?.mode }

// Any mode that lets the owner look into a folder.
type Mode = Int where 0 <= it <= 0o1777 and (it & 0o500) == 0o500

test "whatever its modes, an output is kept as a frame or a reject, and keeps them" (
  mode: Mode,
  scratch_mode: Mode,
  old_mode: Mode,
  is_folder: Bool,
  is_old_folder: Bool,
) {
  Fs.supports_swaps = each(true, false)
  shot = open_shot()
  (rejects, scratch) = (shot.open_rejects("bad"), rendered(shot, "new", is_folder))
  write_output("bad/f.07", "old", is_old_folder)
  file_details.chmod("bad/f.07", old_mode)
  file_details.chmod(scratch.output, mode)
  file_details.chmod(scratch.folder, scratch_mode)

  is_frame = each(true, false)
  if is_frame { expect shot.publish(scratch) } else { shot.keep_reject(scratch, rejects) }
  scratch.sweep()
  Disk.restart(0)
  kept: Path = if is_frame { "shot/f.07" } else { "bad/f.07" }
  expect read_output(kept) == "new" and mode_of(kept) == mode
}

test "whichever change fails, a read-only output is published whole or left as it was" {
  shot = open_shot()
  scratch = rendered(shot, "new", is_folder: true)
  file_details.chmod(scratch.output, 0o555)
  Fs.failing_changes = [each(0..10)]
  is_published = shot.publish(scratch) catch _ { false }
  if is_published { expect read_output("shot/f.07") == "new" }
  if not io.exists("shot/f.07") { expect mode_of(scratch.output) == 0o555 }
}

test "a read-only folder that loses the race leaves the winner's mode alone" {
  shot = open_shot()
  finish(shot, 7, is_folder: true)
  scratch = rendered(shot, "new", is_folder: true)
  file_details.chmod(scratch.output, 0o555)
  expect not shot.publish(scratch) and mode_of("shot/f.07") == 0o755
}
