import system { FakeDisk }

with Fs, Disk, FileInfo, FileControl = FakeDisk.new()

test "rejects can't go in the shot folder or the scratch folders, however those are spelled" {
  shot = open_shot()
  file_details.make_symlink("shot", "latest")
  folder = each<Path>(
    "shot",
    "./shot/.",
    "shot/review/bad",
    "latest/bad",
    "shot.racer/../shot/bad",
    "shot.racer/scratch",
    "shot.racer/scratch/bad",
  )
  expect shot.open_rejects(folder) fails Refusal.in_shot_folder(_) | Refusal.in_scratch_folders(_)
  expect io.list_names("shot").is_empty()
}

test "rejects may go beside the shot folder, above it, or with the logs" {
  folder = each<Path>("shot-bad", ".", "shot.racer/rejects")
  _ = open_shot().open_rejects(folder)
  expect io.exists(folder)
}

test "a reject never replaces the shot folder, the work folder or one that holds them" {
  (folder, pattern) = each<(Path, Str)>(("v7", "v#"), ("v7/shot", "v#"), ("v7", "v#.racer"))
  shot = Shot.open(folder, NamePattern.read(pattern) else panic("it's a pattern"), "monday")
  finish(shot, 1)
  expect shot.keep_reject(
    rendered(shot, "new"),
    shot.open_rejects("."),
  ) fails Refusal.holds_own_files(_)
  expect timed_frames(shot) == [1]
}

test "a reject doesn't follow a link to the shot folder that's made during the run" {
  shot = open_shot()
  rejects = shot.open_rejects("bad")
  io.remove("bad")
  file_details.make_symlink("shot", "bad")
  expect shot.keep_reject(rendered(shot, "new"), rejects) fails Refusal.in_shot_folder(_)
  expect io.list_names("shot").is_empty()
}

test "the earlier reject stays if a check removes its output, or leaves a link there" {
  shot = open_shot()
  (rejects, scratch) = (shot.open_rejects("bad"), rendered(shot, "new"))
  write_output("bad/f.07", "old", is_folder: each(false, true))
  io.remove(scratch.output)
  if each(false, true) { file_details.make_symlink("elsewhere", scratch.output) }
  expect shot.keep_reject(scratch, rejects) fails Refusal.no_output
  expect read_output("bad/f.07") == "old"
}

fn is_kept(shot: Shot, folder: Path, is_folder: Bool) -> Bool {
  scratch = rendered(shot, "new", is_folder)
  shot.keep_reject(scratch, shot.open_rejects(folder)) catch _ { return false }
  scratch.sweep()
  true
}

test "a reject is kept unless it would go in another shot's folder, or take that folder's place" {
  other = each<Path>("a", "a/b", "a/f.07", "a/f.07/b", "a/b/f.07", "a/f.08", "ab")
  finish(open_shot(folder: other), 7, is_folder: each(false, true))
  file_details.make_symlink("a", "latest")
  file_details.make_symlink("/here/latest/b/..", "absolute")
  io.make_folders("a/b")
  (folder, real) = each<(Path, Path)>(
    ("a", "a"),
    ("./a/", "a"),
    ("a/b/..", "a"),
    ("latest", "a"),
    ("absolute", "a"),
    ("/here/latest/b", "a/b"),
    ("latest/b/new/bad", "a/b/new/bad"),
  )

  (names, frames) = (io.list_names(other), contents_of([other]))
  is_harmless = not io.is_within(real, other) and not io.is_within(other, "{real}/f.07")
  expect is_kept(open_shot(), folder, is_folder: each(false, true)) == is_harmless
  expect io.list_names(other) == names and contents_of([other]) == frames
}

test "a folder whose name is too long for a shot's can have rejects" {
  expect is_kept(open_shot(), system.any_path("x".repeat(255)), is_folder: false)
}

test "no reject is kept while a frame can't be looked into" {
  shot = open_shot()
  finish(shot, 1, is_folder: true)
  file_details.chmod("shot/f.01", 0o100)
  expect not is_kept(shot, "bad", is_folder: false) and io.list_names("bad").is_empty()
}

// Frame 7's reject goes to bad/f.07, and g.03 is a frame of another pass.
table Spot     | path: Str {
  frame        | "shot/f.02"
  pass         | "shot/f.02/pass"
  other_frame  | "shot/g.03"
  not_a_frame  | "shot/review"
  reject       | "bad/f.07"
  reject_pass  | "bad/f.07/pass"
  other_reject | "bad/f.08"
  outside      | "store"
  outside_pass | "store/pass"
}

type Target = spot(Spot) | rejects | pass_of(Spot)
type Thing = file | folder | hard_link(Spot) | link(Target) | absolute_link(Target)
type Layout = List<(Spot, Thing)> where it.size <= 8

fn Target.path(self) -> Text {
  match self {
    :spot(spot) => spot.path
    :rejects => "bad"
    :pass_of(spot) => "{spot.path}/pass"
  }
}

// What clashes with an earlier thing is left out.
fn lay_out(layout: Layout) {
  for (spot, thing) in layout {
    path = system.any_path(spot.path)
    {
      io.make_folders(system.any_path("./{spot.path}".cut_last('/').0))
      match thing {
        :file => io.save_new(path, spot.path)
        :folder => io.make_folders(path)
        :hard_link(other) => file_details.make_hard_link(system.any_path(other.path), path)
        :link(target) => file_details.make_symlink(
          system.any_path("../".repeat(spot.path.count("/")) + target.path()),
          path,
        )
        :absolute_link(target) =>
          file_details.make_symlink(system.any_path("/here/{target.path()}"), path)
      }
    } catch _ {}
  }
}

fn expect_frames_are_safe(layout: Layout, is_folder: Bool) {
  shot = open_shot()
  io.make_folders("bad")
  lay_out(layout)
  frames: List<Path> = ["shot/f.02", "shot/g.03"]
  before = contents_of(frames)
  was_kept = is_kept(shot, "bad", is_folder)
  expect contents_of(frames) == before
  if was_kept { return }

  // It was refused for a reason, since a reject with enough passes does change a frame.
  io.remove_tree("bad/f.07")
  for depth in 0..=layout.size + 1 {
    write_output(system.any_path("bad/f.07" + "/pass".repeat(depth)), "black", is_folder: true)
  }

  expect contents_of(frames) != before
}

test "a reject is kept unless it could change a frame" (layout: Layout, is_folder: Bool) {
  expect_frames_are_safe(layout, is_folder)
}

test "a reject can't change a frame that leads to the rejects by way of another link" {
  (hop, end) = (each(Spot.outside, :outside_pass, :other_reject), each(Spot.reject, :reject_pass))
  expect_frames_are_safe(
    [
      (end, each(Thing.file, :link(:spot(:other_frame)))),
      (hop, :absolute_link(each(Target.spot(end), :rejects, :spot(hop)))),
      (each(Spot.frame, :pass, :not_a_frame), :link(each(Target.spot(hop), :spot(:outside)))),
    ],
    is_folder: each(false, true),
  )
}
