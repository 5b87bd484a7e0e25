import system { FakeDisk }

with Fs, Disk, FileInfo, FileControl = FakeDisk.new()

test "the first output to be published stays, and the second is refused" {
  shot = open_shot()
  (first, second) = (rendered(shot, "first"), rendered(shot, "second", round: 2))
  expect shot.gaps(FrameRange { first: 6, last: 7 }).all() == [6, 7]
  expect shot.publish(first) and not shot.publish(second)
  expect shot.gaps(FrameRange { first: 6, last: 7 }).all() == [6]
  expect io.read_text("shot/f.07") == "first"
}

test "a frame of several files is whole or absent, whenever the power fails" {
  shot = open_shot()
  scratch = shot.make_scratch(Ticket { frame: 7, round: 1 })
  io.make_folders(scratch.output, durable: false)
  for pass in ["beauty", "depth"] { write("{scratch.output}/{pass}", pass) }

  Disk.power_loss_after = each(0..10)
  is_published = shot.publish(scratch) catch _ { false }
  Disk.restart(each(0..10))

  if is_published or io.exists("shot/f.07") {
    for pass in ["beauty", "depth"] { expect io.read_text("shot/f.07/{pass}") == pass }
  }
}

test "an output has to be a file, or a folder of files, with something in it" {
  scratch = open_shot().make_scratch(Ticket { frame: 7, round: 1 })
  expect scratch.flaw() == :missing
  write(scratch.output, "")
  expect scratch.flaw() == :empty
  write(scratch.output, "pixels")
  expect scratch.flaw() is none

  io.remove(scratch.output)
  io.make_folders("{scratch.output}/passes")
  expect scratch.flaw() == :empty
  write("{scratch.output}/passes/depth", "pixels")
  expect scratch.flaw() is none
  file_details.make_symlink("passes/depth", "{scratch.output}/z")
  expect scratch.flaw() == :not_files
}

// How a render came by a file of its output. `moved` had a second name, which is gone.
type Origin = written | copied | moved | hard_link | linked_to | symbolic_link
type Passes = List<(Origin, Bool)> where 1 <= it.size <= 4

fn make_pass(path: Path, origin: Origin, cache: Path) {
  write(cache, "pixels")
  if origin is :written | :linked_to { write(path, "pixels") }
  if origin is :hard_link | :moved { file_details.make_hard_link(cache, path) }
  if origin is :linked_to | :moved { io.remove(cache) }
  match origin {
    :copied => io.copy_file(cache, path)
    :linked_to => file_details.make_hard_link(path, cache)
    :symbolic_link => file_details.make_symlink(cache.any_links(), path)
    else => {}
  }
}

test "an output has a flaw exactly if writing elsewhere can change it" (
  passes: Passes,
  is_folder: Bool,
) {
  scratch = open_shot().make_scratch(Ticket { frame: 7, round: 1 })
  io.make_folders("cache")
  if is_folder {
    io.make_folders("{scratch.output}/deep/deeper")
    for index, (origin, is_deep) in passes {
      folder: Path = if is_deep { "{scratch.output}/deep/deeper" } else { scratch.output }
      make_pass("{folder}/{index}", origin, "/here/cache/{index}")
    }
  } else {
    make_pass(scratch.output, passes[0].0, "/here/cache/0")
  }

  (flaw, before) = (scratch.flaw(), contents_of([scratch.output.any_links()]))
  for entry in io.walk("cache", enter: _ => true) { io.open_to_write(entry.path).add("later") }
  expect (flaw is none) == (contents_of([scratch.output.any_links()]) == before)
}
