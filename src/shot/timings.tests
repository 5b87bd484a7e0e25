import system { FakeDisk }

with Fs, Disk, FileInfo, FileControl = FakeDisk.new()

test "a timing counts while its file or folder is there" {
  (shot, is_folder) = (open_shot(), each(false, true))
  for frame in [3, 1, 2] { finish(shot, frame, is_folder) }
  expect timed_frames(shot) == [1, 2, 3]
  io.remove_tree("shot/f.01")
  write(if is_folder { "shot/f.02/pixels" } else { "shot/f.02" }, each("", "other pixels"))
  expect timed_frames(shot) == [3]
}

test "damage among the timings spoils none that come after it" (damage: List<u8>) {
  shot = open_shot()
  finish(shot, 1)
  file_details.append("shot.racer/timings", concat(["\n", damage]), 0o666)
  finish(shot, 2)
  expect timed_frames(shot) == [1, 2]
}
