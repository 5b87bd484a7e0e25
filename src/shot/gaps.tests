import system { FakeDisk }

with Fs, Disk, FileInfo, FileControl = FakeDisk.new()

test "a frame that counts as present survives a power failure, even if its move was cut short" {
  shot = open_shot()
  scratch = rendered(shot)
  io.sync(scratch.output)
  io.rename(scratch.output, "shot/f.07", durable: false)
  expect shot.gaps(FrameRange { first: 7, last: 7 }).all().is_empty()
  Disk.restart(each(0..10))
  expect io.read_text("shot/f.07") == "pixels"
}

test "what can't be looked into doesn't pass for a frame" {
  shot = open_shot()
  for frame in [1, 2] { finish(shot, frame, is_folder: true) }
  Fs.denied = ["shot/f.01"]
  expect shot.gaps(FrameRange { first: 1, last: 3 }) == Gaps { absent: [3], placeholders: [1] }
}
