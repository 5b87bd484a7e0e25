import system { FakeDisk }

with Fs, Disk, FileInfo, FileControl = FakeDisk.new()

test "a sweep removes one attempt's files, even from a read-only folder" {
  shot = open_shot()
  (loser, other) = (rendered(shot, "half"), rendered(shot, "half", round: 2))
  io.make_folders("{loser.folder}/cache")
  write("{loser.folder}/cache/texture", "texels")
  file_details.chmod("{loser.folder}/cache", 0o500)
  loser.sweep()
  expect not io.exists(loser.folder) and io.exists(other.output)
}

test "a later run doesn't reuse an earlier run's scratch folders, and can sweep them" {
  left = rendered(open_shot(), "half")
  shot = open_shot("tuesday")
  expect shot.make_scratch(Ticket { frame: 7, round: 1 }).flaw() == :missing
  shot.sweep_all()
  expect not io.exists(left.folder)
}

test "a sweep doesn't follow a link that a renderer made to the shot folder" {
  shot = open_shot()
  expect shot.publish(rendered(shot))
  loser = rendered(shot, "half", round: 2)
  file_details.make_symlink("../../../shot", "{loser.folder}/earlier frames")
  if each(true, false) { loser.sweep() } else { shot.sweep_all() }
  expect not io.exists(loser.folder) and io.read_text("shot/f.07") == "pixels"
}
