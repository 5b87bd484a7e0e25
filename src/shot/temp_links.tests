import system { FakeDisk }

with Fs, Disk, FileInfo, FileControl = FakeDisk.new()

test "an attempt's temporary folder is a short link to its scratch folder, until it's swept" {
  shot = open_shot(folder: "a/very/deep/folder/for/the/second/version/of/the/tenth/shot")
  (first, second) = (rendered(shot, "first"), rendered(shot, "second", round: 2))
  expect first.temp_folder().display().size <= 60
  expect io.read_text("{first.temp_folder()}/f.07") == "first"
  first.sweep()
  expect io.list_names("/tmp").size == 1 and io.read_text("{second.temp_folder()}/f.07") == "second"
  shot.sweep_all()
  expect io.list_names("/tmp").is_empty()
}

test "without /tmp, the temporary folder is the scratch folder itself" {
  io.remove_tree("/tmp")
  scratch = rendered(open_shot())
  expect scratch.temp_folder().display() == scratch.folder.display()
  scratch.sweep()
}
