import system { FakeDisk }

with Fs, Disk, FileInfo, FileControl = FakeDisk.new()

test "a folder for rejects that can't be written is refused" {
  io.make_folders("bad")
  file_details.chmod("bad", each(0o500, 0o600))
  expect open_shot().open_rejects("bad") fails io.Error { reason: :denied, .. }
}

test "a reject replaces whatever has its name, and touches nothing else" {
  Fs.supports_swaps = each(true, false)
  shot = open_shot()
  rejects = shot.open_rejects("bad")
  finish(shot, 1)
  shot.sweep_all()
  write("bad/notes", "mine")
  match each("nothing", "file", "folder", "link") {
    "file" => write_output("bad/f.07", "old", is_folder: false)
    "folder" => write_output("bad/f.07", "old", is_folder: true)
    "link" => {
      target = each<Path>("../shot", "../shot/f.01", "notes", "nowhere")
      file_details.make_symlink(target, "bad/f.07")
    }
    else => {}
  }

  scratch = rendered(shot, "new", is_folder: each(false, true))
  shot.keep_reject(scratch, rejects)
  scratch.sweep()
  expect io.list_names("bad") == ["f.07", "notes"] and read_output("bad/f.07") == "new"
  expect io.read_text("bad/notes") == "mine" and io.list_names("shot.racer/scratch").is_empty()
  expect io.list_names("shot") == ["f.01"] and io.read_text("shot/f.01") == "pixels"
}

test "a disk fault or a power cut leaves the earlier reject or the new one, and whole" {
  shot = open_shot()
  (rejects, scratch) =
    (shot.open_rejects("bad"), rendered(shot, "new", is_folder: each(false, true)))
  write_output("bad/f.07", "old", is_folder: each(false, true))
  io.sync_tree("bad")

  // A power cut between the two steps may leave neither, so that's only tried with swaps.
  (is_power_cut, has_swaps) = each((true, true), (false, true), (false, false))
  Fs.supports_swaps = has_swaps
  changes = each(0..10)
  if is_power_cut { Disk.power_loss_after = changes } else { Fs.failing_changes = [changes] }

  var is_kept = true
  shot.keep_reject(scratch, rejects) catch _ { is_kept = false }
  scratch.sweep() catch _ {}
  if is_power_cut { Disk.restart(each(0..10)) }
  expect read_output("bad/f.07") == "new" or (not is_kept and read_output("bad/f.07") == "old")
}
