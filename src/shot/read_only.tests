import system { FakeDisk }

with Fs, Disk, FileInfo, FileControl = FakeDisk.new()

// Any mode that lets the owner look into a folder.
type Mode = Int where 0 <= it <= 0o1777 and (it & 0o500) == 0o500

fn mode_of(path: Path) -> Int? { file_details.metadata(path, follow: false)?.mode }

test "whatever its modes, an output is kept as a frame or a reject, and keeps them" (
  mode: Mode,
  scratch_mode: Mode,
  old_mode: Mode,
  is_folder: Bool,
  is_old_folder: Bool,
) {
  Fs.supports_swaps = each(true, false)
  shot = open_shot()
  (rejects, scratch) = (shot.open_rejects("bad"), rendered(shot, "new", is_folder))
  write_output("bad/f.07", "old", is_old_folder)
  file_details.chmod("bad/f.07", old_mode)
  file_details.chmod(scratch.output, mode)
  file_details.chmod(scratch.folder, scratch_mode)

  is_frame = each(true, false)
  if is_frame { expect shot.publish(scratch) } else { shot.keep_reject(scratch, rejects) }
  scratch.sweep()
  Disk.restart(0)
  kept: Path = if is_frame { "shot/f.07" } else { "bad/f.07" }
  expect read_output(kept) == "new" and mode_of(kept) == mode
}

test "whichever change fails, a read-only output is published whole or left as it was" {
  shot = open_shot()
  scratch = rendered(shot, "new", is_folder: true)
  file_details.chmod(scratch.output, 0o555)
  Fs.failing_changes = [each(0..10)]
  is_published = shot.publish(scratch) catch _ { false }
  if is_published { expect read_output("shot/f.07") == "new" }
  if not io.exists("shot/f.07") { expect mode_of(scratch.output) == 0o555 }
}

test "a read-only folder that loses the race leaves the winner's mode alone" {
  shot = open_shot()
  finish(shot, 7, is_folder: true)
  scratch = rendered(shot, "new", is_folder: true)
  file_details.chmod(scratch.output, 0o555)
  expect not shot.publish(scratch) and mode_of("shot/f.07") == 0o755
}
