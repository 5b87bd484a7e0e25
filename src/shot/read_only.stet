// Lets read-only folders be moved. A move takes the right to write to the folder that's left, and
// to a folder that's moved, since its `..` changes.
part of shot

// It's held open, so that its mode can be put back wherever it ends up.
type Unlocked { folder: io.Folder, mode: Permissions }
type Permissions = Int where 0 <= it <= 0o7777

// Makes any read-only folders among the paths writable for as long as `move` takes.
fn while_writable<R: Owned>(paths: [Path], move: fn() -> R fails io.Error) -> R {
  var unlocked = List<Unlocked>()
  moved = {
    for path in paths {
      if unlock(path) is some(folder) { unlocked.push(folder) }
    }

    move()
  } catch e {
    relock(unlocked)
    fail e
  }

  relock(unlocked)
  moved
}

fn unlock(path: Path) -> Unlocked? {
  claim never uses files except [files.read, io.Folder.open_to_edit, file_details.set_metadata]
  claim before io.Folder.open_to_edit(opened) { opened == path }

  metadata = try file_details.metadata(path, follow: false)
  if metadata.kind is not :folder or FileInfo.check_access(path, :write) is :done { return none }

  (folder, mode) = (io.Folder.open_to_edit(path), metadata.mode & 0o7777)
  file_details.set_metadata(folder, mode: mode | 0o200)
  Unlocked { folder, mode }
}

// This can't fail, since a frame that has been moved is kept whatever its mode.
fn relock(unlocked: [Unlocked]) {
  claim never uses files except [file_details.set_metadata, io.Folder.sync]

  for entry in unlocked {
    {
      file_details.set_metadata(entry.folder, mode: entry.mode)
      entry.folder.sync()
    } catch e {
      Log.line("couldn't make a folder read-only again: {e}")
    }
  }
}
