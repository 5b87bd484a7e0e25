// The folder where the artist can look at the outputs that the check rejected.
part of shot

pub type Rejects { folder: Path }

// Makes the folder, and fails if rejects couldn't be kept in it.
pub fn Shot.open_rejects(self, folder: Path) -> Rejects {
  @refuse_own_folder(folder)
  io.make_folders(folder)
  real_folder = system.any_path(io.real_path(folder))
  if not is_same_mount(@work, real_folder) {
    fail error.other("{folder} has to be on the same mount as the shot folder")
  }

  for access in [unix.Access.write, :execute] {
    if FileInfo.check_access(real_folder, access) is :failed(reason) {
      fail io.error(folder, reason)
    }
  }

  Rejects { folder: real_folder }
}

// A reject would pass for a frame in the shot folder, and be swept among the scratch folders.
fn Shot.refuse_own_folder(self, folder: Path) {
  if io.is_within(folder, @folder) {
    fail error.other("{folder} has to be outside the shot folder")
  }

  if io.is_within(folder, below(@work, "scratch")) {
    fail error.other("{folder} has to be outside the scratch folders")
  }
}
