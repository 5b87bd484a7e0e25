// The shot folder, and the other places where a run keeps files. No other module changes a file.
// This file opens and locks a shot, and each place is looked after by the parts in shot/.
//
//   SHOT/                      whole frames, and nothing else               gaps, publishing
//   SHOT.racer/scratch/RUN.*/  a folder for each attempt that's under way   scratch
//   SHOT.racer/RUN/            the logs and the report of one run           logs
//   SHOT.racer/timings         what the frames of every run cost            timings
//   /tmp/frame-racer-*         a short link to each scratch folder          temp_links
//   the --rejects folder       the outputs that the check rejected          rejects
//
// SHOT.racer is called the work folder.
part shot/gaps, shot/publishing, shot/scratch, shot/logs, shot/timings, shot/temp_links
part shot/rejects, shot/reject_rules, shot/read_only, shot/routes

import codec
import error
import file_details
import io
import system
import unix
import ./frames { FrameNumber, FrameRange, NamePattern }
import ./ledger
import ./meter { Cost }
import ./pace { Timings }
import ./quote
import ./schedule { Ticket }

pub type Shot {
  folder: Path,
  work: Path,
  names: NamePattern,
  run_name: Text,
  lock: io.Lock,
  // Names this shot on this machine, however its path is spelled.
  pub readonly id: Text,
  // How the names of this shot's links in /tmp begin.
  link_prefix: Text,
}

// A run that was killed holds the lock until it's gone, which takes a moment.
const lock_wait = 5s

// Makes the folders and locks them. `run_name` has to differ from that of any earlier run, so that
// even a process that outlived one can't write to this run's outputs.
pub fn Shot.open(folder: Path, names: NamePattern, run_name: Str) -> Shot {
  claim never uses files except [files.read, io.make_folders, io.lock]
  claim before io.make_folders(made, _) {
    made == folder or any resolve(asked) returned real {
      asked == folder and (made == work_folder(real) or is_at(made, work_folder(real), run_name))
    }
  }

  claim before io.lock(locked, _, is_shared) {
    not is_shared
      and any resolve(asked) returned real { asked == folder and locked == work_folder(real) }
  }

  // Frames go to the folder that was locked, wherever a link to it may lead later.
  claim if succeeds {
    io.lock returned _ and result.names == names and any resolve(asked) returned real {
      asked == folder and result.folder == real and result.work == work_folder(real)
    }
  }

  io.make_folders(folder)

  // Every way to spell the shot folder has to lead to the same lock.
  real_folder = resolve(folder)
  work = work_folder(real_folder)

  // A rename can't cross mounts, and it's better to learn that before the first frame is rendered.
  origin = if io.exists(work) { work } else { system.any_path("{real_folder.display()}/..") }
  if is_root(real_folder) or not is_same_mount(origin, real_folder) {
    fail error.other("frames can't be moved in atomically from {work}, so use a subfolder")
  }

  io.make_folders(work)
  lock = io.lock(work, lock_wait) catch io.Error { reason: :busy, .. } {
    fail error.other("another run is rendering into {folder}")
  }

  io.make_folders(below(work, run_name))
  stat = io.open(work).stat()
  id = "{stat.device}:{stat.inode}"
  link_prefix = "frame-racer-{stat.device.to_radix(36)}-{stat.inode.to_radix(36)}-"
  Shot { folder: real_folder, work, names, run_name, lock, id, link_prefix }
}

fn work_folder(resolved: Path) -> Path { system.any_path("{resolved.display()}.racer") }

// Whether `path` is reached from `folder` by `relative`, which only goes down. The invalid path
// "\0" is allowed too, since no file call accepts it.
spec fn is_at(path: Path, folder: Path, relative: Str) -> Bool {
  system.is_joined_inside(path.bytes, folder.bytes, relative)
}

spec fn is_inside(path: Path, folder: Path) -> Bool {
  (names, base) = (system.components_of(path.bytes), system.components_of(folder.bytes))
  path.bytes == "\0"
    or (base.is_prefix_of(names) and every i in base.size..names.size { names[i] != ".." })
}

// A proof can follow this, where it can't follow "{folder}/{relative}".
fn below(folder: Path, relative: Str) -> Path {
  claim if succeeds { is_at(result, folder, relative) }

  folder.inside(relative) else fail io.error(folder, :invalid)
}

fn is_same_mount(a: Path, b: Path) -> Bool { mount_of(io.open(a)) == mount_of(io.open(b)) }

// Returns the device and the mount. Linux doesn't give the mount before 5.8.
fn mount_of(folder: io.File) -> (Int, Int?) {
  mount = if FileInfo.id_of(folder.handle) is :ok(identity) { some(identity.mount) } else { none }
  (folder.stat().device, mount)
}

fn Shot.path_of(self, frame: FrameNumber) -> Path { below(@folder, @names.name_of(frame)) }
