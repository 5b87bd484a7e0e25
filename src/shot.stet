// The shot folder, and the work folder beside it. No other module changes a file.
//
//   SHOT/                      whole frames, and nothing else
//   SHOT.racer/scratch/RUN.*/  a folder for each attempt that's under way
//   SHOT.racer/RUN/            the logs and the report of one run
//   SHOT.racer/timings         what the frames of every run cost
//   /tmp/frame-racer-*         a short link to each scratch folder
part shot/gaps, shot/publishing, shot/read_only, shot/rejects, shot/routes, shot/timings

import codec
import error
import file_details
import io
import system
import unix
import ./frames { FrameNumber, FrameRange, NamePattern }
import ./ledger
import ./meter { Cost }
import ./pace { Timings }
import ./quote
import ./schedule { Ticket }

pub type Shot {
  folder: Path,
  work: Path,
  names: NamePattern,
  run_name: Text,
  lock: io.Lock,
  // Names this shot on this machine, however its path is spelled.
  pub readonly id: Text,
  // How the names of this shot's links in /tmp begin.
  link_prefix: Text,
}

// The files of one attempt at a frame.
pub type Scratch {
  pub readonly ticket: Ticket,
  pub readonly folder: Path,
  pub readonly output: Path,
  // It's outside the scratch folder, so that it can be kept.
  pub readonly log: Path,
  // Leads to the folder, unless it couldn't be made.
  link: Path?,
}

// A run that was killed holds the lock until it's gone, which takes a moment.
const lock_wait = 5s

// How far from its end a log is searched for its last line.
const log_tail_bytes = 65_536

// Makes the folders and locks them. `run_name` has to differ from that of any earlier run, so that
// even a process that outlived one can't write to this run's outputs.
pub fn Shot.open(folder: Path, names: NamePattern, run_name: Str) -> Shot {
  claim never uses files except [files.read, io.make_folders, io.lock]
  claim before io.make_folders(made, _) {
    made == folder or any io.real_path(asked) returned real {
      asked == folder and (made == work_folder(real) or is_at(made, work_folder(real), run_name))
    }
  }

  claim before io.lock(locked, _, is_shared) {
    not is_shared
      and any io.real_path(asked) returned real { asked == folder and locked == work_folder(real) }
  }

  // Frames go to the folder that was locked, wherever a link to it may lead later.
  claim if succeeds {
    io.lock returned _ and result.names == names and any io.real_path(asked) returned real {
      asked == folder
        and result.folder == system.any_path(real)
        and result.work == work_folder(real)
    }
  }

  io.make_folders(folder)

  // Every way to spell the shot folder has to lead to the same lock.
  real_path = io.real_path(folder)
  real_folder = system.any_path(real_path)
  work = work_folder(real_path)

  // A rename can't cross mounts, and it's better to learn that before the first frame is rendered.
  origin = if io.exists(work) { work } else { system.any_path("{real_path}/..") }
  if real_path == "/" or not is_same_mount(origin, real_folder) {
    fail error.other("frames can't be moved in atomically from {work}, so use a subfolder")
  }

  io.make_folders(work)
  lock = io.lock(work, lock_wait) catch io.Error { reason: :busy, .. } {
    fail error.other("another run is rendering into {folder}")
  }

  io.make_folders(below(work, run_name))
  stat = io.open(work).stat()
  id = "{stat.device}:{stat.inode}"
  link_prefix = "frame-racer-{stat.device.to_radix(36)}-{stat.inode.to_radix(36)}-"
  Shot { folder: real_folder, work, names, run_name, lock, id, link_prefix }
}

fn work_folder(real_shot_folder: Str) -> Path { system.any_path("{real_shot_folder}.racer") }

// Whether `path` is reached from `folder` by `relative`, which only goes down. The invalid path
// "\0" is allowed too, since no file call accepts it.
spec fn is_at(path: Path, folder: Path, relative: Str) -> Bool {
  system.is_joined_inside(path.bytes, folder.bytes, relative)
}

spec fn is_inside(path: Path, folder: Path) -> Bool {
  (names, base) = (system.components_of(path.bytes), system.components_of(folder.bytes))
  path.bytes == "\0"
    or (base.is_prefix_of(names) and every i in base.size..names.size { names[i] != ".." })
}

// A proof can follow this, where it can't follow "{folder}/{relative}".
fn below(folder: Path, relative: Str) -> Path {
  claim if succeeds { is_at(result, folder, relative) }

  folder.inside(relative) else fail io.error(folder, :invalid)
}

fn is_same_mount(a: Path, b: Path) -> Bool { mount_of(io.open(a)) == mount_of(io.open(b)) }

// Returns the device and the mount. Linux doesn't give the mount before 5.8.
fn mount_of(folder: io.File) -> (Int, Int?) {
  mount = if FileInfo.id_of(folder.handle) is :ok(identity) { some(identity.mount) } else { none }
  (folder.stat().device, mount)
}

fn Shot.path_of(self, frame: FrameNumber) -> Path { below(@folder, @names.name_of(frame)) }

pub fn Shot.run_folder(self) -> Path { below(@work, @run_name) }

pub fn Shot.save_report(self, report: Str) {
  claim never uses files except [io.save]
  claim before io.save(path, _, _) { is_inside(path, @work) }

  io.save(below(@run_folder(), "report.txt"), report)
}

pub fn Shot.make_scratch(self, ticket: Ticket) -> Scratch {
  claim never uses files except [io.make_folders, Shot.make_link]
  claim before io.make_folders(made, _) { is_inside(made, @work) }
  claim if succeeds {
    result.ticket == ticket
      and is_inside(result.folder, @work)
      and is_inside(result.log, @work)
      and is_inside(result.output, result.folder)
      and if result.link is some(link) { @is_own_link(link) }
  }

  folder = below(@work, "scratch/{@run_name}.{ticket.label()}")
  io.make_folders(folder, durable: false)
  output = below(folder, @names.name_of(ticket.frame))
  log = below(@run_folder(), "{ticket.label()}.log")

  // Most renders can do without the link, so a full /tmp needn't cost the night.
  link = some(@make_link(folder)) catch e {
    Log.line("$TMPDIR may be too long for a socket, since there's no link at {e}")
    none
  }

  Scratch { ticket, folder, output, log, link }
}

// It's never the runner's own $TMPDIR, which may be long.
fn link_folder() -> Path { "/tmp" }

spec fn Shot.is_own_link(self, path: Path) -> Bool {
  any name: Text {
    name.starts_with(@link_prefix) and is_at(path, link_folder(), name)
  }
}

// Makes a link of at most 60 bytes, which leaves room for the name of a Unix socket below it. Other
// users share /tmp, so it can't be guessed.
fn Shot.make_link(self, folder: Path) -> Path {
  claim never uses files except [file_details.make_symlink]
  claim before file_details.make_symlink(_, at) { @is_own_link(at) }
  claim if succeeds { @is_own_link(result) }

  link = below(link_folder(), @link_prefix + codec.hex(Random.bytes(6)))
  file_details.make_symlink(folder.any_links(), link)
  link
}

// The attempt's $TMPDIR.
pub fn Scratch.temp_folder(self) -> Path { (@link else @folder).any_links() }

// Returns the last line of the attempt's log.
pub fn Scratch.last_words(self) -> Text {
  log = io.open(@log)
  tail = log.reader(at: max(log.size() - log_tail_bytes, 0), max_bytes: log_tail_bytes).read_all()
  quote.last_line(tail.utf8_lossy())
}

pub fn Scratch.sweep(self) {
  claim never uses files except [remove_all, remove_link]
  claim before remove_all(removed) { removed == @folder }
  claim before remove_link(removed) { removed == @link }
  claim if succeeds {
    remove_all returned _ and (@link is none or remove_link returned _)
  }

  remove_all(@folder)
  if @link is some(link) { remove_link(link) }
}

pub fn Scratch.discard_log(self) {
  claim never uses files except [io.remove]
  claim before io.remove(removed, _) { removed == @log }

  io.remove(@log, durable: false)
}

// Removes every scratch folder and its link, including those of a run that was killed.
pub fn Shot.sweep_all(self) {
  claim never uses files except [files.read, remove_all, remove_link]
  claim before remove_all(removed) { is_at(removed, @work, "scratch") }
  claim before remove_link(removed) { @is_own_link(removed) }

  remove_all(below(@work, "scratch"))
  names = io.list_names(link_folder()) catch io.Error { reason: :missing, .. } { return }
  for name in names {
    if name.starts_with(@link_prefix) { remove_link(below(link_folder(), name)) }
  }
}

// A render may have put a folder in the link's place. Unlike `remove_all`, this changes no modes,
// since what's denied in /tmp may be another user's trap.
fn remove_link(link: Path) {
  claim never uses files except [io.remove_tree]
  claim before io.remove_tree(removed, _) { removed == link }

  io.remove_tree(link, durable: false)
}

fn remove_all(folder: Path) {
  claim never uses files except [files.read, io.remove_tree, file_details.chmod]
  claim before io.remove_tree(removed, _) { removed == folder }
  claim before file_details.chmod(changed, _) { is_inside(changed, folder) }
  claim if succeeds { io.remove_tree returned _ }

  io.remove_tree(folder, durable: false) catch io.Error { reason: :denied, .. } {
    // A renderer may have made read-only folders, as by unpacking an archive.
    file_details.chmod(folder, 0o700)
    _ = io.walk(folder, enter: relative => {
      if folder.inside(relative) is some(subfolder) { file_details.chmod(subfolder, 0o700) }
      true
    })

    io.remove_tree(folder, durable: false)
  }
}
