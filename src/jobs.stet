// Runs one of the artist's commands as a tree of processes, which all end together. That includes
// helpers that left the process group, and holds even if the runner is killed.
//
// A keeper process sees to that. If the keeper is killed too, the job's processes become strays,
// which are found by a mark that they inherit in their environment.
import error
import exec
import io
import system
import tasks
import unix
import ./proc
import ./shot { Scratch, Shot }

// How long helpers have to finish once their command has exited.
const helper_grace = 2s

// How long a job has between SIGTERM and SIGKILL, as to hand back a license.
const stop_grace = 3s

// The variable that holds a job's mark, such as 2049:1311/frame7-round1/. It begins with the
// shot's.
const mark_variable = "FRAME_RACER_MARK"

// How long strays have to be gone once they've been killed, and how often that's looked into.
const stray_limit = 5s
const stray_interval = 20ms

// How much nicer than the runner a duplicate is.
const duplicate_niceness = 10
const max_niceness = 19

// What every job of a run is started with.
pub type Launcher { launch_folder: Text, mark: Text, low_priority: i8 }

pub fn Launcher.new(shot: Shot) -> Launcher {
  low_priority = match Process.priority() {
    :ok(own) if -20 <= own <= max_niceness => i8(min(own + duplicate_niceness, max_niceness))
    :ok(_) => panic("niceness runs from -20 to 19")
    :failed(reason) => fail reason
  }

  Launcher { launch_folder: io.real_path("."), mark: "{shot.id}/", low_priority }
}

pub type Job { child: exec.Child, mark: Text, kill_at: MonotonicTime? = none }

// `killed_helpers` says that the command exited while processes of its own were still running.
pub data Ending { status: exec.StopResult, killed_helpers: Bool = false, cpu: Duration? = none }

spec fn sets(start: exec.Start, name: [u8], value: [u8]) -> Bool {
  any variable in start.settings { variable.name == name and variable.value == value }
}

pub fn Launcher.start(self, shell_line: Str, scratch: Scratch) -> Job {
  claim never uses files except [exec.start]
  claim before exec.start(_, start) {
    start.output is :file(log, _) and log == scratch.log and start.error is :same_as_output
  }

  // It runs the line that it's given, as a tree, for the attempt's own frame and output.
  claim exec.start.calls.size <= 1
  claim succeeds == (exec.start returned :started(_))
  claim before exec.start(command, start) {
    command == exec.any_shell("/bin/sh", shell_line)
      and start.group is :tree(_)
      and sets(start, "FRAME", "{scratch.ticket.frame}")
      and sets(start, "OUTPUT", scratch.output.display())
      and start.priority == if scratch.ticket.is_duplicate() { some(@low_priority) } else { none }
  }

  mark = "{@mark}{scratch.ticket.label()}/"
  options = exec.Start {
    output: :file(scratch.log, :append),
    error: :same_as_output,
    folder: scratch.folder.any_links(),
    group: :tree(helper_grace),
    priority: if scratch.ticket.is_duplicate() { @low_priority } else { none },
    settings: [
      exec.any_env("FRAME", "{scratch.ticket.frame}"),
      exec.any_env("ROUND", "{scratch.ticket.round}"),
      exec.any_env("DUPLICATE", if scratch.ticket.is_duplicate() { "1" } else { "0" }),
      exec.any_env("OUTPUT", scratch.output.display()),
      exec.any_env("TMPDIR", scratch.temp_folder().display()),
      exec.any_env("LAUNCH_DIR", @launch_folder),
      exec.any_env(mark_variable, mark),
    ],
  }

  match exec.start(exec.any_shell("/bin/sh", shell_line), options) {
    :started(child) => Job { child, mark }
    :not_runnable => fail error.other("/bin/sh isn't a program")
    :failed(reason) => fail error.other("/bin/sh: {reason}")
  }
}

// Kills what's left of any run's jobs for this shot. This run mustn't have any under way.
pub fn Launcher.kill_strays(self) { kill_marked(@mark) }

// Kills the processes whose mark begins with `prefix`, and fails if some won't go.
fn kill_marked(prefix: Str) {
  claim before ProcessControl.signal_exact(pid, start_time, _) {
    any proc.with_variable(sought) returned found {
      sought == "{mark_variable}={prefix}"
        and found.any(stray => stray.pid == pid and stray.start_time == start_time)
    }
  }

  deadline = Clock.monotonic() + stray_limit

  // A stray may start another just before it's killed, so this goes on until none is found.
  loop {
    strays =
      proc.with_variable("{mark_variable}={prefix}").filter(found => found.pid != Process.pid())
    if strays.is_empty() { return }

    // This fails if it has just ended.
    for stray in strays {
      _ = ProcessControl.signal_exact(stray.pid, stray.start_time, :kill)
    }

    if Clock.monotonic() >= deadline or tasks.sleep(stray_interval) is not :woke {
      fail error.other("processes {strays.map(stray => stray.pid)}, which outlived their attempts")
    }
  }
}

// Asks the job to stop. `poll` kills it if it's still there after the grace period.
pub fn Job.stop(edit self, now: MonotonicTime) {
  if @kill_at is not none { return }
  _ = Exec.signal(@child, :term, true)  // This fails if it has just ended.
  @kill_at = now + stop_grace
}

// Returns how the job ended, once all of its processes are gone.
pub fn Job.poll(self, now: MonotonicTime) -> Ending? {
  // The status is the one that the system gave.
  claim if result is some(ending) {
    last exec.wait_for_end returned status and status == ending.status
      or last exec.stop returned stopped and stopped == ending.status
  }

  ending = try @reap(now)

  // A job whose keeper was killed looks like one that was killed itself. Only a keeper that has
  // outlived all of its processes gives an exit code.
  if ending.status is not :exited(_) {
    kill_marked(@mark) catch e { Log.line("couldn't clear away {e}") }
  }

  ending
}

fn Job.reap(self, now: MonotonicTime) -> Ending? {
  if Exec.has_ended(@child) {
    killed_helpers = Exec.killed_leftovers(@child)
    cpu = if Exec.resource_usage(@child) is :ok(user, kernel, _) {
      some(1us * user + 1us * kernel)
    } else {
      none
    }

    return Ending { status: exec.wait_for_end(@child), killed_helpers, cpu }
  }

  if now < try @kill_at { return none }
  Ending { status: exec.stop(@child, :kill, 0s) }
}

pub fn Job.pid(self) -> Int { Exec.pid(@child) }
pub fn Job.id(self) -> exec.ChildId { @child.id() }

// Waits until one of the jobs may have ended, but no longer than `limit`. Returns false if it
// waited that long for nothing.
pub fn wait_for_any(jobs: [exec.ChildId], limit: Duration) -> Bool {
  if jobs.is_empty() { return tasks.sleep(limit) is not :woke }

  targets: List<exec.Awaited> = jobs.map(job => :child(job))
  answer = tasks.limit_waits(limit, () => Exec.wait_for_any(targets))
  if answer is :unknown { _ = tasks.sleep(min(limit, 50ms)) }
  answer is not :timed_out
}
