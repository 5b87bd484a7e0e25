// frame-racer --shot FOLDER --frames FIRST-LAST --name PATTERN --slots N --render COMMAND
must only panic explicitly

import cli
import error
import io
import sockets
import system
import tasks
import time
import unix
import ./attempts { Attempt, Setup }
import ./frames { FrameRange, NamePattern }
import ./jobs { Job, Launcher }
import ./report { Report, placeholders_line }
import ./runner
import ./schedule { Allowance }
import ./shot { Rejects, Scratch, Shot }

// Only these functions change files, and each has claims that say where. Apart from making the shot
// folder, the rename in `publish`, the shot's links in /tmp and the folder for rejects, they keep
// to the work folder.
claim never uses files except [
  files.read,
  Shot.open,
  Shot.open_rejects,
  Shot.save_report,
  Shot.gaps,
  Shot.save_timing,
  Shot.make_scratch,
  Shot.publish,
  Shot.keep_reject,
  Shot.sweep_all,
  Scratch.sweep,
  Scratch.discard_log,
  Launcher.start,
]

// `Attempt.follow` has the claims about what may be published, and nothing goes around it.
claim never uses Shot.publish except [Attempt.follow]

// `clear_away` has those about which outputs are kept as rejects.
claim never uses Shot.keep_reject except [runner.clear_away]

// An attempt always knows that its job was told to stop, and only a stray is signaled by its pid.
claim never uses Job.stop except [Attempt.stop]
claim never uses ProcessControl except [jobs.kill_marked]

// Every process belongs to an attempt that has a slot.
claim never uses Launcher.start except [Attempt.start, Attempt.follow]
claim never uses Attempt.start except [runner.Runner.start]

// The first two have the claims about what may be raced, and `fill_slots` races nothing.
claim never uses runner.Runner.start except [
  runner.Runner.race_slow_frames,
  runner.Runner.race_as_last_resort,
  runner.Runner.fill_slots,
]

// The same goes for what may be called off.
claim never uses runner.Runner.call_off_for except [runner.Runner.call_off_stuck_duplicates]

// Renders a shot. Each command is a shell line that runs in a scratch folder, with $FRAME, $OUTPUT
// and $LAUNCH_DIR set.
data Options {
  shot: cli.File,            // where finished frames go. Those that it has are skipped
  frames: FrameRange,        // the frames to render, such as 1001-1240
  name: NamePattern,         // what a frame is called, such as beauty.####.exr
  slots: Slots,              // how many attempts may run at once, apart from those in race slots
  race_slots: Size = 0,      // how many more slots there are that only duplicates may use
  render: ShellLine,         // renders frame $FRAME to the file or folder $OUTPUT
  check: ShellLine?,         // exits with 0 if $OUTPUT is good
  rejects: cli.File?,        // where to keep each frame's latest output that failed the check
  patience: Period = 30s,    // no frame is raced sooner than this
  hang_limit: Period = 30m,  // stop an attempt that has been idle for this long
  timeout: Period?,          // stop an attempt that has run for this long
  retries: Size = 2,         // how many more tries a failing frame gets
  retry_delay: Delay = 30s,  // the wait before each of those
} where rejects is none or check is not none, "--rejects needs a --check"

Options is cli.Cli {
  shot as "--shot FOLDER"
  frames as "--frames FIRST-LAST"
  name as "--name PATTERN"
  render as "--render COMMAND"
  check as "--check COMMAND"
  rejects as "--rejects FOLDER"
}

type Slots = Int where 1 <= it <= Size.max_items()
type Period = Duration where it >= 1s, "has to be at least 1s"
type Delay = Duration where it >= 0s, "can't be negative"
type ShellLine = Text where not it.is_blank(), "can't be blank"

// How long a signal waits for the attempts to be stopped and swept.
const shutdown_limit = 5m

// Returns a name such as 2027-01-06T221500Z-4711.
fn run_name() -> Text {
  started = time.format(Moment.from_seconds(Clock.now().seconds()))
  "{started.replace(".000", "").replace(":", "")}-{Process.pid()}"
}

fn run(options: Options, folder: Path) -> u8 {
  // The frames whose names are free are rendered, once, as the options say.
  claim runner.render.calls.size <= 1
  claim before runner.render(given, todo, allowed, _) {
    given.render == options.render
      and given.check == options.check
      and (given.rejects is none) == (options.rejects is none)
      and given.patience == options.patience
      and allowed.slots == options.slots
      and allowed.race_slots == options.race_slots
      and allowed.retries == options.retries
      and any Shot.gaps(_, range) returned lacking {
        range == options.frames and lacking.absent == todo
      }
  }

  claim if options.rejects is none { Shot.open_rejects never called }

  // The report and the exit code go by a last look at the shot folder.
  claim before Report.text(told) {
    runner.render returned _ and after runner.render returned _ {
      any Shot.gaps(_, range) returned lacking { range == options.frames and lacking == told.gaps }
    }
  }

  claim if succeeds {
    any Report.text(told) returned _ {
      (result == 0) == (told.gaps.absent.is_empty() and told.gaps.placeholders.is_empty())
    }
  }

  shot = Shot.open(folder, options.name, run_name())
  rejects = rejects_for(shot, options.rejects)
  launcher = Launcher.new(shot)
  gaps = shot.gaps(options.frames)
  if placeholders_line(gaps) is some(line) { Log.line(system.unquoted_line(line)) }

  timings = shot.earlier_timings()
  allowance = Allowance {
    slots: options.slots,
    race_slots: options.race_slots,
    retries: options.retries,
    retry_delay: options.retry_delay,
  }

  setup = Setup {
    shot,
    launcher,
    render: options.render,
    check: options.check,
    rejects,
    patience: options.patience,
    hang_limit: options.hang_limit,
    timeout: options.timeout else forever,
  }

  history = sockets.receive_signals([:cont], resumes => {
    runner.render(setup, gaps.absent, allowance, timings, resumes)
  })

  was_interrupted = tasks.is_canceled()
  tasks.uncanceled(forever, () => {
    report = Report {
      range: options.frames,
      skipped: options.frames.size() - gaps.absent.size - gaps.placeholders.size,
      gaps: setup.shot.gaps(options.frames),
      patience: options.patience,
      was_interrupted,
      history,
      log_folder: setup.shot.run_folder().display(),
    }

    deliver(report.text(), setup.shot)
    if report.gaps.is_empty() { 0 } else { 1 }
  })
}

fn rejects_for(shot: Shot, option: cli.File?) -> Rejects? {
  folder = try option
  shot.open_rejects(folder.path()) catch e { fail error.other("can't use --rejects: {e}") }
}

// By morning the terminal may be gone or the disk full, so each copy is tried whatever became of
// the other.
fn deliver(report: Str, shot: Shot) {
  shot.save_report(report) catch e {
    io.write_stdout(report)
    fail e
  }

  io.write_stdout(report)
}

fn main() -> u8 {
  options = cli.read<Options>("frame-racer") catch e { return cli.report(e) }
  (exit_code, received) = sockets.until_signal([:int, :term, :hup], shutdown_limit, () => {
    run(options, options.shot.path()) catch e {
      io.report(2, "frame-racer: {system.unquoted_line("{e}")}")
    }
  })

  if received is some(signal) { Signals.exit_with_signal(signal) }
  exit_code
}
