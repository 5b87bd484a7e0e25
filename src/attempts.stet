// One attempt at a frame, from the start of its render to its outcome. Each `elapsed` here is a
// reading of the run's stopwatch, so no pause counts toward an attempt's time.
import tasks
import ./frames { FrameNumber }
import ./jobs { Ending, Job, Launcher }
import ./meter { Cost, Meter }
import ./proc { Snapshot }
import ./schedule { Ticket }
import ./shot { Flaw, Rejects, Scratch, Shot }

// A signal reaches the run by way of another thread, so this is how long it's given to arrive.
const signal_lag = 20ms

// The hang limit is looked at this often at least, however long the patience is.
const longest_idle_window = 30s

// What all of a run's attempts have in common.
pub data Setup {
  shot: Shot,
  launcher: Launcher,
  render: Text,
  check: Text?,
  rejects: Rejects?,
  patience: Duration,
  hang_limit: Duration,
  timeout: Duration,
}

pub type Phase = render | check

pub type Outcome = won | lost | called_off | interrupted | failed(Failure)

pub type Failure =
  | exited(Phase, Int)
  | killed(Phase, Int)
  | vanished(Phase)
  | cut_off
  | hung
  | timed_out
  | flawed(Flaw)
  // The runner couldn't do its own part, as on a full disk.
  | trouble(Text)

pub Outcome is Shown {
  fn text(self) -> Text {
    match self {
      :won => "done"
      :lost => "lost the race"
      :called_off => "called off"
      :interrupted => "interrupted"
      :failed(:exited(phase, code)) => "the {phase.name} exited with {code}"
      :failed(:killed(phase, signal)) => "the {phase.name} was killed by signal {signal}"
      :failed(:vanished(phase)) => "the {phase.name} ended with no exit status"
      :failed(:cut_off) => "the render exited before its helpers did, and there's no --check"
      :failed(:hung) => "used no processor time for the whole --hang-limit"
      :failed(:timed_out) => "ran past the --timeout"
      :failed(:flawed(flaw)) => "the render {flaw.description}"
      :failed(:trouble(message)) => message
    }
  }
}

// Whether the check failed by itself. One that the runner stopped has another outcome.
pub fn Outcome.is_rejection(self) -> Bool {
  self is :failed(:exited(:check, _) | :killed(:check, _) | :vanished(:check))
}

// An attempt that's stopping already has its outcome.
pub type Stage = running(Phase) | stopping(Outcome)

type NextStep = check | publish | end(Outcome)

// Decides what follows the end of an attempt's command.
fn next_step(stage: Stage, ending: Ending, has_check: Bool) -> NextStep {
  claim (result is :check)
    == (has_check and stage is :running(:render) and ending.status is :exited(0))
  claim (result is :publish)
    == (ending.status is :exited(0)
      and (stage is :running(:check)
        or (stage is :running(:render) and not has_check and not ending.killed_helpers)))

  phase = match stage {
    :running(running) => running
    // A renderer may save what it has and exit with 0 when it's told to stop.
    :stopping(outcome) => return :end(outcome)
  }

  match ending.status {
    :exited(0) if phase is :check => :publish
    :exited(0) if has_check => :check
    // A helper may have been writing the output, and there's no check to tell.
    :exited(0) if ending.killed_helpers => :end(:failed(:cut_off))
    :exited(0) => :publish
    :exited(code) => :end(:failed(:exited(phase, code)))
    :killed(signal) => :end(:failed(:killed(phase, signal)))
    :gone | :timed_out => :end(:failed(:vanished(phase)))
  }
}

pub type Attempt {
  pub readonly scratch: Scratch,
  pub readonly job: Job,
  pub readonly meter: Meter,
  pub readonly stage: Stage,
  // Whether either command left a helper that had to be killed.
  pub readonly killed_helpers: Bool = false,
  // Whether its command had exited when it was last measured. Its job lasts while helpers finish.
  pub readonly has_exited: Bool = false,
  // How long only a lack of room has kept it from a duplicate, up to `waiting_since`.
  pub readonly waited: Duration = 0s,
  waiting_since: Duration? = none,
  started: Duration,
  // The processor time of the render, once that has ended.
  earlier_cpu: Duration = 0s,
}
  claim @stage is not :stopping(:won)
  claim if @stage is :stopping(outcome) { not outcome.is_rejection() }
  claim every method { identical(@scratch, old @scratch) }
  claim every method {
    if old @killed_helpers { @killed_helpers }
  }
  // There's no way back from being told to stop.
  claim every method {
    if (old @stage) is :stopping(_) { @stage == old @stage }
  }

pub fn Attempt.start(setup: Setup, ticket: Ticket, elapsed: Duration) -> Attempt {
  claim Launcher.start.calls.size <= 1
  claim if succeeds {
    result.scratch.ticket == ticket
      and result.stage is :running(:render)
      and any Launcher.start(_, line, folder) returned _ {
        line == setup.render and identical(folder, result.scratch)
      }
  }

  scratch = setup.shot.make_scratch(ticket)
  job = setup.launcher.start(setup.render, scratch)
  idle_window = min(min(setup.patience, setup.hang_limit), longest_idle_window)
  Attempt {
    scratch,
    job,
    meter: Meter.new(load_window: setup.patience, idle_window),
    stage: :running(:render),
    started: elapsed,
  }
}

pub fn Attempt.ticket(self) -> Ticket { @scratch.ticket }

pub fn Attempt.is_stopping(self) -> Bool {
  claim result == (@stage is not :running(_))

  @stage is :stopping(_)
}

// One whose command has exited may be about to fail, or to win.
pub fn Attempt.is_at_work(self) -> Bool {
  claim result == (@stage is :running(_) and not @has_exited)

  not @is_stopping() and not @has_exited
}

pub fn Attempt.measure(edit self, processes: Snapshot, elapsed: Duration) {
  @has_exited = not processes.is_alive(@job.pid())
  cpu = processes.cpu_of_job(@job.pid()) else return
  @meter.record(Cost { wall: elapsed - @started, cpu: @earlier_cpu + cpu })
}

pub fn Attempt.set_waiting(edit self, is_waiting: Bool, elapsed: Duration) {
  if @waiting_since is some(since) { @waited += elapsed - since }
  @waiting_since = if is_waiting { elapsed } else { none }
}

pub fn Attempt.stop(edit self, outcome: Outcome, elapsed: Duration) {
  proved require outcome is not :won and not outcome.is_rejection()
  claim if not (old self).is_stopping() { @stage == :stopping(outcome) and Job.stop called }

  if @is_stopping() { return }
  @stage = :stopping(outcome)
  @set_waiting(false, elapsed)
  @job.stop(Clock.monotonic())
}

// Whether an output for the frame was moved into the shot folder, or found its name taken there.
pub spec fn is_delivered(frame: FrameNumber) -> Bool {
  any Shot.publish(_, scratch) returned _ { scratch.ticket.frame == frame }
}

// Whether the run has had a signal by now. It's always false inside `tasks.uncanceled`.
fn has_had_signal() -> Bool {
  _ = tasks.sleep(signal_lag)
  tasks.is_canceled()
}

// Moves the attempt on if its command has ended. Returns its outcome once it has no processes.
// Unless the attempt is stopping, don't call this inside `tasks.uncanceled`, which hides a signal.
pub fn Attempt.advance(edit self, setup: Setup, elapsed: Duration) -> Outcome? {
  // It has won exactly if its own output was moved into the shot folder.
  claim (result is some(:won)) == (Shot.publish returned true)

  // It has lost if it was told so, or found its frame's name taken.
  claim if result is some(:lost) {
    (old @stage) is :stopping(:lost) or is_delivered(@scratch.ticket.frame)
  }

  claim if result is some(:won) { is_delivered(@scratch.ticket.frame) }
  claim if @stage is :stopping(:lost) { (old @stage) is :stopping(:lost) }
  claim before Shot.publish(_, scratch) { identical(scratch, old @scratch) }

  // A signal to the run may have reached its commands too, and a renderer may then save what it has
  // and exit with 0. So an output only counts if the run was uninterrupted after its command ended.
  claim before Shot.publish(_, _) {
    after Job.poll returned _ { has_had_signal returned false }
  }

  // It goes by how its command really ended.
  claim before Attempt.follow(_, ending, _) {
    last Job.poll returned some(polled) and polled == ending
  }

  // Its output is only a reject if its check ended badly without having been told to stop.
  claim if result is some(outcome) and outcome.is_rejection() {
    (old @stage) is :running(:check)
      and Job.stop never called
      and Shot.publish never called
      and last Job.poll returned some(polled)
      and polled.status is not :exited(0)
  }

  // And then it is one, unless the run has had a signal.
  claim if (old @stage) is :running(:check) and has_had_signal returned false {
    every Job.poll returned polled {
      if polled is some(ending) and ending.status is not :exited(0) {
        result is some(outcome) and outcome.is_rejection()
      }
    }
  }

  claim if result is not none { Job.poll returned some(_) }
  claim every Job.poll returned polled {
    if polled is some(ending) and ending.killed_helpers { @killed_helpers }
  }

  ending = tasks.uncanceled(forever, () => @job.poll(Clock.monotonic())) else {
    @enforce_limits(setup, elapsed)
    return none
  }

  if ending.killed_helpers { @killed_helpers = true }
  @set_waiting(false, elapsed)

  // The kernel's total is up to date, but /proc may have shown helpers that it leaves out.
  @earlier_cpu = max(@earlier_cpu + (ending.cpu else 0s), @meter.reading.cost.cpu)
  @meter.record(Cost { wall: elapsed - @started, cpu: @earlier_cpu })
  if has_had_signal() { @stop(:interrupted, elapsed) }
  tasks.uncanceled(forever, () => @follow(ending, setup)) catch e {
    Outcome.failed(:trouble("{e}"))
  }
}

// A race can't help if the duplicate is stuck too, or if frames that never end hold every slot.
fn Attempt.enforce_limits(edit self, setup: Setup, elapsed: Duration) {
  if @meter.reading.idle_for >= setup.hang_limit { @stop(:failed(:hung), elapsed) }
  if elapsed - @started >= setup.timeout { @stop(:failed(:timed_out), elapsed) }
}

fn Attempt.follow(edit self, ending: Ending, setup: Setup) -> Outcome? {
  // Only the output of an attempt that has passed all of its tests is published.
  claim before Shot.publish(_, _) {
    ending.status is :exited(0)
      and ((old @stage) is :running(:check)
        or ((old @stage) is :running(:render)
          and setup.check is none
          and not ending.killed_helpers))
      and last Scratch.flaw returned none
  }

  claim if @stage != old @stage {
    (old @stage) is :running(:render) and ending.status is :exited(0)
  }

  // The stage only moves on once the artist's check has been started on this attempt's output.
  claim if @stage != old @stage {
    any Launcher.start(_, line, folder) returned _ {
      setup.check == line and identical(folder, @scratch)
    }
  }

  step = next_step(@stage, ending, setup.check is not none)
  if step is :end(outcome) { return outcome }

  // This is asked again after the check, which could have damaged the output.
  if @scratch.flaw() is some(flaw) { return :failed(:flawed(flaw)) }

  if step is :check {
    @job = setup.launcher.start(setup.check else panic("there's a check"), @scratch)
    @stage = :running(:check)
    return none
  }

  // This comes first, so that no kill can leave a frame without its timing.
  setup.shot.save_timing(@scratch, @meter.reading.cost) catch e {
    Log.line("couldn't save a timing: {e}")
  }

  if setup.shot.publish(@scratch) { :won } else { :lost }
}
