// One attempt at a frame, from the start of its render to its outcome.
import ./jobs { Ending, Job, Launcher }
import ./schedule { Ticket }
import ./shot { Flaw, Scratch, Shot }

// What all of a run's attempts have in common.
pub data Setup { shot: Shot, launcher: Launcher, render: Text }

pub type Outcome = won | lost | interrupted | failed(Failure)

pub type Failure =
  | exited(Int)
  | killed(Int)
  | vanished
  | cut_off
  | flawed(Flaw)
  // The runner couldn't do its own part, as on a full disk.
  | trouble(Text)

pub Outcome is Shown {
  fn text(self) -> Text {
    match self {
      :won => "done"
      :lost => "lost the race"
      :interrupted => "interrupted"
      :failed(:exited(code)) => "the render exited with {code}"
      :failed(:killed(signal)) => "the render was killed by signal {signal}"
      :failed(:vanished) => "the render ended with no exit status"
      :failed(:cut_off) => "the render exited before its helpers, so the output may be partial"
      :failed(:flawed(flaw)) => "the render {flaw.description}"
      :failed(:trouble(message)) => message
    }
  }
}

// An attempt that's stopping already has its outcome.
type Stage = rendering | stopping(Outcome)

type Step = publish | end(Outcome)

// Decides what follows the end of an attempt's command.
fn next_step(stage: Stage, ending: Ending) -> Step {
  claim (result is :publish)
    == (stage is :rendering and ending.status is :exited(0) and not ending.killed_helpers)

  // A renderer may save what it has and exit with 0 when it's told to stop.
  if stage is :stopping(outcome) { return :end(outcome) }
  match ending.status {
    :exited(0) => if ending.killed_helpers { :end(:failed(:cut_off)) } else { :publish }
    :exited(code) => :end(:failed(:exited(code)))
    :killed(signal) => :end(:failed(:killed(signal)))
    :gone | :timed_out => :end(:failed(:vanished))
  }
}

pub type Attempt { pub readonly scratch: Scratch, pub readonly job: Job, stage: Stage }

pub fn Attempt.start(setup: Setup, ticket: Ticket) -> Attempt {
  scratch = setup.shot.make_scratch(ticket)
  job = setup.launcher.start(setup.render, scratch)
  Attempt { scratch, job, stage: :rendering }
}

pub fn Attempt.stop(edit self, outcome: Outcome, now: MonotonicTime) {
  if @stage is :stopping(_) { return }
  @stage = :stopping(outcome)
  @job.stop(now)
}

// Moves the attempt on if its command has ended. Returns its outcome once it has no processes.
pub fn Attempt.advance(edit self, setup: Setup, now: MonotonicTime) -> Outcome? {
  ending = try @job.poll(now)
  @follow(ending, setup) catch e { Outcome.failed(:trouble("{e}")) }
}

fn Attempt.follow(edit self, ending: Ending, setup: Setup) -> Outcome? {
  if next_step(@stage, ending) is :end(outcome) { return outcome }
  if @scratch.flaw() is some(flaw) { return :failed(:flawed(flaw)) }
  if setup.shot.publish(@scratch) { :won } else { :lost }
}
