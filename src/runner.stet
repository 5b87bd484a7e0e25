// The loop that owns the schedule and the attempts, and renders a shot.
import system
import tasks
import ./attempts { Attempt, Outcome, Setup }
import ./frames { FrameNumber }
import ./jobs
import ./schedule { Allowance, Schedule, Ticket }

// The longest that the loop sleeps.
const tick = 250ms

type Runner { setup: Setup, schedule: Schedule, attempts: List<Attempt> = [] }

// Renders the frames, or stops early if the task is canceled. Returns whether all were rendered.
pub fn render(take setup: Setup, frames: [FrameNumber], allowance: Allowance) -> Bool {
  var runner = Runner { setup, schedule: Schedule.new(allowance) }
  for frame in frames { runner.schedule.add(frame, Clock.monotonic()) }
  runner.sweep_all()

  // Only the wait can be canceled, so that a signal is never mistaken for a frame's failure.
  while not tasks.is_canceled() {
    tasks.uncanceled(forever, () => runner.step())
    if runner.schedule.is_over() { break }
    runner.wait()
  }

  tasks.uncanceled(forever, () => runner.wind_down())
  frames.all(frame => runner.schedule.is_won(frame))
}

fn Runner.wait(self) {
  jobs.wait_for_any(@attempts.map(attempt => attempt.job.id()), tick)
}

fn Runner.step(edit self) {
  @advance_attempts()
  while @schedule.start_next(Clock.monotonic()) is some(ticket) { @start(ticket) }
}

fn Runner.start(edit self, ticket: Ticket) {
  attempt = Attempt.start(@setup, ticket) catch e {
    return @conclude(ticket, :failed(:trouble("couldn't start: {e}")))
  }

  @attempts.push(attempt)
}

fn Runner.advance_attempts(edit self) {
  var position = 0
  while position < @attempts.size {
    if @attempts[position].advance(@setup, Clock.monotonic()) is some(outcome) {
      ended = @attempts.remove(position)
      ended.scratch.sweep() catch e { Log.line("couldn't sweep {e}") }
      @conclude(ended.scratch.ticket, outcome)
    } else {
      position += 1
    }
  }
}

fn Runner.conclude(edit self, ticket: Ticket, outcome: Outcome) {
  Log.line("{system.unquoted_line("{ticket.label()}: {outcome}")}")
  if outcome is :won | :lost { @schedule.win(ticket.frame) }
  @schedule.finish(ticket, Clock.monotonic())
}

fn Runner.wind_down(edit self) {
  // Work that has just finished is kept.
  @advance_attempts()
  for edit attempt in @attempts { attempt.stop(:interrupted, Clock.monotonic()) }
  while not @attempts.is_empty() {
    @wait()
    @advance_attempts()
  }

  @sweep_all()
}

fn Runner.sweep_all(self) {
  @setup.shot.sweep_all() catch e { Log.line("couldn't sweep {e}") }
}
