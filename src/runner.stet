// The loop that owns the schedule and the attempts, and renders a shot.
import system
import tasks
import ./attempts { Attempt, Outcome, Setup }
import ./frames { FrameNumber }
import ./jobs
import ./meter { Cost }
import ./pace { FrameCost, Timings }
import ./proc { Snapshot }
import ./report { History, Record }
import ./schedule { Allowance, Schedule, Ticket }

// How often /proc is read, and so the longest that the loop sleeps.
const tick = 1s

type Runner {
  setup: read Setup,
  history: History = History {},
  schedule: Schedule,
  attempts: List<Attempt> = [],
  timings: Timings,
  next_measurement: MonotonicTime,
}

// Renders the frames, or stops early if the task is canceled.
pub fn render(setup: Setup, frames: [FrameNumber], allowance: Allowance) -> History {
  var runner = Runner {
    setup,
    schedule: Schedule.new(allowance),
    timings: Timings.new(),
    next_measurement: Clock.monotonic(),
  }

  for frame in frames { runner.schedule.add(frame, Clock.monotonic()) }
  runner.sweep_all()

  // Only the wait can be canceled, so that a signal is never mistaken for a frame's failure.
  while not tasks.is_canceled() {
    tasks.uncanceled(forever, () => runner.step())
    if runner.schedule.is_over() { break }
    runner.wait()
  }

  tasks.uncanceled(forever, () => runner.wind_down())
  runner.history
}

fn Runner.wait(self) {
  jobs.wait_for_any(@attempts.map(attempt => attempt.job.id()), tick)
}

fn Runner.step(edit self) {
  @advance_attempts()
  while @schedule.start_next(Clock.monotonic()) is some(ticket) { @start(ticket) }
  if Clock.monotonic() < @next_measurement { return }

  @next_measurement = Clock.monotonic() + tick
  @measure() catch e { return Log.line("couldn't read {e}") }
  @race_slow_frames()
}

fn Runner.measure(edit self) {
  processes = Snapshot.read()
  now = Clock.monotonic()
  for edit attempt in @attempts { attempt.measure(processes, now) }
}

fn Runner.race_slow_frames(edit self) {
  if not @schedule.has_spare_slot() { return }
  readings = @attempts.filter_map(attempt => {
    if attempt.is_stopping() { none } else { some((attempt.ticket(), attempt.meter.reading)) }
  })

  running =
    readings.map(((ticket, reading)) => FrameCost { frame: ticket.frame, cost: reading.cost })

  for (ticket, reading) in readings {
    neighbors = @timings.neighbors_of(ticket.frame, running)
    suspicion = pace.suspect(reading, neighbors, @setup.patience) else continue
    duplicate = @schedule.start_duplicate(ticket) else continue
    announce(ticket, "{suspicion.description}, so it's being raced")
    @history.raced[ticket] = suspicion
    @start(duplicate)
  }
}

fn Runner.start(edit self, ticket: Ticket) {
  attempt = Attempt.start(@setup, ticket) catch e {
    outcome = Outcome.failed(:trouble("couldn't start: {e}"))
    return @conclude(Record { ticket, outcome, cost: Cost { wall: 0s, cpu: 0s } })
  }

  @attempts.push(attempt)
}

fn Runner.advance_attempts(edit self) {
  var position = 0
  while position < @attempts.size {
    if @attempts[position].advance(@setup, Clock.monotonic()) is some(outcome) {
      ended = @attempts.remove(position)
      @conclude(clear_away(ended, outcome))
    } else {
      position += 1
    }
  }
}

// Removes an attempt's files, apart from the log of one that won or failed.
fn clear_away(ended: Attempt, outcome: Outcome) -> Record {
  var record = Record { ticket: ended.ticket(), outcome, cost: ended.meter.reading.cost }
  {
    ended.scratch.sweep()
    if outcome is not :won { record.last_words = ended.scratch.last_words() }
    if outcome is :lost | :interrupted { ended.scratch.discard_log() }
  } catch e {
    announce(record.ticket, "couldn't clear away {e}")
  }

  record
}

fn Runner.conclude(edit self, record: Record) {
  Record { ticket, outcome, cost, .. } = record
  announce(ticket, "{outcome}")
  @history.records.push(record)
  if outcome is :won { @timings.add(ticket.frame, cost) }
  if outcome is :won | :lost {
    @schedule.win(ticket.frame)
    for edit rival in @attempts {
      if rival.ticket().frame == ticket.frame { rival.stop(:lost, Clock.monotonic()) }
    }
  }

  @schedule.finish(ticket, Clock.monotonic())
}

fn announce(ticket: Ticket, news: Str) {
  Log.line(system.unquoted_line("{ticket.label()}: {news}"))
}

fn Runner.wind_down(edit self) {
  // Work that has just finished is kept.
  @advance_attempts()
  for edit attempt in @attempts { attempt.stop(:interrupted, Clock.monotonic()) }
  while not @attempts.is_empty() {
    @wait()
    @advance_attempts()
  }

  @sweep_all()
}

fn Runner.sweep_all(edit self) {
  @history.sweep_failure = none

  // Strays go first, or they could write again to what has been swept.
  @setup.launcher.kill_strays() catch e { @history.sweep_failure = "{e}" }
  @setup.shot.sweep_all() catch e { @history.sweep_failure = "{e}" }
}
