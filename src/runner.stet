// The loop that owns the schedule and the attempts, and renders a shot. Its parts pick the frames
// to race and the duplicates to call off, guard the memory, and clear up after attempts.
part runner/racing, runner/call_offs, runner/memory, runner/clearing

import sockets { SignalQueue }
import system
import tasks
import ./attempts { Attempt, Outcome, Setup, is_delivered }
import ./frames { FrameNumber }
import ./jobs { Launcher }
import ./meter { Cost }
import ./pace { FrameCost, Suspicion, Timings }
import ./proc { Snapshot }
import ./report { History, Record }
import ./schedule { Allowance, Schedule, Ticket, has_had_rounds }
import ./shot { Scratch, Shot }
import ./stopwatch { Stopwatch, reading_interval }

// How often /proc is read, and so the longest that the loop sleeps.
const tick = 1s

type Runner {
  setup: read Setup,
  history: History = History {},
  schedule: Schedule,
  attempts: List<Attempt> = [],
  timings: Timings,
  memory: Memory = Memory {},
  next_measurement: MonotonicTime,
  stopwatch: Stopwatch,
}
  // The live attempts are just those that the schedule has given slots to.
  claim @attempts.size == @schedule.running.size
  claim every i, attempt in @attempts { attempt.scratch.ticket == @schedule.running[i] }
  // Once a frame is won, its other attempt has been told to stop.
  claim every attempt in @attempts {
    if @schedule.won.has(attempt.scratch.ticket.frame) { attempt.is_stopping() }
  }
  claim every attempt in @attempts {
    if attempt.stage is :stopping(:lost) { @schedule.won.has(attempt.scratch.ticket.frame) }
  }
  // The report has a record of every attempt that has ended.
  claim @history.records.map(record => record.ticket) == @schedule.finished
  claim every method { @schedule.allowance == old @schedule.allowance }
  claim every method {
    every frame: FrameNumber {
      if (old @schedule).accounts_for(frame) { @schedule.accounts_for(frame) }
    }
  }
  claim every method {
    every original: Ticket {
      if (old @schedule).has_caused_call_off(original) { @schedule.has_caused_call_off(original) }
    }
  }
  // A frame only counts as won once it's in the shot folder.
  claim every method {
    every frame in @schedule.won { (old @schedule).won.has(frame) or is_delivered(frame) }
  }

type Work = next_frame | race(Ticket, Suspicion)

// Renders the frames, or stops early if the task is canceled. `timings` has those of earlier runs,
// and `resumes` receives :cont.
pub fn render(
  setup: Setup,
  frames: [FrameNumber],
  allowance: Allowance,
  take timings: Timings,
  resumes: SignalQueue,
) -> History {
  proved require every i in 0..frames.size {
    every j in 0..i { frames[j] < frames[i] }
  }

  // Unless the run is interrupted, each frame reaches the shot folder or has had all its rounds.
  claim is_interrupted returned true or every frame in frames {
    is_delivered(frame)
      or has_had_rounds(frame, allowance.retries + 1, result.records.map(record => record.ticket))
  }

  claim Runner.wind_down called

  var runner = Runner {
    setup,
    schedule: Schedule.new(allowance),
    timings,
    next_measurement: Clock.monotonic(),
    stopwatch: Stopwatch.start(resumes),
  }

  for at, frame in frames {
    // So no frame is added twice, and none is left out.
    invariant every other: FrameNumber {
      runner.schedule.accounts_for(other) == frames[..at].has(other)
    }

    runner.schedule.add(frame, Clock.monotonic())
  }

  runner.sweep_all()

  // Work on files and processes is never canceled, so that a signal isn't mistaken for a failure.
  while not is_interrupted() {
    invariant every frame in frames { runner.schedule.accounts_for(frame) }
    invariant every frame in runner.schedule.won { is_delivered(frame) }

    runner.step()
    if runner.schedule.is_over() { break }
    runner.wait()
  }

  tasks.uncanceled(forever, () => runner.wind_down())
  runner.history.elapsed = runner.stopwatch.read()
  runner.history
}

// A claim can name this, where it can't name std's.
fn is_interrupted() -> Bool { tasks.is_canceled() }

fn Runner.wait(edit self) {
  running = @attempts.map(attempt => attempt.job.id())
  deadline = Clock.monotonic() + tick
  loop {
    // Otherwise a pause would take most of this wait out of the attempts' time.
    @stopwatch.catch_up()
    left = deadline - Clock.monotonic()
    if left <= 0s or jobs.wait_for_any(running, min(left, reading_interval)) { return }
  }
}

fn Runner.step(edit self) {
  @advance_attempts()
  if not tasks.is_canceled() { tasks.uncanceled(forever, () => @start_attempts()) }
}

fn Runner.start_attempts(edit self) {
  @fill_slots()
  if Clock.monotonic() < @next_measurement { return }

  @next_measurement = Clock.monotonic() + tick
  @measure() catch e { return Log.line("couldn't read {e}") }
  now = Clock.monotonic()
  @race_slow_frames(now)
  @race_as_last_resort(now)
  @call_off_stuck_duplicates(now)
  @note_waits(now)
}

fn Runner.fill_slots(edit self) {
  claim before Runner.start(_, work, _) { work is :next_frame }

  while @start(:next_frame, Clock.monotonic()) {}
}

fn Runner.measure(edit self) {
  processes = Snapshot.read()
  elapsed = @stopwatch.read()
  for edit attempt in @attempts { attempt.measure(processes, elapsed) }
  @measure_memory(processes)
}

// Starts an attempt, if there's room and the schedule allows it. Returns false if not.
fn Runner.start(edit self, work: Work, now: MonotonicTime) -> Bool {
  claim Attempt.start.calls.size <= 1
  claim before Attempt.start(_, _) {
    old (@attempts.size < @schedule.allowance.slots + @schedule.allowance.race_slots)
  }

  // A duplicate is only started for the original that was named, and in a slot that no frame wants.
  claim before Attempt.start(_, started) {
    if work is :race(original, suspicion) {
      started.frame == original.frame
        and started.round == original.round
        and started.is_duplicate()
        and started.is_last_resort == (suspicion is :last_resort)
        and (old @schedule).has_slot_to_race()
    } else {
      not started.is_duplicate()
    }
  }

  // It only goes beyond `--slots` if as much memory is available as its original holds.
  claim before Attempt.start(_, _) {
    if work is :race(original, _) and old (@attempts.size + 1 > @schedule.allowance.slots) {
      (old @memory).available_kb is some(available)
        and (old @memory).resident_kb.get(original) is some(resident)
        and available >= resident
    }
  }

  // An original that may be raced gets its duplicate when there's room for it.
  claim if work is :race(_, _) and @schedule.has_slot_to_race() {
    (old @schedule).has_slot_to_race()
  }

  claim every other: Ticket {
    if work is :race(_, _) and @has_room_for(other) { (old self).has_room_for(other) }
  }

  claim if work is :race(original, suspicion) and (old self).has_room_for(original) {
    @schedule.has_served(original, old @schedule, now)
      or (suspicion is :last_resort and (old @schedule).has_last_resort())
  }

  claim every ticket: Ticket {
    if @schedule.duplicates_of(ticket) != (old @schedule).duplicates_of(ticket) {
      work is :race(original, _) and ticket == original and (old self).has_room_for(original)
    }
  }

  // No other loses its turn.
  claim every ticket: Ticket {
    @schedule.duplicates_of(ticket) >= (old @schedule).duplicates_of(ticket)
      and (@schedule.may_race(ticket, now) or @schedule.has_served(ticket, old @schedule, now))
  }

  claim @schedule.won == old @schedule.won
  claim every ticket in old @schedule.running { @schedule.running.has(ticket) }

  granted = match work {
    :next_frame => @schedule.start_next(now)
    :race(original, _) if not @has_room_for(original) => none
    :race(original, suspicion) => @schedule.start_duplicate(original, suspicion, now)
  }

  ticket = granted else return false
  if work is :race(original, suspicion) {
    announce(original, "{suspicion.description}, so it's being raced")
  }

  attempt = Attempt.start(@setup, ticket, @stopwatch.read()) catch e {
    outcome = Outcome.failed(:trouble("couldn't start: {e}"))
    conclude(
      Record { ticket, outcome, cost: Cost { wall: 0s, cpu: 0s } },
      edit @schedule,
      edit @history,
    )
    return true
  }

  @attempts.push(attempt)
  true
}

fn Runner.advance_attempts(edit self) {
  var position = 0
  while position < @attempts.size {
    if not @advance_attempt(position) { position += 1 }
  }
}

// Returns true if the attempt has ended, and so has been removed.
fn Runner.advance_attempt(edit self, position: Size) -> Bool {
  require position < @attempts.size

  // An attempt keeps its slot until it has ended and its scratch folder has been swept.
  claim before Schedule.finish(_, _, _, _) {
    Attempt.advance returned some(_) and Scratch.sweep called
  }

  claim before Scratch.sweep(swept) {
    Attempt.advance returned some(_) and identical(swept, (old @attempts)[position].scratch)
  }

  // Its neighbors are judged by what the winner was measured to cost.
  claim if Attempt.advance returned some(:won) {
    @history.records.last() is some(record)
      and @timings.finished.has(FrameCost { frame: record.ticket.frame, cost: record.cost })
  }

  outcome = @attempts[position].advance(@setup, @stopwatch.read()) else return false
  var record = clear_away(@attempts.remove(position), outcome, @setup)
  record.suspicion = @schedule.race_of(record.ticket).suspicion
  frame = record.ticket.frame
  if outcome is :won { @timings.add(frame, record.cost) }
  if outcome is :won | :lost and not @schedule.won.has(frame) {
    @schedule.win(frame)
    stop_rivals(edit @attempts, frame, @stopwatch.last_reading)
  }

  conclude(record, edit @schedule, edit @history)
  true
}

fn stop_rivals(edit attempts: List<Attempt>, frame: FrameNumber, elapsed: Duration) {
  claim attempts.size == old attempts.size
  claim every i, attempt in attempts {
    was = (old attempts)[i]
    attempt.scratch.ticket == was.scratch.ticket
      and if was.scratch.ticket.frame == frame {
        attempt.is_stopping()
      } else {
        attempt.stage == was.stage
      }
  }

  for edit rival in attempts {
    if rival.ticket().frame == frame { rival.stop(:lost, elapsed) }
  }
}

// Notes what became of an attempt, and frees its slot. It isn't a method, since a Runner's claims
// don't hold while the schedule has a slot for an attempt that's gone.
fn conclude(record: Record, edit schedule: Schedule, edit history: History) {
  // `Runner.start` calls this if an attempt can't start, and has to show that no other frame loses
  // its turn to be raced. So this adds no duplicate, and only a call-off gives one back.
  claim every other: Ticket {
    schedule.duplicates_of(other) == (old schedule).duplicates_of(other)
  }

  claim every other: Ticket {
    record.outcome is :called_off
      or schedule.call_offs_of(other) == (old schedule).call_offs_of(other)
  }

  // For the same reason, other frames' races are left as they were.
  claim every other: Ticket {
    if other.frame != record.ticket.frame {
      schedule.race_of(other) == (old schedule).race_of(other)
    }
  }

  // An original that has caused a call-off mustn't get to cause another.
  claim every other: Ticket {
    schedule.has_caused_call_off(other) == (old schedule).has_caused_call_off(other)
  }

  // An attempt's end wins no frame by itself, and doesn't change how many may run.
  claim schedule.won == old schedule.won and schedule.allowance == old schedule.allowance

  // Its frame isn't forgotten, even if this was the last attempt that was running for it.
  claim every frame: FrameNumber {
    if (old schedule).accounts_for(frame) { schedule.accounts_for(frame) }
  }

  // The report and the schedule hear of the same attempt, so the report can't leave out a round.
  claim history.records == old history.records + [record]
    and schedule.finished == old schedule.finished + [record.ticket]

  // Only its own slot is freed. The rest keep their order, which is that of the runner's attempts.
  claim any i, ticket in old schedule.running {
    ticket == record.ticket and schedule.running == (old schedule.running).without(i)
  }

  announce(record.ticket, "{record.outcome}")
  history.records.push(record)
  schedule.finish(record.ticket, Clock.monotonic(), record.outcome is :called_off)
}

fn announce(ticket: Ticket, news: Str) {
  Log.line(system.unquoted_line("{ticket.label()}: {news}"))
}

fn Runner.wind_down(edit self) {
  // However the run ends, it sees every attempt out, and then clears up after them.
  claim @attempts.is_empty() and Runner.sweep_all called
  claim if (old @attempts).is_empty() { @history.records == old @history.records }

  elapsed = @stopwatch.read()
  for edit attempt in @attempts { attempt.stop(:interrupted, elapsed) }
  while not @attempts.is_empty() {
    @wait()
    @advance_attempts()
  }

  @sweep_all()
}
