fn schedule_of(
  frames: [FrameNumber],
  slots: Size,
  retries: Size = 1,
  race_slots: Size = 0,
) -> Schedule {
  var schedule = Schedule.new(Allowance { slots, race_slots, retries, retry_delay: 30s })
  for frame in frames { schedule.add(frame, Clock.monotonic()) }
  schedule
}

fn Schedule.start(edit self, after: Duration = 0s) -> Ticket {
  @start_next(Clock.monotonic() + after) else panic("a frame should have started")
}

test "frames start in order, as slots come free" {
  var schedule = schedule_of([1, 2, 3], slots: 2)
  now = Clock.monotonic()
  first = schedule.start()
  expect first.frame == 1 and schedule.start().frame == 2 and schedule.start_next(now) is none
  schedule.win(1)
  schedule.finish(first, now)
  expect schedule.start().frame == 3
}

test "a failed frame is retried after the others and after a delay, and then given up" {
  var schedule = schedule_of([1, 2], slots: 1)
  now = Clock.monotonic()
  schedule.finish(schedule.start(), now)
  second = schedule.start()
  schedule.win(second.frame)
  schedule.finish(second, now)

  expect schedule.start_next(now + 29s) is none and not schedule.is_over()
  retry = schedule.start(after: 30s)
  expect retry.frame == 1 and retry.round == 2
  schedule.finish(retry, now + 30s)
  expect schedule.is_over() and schedule.given_up.keys() == [1]
}

test "a duplicate waits for a slot that no frame wants, and there's only one at a time" {
  var schedule = schedule_of([1, 2, 3], slots: 3)
  (first, second) = (schedule.start(), schedule.start())
  expect schedule.start_duplicate(first, :stalled, Clock.monotonic()) is none
  third = schedule.start()
  expect schedule.start_duplicate(first, :stalled, Clock.monotonic()) is none

  for ticket in [second, third] {
    schedule.win(ticket.frame)
    schedule.finish(ticket, Clock.monotonic())
  }

  duplicate =
    schedule.start_duplicate(first, :stalled, Clock.monotonic()) else panic("there are spare slots")
  expect schedule.start_duplicate(each(first, duplicate), :stalled, Clock.monotonic()) is none
}

test "a race slot is only for duplicates, however many frames are waiting" {
  var schedule = schedule_of([1, 2, 3, 4], slots: 2, race_slots: 1)
  now = Clock.monotonic()
  (first, second) = (schedule.start(), schedule.start())
  expect schedule.start_next(now) is none
  duplicate = schedule.start_duplicate(first, :stalled, now) else panic("the race slot is free")
  expect schedule.start_duplicate(second, :stalled, now) is none

  // The duplicate stays in the race slot when its original fails.
  schedule.finish(first, now)
  expect schedule.start_duplicate(second, :stalled, now) is none and schedule.start().frame == 3
  schedule.finish(duplicate, now)
  expect schedule.start_next(now) is none
    and schedule.start_duplicate(second, :stalled, now) is not none
}

test "beyond the race slots, a duplicate needs a spare slot" {
  var schedule = schedule_of([1, 2, 3], slots: 4, race_slots: 1)
  originals = [schedule.start(), schedule.start(), schedule.start()]
  raced = originals.filter_map(
    original => schedule.start_duplicate(original, :stalled, Clock.monotonic())
  )
  expect raced.map(duplicate => duplicate.frame) == [1, 2]
}

test "a call-off doesn't count toward the retries, but is followed by the delay" {
  var schedule = schedule_of([1], slots: 2, retries: 0)
  (original, now) = (schedule.start(), Clock.monotonic())
  first = schedule.start_duplicate(original, :stalled, now) else panic("a slot is spare")
  schedule.finish(first, now, was_called_off: true)
  expect schedule.start_duplicate(original, :stalled, now + 29s) is none
  second = schedule.start_duplicate(original, :stalled, now + 30s) else panic("the delay is up")
  expect second.label() != first.label()
  schedule.finish(second, now + 30s)
  expect schedule.start_duplicate(original, :stalled, now + 1h) is none
}

test "a round has failed if its original does while the duplicate is being called off" {
  var schedule = schedule_of([1], slots: 2)
  (original, now) = (schedule.start(), Clock.monotonic())
  duplicate = schedule.start_duplicate(original, :stalled, now) else panic("a slot is spare")
  schedule.finish(original, now)
  schedule.finish(duplicate, now, was_called_off: true)
  expect schedule.start(after: 30s) == Ticket { frame: 1, round: 2 }
}

test "a race remembers the call-off that made room for it, and why its latest duplicate started" {
  var schedule = schedule_of([1], slots: 2)
  (original, now) = (schedule.start(), Clock.monotonic())
  schedule.note_call_off_for(original)
  expect schedule.race_of(original) == Race { has_caused_call_off: true }

  first = schedule.start_duplicate(original, :stalled, now) else panic("a slot is spare")
  schedule.finish(first, now)
  second = schedule.start_duplicate(original, :runaway, now + 30s) else panic("the delay is up")
  expect schedule.race_of(second.original())
    == Race { duplicates: 2, suspicion: :runaway, next_due: now + 30s, has_caused_call_off: true }
}

type Event = start | race(u8, Bool) | succeed(u8) | crash(u8)

test "in any order of events, each frame is won or has all its rounds, with two attempts at most" (
  events: List<Event>,
) {
  frames: List<FrameNumber> = [1, 2, 3]
  (slots, race_slots) = each((4, 0), (1, 1), (2, 1), (3, 1), (1, 3))
  var schedule = schedule_of(frames, slots, race_slots: race_slots), now = Clock.monotonic()
  var started = List<Ticket>(), running = List<Ticket>(), won = Set<FrameNumber>()

  // After the generated events, everything that's left fails.
  var script = copy events
  for _ in 0..12 { script.extend([Event.start, :crash(0)]) }

  for event in script {
    now += 1m
    ticket = match event {
      :start => schedule.start_next(now)
      _ if running.is_empty() => none
      :race(choice, is_last_resort) => {
        suspicion: Suspicion = if is_last_resort { :last_resort } else { :stalled }
        schedule.start_duplicate(running[Int(choice) % running.size], suspicion, now)
      }
      :succeed(choice) | :crash(choice) => {
        ended = running.remove(Int(choice) % running.size)
        if event is :succeed(_) {
          won.add(ended.frame)
          schedule.win(ended.frame)
        }

        schedule.finish(ended, now)
        none
      }
    }

    new = ticket else continue
    expect not won.has(new.frame) and not started.has(new) and new.round <= 2
    expect new.duplicate <= 2
    expect running.count(rival => rival.frame == new.frame)
      == if new.is_duplicate() { 1 } else { 0 }
    started.push(new)
    running.push(new)
    expect running.count(other => other.is_last_resort) <= 1
    expect running.count(other => not other.is_duplicate()) <= slots
    expect running.size <= slots + race_slots
  }

  expect schedule.is_over()
  for frame in frames {
    expect won.has(frame) or started.has(Ticket { frame, round: 2 })
  }
}
