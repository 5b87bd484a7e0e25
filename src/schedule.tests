fn schedule_of(frames: [FrameNumber], slots: Size, retries: Size = 1) -> Schedule {
  var schedule = Schedule.new(Allowance { slots, retries, retry_delay: 30s })
  for frame in frames { schedule.add(frame, Clock.monotonic()) }
  schedule
}

fn Schedule.start(edit self, after: Duration = 0s) -> Ticket {
  @start_next(Clock.monotonic() + after) else panic("a frame should have started")
}

test "frames start in order, as slots come free" {
  var schedule = schedule_of([1, 2, 3], slots: 2)
  now = Clock.monotonic()
  first = schedule.start()
  expect first.frame == 1 and schedule.start().frame == 2 and schedule.start_next(now) is none
  schedule.win(1)
  schedule.finish(first, now)
  expect schedule.start().frame == 3
}

test "a failed frame is retried after the others and after a delay, and then given up" {
  var schedule = schedule_of([1, 2], slots: 1)
  now = Clock.monotonic()
  schedule.finish(schedule.start(), now)
  second = schedule.start()
  schedule.win(second.frame)
  schedule.finish(second, now)

  expect schedule.start_next(now + 29s) is none and not schedule.is_over()
  retry = schedule.start(after: 30s)
  expect retry.frame == 1 and retry.round == 2
  schedule.finish(retry, now + 30s)
  expect schedule.is_over() and schedule.given_up.keys() == [1]
}
