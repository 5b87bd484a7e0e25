import ./meter { Load }

// A frame that keeps four cores busy.
fn busy_for(wall: Duration) -> Cost { Cost { wall, cpu: wall * 4 } }

// Judges frame 5, after frames 3 and 4 took a minute each.
fn verdict(cost: Cost, load: Load, running: [FrameCost] = []) -> Suspicion? {
  var timings = Timings.new()
  for frame in [3, 4] { timings.add(frame, busy_for(1m)) }
  suspect(Reading { cost, load }, timings.neighbors_of(5, running), 30s)
}

test "a frame that's idle or crawling is suspected once it's overdue" {
  load = each(0, 250)
  expect verdict(Cost { wall: 120s, cpu: 3m }, load) is none
  expect verdict(Cost { wall: 121s, cpu: 3m }, load) == :stalled
}

test "a lone frame that spins is suspected at four times its neighbors' processor time" {
  expect verdict(busy_for(240s), 1000) is none
  expect verdict(busy_for(241s), 1000) == :runaway
}

test "the first frames of an explosion vouch for each other, but a stalled one doesn't" {
  expect verdict(busy_for(2h), 1000, [FrameCost { frame: 6, cost: busy_for(119m) }]) is none
  stalled = FrameCost { frame: 6, cost: Cost { wall: 119m, cpu: 1m } }
  expect verdict(busy_for(2h), 1000, [stalled]) == :runaway
}

test "a frame that stalls in an explosion is still suspected" {
  expect verdict(busy_for(2h), 0, [FrameCost { frame: 6, cost: busy_for(119m) }]) == :stalled
}

test "a frame that's slow because the machine is busy isn't suspected" {
  expect verdict(Cost { wall: 8m, cpu: 4m }, 500) is none
}

test "a renderer that works on the GPU isn't stalled just because its load is low" {
  neighbors = Neighbors { finished: [Cost { wall: 100s, cpu: 3s }], running: [] }
  cost = Cost { wall: 300s, cpu: 9s }
  expect suspect(Reading { cost, load: 30 }, neighbors, 30s) is none
  expect suspect(Reading { cost, load: 1 }, neighbors, 30s) == :stalled
}

test "with no finished frame to go by, only a long silence is suspected" {
  alone = Neighbors { finished: [], running: [] }
  cost = busy_for(10h)
  expect suspect(Reading { cost, load: 1000 }, alone, 30s) is none
  expect suspect(Reading { cost, load: 0, idle_for: 270s }, alone, 30s) is none
  expect suspect(Reading { cost, load: 0, idle_for: 300s }, alone, 30s) == :stalled
}

test "neighbors are the nearest frames, in whatever order they finished" {
  var timings = Timings.new()
  for frame in [9, 1, 20, 3, 8, 2] { timings.add(frame, busy_for(1s * frame)) }
  running = [4, 5, 7, 10].map(frame => FrameCost { frame, cost: busy_for(1s * frame) })
  neighbors = timings.neighbors_of(5, running)
  expect neighbors.finished.map(cost => cost.wall) == [2s, 3s, 8s, 9s]
  expect neighbors.running.map(cost => cost.wall) == [4s, 7s]
}

test "a running frame is a neighbor across one finished frame, however far off, but not two" {
  var timings = Timings.new()
  for frame in [2, 4, 7, 30] { timings.add(frame, busy_for(1s)) }
  running = [1, 3, 5, 29, 31].map(frame => FrameCost { frame, cost: busy_for(1s * frame) })
  expect timings.neighbors_of(5, running).running.map(cost => cost.wall) == [3s, 29s]
}

test "a frame at the end of the shot has neighbors on one side, and none counts twice" {
  var timings = Timings.new()
  for frame in [-2, 1, -1, 1] { timings.add(frame, busy_for(1m + 1s * frame)) }
  expect timings.neighbors_of(9, []).finished.map(cost => cost.wall) == [59s, 61s]
  expect timings.neighbors_of(-9, []).finished.map(cost => cost.wall) == [58s, 59s]
}

test "a duplicate is stuck after the patience, if it's idle or has outrun every finished neighbor" {
  neighbors = Neighbors { finished: [busy_for(1s), busy_for(1m)], running: [busy_for(9h)] }
  expect not is_stuck_duplicate(Reading { cost: busy_for(240s) }, neighbors, 30s)
  spinning = Reading { cost: busy_for(241s) }
  idle = Reading { cost: Cost { wall: 241s, cpu: 1s }, idle_for: 30s }
  stuck = each(spinning, idle)
  expect is_stuck_duplicate(stuck, neighbors, 241s)
  expect not is_stuck_duplicate(stuck, neighbors, 242s)

  alone = Neighbors { finished: [], running: [] }
  expect is_stuck_duplicate(idle, alone, 30s) and not is_stuck_duplicate(spinning, alone, 30s)
}

test "a duplicate that crawls on a busy machine isn't stuck" {
  crawling = Reading { cost: Cost { wall: 9h, cpu: 1m }, load: 2 }
  expect not is_stuck_duplicate(crawling, Neighbors { finished: [busy_for(1m)], running: [] }, 30s)
}
