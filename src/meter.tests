// Records one total of processor time every ten seconds, with windows of twenty.
fn reading_after(totals: [Duration]) -> Reading {
  var meter = Meter.new(load_window: 20s, idle_window: 20s)
  for index, cpu in totals { meter.record(Cost { wall: 10s * (index + 1), cpu }) }
  meter.reading
}

test "the load is that of the last whole window" {
  expect reading_after([10s]).load is none
  expect reading_after([80s, 160s]).load == 1000
  expect reading_after([80s, 160s, 162s, 164s, 200s]).load == 200
}

test "idle time adds up, until there's work again" {
  expect reading_after([5s, 9s, 9s, 9s, 9s, 9.01s]).idle_for == 40s
  expect reading_after([5s, 9s, 9s, 9s, 9s, 10s]).idle_for == 0s
}

test "a helper whose time disappears doesn't make the attempt look idle or cheap" {
  reading = reading_after([10s, 20s, 1s, 11s])
  expect reading.cost.cpu == 20s and reading.idle_for == 0s
}

test "idle time adds up before there's a load" {
  var meter = Meter.new(load_window: 2h, idle_window: 30s)
  for minutes in 1..4 { meter.record(Cost { wall: 1m * minutes, cpu: 5s }) }
  expect meter.reading.load is none and meter.reading.idle_for == 2m
}
