// Follows how much processor time one attempt uses, in all and lately.

// Time on the clock, and the processor time that was used in it.
pub data Cost { wall: Duration, cpu: Duration }

// Thousandths of one core. Using more than one core counts as using one, since a heavy frame may
// spend a long time in a step that has a single thread.
pub type Load = Int where 0 <= it <= 1000

pub fn Cost.load(self) -> Load {
  claim if @wall >= 1ms and @cpu >= @wall { result == 1000 }
  claim if @cpu <= 0s { result == 0 }

  // It's never understated, which could make a frame that's hard at work look stalled.
  claim every share: Load {
    if @wall >= 1ms and @cpu.micros() >= @wall.ms() * share { result >= share }
  }

  (@cpu.micros() / max(@wall.ms(), 1)).clamp(0, 1000)
}

// `load` is that of the last whole window, and none during the first. `idle_for` is how long it
// has been 0.
pub data Reading { cost: Cost, load: Load? = none, idle_for: Duration = 0s }

pub type Meter {
  window: Duration,
  window_start: Cost = Cost { wall: 0s, cpu: 0s },
  pub readonly reading: Reading = Reading { cost: Cost { wall: 0s, cpu: 0s } },
}

pub fn Meter.new(window: Duration) -> Meter { Meter { window } }

// Takes the attempt's totals so far. Its processor time can drop, when a helper exits that nobody
// waits for. That's a sign of life too.
pub fn Meter.record(edit self, total: Cost) {
  @reading.cost = Cost { wall: total.wall, cpu: max(@reading.cost.cpu, total.cpu) }
  span = Cost { wall: total.wall - @window_start.wall, cpu: (total.cpu - @window_start.cpu).abs() }
  if span.wall < @window { return }

  @reading.load = span.load()
  @reading.idle_for = if span.load() == 0 { @reading.idle_for + span.wall } else { 0s }
  @window_start = total
}
