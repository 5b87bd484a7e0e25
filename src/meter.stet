// Follows how much processor time one attempt uses, in all and lately.

// `wall` is running time by the run's stopwatch, which leaves out pauses. `cpu` is all the
// processor time that was used, even during one.
pub data Cost { wall: Duration, cpu: Duration }

// Thousandths of one core. Using more than one core counts as using one, since a heavy frame may
// spend a long time in a step that has a single thread.
pub type Load = Int where 0 <= it <= 1000

pub fn Cost.load(self) -> Load {
  claim if @wall >= 1ms and @cpu >= @wall { result == 1000 }
  claim if @cpu <= 0s { result == 0 }

  // It's never understated, which could make a frame that's hard at work look stalled.
  claim every share: Load {
    if @wall >= 1ms and @cpu.micros() >= @wall.ms() * share { result >= share }
  }

  (@cpu.micros() / max(@wall.ms(), 1)).clamp(0, 1000)
}

// `load` is that of the last whole load window, and none during the first. `idle_for` is how long
// the load of each idle window has been 0.
pub data Reading { cost: Cost, load: Load? = none, idle_for: Duration = 0s }

// Cuts an attempt's time into stretches of at least `length`.
type Window { length: Duration, start: Cost = Cost { wall: 0s, cpu: 0s } }

// Returns what the current stretch cost, if it's over. The attempt's processor time can drop, when
// a helper exits that nobody waits for. That's a sign of life too.
fn Window.close(edit self, total: Cost) -> Cost? {
  span = Cost { wall: total.wall - @start.wall, cpu: (total.cpu - @start.cpu).abs() }
  if span.wall < @length { return none }

  @start = total
  span
}

pub type Meter {
  load_window: Window,
  idle_window: Window,
  pub readonly reading: Reading = Reading { cost: Cost { wall: 0s, cpu: 0s } },
}

pub fn Meter.new(load_window: Duration, idle_window: Duration) -> Meter {
  Meter { load_window: Window { length: load_window }, idle_window: Window { length: idle_window } }
}

// Takes the attempt's totals so far.
pub fn Meter.record(edit self, total: Cost) {
  @reading.cost = Cost { wall: total.wall, cpu: max(@reading.cost.cpu, total.cpu) }
  if @load_window.close(total) is some(span) { @reading.load = span.load() }
  if @idle_window.close(total) is some(span) {
    @reading.idle_for = if span.load() == 0 { @reading.idle_for + span.wall } else { 0s }
  }
}
