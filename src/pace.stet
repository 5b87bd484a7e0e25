// Decides whether a frame is unusually slow, by comparing it with its neighbors.
import ./frames { FrameNumber }
import ./meter { Cost, Reading }

// How many finished frames on each side a frame is compared with.
const reach = 2

// A frame is overdue after this many times as long as its slowest finished neighbor.
const overdue_factor = 2

// An overdue frame is stalled if its load is this many times below every finished neighbor's.
const stalled_factor = 4

// It's a runaway if it has used this many times as much processor time as any neighbor.
const runaway_factor = 4

// Whatever its neighbors are doing, it may be raced after this many times as long as the slowest.
const last_resort_factor = 20

// Up to this load it may only be polling. Above it, it may be feeding a GPU or reading a cache.
const polling_load = 20

// With no finished frame to go by, it has to be idle for this many times the patience.
const unmeasured_factor = 10

pub data FrameCost { frame: FrameNumber, cost: Cost }

// `running` has what the neighbors that are still running have cost so far. They're the only
// witnesses to a heavy sequence until its first frame is finished.
pub data Neighbors { finished: List<Cost>, running: List<Cost> }

// What each finished frame cost its winning attempt, in this run or an earlier one. They're in
// order of frame.
pub type Timings { pub readonly finished: List<FrameCost> = [] }
  claim every i in 0..@finished.size {
    every j in 0..i { @finished[j].frame < @finished[i].frame }
  }

// Whether `other` is one of the two nearest finished frames on its side of `frame`.
pub spec fn Timings.is_near(self, other: FrameNumber, frame: FrameNumber) -> Bool {
  every a in @finished {
    every b in @finished {
      not (other < a.frame < b.frame < frame or frame <= a.frame < b.frame < other)
    }
  }
}

// Whether at most one finished frame lies between two frames.
pub spec fn Timings.is_beside(self, other: FrameNumber, frame: FrameNumber) -> Bool {
  other != frame and every a in @finished {
    every b in @finished {
      not (other < a.frame < b.frame < frame or frame < a.frame < b.frame < other)
    }
  }
}

pub fn Timings.new() -> Timings { Timings {} }

fn Timings.position_of(self, frame: FrameNumber) -> Size {
  claim result <= @finished.size
  claim every i, other in @finished { (i < result) == (other.frame < frame) }

  @finished.partition_point(other => other.frame < frame)
}

pub fn Timings.add(edit self, frame: FrameNumber, cost: Cost) {
  claim every entry: FrameCost {
    @finished.has(entry)
      == if entry.frame == frame { entry.cost == cost } else { (old @finished).has(entry) }
  }

  position = @position_of(frame)
  if @finished.get(position)?.frame == frame {
    @finished[position].cost = cost
  } else {
    @finished.insert(position, FrameCost { frame, cost })
  }
}

// Returns how many finished frames lie between two others.
fn Timings.count_between(self, a: FrameNumber, b: FrameNumber) -> Int {
  require a != b

  @position_of(max(a, b)) - @position_of(min(a, b) + 1)
}

// A running frame is a neighbor unless two finished ones lie in between. One may be a cheap hold,
// in an effect on twos.
pub fn Timings.neighbors_of(self, frame: FrameNumber, running: [FrameCost]) -> Neighbors {
  // No neighbor is overlooked.
  claim every other in @finished {
    if @is_near(other.frame, frame) { result.finished.has(other.cost) }
  }

  claim every other in running {
    if @is_beside(other.frame, frame) { result.running.has(other.cost) }
  }

  claim result.finished.is_empty() == @finished.is_empty()

  // Heavy frames on twos can vouch for each other, whichever others have finished.
  claim every other in running {
    if 1 <= (other.frame - frame).abs() <= 2 { result.running.has(other.cost) }
  }

  claim if every done in @finished { done.frame != frame } {
    every other in @finished {
      if (other.frame - frame).abs() <= 2 { result.finished.has(other.cost) }
    }
  }

  // No other frame has a say.
  claim every cost in result.finished {
    any other in @finished { other.cost == cost and @is_near(other.frame, frame) }
  }

  claim every cost in result.running {
    any other in running { other.cost == cost and @is_beside(other.frame, frame) }
  }

  position = @position_of(frame)
  nearest = @finished[..position].last_items(reach) + @finished[position..].first_items(reach)
  beside = running.filter(other => other.frame != frame and @count_between(other.frame, frame) <= 1)
  Neighbors { finished: nearest.map(other => other.cost), running: beside.map(other => other.cost) }
}

pub table Suspicion | description: Str {
  stalled           | "stalled"
  runaway           | "used far more processor time than its neighbors"
  last_resort       | "ran twenty times as long as its neighbors"
}

// Returns why an attempt deserves a duplicate, if it does, other than as a last resort.
pub fn suspect(reading: Reading, neighbors: Neighbors, patience: Duration) -> Suspicion? {
  claim result != :last_resort

  // A heavy frame is left alone: one that keeps over a quarter of a core busy, beside a frame that
  // has needed a quarter as much processor time.
  claim if reading.load is some(busy)
      and busy > 250
      and (neighbors.finished.any(other => other.cpu * 4 >= reading.cost.cpu)
        or neighbors.running.any(other => other.cpu * 4 >= reading.cost.cpu)) {
    result is none
  }

  // So is one that's doing any real work, at over a fiftieth of a core, while a frame beside it is
  // running and has needed a quarter as much.
  claim if reading.load is some(busy)
      and busy > 20
      and neighbors.running.any(other => other.cpu * 4 >= reading.cost.cpu) {
    result is none
  }

  // So is a young frame, and one that hasn't taken twice as long as a finished neighbor.
  claim if reading.cost.wall < patience { result is none }
  claim if neighbors.finished.any(other => reading.cost.wall <= other.wall * 2) { result is none }

  // A late frame that's doing nothing is always noticed.
  claim if reading.load == 0
      and reading.cost.wall >= patience
      and not neighbors.finished.is_empty()
      and neighbors.finished.all(other => reading.cost.wall > other.wall * 2) {
    result == :stalled
  }

  // So is one that has used over four times the processor time of every neighbor.
  claim if reading.load is not none
      and reading.cost.wall >= patience
      and not neighbors.finished.is_empty()
      and neighbors.finished.all(
        other => reading.cost.wall > other.wall * 2 and reading.cost.cpu > other.cpu * 4
      )
      and neighbors.running.all(other => reading.cost.cpu > other.cpu * 4) {
    result is not none
  }

  load = try reading.load
  Cost { wall, cpu } = reading.cost
  if wall < patience { return none }
  if neighbors.finished.is_empty() {
    is_silent = load == 0 and reading.idle_for >= patience * unmeasured_factor
    return if is_silent { :stalled } else { none }
  }

  if neighbors.finished.any(other => wall <= other.wall * overdue_factor) { return none }

  // The first frames of a heavy sequence have only each other to vouch for them.
  has_company = neighbors.running.any(other => cpu <= other.cpu * runaway_factor)
  if has_company and load > polling_load { return none }
  if neighbors.finished.all(other => load * stalled_factor <= other.load()) { return :stalled }

  // A frame that's only slow because the machine is busy has used no more than its neighbors.
  if neighbors.finished.any(other => cpu <= other.cpu * runaway_factor) { return none }
  if has_company { none } else { :runaway }
}

// Frames that spin side by side look just like an explosion, so only their running time can tell.
pub fn needs_last_resort(wall: Duration, neighbors: Neighbors, patience: Duration) -> Bool {
  wall >= patience
    and not neighbors.finished.is_empty()
    and neighbors.finished.all(other => wall >= other.wall * last_resort_factor)
}

// Only a duplicate's processor time is compared, since at its low priority it may be slow just
// because the machine is busy.
pub fn is_stuck_duplicate(reading: Reading, neighbors: Neighbors, patience: Duration) -> Bool {
  is_spinning = not neighbors.finished.is_empty()
    and neighbors.finished.all(other => reading.cost.cpu > other.cpu * runaway_factor)
  reading.cost.wall >= patience and (reading.idle_for > 0s or is_spinning)
}
