// Picks the attempts that get a duplicate, by putting each to src/pace.stet with its neighbors.
part of runner

// Whether `other` is still at work on a frame next to the attempt's.
spec fn Runner.is_running_beside(self, other: Attempt, attempt: Attempt) -> Bool {
  not other.is_stopping()
    and @timings.is_beside(other.scratch.ticket.frame, attempt.scratch.ticket.frame)
}

// Whether a frame that's running beside the attempt has needed a quarter of its processor time.
spec fn Runner.has_heavy_running_neighbor(self, attempt: Attempt) -> Bool {
  any other in @attempts {
    @is_running_beside(other, attempt)
      and other.meter.reading.cost.cpu * 4 >= attempt.meter.reading.cost.cpu
  }
}

// Whether a neighbor, finished or running, has needed a quarter of the attempt's processor time.
spec fn Runner.has_heavy_neighbor(self, attempt: Attempt) -> Bool {
  cpu = attempt.meter.reading.cost.cpu
  (any other in @timings.finished {
    @timings.is_near(other.frame, attempt.scratch.ticket.frame) and other.cost.cpu * 4 >= cpu
  }) or @has_heavy_running_neighbor(attempt)
}

spec fn Runner.is_in_heavy_sequence(self, attempt: Attempt) -> Bool {
  attempt.meter.reading.load is some(load)
    and ((load > 250 and @has_heavy_neighbor(attempt))
      or (load > 20 and @has_heavy_running_neighbor(attempt)))
}

// Whether the attempt is overdue, and is either idle or a lone runaway.
spec fn Runner.is_stuck(self, attempt: Attempt) -> Bool {
  reading = attempt.meter.reading
  not attempt.is_stopping()
    and reading.load is some(load)
    and (load == 0 or not @has_heavy_neighbor(attempt))
    and reading.cost.wall >= @setup.patience
    and not @timings.finished.is_empty()
    and every other in @timings.finished {
      if @timings.is_near(other.frame, attempt.scratch.ticket.frame) {
        reading.cost.wall > other.cost.wall * 2
      }
    }
}

// Returns the attempts that deserve a duplicate, each with the reason.
fn Runner.suspects(self) -> List<(Ticket, Suspicion)> {
  claim every suspect in result {
    any attempt in @attempts {
      attempt.scratch.ticket == suspect.0 and not @is_in_heavy_sequence(attempt)
    }
  }

  claim every attempt in @attempts {
    if @is_stuck(attempt) {
      any suspect in result { suspect.0 == attempt.scratch.ticket }
    }
  }

  running = @running_costs()
  var suspects = List<(Ticket, Suspicion)>()
  for attempt in @attempts {
    if @suspicion_of(attempt, running) is some(suspicion) {
      suspects.push((attempt.ticket(), suspicion))
    }
  }

  suspects
}

fn Runner.running_costs(self) -> List<FrameCost> {
  @attempts.filter_map(attempt => {
    if attempt.is_stopping() { return none }
    FrameCost { frame: attempt.ticket().frame, cost: attempt.meter.reading.cost }
  })
}

fn Runner.suspicion_of(self, attempt: Attempt, running: [FrameCost]) -> Suspicion? {
  proved require running == @running_costs()
  claim if @is_in_heavy_sequence(attempt) { result is none }
  claim if @is_stuck(attempt) { result is not none }

  if attempt.is_stopping() { return none }
  neighbors = @timings.neighbors_of(attempt.ticket().frame, running)
  pace.suspect(attempt.meter.reading, neighbors, @setup.patience)
}

fn Runner.race_slow_frames(edit self, now: MonotonicTime) {
  // A heavy sequence isn't rendered twice.
  claim before Runner.start(_, work, _) {
    work is :race(original, _) and any attempt in old @attempts {
      attempt.scratch.ticket == original and not (old self).is_in_heavy_sequence(attempt)
    }
  }

  // No slot is left spare while a stuck original may have a duplicate and hasn't been given one.
  claim if @schedule.has_spare_slot() {
    every attempt in old @attempts {
      if (old self).is_stuck(attempt) {
        @schedule.has_served(attempt.scratch.ticket, old @schedule, now)
      }
    }
  }

  if not @schedule.has_spare_slot() { return }
  suspects = @suspects()
  for at, (ticket, suspicion) in suspects {
    invariant if @schedule.has_spare_slot() {
      every suspect in suspects[..at] { @schedule.has_served(suspect.0, old @schedule, now) }
    }

    invariant every other: Ticket {
      @schedule.duplicates_of(other) >= (old @schedule).duplicates_of(other)
        and (@schedule.may_race(other, now) or @schedule.has_served(other, old @schedule, now))
    }

    _ = @start(:race(ticket, suspicion), now)
  }
}
