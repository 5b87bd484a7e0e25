// Picks the attempts that get a duplicate, by putting each to src/pace.stet with its neighbors.
part of runner

// Whether `other` hasn't been told to stop, and has at most one finished frame between it and the
// attempt. It counts even if its command has exited.
spec fn Runner.is_running_beside(self, other: Attempt, attempt: Attempt) -> Bool {
  not other.is_stopping()
    and @timings.is_beside(other.scratch.ticket.frame, attempt.scratch.ticket.frame)
}

// Whether a frame that's running beside the attempt has needed a quarter of its processor time.
spec fn Runner.has_heavy_running_neighbor(self, attempt: Attempt) -> Bool {
  any other in @attempts {
    @is_running_beside(other, attempt)
      and other.meter.reading.cost.cpu * 4 >= attempt.meter.reading.cost.cpu
  }
}

// Whether a neighbor, finished or running, has needed a quarter of the attempt's processor time.
spec fn Runner.has_heavy_neighbor(self, attempt: Attempt) -> Bool {
  cpu = attempt.meter.reading.cost.cpu
  (any other in @timings.finished {
    @timings.is_near(other.frame, attempt.scratch.ticket.frame) and other.cost.cpu * 4 >= cpu
  }) or @has_heavy_running_neighbor(attempt)
}

spec fn Runner.is_in_heavy_sequence(self, attempt: Attempt) -> Bool {
  attempt.meter.reading.load is some(load)
    and ((load > 250 and @has_heavy_neighbor(attempt))
      or (load > 20 and @has_heavy_running_neighbor(attempt)))
}

// Whether the attempt is overdue, and is either idle or a lone runaway. These are the suspects that
// are proved to be raced. One that's stalled without being idle is raced too, but that's only
// tested.
spec fn Runner.is_idle_or_runaway(self, attempt: Attempt) -> Bool {
  reading = attempt.meter.reading
  not attempt.is_stopping()
    and reading.load is some(load)
    and (load == 0 or not @has_heavy_neighbor(attempt))
    and reading.cost.wall >= @setup.patience
    and not @timings.finished.is_empty()
    and every other in @timings.finished {
      if @timings.is_near(other.frame, attempt.scratch.ticket.frame) {
        reading.cost.wall > other.cost.wall * 2
      }
    }
}

// Those that have had no duplicate in this round go first, and then the longest-running.
spec fn Runner.goes_before(self, attempt: Attempt, other: Attempt) -> Bool {
  is_new = @schedule.duplicates_of(attempt.scratch.ticket) == 0
  is_other_new = @schedule.duplicates_of(other.scratch.ticket) == 0
  if is_new != is_other_new { return is_new }
  attempt.meter.reading.cost.wall > other.meter.reading.cost.wall
}

// The lowest rank goes first.
fn Runner.rank_of(self, attempt: Attempt) -> (Bool, Duration) {
  (@schedule.duplicates_of(attempt.ticket()) > 0, -attempt.meter.reading.cost.wall)
}

data Suspect { ticket: Ticket, suspicion: Suspicion, rank: (Bool, Duration) }

// Returns the attempts that are stalled or runaways, in the order that they're to be raced.
fn Runner.suspects(self) -> List<Suspect> {
  claim every suspect in result {
    suspect.suspicion is not :last_resort and any attempt in @attempts {
      attempt.scratch.ticket == suspect.ticket
        and @rank_of(attempt) == suspect.rank
        and not @is_in_heavy_sequence(attempt)
    }
  }

  claim every i in 0..result.size {
    every j in 0..i { result[j].rank <= result[i].rank }
  }

  claim every attempt in @attempts {
    if @is_idle_or_runaway(attempt) {
      any suspect in result { suspect.ticket == attempt.scratch.ticket }
    }
  }

  running = @running_costs()
  var suspects = List<Suspect>()
  for attempt in @attempts {
    if @suspicion_of(attempt, running) is some(suspicion) {
      suspects.push(Suspect { ticket: attempt.ticket(), suspicion, rank: @rank_of(attempt) })
    }
  }

  suspects.sorted_by(suspect => suspect.rank)
}

fn Runner.running_costs(self) -> List<FrameCost> {
  @attempts.filter_map(attempt => {
    if attempt.is_stopping() { return none }
    FrameCost { frame: attempt.ticket().frame, cost: attempt.meter.reading.cost }
  })
}

fn Runner.suspicion_of(self, attempt: Attempt, running: [FrameCost]) -> Suspicion? {
  proved require running == @running_costs()
  claim if @is_in_heavy_sequence(attempt) { result is none }
  claim if @is_idle_or_runaway(attempt) { result is not none }
  claim result != :last_resort

  if attempt.is_stopping() { return none }
  neighbors = @timings.neighbors_of(attempt.ticket().frame, running)
  pace.suspect(attempt.meter.reading, neighbors, @setup.patience)
}

fn Runner.race_slow_frames(edit self, now: MonotonicTime) {
  // A heavy sequence isn't rendered twice.
  claim before Runner.start(_, work, _) {
    work is :race(original, _) and any attempt in old @attempts {
      attempt.scratch.ticket == original and not (old self).is_in_heavy_sequence(attempt)
    }
  }

  // An idle or runaway original that may have a duplicate is given one, while there's room for it.
  claim every attempt in old @attempts {
    if (old self).is_idle_or_runaway(attempt) and @has_room_for(attempt.scratch.ticket) {
      @schedule.has_served(attempt.scratch.ticket, old @schedule, now)
    }
  }

  // It's never overtaken by one that's behind it in line, unless it's short of memory.
  claim every attempt in old @attempts {
    every other in old @attempts {
      if (old self).is_idle_or_runaway(attempt)
          and @memory.fits_duplicate_of(attempt.scratch.ticket)
          and (old self).goes_before(attempt, other)
          and not @schedule.has_served(attempt.scratch.ticket, old @schedule, now) {
        @schedule.duplicates_of(other.scratch.ticket)
          == (old @schedule).duplicates_of(other.scratch.ticket)
      }
    }
  }

  if not @schedule.has_slot_to_race() { return }
  suspects = @suspects()
  for at, next in suspects {
    invariant every suspect in suspects[..at] {
      if @has_room_for(suspect.ticket) { @schedule.has_served(suspect.ticket, old @schedule, now) }
    }

    invariant every other: Ticket {
      @schedule.duplicates_of(other) >= (old @schedule).duplicates_of(other)
        and (@schedule.may_race(other, now) or @schedule.has_served(other, old @schedule, now))
    }

    invariant every other: Ticket {
      if @schedule.duplicates_of(other) != (old @schedule).duplicates_of(other) {
        any i in 0..at {
          suspects[i].ticket == other and every j in 0..i {
            if @memory.fits_duplicate_of(suspects[j].ticket) {
              @schedule.has_served(suspects[j].ticket, old @schedule, now)
            }
          }
        }
      }
    }

    _ = @start(:race(next.ticket, next.suspicion), now)
  }
}

// Whether the attempt has run for the patience, and twenty times as long as each finished neighbor.
spec fn Runner.is_far_overdue(self, attempt: Attempt) -> Bool {
  wall = attempt.meter.reading.cost.wall
  not attempt.is_stopping()
    and wall >= @setup.patience
    and not @timings.finished.is_empty()
    and every other in @timings.finished {
      if @timings.is_near(other.frame, attempt.scratch.ticket.frame) {
        wall >= other.cost.wall * 20
      }
    }
}

fn Runner.needs_last_resort(self, attempt: Attempt) -> Bool {
  claim result == @is_far_overdue(attempt)

  neighbors = @timings.neighbors_of(attempt.ticket().frame, [])
  not attempt.is_stopping()
    and pace.needs_last_resort(attempt.meter.reading.cost.wall, neighbors, @setup.patience)
}

spec fn Runner.may_have_last_resort(self, attempt: Attempt, now: MonotonicTime) -> Bool {
  @is_far_overdue(attempt)
    and @schedule.may_race(attempt.scratch.ticket, now)
    and @has_room_for(attempt.scratch.ticket)
}

// Whether the ticket is that of the first attempt in line that may have a last resort.
spec fn Runner.is_next_last_resort(self, ticket: Ticket, now: MonotonicTime) -> Bool {
  any attempt in @attempts {
    attempt.scratch.ticket == ticket
      and @may_have_last_resort(attempt, now)
      and every other in @attempts {
        if @may_have_last_resort(other, now) { not @goes_before(other, attempt) }
      }
  }
}

fn Runner.next_last_resort(self, now: MonotonicTime) -> Ticket? {
  claim if result is some(ticket) { @is_next_last_resort(ticket, now) }
  claim if result is none {
    every attempt in @attempts { not @may_have_last_resort(attempt, now) }
  }

  candidates = @attempts.filter_map(attempt => {
    if not @needs_last_resort(attempt) or not @schedule.may_race(attempt.ticket(), now) {
      return none
    }

    if not @has_room_for(attempt.ticket()) { return none }
    (attempt.ticket(), @rank_of(attempt))
  })

  (try candidates.min_by(((_, rank)) => rank)).0
}

// This follows `race_slow_frames`, so a frame that another rule races already has its duplicate.
fn Runner.race_as_last_resort(edit self, now: MonotonicTime) {
  claim before Runner.start(_, work, _) {
    work is :race(original, :last_resort) and (old self).is_next_last_resort(original, now)
  }

  // If a frame may have a last resort and there's room, one is started, unless one is running.
  claim if not (old @schedule).has_last_resort()
      and any attempt in old @attempts { (old self).may_have_last_resort(attempt, now) } {
    any ticket in old @schedule.running {
      @schedule.duplicates_of(ticket) > (old @schedule).duplicates_of(ticket)
    }
  }

  if not @schedule.has_slot_to_race() { return }
  if @next_last_resort(now) is some(ticket) { _ = @start(:race(ticket, :last_resort), now) }
}

// Whether only the lack of a slot or of memory keeps the attempt from a duplicate.
fn Runner.is_waiting(self, attempt: Attempt, running: [FrameCost], now: MonotonicTime) -> Bool {
  proved require running == @running_costs()

  if @has_room_for(attempt.ticket()) or not @schedule.may_race(attempt.ticket(), now) {
    return false
  }

  @suspicion_of(attempt, running) is not none
    or (@needs_last_resort(attempt) and not @schedule.has_last_resort())
}

fn Runner.note_waits(edit self, now: MonotonicTime) {
  running = @running_costs()
  waiting = @attempts.map(attempt => @is_waiting(attempt, running, now))
  for position, edit attempt in @attempts {
    attempt.set_waiting(waiting[position], @stopwatch.last_reading)
  }
}
