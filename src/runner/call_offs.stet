// Calls off a stuck duplicate, to free its slot for a frame that hasn't been raced yet.
part of runner

// What *stuck* means of a duplicate: it has run for the patience, and is idle or has used over four
// times the processor time of every finished neighbor.
spec fn Runner.is_stuck_duplicate(self, attempt: Attempt) -> Bool {
  reading = attempt.meter.reading
  is_spinning = not @timings.finished.is_empty() and every other in @timings.finished {
    if @timings.is_near(other.frame, attempt.scratch.ticket.frame) {
      reading.cost.cpu > other.cost.cpu * 4
    }
  }

  reading.cost.wall >= @setup.patience and (reading.idle_for > 0s or is_spinning)
}

// Whether the attempt is a stuck duplicate, and both it and its original are still at work.
spec fn Runner.is_expendable(self, attempt: Attempt) -> Bool {
  attempt.scratch.ticket.is_duplicate()
    and attempt.is_at_work()
    and @is_stuck_duplicate(attempt)
    and any original in @attempts {
      original.scratch.ticket.frame == attempt.scratch.ticket.frame
        and not original.scratch.ticket.is_duplicate()
        and original.is_at_work()
    }
}

fn Runner.may_call_off(self, attempt: Attempt) -> Bool {
  claim result == @is_expendable(attempt)

  frame = attempt.ticket().frame
  attempt.ticket().is_duplicate()
    and attempt.is_at_work()
    and pace.is_stuck_duplicate(
      attempt.meter.reading,
      @timings.neighbors_of(frame, []),
      @setup.patience,
    )
    and @attempts.any(
      rival => rival.ticket().frame == frame
        and not rival.ticket().is_duplicate()
        and rival.is_at_work()
    )
}

// Returns the position of the longest-running duplicate that may be called off.
fn Runner.next_call_off(self) -> Size? {
  claim (result is none) == every attempt in @attempts { not @is_expendable(attempt) }
  claim if result is some(position) {
    position < @attempts.size and @is_expendable(@attempts[position]) and every other in @attempts {
      if @is_expendable(other) {
        other.meter.reading.cost.wall <= @attempts[position].meter.reading.cost.wall
      }
    }
  }

  var candidates = List<(Size, Duration)>()
  for position, attempt in @attempts {
    invariant every candidate in candidates {
      candidate.0 < position
        and @is_expendable(@attempts[candidate.0])
        and candidate.1 == @attempts[candidate.0].meter.reading.cost.wall
    }

    invariant every other in @attempts[..position] {
      if @is_expendable(other) {
        any candidate in candidates { candidate.1 == other.meter.reading.cost.wall }
      }
    }

    if @may_call_off(attempt) { candidates.push((position, attempt.meter.reading.cost.wall)) }
  }

  (try candidates.max_by(((_, wall)) => wall)).0
}

// Whether a stalled or runaway attempt that lacks a slot may have one freed.
fn Runner.may_cause_call_off(self, original: Ticket, now: MonotonicTime) -> Bool {
  @schedule.may_race(original, now)
    and @schedule.duplicates_of(original) == 0
    and not @schedule.has_caused_call_off(original)
    // Its duplicate would run in place of the one that's called off.
    and @has_memory_beside(@attempts.size - 1, original)
}

fn Runner.call_off_for(edit self, original: Ticket, now: MonotonicTime) {
  // Only a stuck duplicate is called off.
  claim every i, attempt in old @attempts {
    @attempts[i].stage == attempt.stage
      or (@attempts[i].stage is :stopping(:called_off) and (old self).is_expendable(attempt))
  }

  // An original causes one call-off at most, and only before its own first duplicate.
  claim Attempt.stop.calls.size <= 1
  claim if Attempt.stop called {
    (old @schedule).duplicates_of(original) == 0
      and not (old @schedule).has_caused_call_off(original)
  }

  claim every ticket: Ticket {
    @schedule.has_caused_call_off(ticket)
      == ((old @schedule).has_caused_call_off(ticket)
        or (ticket == original and Attempt.stop called))
  }

  // It does cause one if it may, and there's a duplicate to call off.
  claim if (old self).may_cause_call_off(original, now)
      and any attempt in old @attempts { (old self).is_expendable(attempt) } {
    Attempt.stop called
  }

  if not @may_cause_call_off(original, now) { return }
  position = @next_call_off() else return
  @attempts[position].stop(:called_off, @stopwatch.last_reading)
  @schedule.note_call_off_for(original)
}

// A duplicate never holds a waiting frame's slot, so calling off any one frees a slot to race in.
fn Runner.call_off_stuck_duplicates(edit self, now: MonotonicTime) {
  // A frame's only live attempt is never called off.
  claim every attempt in old @attempts {
    if attempt.is_at_work() { @is_at_work_on(attempt.scratch.ticket.frame) }
  }

  // None is called off while a slot is free, or for the sake of a heavy sequence.
  claim before Runner.call_off_for(_, original, _) {
    not (old @schedule).has_slot_to_race() and any attempt in old @attempts {
      attempt.scratch.ticket == original and not (old self).is_in_heavy_sequence(attempt)
    }
  }

  if @schedule.has_slot_to_race() or @next_call_off() is none { return }
  for suspect in @suspects() { @call_off_for(suspect.ticket, now) }
}

spec fn Runner.is_at_work_on(self, frame: FrameNumber) -> Bool {
  any attempt in @attempts {
    attempt.scratch.ticket.frame == frame and attempt.is_at_work()
  }
}
