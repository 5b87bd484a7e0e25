// Decides what each slot does next. It knows nothing about processes or folders, so its rules can
// be proved.
import ./frames { FrameNumber }
import ./pace { Suspicion }

// Only duplicates may use the race slots.
pub data Allowance { slots: Size, race_slots: Size, retries: Size, retry_delay: Duration }

// The right to use a slot for one attempt. `round` is 1 at first, and one more for each retry.
// A round has its original attempt, whose `duplicate` is 0, and then duplicates 1, 2 and so on.
pub data Ticket { frame: FrameNumber, round: Int, duplicate: Int = 0, is_last_resort: Bool = false }

pub fn Ticket.is_duplicate(self) -> Bool { @duplicate != 0 }

// Returns the ticket of the original in the same round, which may be this one.
pub fn Ticket.original(self) -> Ticket {
  claim result.frame == @frame and result.round == @round
  claim not result.is_duplicate() and not result.is_last_resort

  Ticket { frame: @frame, round: @round }
}

pub fn Ticket.label(self) -> Text {
  match @duplicate {
    0 => "frame{@frame}-round{@round}"
    1 => "frame{@frame}-round{@round}-duplicate"
    else => "frame{@frame}-round{@round}-duplicate{@duplicate}"
  }
}

// Only originals wait, and there may be millions, so this is smaller than a ticket.
type Turn { frame: FrameNumber, round: Int, not_before: MonotonicTime }

fn Turn.ticket(self) -> Ticket { Ticket { frame: @frame, round: @round } }

// How far one original's race has come.
pub data Race {
  // How many duplicates it has had, and why it was given the latest.
  duplicates: Int = 0,
  suspicion: Suspicion? = none,
  // How many of those were called off, and so don't count toward the retries.
  call_offs: Int = 0,
  // When the next may start, once one has ended.
  next_due: MonotonicTime? = none,
  // Whether another frame's duplicate was called off, to make room for its first.
  has_caused_call_off: Bool = false,
}

pub type Schedule {
  pub readonly allowance: Allowance,
  // Every retry has the same delay, so the turn at the front is the first to be due.
  waiting: Deque<Turn> = Deque(),
  pub readonly running: List<Ticket> = [],
  // These are by their originals. Most have none, so ask `race_of`.
  races: Map<Ticket, Race> = Map(),
  pub readonly won: Set<FrameNumber> = Set(),
  given_up: Set<FrameNumber> = Set(),
  pub readonly finished: ProofOnly<List<Ticket>> = proof_only([]),
}
  claim @running.count(ticket => not ticket.is_duplicate()) <= @allowance.slots
  claim @running.size <= @allowance.slots + @allowance.race_slots
  // While a duplicate runs outside the race slots, there's a free slot for every waiting frame.
  claim if @running.count(ticket => ticket.is_duplicate()) > @allowance.race_slots {
    @running.size + @waiting.size <= @allowance.slots + @allowance.race_slots
  }
  // A frame never has two originals or two duplicates running, and rivals are in the same round.
  claim every i, a in @running {
    every j, b in @running {
      if i != j and a.frame == b.frame {
        a.round == b.round and a.is_duplicate() != b.is_duplicate()
      }
    }
  }
  // At most one last-resort duplicate runs at a time.
  claim every i, a in @running {
    every j, b in @running {
      if a.is_last_resort and b.is_last_resort { i == j }
    }
  }
  // Only an original that has been raced has a duplicate running, or a delay to wait out.
  claim every ticket in @running {
    if ticket.is_duplicate() {
      @races.get(ticket.original()) is some(race) and race.duplicates >= 1
    } else {
      not ticket.is_last_resort
    }
  }
  claim every _, race in @races {
    if race.next_due is not none { race.duplicates >= 1 }
  }
  // An original has at most `retries` duplicates after its first, apart from those called off.
  claim every _, race in @races {
    race.call_offs >= 0 and 0 <= race.duplicates <= @allowance.retries + 1 + race.call_offs
  }
  // The report knows that an original was raced by its suspicion.
  claim every _, race in @races { (race.suspicion is none) == (race.duplicates == 0) }
  // A frame waits once, and only while it's neither running nor won.
  claim every i, a in @waiting {
    every j, b in @waiting {
      if i != j { a.frame != b.frame }
    }
  }
  claim every turn in @waiting {
    not @won.has(turn.frame) and every ticket in @running { ticket.frame != turn.frame }
  }
  // No round is skipped, and none is beyond the retries.
  claim every ticket in @running { is_next_round(ticket, @finished, @allowance) }
  claim every turn in @waiting { is_next_round(turn.ticket(), @finished, @allowance) }
  claim every frame in @given_up { has_had_rounds(frame, @allowance.retries + 1, @finished) }
  claim every method { @allowance == old @allowance }
  claim every method {
    every ticket: Ticket { @duplicates_of(ticket) >= (old self).duplicates_of(ticket) }
  }
  claim every method {
    every original: Ticket {
      if (old self).has_caused_call_off(original) { @has_caused_call_off(original) }
    }
  }
  // No frame is forgotten.
  claim every method {
    every frame: FrameNumber {
      if (old self).accounts_for(frame) { @accounts_for(frame) }
    }
  }

pub spec fn has_had_rounds(frame: FrameNumber, rounds: Int, finished: [Ticket]) -> Bool {
  every round in 1..=rounds {
    any ticket in finished { ticket.frame == frame and ticket.round == round }
  }
}

spec fn is_next_round(ticket: Ticket, finished: [Ticket], allowance: Allowance) -> Bool {
  1 <= ticket.round <= allowance.retries + 1
    and has_had_rounds(ticket.frame, ticket.round - 1, finished)
}

pub spec fn Schedule.accounts_for(self, frame: FrameNumber) -> Bool {
  @won.has(frame)
    or @given_up.has(frame)
    or (any ticket in @running { ticket.frame == frame })
    or (any turn in @waiting { turn.frame == frame })
}

pub fn Schedule.new(allowance: Allowance) -> Schedule { Schedule { allowance } }

pub fn Schedule.add(edit self, frame: FrameNumber, now: MonotonicTime) {
  proved require @running.is_empty() and not @accounts_for(frame)
  claim every other: FrameNumber {
    @accounts_for(other) == (other == frame or (old self).accounts_for(other))
  }

  @waiting.push_back(Turn { frame, round: 1, not_before: now })
}

pub fn Schedule.is_over(self) -> Bool {
  claim if result {
    every frame: FrameNumber {
      if @accounts_for(frame) { @won.has(frame) or @given_up.has(frame) }
    }
  }

  @waiting.is_empty() and @running.is_empty()
}

// Gives a free slot to the frame that has waited longest.
pub fn Schedule.start_next(edit self, now: MonotonicTime) -> Ticket? {
  // Only originals can keep a frame that's due from starting, and never a duplicate.
  claim (result is not none)
    == old (@running.count(ticket => not ticket.is_duplicate()) < @allowance.slots
      and @waiting.size > 0
      and @waiting[0].not_before <= now)
  claim if result is some(started) {
    started == (old @waiting)[0].ticket() and @running == old @running + [started]
  }

  claim identical(@races, old @races)

  next = try @waiting.first()
  originals = @running.count(other => not other.is_duplicate())
  if originals >= @allowance.slots or now < next.not_before { return none }
  ticket = next.ticket()
  _ = @waiting.pop_front()
  @running.push(ticket)
  ticket
}

pub fn Schedule.race_of(self, original: Ticket) -> Race { @races.get(original) else Race {} }

pub fn Schedule.duplicates_of(self, original: Ticket) -> Int { @race_of(original).duplicates }

pub fn Schedule.call_offs_of(self, original: Ticket) -> Int { @race_of(original).call_offs }

pub fn Schedule.has_caused_call_off(self, original: Ticket) -> Bool {
  @race_of(original).has_caused_call_off
}

// Notes that another frame's duplicate has been called off for the original's sake.
pub fn Schedule.note_call_off_for(edit self, original: Ticket) {
  @races.get_or_insert(original, Race {}).has_caused_call_off = true
}

// Whether an attempt may be given a duplicate now, if there's a slot for it.
pub fn Schedule.may_race(self, original: Ticket, now: MonotonicTime) -> Bool {
  // Nothing stands in the way of an original's first duplicate.
  claim if @running.has(original)
      and not original.is_duplicate()
      and not @won.has(original.frame)
      and @duplicates_of(original) == 0 {
    result
  }

  race = @race_of(original)
  if race.next_due is some(due) and now < due { return false }
  @running.has(original)
    and not @won.has(original.frame)
    and not @running.any(rival => rival.frame == original.frame and rival.is_duplicate())
    and race.duplicates - race.call_offs <= @allowance.retries
}

// Whether an original that the `earlier` schedule could have raced has had a duplicate since.
pub spec fn Schedule.has_served(
  self,
  original: Ticket,
  earlier: Schedule,
  now: MonotonicTime,
) -> Bool {
  if earlier.may_race(original, now) { @duplicates_of(original) > earlier.duplicates_of(original) }
}

pub fn Schedule.has_last_resort(self) -> Bool { @running.any(ticket => ticket.is_last_resort) }

// Gives a race slot or a spare one to a duplicate of a running attempt.
pub fn Schedule.start_duplicate(
  edit self,
  original: Ticket,
  suspicion: Suspicion,
  now: MonotonicTime,
) -> Ticket? {
  claim (result is not none)
    == old (@has_slot_to_race()
      and @may_race(original, now)
      and not (suspicion is :last_resort and @has_last_resort()))

  // Each duplicate is counted, and a duplicate is never raced itself.
  claim if result is some(started) {
    not @won.has(started.frame)
      and not original.is_duplicate()
      and started == Ticket {
        ..original,
        duplicate: (old self).duplicates_of(original) + 1,
        is_last_resort: suspicion is :last_resort,
      }
      and @race_of(original).suspicion == suspicion
      and @duplicates_of(original) == started.duplicate
      and @running == old @running + [started]
  }

  // No other original's race changes.
  claim every other: Ticket {
    if result is none or other != original { @race_of(other) == (old self).race_of(other) }
  }

  if not @has_slot_to_race() or not @may_race(original, now) { return none }
  is_last_resort = suspicion is :last_resort
  if is_last_resort and @has_last_resort() { return none }
  edit race = @races.get_or_insert(original, Race {})
  race.duplicates += 1
  race.suspicion = suspicion
  duplicate = Ticket { ..original, duplicate: race.duplicates, is_last_resort }
  @running.push(duplicate)
  duplicate
}

// Duplicates count against the race slots first. Beyond those they need a spare slot, which is a
// free one that no waiting frame will need.
pub fn Schedule.has_slot_to_race(self) -> Bool {
  spec in_race_slots = min(@running.count(ticket => ticket.is_duplicate()), @allowance.race_slots)
  claim result
    == (in_race_slots < @allowance.race_slots
      or @allowance.slots - (@running.size - in_race_slots) > @waiting.size)

  @running.count(ticket => ticket.is_duplicate()) < @allowance.race_slots
    or @running.size + @waiting.size < @allowance.slots + @allowance.race_slots
}

// Notes that a frame is in the shot folder.
pub fn Schedule.win(edit self, frame: FrameNumber) {
  proved require any ticket in @running { ticket.frame == frame }

  @won.add(frame)
}

// Frees an attempt's slot. If that leaves its frame with no result and no rival that might give
// one, the frame is retried or given up.
pub fn Schedule.finish(
  edit self,
  ticket: Ticket,
  now: MonotonicTime,
  was_called_off: Bool = false,
) {
  claim any i, ended in old @running { ended == ticket and @running == (old @running).without(i) }

  // A frame is only given up once its last retry has failed.
  claim every frame in @given_up {
    (old @given_up).has(frame)
      or (frame == ticket.frame and ticket.round > @allowance.retries and not @won.has(frame))
  }

  // A frame isn't rendered again once it's won, or has had its retries.
  claim if @won.has(ticket.frame) or ticket.round > @allowance.retries { @waiting == old @waiting }

  // Otherwise, once both rivals have failed, it's queued for the next round.
  claim if not @won.has(ticket.frame)
      and ticket.round <= @allowance.retries
      and not @running.any(rival => rival.frame == ticket.frame) {
    @waiting.last() is some(turn) and turn.frame == ticket.frame and turn.round == ticket.round + 1
  }

  // A duplicate uses up no round, and the next one waits for the retry delay.
  claim if @running.any(rival => rival.frame == ticket.frame) { @waiting == old @waiting }
  claim every time: MonotonicTime {
    if ticket.is_duplicate() and time < now + @allowance.retry_delay {
      not @may_race(ticket.original(), time)
    }
  }

  // Then it may start, if the original is still running and hasn't had all of its duplicates.
  claim every original in @running {
    if ticket.is_duplicate()
        and original.frame == ticket.frame
        and not @won.has(original.frame)
        and @duplicates_of(original) - @call_offs_of(original) <= @allowance.retries {
      @may_race(original, now + @allowance.retry_delay)
    }
  }

  // The slot of a duplicate whose original carries on can always be used for another race.
  claim if ticket.is_duplicate() and @running.any(rival => rival.frame == ticket.frame) {
    @has_slot_to_race()
  }

  // A call-off gives its own original one duplicate back, and nothing else does.
  claim every original: Ticket {
    is_refunded = was_called_off and ticket.is_duplicate() and original == ticket.original()
    @call_offs_of(original) == (old self).call_offs_of(original) + if is_refunded { 1 } else { 0 }
  }

  position = @running.find(ticket) else panic("only a running attempt can finish")
  _ = @running.remove(position)
  @finished = proof_only(@finished + [ticket])
  if ticket.is_duplicate() {
    edit race = @races.get_or_insert(ticket.original(), Race {})
    race.next_due = now + @allowance.retry_delay
    if was_called_off { race.call_offs += 1 }
  }

  if @won.has(ticket.frame) or @running.any(rival => rival.frame == ticket.frame) { return }

  if ticket.round > @allowance.retries {
    @given_up.add(ticket.frame)
  } else {
    not_before = now + @allowance.retry_delay
    @waiting.push_back(Turn { frame: ticket.frame, round: ticket.round + 1, not_before })
  }
}
