// Decides what each slot does next. It knows nothing about processes or folders, so its rules can
// be proved.
import ./frames { FrameNumber }

pub data Allowance { slots: Size, retries: Size, retry_delay: Duration }

// The right to use a slot for one attempt. `round` is 1 at first, and one more for each retry.
pub data Ticket { frame: FrameNumber, round: Int }

pub fn Ticket.label(self) -> Text { "frame{@frame}-round{@round}" }

type Turn { ticket: Ticket, not_before: MonotonicTime }

pub type Schedule {
  allowance: Allowance,
  // Every retry has the same delay, so the turn at the front is the first to be due.
  waiting: Deque<Turn> = Deque(),
  running: List<Ticket> = [],
  won: Set<FrameNumber> = Set(),
  given_up: Set<FrameNumber> = Set(),
}
  claim @running.size <= @allowance.slots
  // No frame is forgotten.
  claim every method {
    every frame: FrameNumber {
      if (old self).accounts_for(frame) { @accounts_for(frame) }
    }
  }

spec fn Schedule.accounts_for(self, frame: FrameNumber) -> Bool {
  @won.has(frame)
    or @given_up.has(frame)
    or (any ticket in @running { ticket.frame == frame })
    or (any turn in @waiting { turn.ticket.frame == frame })
}

pub fn Schedule.new(allowance: Allowance) -> Schedule { Schedule { allowance } }

pub fn Schedule.add(edit self, frame: FrameNumber, now: MonotonicTime) {
  claim @accounts_for(frame)

  @waiting.push_back(Turn { ticket: Ticket { frame, round: 1 }, not_before: now })
}

pub fn Schedule.is_over(self) -> Bool {
  claim if result {
    every frame: FrameNumber {
      if @accounts_for(frame) { @won.has(frame) or @given_up.has(frame) }
    }
  }

  @waiting.is_empty() and @running.is_empty()
}

// Gives a free slot to the frame that has waited longest.
pub fn Schedule.start_next(edit self, now: MonotonicTime) -> Ticket? {
  claim (result is not none)
    == old (@running.size < @allowance.slots
      and @waiting.size > 0
      and @waiting[0].not_before <= now)
  claim if result is some(started) { @running == old @running + [started] }

  next = try @waiting.first()
  if @running.size >= @allowance.slots or now < next.not_before { return none }
  ticket = next.ticket
  _ = @waiting.pop_front()
  @running.push(ticket)
  ticket
}

pub fn Schedule.is_won(self, frame: FrameNumber) -> Bool { @won.has(frame) }

// Notes that a frame is in the shot folder.
pub fn Schedule.win(edit self, frame: FrameNumber) { @won.add(frame) }

// Frees an attempt's slot. If that leaves its frame with no result, it's retried or given up.
pub fn Schedule.finish(edit self, ticket: Ticket, now: MonotonicTime) {
  // A frame is only given up once its last retry has failed.
  claim every frame in @given_up {
    (old @given_up).has(frame)
      or (frame == ticket.frame and ticket.round > @allowance.retries and not @won.has(frame))
  }

  // A frame isn't rendered again once it's won, or has had its retries.
  claim if @won.has(ticket.frame) or ticket.round > @allowance.retries { @waiting == old @waiting }

  position = @running.find(ticket) else panic("only a running attempt can finish")
  _ = @running.remove(position)
  if @won.has(ticket.frame) { return }

  if ticket.round > @allowance.retries {
    @given_up.add(ticket.frame)
  } else {
    retry = Ticket { frame: ticket.frame, round: ticket.round + 1 }
    @waiting.push_back(Turn { ticket: retry, not_before: now + @allowance.retry_delay })
  }
}
