// Times a run, leaving out its pauses, as by Ctrl-Z or SIGSTOP. Attempts are timed by this, and not
// by the clock.
//
// SIGSTOP can't be caught, so a pause is known by the SIGCONT that ends it. A long gap between two
// readings wouldn't do, since a slow disk makes those too.
import sockets { SignalQueue }
import tasks

// Have it catch up this often while waiting. A pause is only known to lie between two readings, so
// those have to be close together.
pub const reading_interval = 200ms

pub type Stopwatch {
  resumes: read SignalQueue,
  read_at: MonotonicTime,
  // Use this to act on what the runner has just measured, as in starting or ending a wait for room.
  // All that follows from one look then has that look's time. Anything else calls `read`.
  pub readonly last_reading: Duration = 0s,
}

// `resumes` has to receive :cont.
pub fn Stopwatch.start(resumes: SignalQueue) -> Stopwatch {
  Stopwatch { resumes, read_at: Clock.monotonic() }
}

// Returns how long the run has taken so far.
pub fn Stopwatch.read(edit self) -> Duration {
  @catch_up()
  @last_reading
}

// Takes a new reading.
pub fn Stopwatch.catch_up(edit self) {
  // The clock is read first, so that a pause which it includes has had its signal.
  now = Clock.monotonic()
  if tasks.uncanceled(forever, () => @resumes.next(wait: 0s)) is none {
    @last_reading += now - @read_at
    @read_at = now
  } else {
    // Some of the gap counts, so that even a stream of pauses can't keep a hung attempt going.
    resumed = Clock.monotonic()
    @last_reading += min(resumed - @read_at, reading_interval / 2)
    @read_at = resumed
  }
}
