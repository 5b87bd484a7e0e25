// Times a run, leaving out its pauses, as by Ctrl-Z or SIGSTOP. Attempts are timed by this, and not
// by the clock.
//
// SIGSTOP can't be caught, so a pause is known by the SIGCONT that ends it. A long gap between two
// readings wouldn't do, since a slow disk makes those too.
import sockets { SignalQueue }
import tasks

// Read it this often while waiting, since a pause is only known to lie between two readings.
pub const reading_interval = 200ms

pub type Stopwatch {
  resumes: read SignalQueue,
  last_read: MonotonicTime,
  // As of the last reading.
  pub readonly elapsed: Duration = 0s,
}

// `resumes` has to receive :cont.
pub fn Stopwatch.start(resumes: SignalQueue) -> Stopwatch {
  Stopwatch { resumes, last_read: Clock.monotonic() }
}

pub fn Stopwatch.read(edit self) -> Duration {
  // The clock is read first, so that a pause which it includes has had its signal.
  now = Clock.monotonic()
  if tasks.uncanceled(forever, () => @resumes.next(wait: 0s)) is none {
    @elapsed += now - @last_read
    @last_read = now
  } else {
    // Some of the gap counts, so that even a stream of pauses can't keep a hung attempt going.
    resumed = Clock.monotonic()
    @elapsed += min(resumed - @last_read, reading_interval / 2)
    @last_read = resumed
  }

  @elapsed
}
