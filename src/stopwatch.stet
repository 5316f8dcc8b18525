// Times a run, and estimates how much of that time was the runner's own wait for a processor.
// All times are in microseconds.
import unix
import ./evidence { Elapsed }
import ./waits { Usage }

// Each `wait_` is how long the runner had waited in all, at that moment.
pub type Stopwatch {
  started_at: Int,
  wait_before_start: Size,
  wait_after_start: Size,
  wait_when_last_awake: Size,
}

// Call this just before the process is started, and `note_started` just after.
pub fn Stopwatch.start() -> Stopwatch {
  waited = waits.own_wait()
  Stopwatch {
    started_at: Clock.monotonic_micros(),
    wait_before_start: waited,
    wait_after_start: waited,
    wait_when_last_awake: waited,
  }
}

pub fn Stopwatch.note_started(edit self) {
  @note_still_running()
  @wait_after_start = @wait_when_last_awake
}

// Our waits in the middle of a run don't hold it up, so those until now won't count.
pub fn Stopwatch.note_still_running(edit self) { @wait_when_last_awake = waits.own_wait() }

pub fn Stopwatch.age(self) -> Int { Clock.monotonic_micros() - @started_at }

// `wait_to_start` and `wait_to_notice` are the runner's own waits at the two ends of the run.
pub type Stopped { pub readonly elapsed: Elapsed, wait_to_start: Int, wait_to_notice: Size }

pub fn Stopwatch.stop(self) -> Stopped {
  // The clock counts whole microseconds, and no run takes none.
  elapsed = max(@age(), 1)
  Stopped {
    elapsed,
    wait_to_start: @wait_after_start - @wait_before_start,
    wait_to_notice: waits.own_wait_since(@wait_when_last_awake),
  }
}

// How much the runner's waits added to the time. `usage` is that of the command's first thread, and
// `used` is its leader's processor time.
pub fn Stopped.own_delay(self, usage: Usage, used: Size) -> Size {
  // Our own waits hold up the stopwatch, unless it was the new child that had our processor.
  waited = max(@wait_to_start - usage.ran, 0) + @wait_to_notice

  // Nor can they have added more to the time than the command's own work leaves room for.
  min(waited, max(@elapsed - least_life(usage, used), 0))
}

// The least time that a command which has ended can have taken.
fn least_life(usage: Usage, used: Size) -> Int {
  max(usage.ran + usage.waited, used / Process.cpu_count())
}
