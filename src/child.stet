// Runs a command once, times it, and leaves none of its processes behind.
import exec
import system
import tasks
import ./runs { Outcome, Timing }
import ./waits

pub type Problem = cannot_start(Text, system.FsError?) | cannot_clean_up(system.FsError)

pub Problem is Shown {
  fn text(self) -> Text {
    match self {
      :cannot_start(program, some(cause)) => "can't run {program}: {cause}"
      :cannot_start(program, none) => "can't run {program}: it isn't a program"
      :cannot_clean_up(cause) => "can't clean up the processes that a command leaves: {cause}"
    }
  }
}

// A program and its arguments.
pub type Words = List<Text> where it.size > 0

// Call this once, before any run.
pub fn prepare() {
  waits.check_available()

  // A process that leaves its group then becomes our child when its parent dies, and can be found.
  if Exec.adopt_orphans() is :failed(cause) { fail Problem.cannot_clean_up(cause) }
}

// Returns none if the task was canceled, or ran out of time, before the command ended.
pub fn run(words: Words, timeout: Duration) -> Outcome? {
  command = exec.any_command(words)
  wait_before_start = waits.own_wait()
  started_at = Clock.monotonic_micros()

  // A `:tree` would clean up by itself, but its helper reaps the child before /proc can be read.
  process = match exec.start(command, exec.Start { group: :new_group }) {
    :started(started) => started
    :not_runnable => fail Problem.cannot_start(words[0], none)
    :failed(_) if tasks.is_canceled() => return none
    :failed(cause) => fail Problem.cannot_start(words[0], cause)
  }

  timing = time(process, started_at, wait_before_start, timeout) catch e {
    _ = clean_up(process)
    if tasks.is_canceled() { return none }
    fail e
  }

  is_cut_short = tasks.is_canceled()
  end = clean_up(process)
  if is_cut_short { none } else { outcome(timing, end) }
}

// Waits for the process to end, and leaves it unreaped. Returns none if it didn't end in time.
fn time(
  process: exec.Child,
  started_at: Int,
  wait_before_start: Size,
  timeout: Duration,
) -> Timing? {
  wait_after_start = waits.own_wait()
  if tasks.limit_waits(timeout, () => Exec.wait_without_reaping(process)) is not :exited {
    return none
  }

  // The clock counts whole microseconds, and no run takes none.
  elapsed = max(Clock.monotonic_micros() - started_at, 1)
  wait_to_notice = waits.own_wait() - wait_after_start
  usage = waits.of_process(Exec.pid(process))

  // Our own waits hold up the stopwatch, unless it was the new child that had our processor.
  wait_to_start = max(wait_after_start - wait_before_start - usage.ran, 0)
  Timing { elapsed, waited: wait_to_start + usage.waited + wait_to_notice }
}

// `timing` is none for a process that had to be stopped.
fn outcome(timing: Timing?, end: exec.StopResult) -> Outcome {
  claim (result is :timed(_)) == (timing is not none and end is :exited(0))

  finished = timing else return :failed(:hung)
  match end {
    :exited(0) => :timed(finished)
    :exited(code) => :failed(:exited(code))
    :killed(signal) => :failed(:killed(signal))
    :gone | :timed_out => panic("a process that was seen to end can be reaped")
  }
}

// Kills the process's group and whatever escaped from it, and waits until they're all gone. Returns
// how the process itself ended.
fn clean_up(process: exec.Child) -> exec.StopResult {
  tasks.uncanceled(forever, () => {
    // The leader hasn't been reaped, so its ID can't yet name somebody else's group.
    end = exec.stop(process, :kill, 0s)
    if end is :timed_out { fail Problem.cannot_clean_up(:busy) }

    exec.stop_adopted(:kill, 0s) catch cause { fail Problem.cannot_clean_up(cause) }
    while Exec.reap() is :exited(_, _) | :killed(_, _) {}
    end
  })
}
