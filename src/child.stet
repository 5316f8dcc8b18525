// Runs a command once, times it, and leaves none of its processes behind.
import exec
import io
import system
import tasks
import unix
import ./reaper { Reaper }
import ./runs { Outcome, Timing }
import ./waits

// `cause` is none for a file that isn't a program.
pub data CannotStart { program: Text, cause: system.FsError? }

pub CannotStart is Shown {
  fn text(self) -> Text {
    reason: Text = if @cause is some(cause) { "{cause}" } else { "it isn't a program" }
    "can't run {@program}: {reason}"
  }
}

// A program and its arguments.
pub type Words = List<Text> where it.size > 0

// Returns none if the task was canceled, or ran out of time, before the command ended.
pub fn run(words: Words, timeout: Duration, cleaner: Reaper) -> Outcome? {
  // Every way out of here, once the command has started, goes through the cleanup.
  claim after exec.start(_, _) returned :started(_) { Reaper.clean_up called }
  claim if succeeds and result is some(:timed(_)) { Reaper.clean_up returned :exited(0) }

  // A time is the stopwatch's own.
  claim if succeeds and result is some(:timed(timing)) { time returned some(timing) }

  // The command gets a group of its own, and a cleanup that fails is never passed over.
  claim before exec.start(_, start) { start.group is :new_group }
  claim if succeeds { Reaper.clean_up never failed }

  command = exec.any_command(words)
  wait_before_start = waits.own_wait() catch io.Error { reason: :canceled, .. } { return none }
  started_at = Clock.monotonic_micros()

  // A `:tree` would clean up by itself, but its helper reaps the child before /proc can be read.
  process = match exec.start(command, exec.Start { group: :new_group }) {
    :started(started) => started
    :not_runnable => fail CannotStart { program: words[0], cause: none }
    :failed(_) if tasks.is_canceled() => return none
    :failed(cause) => fail CannotStart { program: words[0], cause }
  }

  timing = time(process, started_at, wait_before_start, timeout, cleaner) catch e {
    _ = cleaner.clean_up(process)
    if tasks.is_canceled() { return none }
    fail e
  }

  is_cut_short = tasks.is_canceled()
  end = cleaner.clean_up(process)
  if is_cut_short { none } else { outcome(timing, end) }
}

// Waits for the process to end, and leaves it unreaped. Returns none if it didn't end in time.
fn time(
  process: exec.Child,
  started_at: Int,
  wait_before_start: Size,
  timeout: Duration,
  cleaner: Reaper,
) -> Timing? {
  claim if succeeds {
    last ends_within returned has_ended and (result is not none) == has_ended
  }

  // The clock stops before the last reads of /proc, which would otherwise add to every time.
  claim before Clock.monotonic_micros() {
    waits.own_wait_since never called and waits.of_process never called
  }

  wait_after_start = waits.own_wait()
  var watch = waits.Watch.new(Exec.pid(process)), pause = min_pause
  var wait_at_last_look = wait_after_start
  loop {
    time_left = timeout - (Clock.monotonic_micros() - started_at) * 1us
    if ends_within(process, min(pause, time_left)) { break }
    if time_left <= pause or tasks.is_canceled() { return none }

    wait_at_last_look = waits.own_wait()
    pause = look(edit watch, process, cleaner)
  }

  // The clock counts whole microseconds, and no run takes none.
  elapsed = max(Clock.monotonic_micros() - started_at, 1)
  wait_to_notice = waits.own_wait_since(wait_at_last_look)
  usage = waits.of_process(Exec.pid(process))

  // Our own waits hold up the stopwatch, unless it was the new child that had our processor.
  wait_to_start = max(wait_after_start - wait_before_start - usage.ran, 0)

  // Nor can they have added more to the time than the command's own work leaves room for.
  own_delay = min(wait_to_start + wait_to_notice, max(elapsed - least_life(process, usage), 0))
  Timing { elapsed, waited: watch.total_at_end(usage) + own_delay }
}

// The least time, in microseconds, that a command which has ended can have taken. `usage` is its
// first thread's.
fn least_life(process: exec.Child, usage: waits.Usage) -> Int {
  :ok(in_user, in_kernel, _) = Exec.resource_usage(process)
    else panic("a process that has ended, and isn't reaped, has its usage")
  max(usage.ran + usage.waited, (in_user + in_kernel) / Process.cpu_count())
}

fn ends_within(process: exec.Child, limit: Duration) -> Bool {
  tasks.limit_waits(limit, () => Exec.wait_without_reaping(process)) is :exited
    or Exec.has_ended(process)
}

const min_pause = 10ms

// Collects the run's waits so far, and then reaps its orphans, whose waits go with them.
// Returns how long to pause before the next look, so that looking takes at most 1% of a processor.
fn look(edit watch: waits.Watch, process: exec.Child, cleaner: Reaper) -> Duration {
  nanos_before = Process.read_clock(:thread)
  orphans = cleaner.leftovers()
  watch.look(orphans, () => Exec.has_ended(process))
  if not orphans.is_empty() { cleaner.reap_exited(() => Exec.has_ended(process)) }
  cost = (Process.read_clock(:thread) - nanos_before) / 1000 * 1us
  max(cost * 100, min_pause)
}

// `timing` is none for a process that had to be stopped.
fn outcome(timing: Timing?, end: exec.StopResult) -> Outcome {
  claim (result is :timed(_)) == (timing is not none and end is :exited(0))

  finished = timing else return :failed(:hung)
  match end {
    :exited(0) => :timed(finished)
    :exited(code) => :failed(:exited(code))
    :killed(signal) => :failed(:killed(signal))
    :gone | :timed_out => panic("a process that was seen to end can be reaped")
  }
}
