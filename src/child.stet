// Runs a command or a step once, times it, and leaves none of its processes behind.
import exec
import io
import system
import tasks
import ./evidence { Elapsed }
import ./exit_codes { ExitCodes, only_zero }
import ./reaper { Reaper, ends_within, processor_time }
import ./runs { Failure, Timing, Work }
import ./sampling { Sampler }
import ./search { CannotStart, Program }
import ./stopwatch { Stopwatch }
import ./waits

// What to start for a command or a step.
pub data Job {
  program: Program,
  arguments: List<Text> = [],
  allowed: ExitCodes = only_zero,  // the codes with which it has worked
  shows_errors: Bool = false,      // whether its error output is ours, or is discarded
}

pub type ProcessOutcome = timed(Timing) | failed(Failure)

// Returns none if the task was canceled, or ran out of time, before the job ended.
pub fn run(job: Job, timeout: Duration, cleaner: Reaper) -> ProcessOutcome? {
  // Every way out of here, once the command has started, goes through the cleanup.
  claim after exec.start(_, _) returned :started(_) { Reaper.clean_up called }
  claim if succeeds and result is some(:timed(_)) {
    last Reaper.clean_up returned cleanup
      and cleanup.end is :exited(code)
      and (code == 0 or job.allowed.listed.has(code))
  }

  // A time is the stopwatch's own.
  claim if succeeds and result is some(:timed(timing)) {
    last time returned some(reading)
      and timing.elapsed == reading.elapsed
      and timing.waited == reading.waited
  }

  // The command gets a group of its own, and a cleanup that fails is never passed over.
  claim before exec.start(_, start) { start.group is :new_group }
  claim if succeeds { Reaper.clean_up never failed }

  program = job.program
  command = exec.any_program(program.file, job.arguments)
  options = exec.Start {
    group: :new_group,
    error: if job.shows_errors { :inherit } else { :discard },
    argv0: system.any_setting(program.name),
  }

  var stopwatch = Stopwatch.start() catch io.Error { reason: :canceled, .. } { return none }

  // A `:tree` would clean up by itself, but its helper reaps the child before /proc can be read.
  process = match exec.start(command, options) {
    :started(started) => started
    :not_runnable => fail CannotStart { program, cause: none }
    :failed(_) if tasks.is_canceled() => return none
    :failed(cause) => fail CannotStart { program, cause }
  }

  reading = time(process, edit stopwatch, timeout, cleaner) catch e {
    _ = cleaner.clean_up(process)
    if tasks.is_canceled() { return none }
    fail e
  }

  is_cut_short = tasks.is_canceled()
  cleanup = cleaner.clean_up(process)
  if is_cut_short { return none }
  outcome(reading?.timing(cleanup.used_by_leftovers), cleanup.end, job.allowed)
}

// What's known of a run when its leader ends, in microseconds. `used` is the processor time of the
// processes that have been reaped and of the leader, and `watched` is the time that `waited`
// covers.
data Reading { elapsed: Elapsed, waited: Size, used: Size, watched: Size }

fn Reading.timing(self, used_by_leftovers: Size) -> Timing {
  used = @used + used_by_leftovers

  // A process that's watched can be missing from `used`, if its parent ignores SIGCHLD.
  work = Work { used, unwatched: max(used - @watched, 0) }
  Timing { elapsed: @elapsed, waited: @waited, work }
}

// Waits for the process to end, and leaves it unreaped. Returns none if it didn't end in time.
fn time(
  process: exec.Child,
  edit stopwatch: Stopwatch,
  timeout: Duration,
  cleaner: Reaper,
) -> Reading? {
  claim if succeeds {
    last ends_within returned has_ended and (result is not none) == has_ended
  }

  // The clock stops before the last reads of /proc, which would otherwise add to every time.
  claim before Clock.monotonic_micros() {
    waits.own_wait_since never called and waits.of_process never called
  }

  stopwatch.note_started()
  var sampler = Sampler.new(Exec.pid(process))
  if not ends_in_time(process, edit stopwatch, edit sampler, timeout, cleaner) { return none }

  stopped = stopwatch.stop()
  usage = waits.of_process(Exec.pid(process))
  used = processor_time(process)
  sampled = sampler.totals(usage)
  Reading {
    elapsed: stopped.elapsed,
    waited: sampled.waited + stopped.own_delay(usage, used),
    used: used + sampled.used_by_orphans,
    watched: sampled.watched,
  }
}

// Enforces the timeout, and wakes the sampler whenever it asks.
fn ends_in_time(
  process: exec.Child,
  edit stopwatch: Stopwatch,
  edit sampler: Sampler,
  timeout: Duration,
  cleaner: Reaper,
) -> Bool {
  loop {
    time_left = timeout - stopwatch.age() * 1us
    if ends_within(process, min(sampler.until_read, time_left)) { return true }
    if time_left <= sampler.until_read or tasks.is_canceled() { return false }

    stopwatch.note_still_running()
    sampler.read(stopwatch.age(), cleaner, () => Exec.has_ended(process))
  }
}

// `timing` is none for a process that had to be stopped.
fn outcome(timing: Timing?, end: exec.StopResult, allowed: ExitCodes) -> ProcessOutcome {
  claim (result is :timed(_))
    == (timing is not none and end is :exited(code) and (code == 0 or allowed.listed.has(code)))

  finished = timing else return :failed(:hung)
  match end {
    :exited(code) if allowed.allows(code) => :timed(finished)
    :exited(code) => :failed(:exited(code))
    :killed(signal) => :failed(:killed(signal))
    :gone | :timed_out => panic("a process that was seen to end can be reaped")
  }
}
