import exec { FakeExec, FakeStreams, Orphan, Script, Scripts }
import sim
import system { FakeDisk }
import unix { FakeProcess, FileControl, FileInfo }
import ./percent { Percent }

const own_file = "/proc/thread-self/schedstat"
const child_file = "/proc/4000000/schedstat"  // The fake gives its first child this ID.

fn proc_files() -> FakeDisk {
  var disk = FakeDisk.new()
  disk.write_file(own_file, "5000000 7000 3\n")
  disk.write_file(child_file, "4000000 300000 2\n")
  disk
}

with Exec, Scripts = FakeExec.new(), Net = FakeStreams.new(), Process = FakeProcess.new()
with Fs, Disk, FileInfo, FileControl = proc_files()

const job = Job { program: Program.new("job") }

fn lasting(length: Duration) -> Script { Script { steps: [:sleep(length)] } }

fn run_script(script: Script, cleaner: Reaper? = none, timeout: Duration = 1s) -> ProcessOutcome? {
  Exec.register("job", script)
  run(job, timeout, cleaner else Reaper.new())
}

// The same with no task waking late, so that times are exact and samples come when they're due.
fn run_exactly(script: Script, cleaner: Reaper? = none, timeout: Duration = 1s) -> ProcessOutcome? {
  sim.set_max_delay(0ms)
  run_script(script, cleaner, timeout)
}

// An exact run, with another task beside it. An error gives none.
fn run_beside(script: Script, cleaner: Reaper?, other: fn()) -> ProcessOutcome? {
  sim.set_max_delay(0ms)
  tasks.all(() => run_script(script, cleaner) catch _ { none }, other).0
}

// An exact run, during which /proc changes at the given age.
fn run_with_change(script: Script, age: Duration, change: fn()) -> ProcessOutcome? {
  run_beside(script, none, () => {
    _ = tasks.sleep(age)
    change()
  })
}

type Millis = Int where 0 <= it <= 30
type Threads = Int where 1 <= it <= 200
type ManyThreads = Int where 100 <= it <= 200
type Turns = Int where 50 <= it <= 200
type Ancestor = leader | orphan | exited_orphan | bystander
type Depth = Int where 0 <= it <= 4

// Plays a run whose threads take turns. In each, one thread works for 1 ms, and `waited` is added
// to its wait. All the times are in microseconds.
fn take_turns(threads: Threads, turns: Turns, length: Int, waited: Int) -> Timing {
  Fs.write_file(child_file, "0 0 1\n")

  // A sample costs 30 us for each thread, as it does on a real machine. The first is at 10 ms.
  for _ in 0..(turns * length - 10_000).ceil_div(max(3000 * threads, 10_000)) {
    for nanos in [0, 30_000 * threads] { Process.read_clock.answer_next(nanos) }
  }

  outcome = run_beside(lasting(turns * length * 1us), none, () => {
    for turn in 0..turns {
      _ = tasks.sleep((length - Int(turn == 0)) * 1us)  // A turn ends just before any sample.
      taken = turn / threads + 1
      Fs.write_file(
        "/proc/4000000/task/{turn % threads + 1}/schedstat",
        "{taken * 1_000_000} {taken * waited * 1000} 1\n",
      )
    }
  })

  some(:timed(timing)) = outcome else panic("the run should have had a time")
  timing
}

// ---- A run's time, and the runner's own waits

test "a run has its time, and its wait from /proc" {
  expect run_exactly(lasting(5ms)) == :timed(Timing { elapsed: 5000, waited: 300 })
}

test "a run that ends before the timeout has its exact time, wherever the samples fall" {
  length = each(1, 9, 10, 11, 25, 990, 999)
  expect run_exactly(lasting(length * 1ms))
    == :timed(Timing { elapsed: length * 1000, waited: 300 })
}

test "a delay in noticing that the child has ended counts as waiting" {
  outcome =
    run_with_change(lasting(6ms), 2ms, () => { Fs.write_file(own_file, "5000000 907000 4\n") })
  expect outcome == :timed(Timing { elapsed: 6000, waited: 1200 })
}

test "a delay in starting the child counts as waiting, apart from the child's own time to run" {
  // In microseconds. The child runs for 4000 and waits for 300.
  (own_wait, expected) = each((0, 300), (4000, 300), (4001, 301), (9000, 5300))
  Fs.read.answer_next(:ok(copy "1 50000000 3\n".bytes))  // This is read just before the start.
  Fs.write_file(own_file, "1 {(50_000 + own_wait) * 1000} 4\n")
  expect run_exactly(lasting(15ms)) == :timed(Timing { elapsed: 15_000, waited: expected })
}

// We wake for the second sample at 20 ms, and don't get the processor until the command has ended.
test "a run that keeps the only processor busy to its end isn't disturbed by our wait for it" {
  Process.processors = 1
  Fs.write_file(child_file, "23000000 0 2\n")
  outcome =
    run_with_change(lasting(23ms), 22ms, () => { Fs.write_file(own_file, "5000000 3007000 4\n") })
  expect outcome == :timed(Timing { elapsed: 23_000, waited: 0 })
}

// The work is done by the first thread, or by subprocesses on every processor.
test "of our wait at the end of a busy run, only the part after the command ended counts" (
  work: Millis,
  leader_wait: Millis,
  behind_command: Millis,
  late: Millis,
  is_in_subprocesses: Bool,
  has_one_processor: Bool,
) {
  Process.processors = if has_one_processor { 1 } else { 4 }
  ran = (work + 2) * 1000
  queued = if is_in_subprocesses { 0 } else { leader_wait * 1000 }
  elapsed = ran + queued + late * 1000
  own_wait = min(behind_command * 1000, ran) + late * 1000
  (leader_ran, used) = if is_in_subprocesses { (0, ran * Process.processors) } else { (ran, ran) }
  Fs.write_file(child_file, "{leader_ran * 1000} {queued * 1000} 2\n")
  script = Script { steps: [:sleep(elapsed * 1us)], resource_usage: (used - 1000, 1000, none) }
  outcome = run_with_change(script, elapsed * 1us - 500us, () => {
    Fs.write_file(own_file, "5000000 {(7 + own_wait) * 1000} 4\n")
  })

  expect outcome == :timed(Timing {
    elapsed,
    waited: queued + late * 1000,
    work: Work { used, unwatched: used - leader_ran },
  })
}

// These add up as a run goes on, so they would get a slow command's runs set aside.
test "our own waits in the middle of a run don't count" {
  outcome = run_with_change(lasting(505ms), 205ms, () => {
    Fs.write_file(own_file, "5000000 90007000 4\n")
  })

  expect outcome == :timed(Timing { elapsed: 505_000, waited: 300 })
}

// ---- The waits of other threads and processes

test "the wait of a subprocess counts, even if it's gone before the run ends" {
  Fs.write_file("/proc/4000000/task/4000000/schedstat", "1 100000 1\n")
  Fs.write_file("/proc/4000000/task/4000000/children", "55 ")
  Fs.write_file("/proc/55/task/55/schedstat", "1 8000000 1\n")
  outcome = run_with_change(lasting(55ms), 15ms, () => {
    _ = Fs.files.swap_remove("/proc/55/task/55/schedstat")
  })

  // The leader's first 100 fits beside the subprocess's wait, and its other 200 came later.
  expect outcome == :timed(Timing { elapsed: 55_000, waited: 8300 })
}

test "the wait of any process that a run started counts, and no other's does" (
  ancestor: Ancestor,
  depth: Depth,
  waited: u16,
) {
  Fs.write_file(child_file, "1 0 1\n")
  Exec.orphans.push(Orphan { pid: 66, is_running: true })
  cleaner = Reaper.new()
  Exec.orphans.push(Orphan { pid: 77, is_running: true })
  Exec.orphans.push(Orphan { pid: 88 })

  var pid = match ancestor {
    :leader => 4_000_000
    :orphan => 77
    :exited_orphan => 88
    :bystander => 66
  }

  for next in 100..100 + depth {
    Fs.write_file("/proc/{pid}/task/{pid}/schedstat", "1 0 1\n")
    Fs.write_file("/proc/{pid}/task/{pid}/children", "{next} ")
    pid = next
  }

  Fs.write_file("/proc/{pid}/task/{pid}/schedstat", "1 {Int(waited) * 1000} 1\n")
  expect run_exactly(lasting(15ms), cleaner)
    == :timed(Timing { elapsed: 15_000, waited: if ancestor is :bystander { 0 } else { waited } })
}

test "a run that loses a third of its time or more is disturbed, however many threads take turns" (
  threads: Threads,
  turns: Turns,
  extra_wait: u8,
) {
  waited = 500 + 10 * Int(extra_wait)
  timing = take_turns(threads, turns, 1000 + waited, waited)
  expect timing.is_disturbed(Percent { ppm: 50_000 })
  expect timing.waited <= turns * waited
}

// On one processor, a thread that wakes the next often has to wait behind it, which costs no time.
test "a run that's always at work isn't disturbed by its many threads' waits for each other" (
  threads: ManyThreads,
  turns: Turns,
) {
  timing = take_turns(threads, turns, 1000, 500)
  expect not timing.is_disturbed(Percent { ppm: 50_000 })
}

test "samples take at most 1% of a processor, with a peek whenever the run gets four times as old" {
  // The first sample is at 10 ms and costs 1 ms, so the second is at 110 ms, after a peek at 40 ms.
  (length, samples) = each((39ms, 1), (41ms, 2), (109ms, 2), (111ms, 3))
  for nanos in [0, 1_000_000] { Process.read_clock.answer_next(nanos) }
  _ = run_exactly(lasting(length))
  expect Fs.list.calls.size == samples
}

// ---- Failures and errors

test "a run that fails has no time" { expect run_script(Script { code: 3 }) == :failed(:exited(3)) }

test outcome {
  Timing { elapsed: 9, waited: 1 }, :exited(0), only_zero  => :timed(Timing { elapsed: 9, waited: 1, work: Work { used: 0, unwatched: 0 } })
  Timing { elapsed: 9, waited: 1 }, :killed(11), only_zero => :failed(:killed(11))
  none, :exited(0), only_zero                              => :failed(:hung)
}

test "a listed code excuses an exit, and never a kill or a hang" {
  timing = Timing { elapsed: 9, waited: 1 }
  allowed = ExitCodes { listed: [11, 139] }
  expect outcome(timing, :exited(11), allowed) == :timed(timing)
  expect outcome(timing, :exited(12), allowed) == :failed(:exited(12))
  expect outcome(timing, :killed(11), allowed) == :failed(:killed(11))
  expect outcome(none, :exited(11), allowed) == :failed(:hung)
}

test "a file that isn't a program is an error, and not a crash" {
  expect run_script(Script { runnable: false }) fails CannotStart {
    program: job.program,
    cause: none,
  }
}

test "a run whose wait can't be read is an error, and is still cleaned up" {
  Exec.register("job", Script {})
  cleaner = Reaper.new()
  Exec.orphans.push(Orphan { pid: 77, is_running: true })
  Fs.write_file(child_file, "nonsense")
  expect run(job, 1s, cleaner) fails waits.BadStatistics {}
  expect Exec.orphans.is_empty()
}

// ---- The timeout, and runs that are cut short

test "a run that hangs is killed at the timeout" {
  began = Clock.monotonic()
  expect run_script(Script { steps: [:sleep(1h)], ignores_signals: true }) == :failed(:hung)
  expect 1s <= Clock.monotonic() - began < 1.1s
  expect Exec.signals.has(:kill)
}

test "a run that's only just too long is hung, even between two samples" {
  expect run_exactly(lasting(27ms), timeout: 25ms) == :failed(:hung)
}

test "a run that has ended isn't called hung because we were late to check" {
  expect run_script(Script {}, timeout: 0s) is some(:timed(_))
}

test "a run that's cut short is killed, and isn't called hung" {
  expect tasks.limit_waits(300ms, () => run_script(lasting(1h))) is none
  expect Exec.signals.has(:kill)
}

test "a run that ends just as it's cut short is neither a time, a failure nor an error" {
  sim.set_max_delay(0ms)  // The two have to come at the same moment.
  script = Script { steps: [:sleep(5ms)], code: each(0, 1) }
  expect tasks.limit_waits(5ms, () => run_script(script)) is none
}

test "time that runs out just before the start isn't an error" {
  cleaner = Reaper.new()
  expect tasks.limit_waits(0s, () => run(job, 1s, cleaner)) is none
  expect Exec.calls.is_empty()
}

test "time that runs out during the start isn't an error" {
  Exec.register("job", Script {})
  cleaner = Reaper.new()
  Fs.read.answer_next(:ok(copy "1 7000 3\n".bytes))  // The read before the start is still in time.
  expect tasks.limit_waits(0s, () => run(job, 1s, cleaner)) is none
  expect Exec.spawn.calls.size == 1
}

// ---- Orphans and the cleanup

test "what a run leaves behind is killed and reaped, but an earlier child isn't" {
  Exec.register("job", each(Script {}, Script { code: 1 }, lasting(1h)))
  Exec.orphans.push(Orphan { pid: 66, is_running: true })
  cleaner = Reaper.new()
  Exec.orphans.push(Orphan { pid: 77, is_running: true, ignores_signals: true })
  Exec.orphans.push(Orphan { pid: 88 })

  _ = run(job, 1s, cleaner)
  expect Exec.orphans == [Orphan { pid: 66, is_running: true }]
}

// Each item says whether a process is still running.
test "during a run, its orphans are reaped once they exit, and no other process is touched" (
  bystanders: List<Bool>,
  leftovers: List<Bool>,
) {
  for at, is_running in bystanders { Exec.orphans.push(Orphan { pid: 2 * at + 2, is_running }) }
  cleaner = Reaper.new()
  for at, is_running in leftovers { Exec.orphans.push(Orphan { pid: 2 * at + 3, is_running }) }
  expected = Exec.orphans.filter(it => it.pid % 2 == 0 or it.is_running)

  _ = run_beside(lasting(100ms), cleaner, () => {
    _ = tasks.sleep(15ms)
    expect Exec.orphans == expected and Exec.signals.is_empty()
  })
}

// The first sample reads 300 us of work from each orphan, and reaps the one that has exited.
test "a run's work includes its orphans', whether they're reaped during it or after it" {
  cleaner = Reaper.new()
  Exec.orphans.push(Orphan { pid: 77 })
  Exec.orphans.push(Orphan { pid: 88, is_running: true })
  for pid in [77, 88] {
    Fs.write_file("/proc/{pid}/task/{pid}/schedstat", "300000 0 1\n")
  }

  for used in [310, 5000, 302] { Exec.resource_usage.answer_next(:ok(used - 1, 1, none)) }

  work = Work { used: 5612, unwatched: 10 + 1000 + 2 }
  expect run_exactly(lasting(15ms), cleaner)
    == :timed(Timing { elapsed: 15_000, waited: 300, work })
}
