// Collects the waits of a command's threads and subprocesses while it runs.
import unix
import ./reaper { Reaper }
import ./waits { Usage, read_thread, threads_of }

// Samples are at least this far apart, and further if they'd take over 1% of a processor.
const min_interval = 10ms
const interval_per_cost = 100

// With many threads, a whole run can pass between two samples. So there's a peek whenever the run
// has got this many times as old, and then at least a quarter of it is seen.
const aging_between_reads = 4

// Decides when a run is read, and whether by a sample or a peek.
pub type Sampler {
  watch: Watch,
  pub readonly until_read: Duration = min_interval,  // from the latest read to the next
  until_sample: Duration = min_interval,             // from the latest read to the next sample
  used_by_orphans: Size = 0,                         // the processor time of those that it reaped
}

pub fn Sampler.new(leader: Int) -> Sampler { Sampler { watch: Watch.new(leader) } }

// Call this each time that `until_read` has passed. `age` is the run's, in microseconds.
pub fn Sampler.read(edit self, age: Int, cleaner: Reaper, has_ended: fn() -> Bool) {
  @until_sample -= @until_read
  if @until_sample > 0s {
    @watch.peek(age, cleaner.leftovers(), has_ended)
  } else {
    nanos_before = Process.read_clock(:thread)
    orphans = cleaner.leftovers()
    @watch.sample(age, orphans, has_ended)

    // An orphan's waits go with it, so it's only reaped after a sample.
    if not orphans.is_empty() { @used_by_orphans += cleaner.reap_exited(has_ended) }

    cost = (Process.read_clock(:thread) - nanos_before) / 1000 * 1us
    @until_sample = max(cost * interval_per_cost, min_interval)
  }

  @until_read = min(@until_sample, age * (aging_between_reads - 1) * 1us)
}

// All in microseconds. `watched` is how much of the command's processor time `waited` covers.
pub data Totals { waited: Size, watched: Size, used_by_orphans: Size }

// `usage` is the leader's, once it has ended.
pub fn Sampler.totals(self, usage: Usage) -> Totals {
  Totals {
    waited: @watch.total_at_end(usage),
    watched: @watch.watched_at_end(usage),
    used_by_orphans: @used_by_orphans,
  }
}

// Adds up the waits of a command that has other threads or processes. The kernel forgets a thread's
// waits when it exits, so they're collected by sampling now and then.
type Watch {
  leader: Int,
  usage_by_thread: Map<Int, Usage> = Map(),  // as of the latest sample
  sampled_at: Int = 0,  // when that sample began, in microseconds since the start
  total: Size = 0,
  peeked: Size = 0,   // the delay that peeks have seen since that sample
  watched: Size = 0,  // the processor time that the threads had used when they were last read
}

fn Watch.new(leader: Int) -> Watch { Watch { leader } }

// Adds the delay since the last sample. `now` is in microseconds since the command started, and
// `orphans` are its processes that can no longer be reached from its leader.
fn Watch.sample(edit self, now: Int, orphans: [Int], has_ended: fn() -> Bool) {
  scan = @scan(now, orphans, has_ended)
  @total += max(delay(scan.waits, scan.spare), @peeked)
  @watched += scan.ran
  for thread, usage in scan.usage_by_thread { @usage_by_thread[thread] = usage }
  @sampled_at = now
  @peeked = 0
}

// Notes the waits that have added up since the last sample, in case the command ends before the
// next. It leaves out a sample's least delay, the longest wait, which on a short run may be only
// one thread's wait behind another. So its work doesn't count as watched.
fn Watch.peek(edit self, now: Int, orphans: [Int], has_ended: fn() -> Bool) {
  scan = @scan(now, orphans, has_ended)
  @peeked = max(@peeked, min(scan.waits.sum(), scan.spare))
}

type Scan {
  usage_by_thread: Map<Int, Usage> = Map(),
  waits: List<Size> = [],  // each thread's, since the last sample
  ran: Size = 0,           // all of the threads' work since then
  spare: Int = 0,          // the time since then, less that work
}

// It ends early once `has_ended`, so as not to hold up the stopwatch.
fn Watch.scan(self, now: Int, orphans: [Int], has_ended: fn() -> Bool) -> Scan {
  var processes: List<Int> = orphans + [@leader], scan = Scan {}
  while processes.pop() is some(pid) and not has_ended() {
    for thread in threads_of(pid) {
      if has_ended() { break }
      if scan.usage_by_thread.has(thread) { continue }  // It changed parents meanwhile.
      (usage, children) = read_thread(pid, thread) else continue
      added = @added(thread, usage)
      scan.usage_by_thread[thread] = usage
      scan.waits.push(added.waited)
      scan.ran += added.ran
      processes.append(children)
    }
  }

  // One that meets the command's end may have missed work, which would pass for time to spare.
  if not has_ended() { scan.spare = now - @sampled_at - scan.ran }
  scan
}

// How long the threads' waits between two samples held up their command. Waits that come in turn
// add up, and those that overlap count once, but the kernel doesn't say which they were. So they're
// added up as far as they fit in `spare`, the time that's left after all of the threads' work.
fn delay(waits: [Size], spare: Int) -> Size {
  // Waits that could have come in turn count in full, however many threads share them.
  claim if waits.sum() <= spare { result == waits.sum() }
  claim if waits.sum() > spare { result >= spare }

  // No thread's own wait is ever discounted, and no wait is made up.
  claim every wait in waits { wait <= result }
  claim result <= waits.sum()

  // Only one thread's own wait can go beyond the time to spare. So a command that was at work
  // throughout isn't charged for the sum of its threads' waits for each other.
  claim result <= max(spare, 0) or waits.has(result)

  max(waits.max() else 0, min(waits.sum(), spare))
}

// The command's whole wait, given its leader's usage at the end.
fn Watch.total_at_end(self, usage: Usage) -> Size {
  @total + max(@added(@leader, usage).waited, @peeked)
}

// How much of the command's processor time that wait covers.
fn Watch.watched_at_end(self, usage: Usage) -> Size { @watched + @added(@leader, usage).ran }

// What a thread has added to its usage since it was last read.
fn Watch.added(self, thread: Int, usage: Usage) -> Usage {
  earlier = @usage_by_thread.get(thread) else return usage
  Usage { ran: growth(earlier.ran, usage.ran), waited: growth(earlier.waited, usage.waited) }
}

// A count that has gone down belongs to a new thread with the same ID.
fn growth(earlier: Size, now: Size) -> Size {
  if now >= earlier { now - earlier } else { now }
}
