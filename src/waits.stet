// Reads from /proc how long a thread has waited for a processor.
import io

// Both are in microseconds, since the thread began.
pub data Usage { ran: Size, waited: Size }

pub data BadStatistics {}

pub BadStatistics is Shown {
  fn text(self) -> LogLine {
    "this kernel doesn't report scheduling delays in /proc/PID/schedstat"
  }
}

// A schedstat file has the nanoseconds on a processor, the nanoseconds in the queue for one, and
// the number of turns.
fn parse_usage(text: Str) -> Usage? {
  [ran, waited, _, ..] = text.words().list() else return none
  Usage { ran: try micros(ran), waited: try micros(waited) }
}

fn micros(nanos: Str) -> Size? { Size.of((try nanos.to_u64()) / 1000) }

fn read_usage(path: Path) -> Usage { parse_usage(io.read_text(path)) else fail BadStatistics {} }

// The usage of a process's first thread. It can be read until the process is reaped.
pub fn of_process(pid: Int) -> Usage { read_usage("/proc/{pid}/schedstat") }

// How long the thread that holds the stopwatch has waited.
pub fn own_wait() -> Size { read_usage("/proc/thread-self/schedstat").waited }

// How much `own_wait` has grown since it returned `earlier`. It never shrinks on a sound kernel.
pub fn own_wait_since(earlier: Size) -> Size {
  Size.of(own_wait() - earlier) else fail BadStatistics {}
}

// A kernel that keeps no statistics has no such file, or fills it with zeros. Every run would then
// look undisturbed.
pub fn check_available() {
  text = io.read_text("/proc/thread-self/schedstat") catch io.Error { reason: :missing, .. } { "" }
  if parse_usage(text) is none or text.trim() == "0 0 0" { fail BadStatistics {} }
}

// Adds up the waits of a command that has other threads or processes. The kernel forgets a thread's
// waits when it exits, so they're collected by looking now and then.
pub type Watch {
  leader: Int,
  usage_by_thread: Map<Int, Usage> = Map(),  // as of the latest look
  looked_at: Int = 0,  // when that look began, in microseconds since the start
  total: Size = 0,
  peeked: Size = 0,   // the delay that peeks have seen since that look
  watched: Size = 0,  // the processor time that the threads had used when they were last read
}

pub fn Watch.new(leader: Int) -> Watch { Watch { leader } }

// Adds the delay since the last look. `now` is in microseconds since the command started, and
// `orphans` are its processes that can no longer be reached from its leader.
pub fn Watch.look(edit self, now: Int, orphans: [Int], has_ended: fn() -> Bool) {
  sample = @sample(now, orphans, has_ended)
  @total += max(delay(sample.waits, sample.spare), @peeked)
  @watched += sample.ran
  for thread, usage in sample.usage_by_thread { @usage_by_thread[thread] = usage }
  @looked_at = now
  @peeked = 0
}

// Notes the waits that have added up since the last look, in case the command ends before the next.
// It leaves out a look's least delay, the longest wait, which on a short run may be only one
// thread's wait behind another. So its work doesn't count as watched.
pub fn Watch.peek(edit self, now: Int, orphans: [Int], has_ended: fn() -> Bool) {
  sample = @sample(now, orphans, has_ended)
  @peeked = max(@peeked, min(sample.waits.sum(), sample.spare))
}

type Sample {
  usage_by_thread: Map<Int, Usage> = Map(),
  waits: List<Size> = [],  // each thread's, since the last look
  ran: Size = 0,           // all of the threads' work since then
  spare: Int = 0,          // the time since then, less that work
}

// It ends early once `has_ended`, so as not to hold up the stopwatch.
fn Watch.sample(self, now: Int, orphans: [Int], has_ended: fn() -> Bool) -> Sample {
  var processes: List<Int> = orphans + [@leader], sample = Sample {}
  while processes.pop() is some(pid) and not has_ended() {
    for thread in threads_of(pid) {
      if has_ended() { break }
      if sample.usage_by_thread.has(thread) { continue }  // It changed parents meanwhile.
      (usage, children) = read_thread(pid, thread) else continue
      added = @added(thread, usage)
      sample.usage_by_thread[thread] = usage
      sample.waits.push(added.waited)
      sample.ran += added.ran
      processes.append(children)
    }
  }

  // One that meets the command's end may have missed work, which would pass for time to spare.
  if not has_ended() { sample.spare = now - @looked_at - sample.ran }
  sample
}

// How long the threads' waits between two looks held up their command. Waits that come in turn add
// up, and those that overlap count once, but the kernel doesn't say which they were. So they're
// added up as far as they fit in `spare`, the time that's left after all of the threads' work.
fn delay(waits: [Size], spare: Int) -> Size {
  // Waits that could have come in turn count in full, however many threads share them.
  claim if waits.sum() <= spare { result == waits.sum() }
  claim if waits.sum() > spare { result >= spare }

  // No thread's own wait is ever discounted, and no wait is made up.
  claim every wait in waits { wait <= result }
  claim result <= waits.sum()

  // Only one thread's own wait can go beyond the time to spare. So a command that was at work
  // throughout isn't charged for the sum of its threads' waits for each other.
  claim result <= max(spare, 0) or waits.has(result)

  max(waits.max() else 0, min(waits.sum(), spare))
}

// The command's whole wait, given its leader's usage at the end.
pub fn Watch.total_at_end(self, usage: Usage) -> Size {
  @total + max(@added(@leader, usage).waited, @peeked)
}

// How much of the command's processor time that wait covers.
pub fn Watch.watched_at_end(self, usage: Usage) -> Size { @watched + @added(@leader, usage).ran }

// What a thread has added to its usage since it was last read.
fn Watch.added(self, thread: Int, usage: Usage) -> Usage {
  earlier = @usage_by_thread.get(thread) else return usage
  Usage { ran: growth(earlier.ran, usage.ran), waited: growth(earlier.waited, usage.waited) }
}

// A count that has gone down belongs to a new thread with the same ID.
fn growth(earlier: Size, now: Size) -> Size {
  if now >= earlier { now - earlier } else { now }
}

// A process can exit, or hide itself by changing its user, at any step of a look. The errors vary
// with the moment, so here and in `read_thread` any of them means that there's nothing to see.
fn threads_of(pid: Int) -> List<Int> {
  names = io.list_names("/proc/{pid}/task") catch io.Error(_) { return [] }
  names.filter_map(name => name.to_int())
}

// Returns the thread's usage, and the processes that it has started.
fn read_thread(pid: Int, thread: Int) -> (Usage, List<Int>)? {
  usage = read_usage("/proc/{pid}/task/{thread}/schedstat") catch io.Error(_) { return none }
  children = io.read_text("/proc/{pid}/task/{thread}/children") catch io.Error(_) { "" }
  (usage, children.words().filter_map(word => word.to_int()))
}
