// Reads from /proc how long a thread has waited for a processor.
import io

// Both are in microseconds, since the thread began.
pub data Usage { ran: Size, waited: Size }

pub data BadStatistics {}

pub BadStatistics is Shown {
  fn text(self) -> LogLine {
    "this kernel doesn't report scheduling delays in /proc/PID/schedstat"
  }
}

// A schedstat file has the nanoseconds on a processor, the nanoseconds in the queue for one, and
// the number of turns.
fn parse_usage(text: Str) -> Usage? {
  [ran, waited, _, ..] = text.words().list() else return none
  Usage { ran: try micros(ran), waited: try micros(waited) }
}

fn micros(nanos: Str) -> Size? { Size.of((try nanos.to_u64()) / 1000) }

fn read_usage(path: Path) -> Usage { parse_usage(io.read_text(path)) else fail BadStatistics {} }

// The usage of a process's first thread. It can be read until the process is reaped.
pub fn of_process(pid: Int) -> Usage { read_usage("/proc/{pid}/schedstat") }

// How long the thread that holds the stopwatch has waited.
pub fn own_wait() -> Size { read_usage("/proc/thread-self/schedstat").waited }

// How much `own_wait` has grown since it returned `earlier`. It never shrinks on a sound kernel.
pub fn own_wait_since(earlier: Size) -> Size {
  Size.of(own_wait() - earlier) else fail BadStatistics {}
}

// A kernel that keeps no statistics has no such file, or fills it with zeros. Every run would then
// look undisturbed.
pub fn check_available() {
  text = io.read_text("/proc/thread-self/schedstat") catch io.Error { reason: :missing, .. } { "" }
  if parse_usage(text) is none or text.trim() == "0 0 0" { fail BadStatistics {} }
}

// Adds up the waits of a command that has other threads or processes. The kernel forgets a thread's
// waits when it exits, so they're collected by looking now and then.
pub type Watch {
  leader: Int,
  usage_by_thread: Map<Int, Usage> = Map(),  // as of the latest look
  total: Size = 0,
  watched: Size = 0,  // the processor time that the threads had used when they were last read
}

pub fn Watch.new(leader: Int) -> Watch { Watch { leader } }

// Threads that wait at the same time delay the command only once, so each look adds the longest of
// their new waits. A look ends early once `has_ended`, so as not to hold up the stopwatch.
// `orphans` are the command's processes that can no longer be reached from its leader.
pub fn Watch.look(edit self, orphans: [Int], has_ended: fn() -> Bool) {
  var processes: List<Int> = orphans + [@leader], longest = 0
  while processes.pop() is some(pid) and not has_ended() {
    for thread in threads_of(pid) {
      if has_ended() { break }
      (usage, children) = read_thread(pid, thread) else continue
      added = @added(thread, usage)
      longest = max(longest, added.waited)
      @watched += added.ran
      @usage_by_thread[thread] = usage
      processes.append(children)
    }
  }

  @total += longest
}

// The command's whole wait, given its leader's usage at the end.
pub fn Watch.total_at_end(self, usage: Usage) -> Size { @total + @added(@leader, usage).waited }

// How much of the command's processor time that wait covers.
pub fn Watch.watched_at_end(self, usage: Usage) -> Size { @watched + @added(@leader, usage).ran }

// What a thread has added to its usage since it was last read.
fn Watch.added(self, thread: Int, usage: Usage) -> Usage {
  earlier = @usage_by_thread.get(thread) else return usage
  Usage { ran: growth(earlier.ran, usage.ran), waited: growth(earlier.waited, usage.waited) }
}

// A count that has gone down belongs to a new thread with the same ID.
fn growth(earlier: Size, now: Size) -> Size {
  if now >= earlier { now - earlier } else { now }
}

// A process can exit, or hide itself by changing its user, at any step of a look. The errors vary
// with the moment, so here and in `read_thread` any of them means that there's nothing to see.
fn threads_of(pid: Int) -> List<Int> {
  names = io.list_names("/proc/{pid}/task") catch io.Error(_) { return [] }
  names.filter_map(name => name.to_int())
}

// Returns the thread's usage, and the processes that it has started.
fn read_thread(pid: Int, thread: Int) -> (Usage, List<Int>)? {
  usage = read_usage("/proc/{pid}/task/{thread}/schedstat") catch io.Error(_) { return none }
  children = io.read_text("/proc/{pid}/task/{thread}/children") catch io.Error(_) { "" }
  (usage, children.words().filter_map(word => word.to_int()))
}
