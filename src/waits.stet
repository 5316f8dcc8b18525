// Reads from /proc how long a thread has waited for a processor.
import io

// Both are in microseconds, since the thread began.
pub data Usage { ran: Size, waited: Size }

pub data BadStatistics {}

pub BadStatistics is Shown {
  fn text(self) -> LogLine {
    "this kernel doesn't report scheduling delays in /proc/PID/schedstat"
  }
}

// A schedstat file has the nanoseconds on a processor, the nanoseconds in the queue for one, and
// the number of turns.
fn parse_usage(text: Str) -> Usage? {
  [ran, waited, _, ..] = text.words().list() else return none
  Usage { ran: try micros(ran), waited: try micros(waited) }
}

fn micros(nanos: Str) -> Size? { Size.of((try nanos.to_u64()) / 1000) }

fn read_usage(path: Path) -> Usage { parse_usage(io.read_text(path)) else fail BadStatistics {} }

// The usage of a process's first thread. It can be read until the process is reaped.
pub fn of_process(pid: Int) -> Usage { read_usage("/proc/{pid}/schedstat") }

// How long the thread that holds the stopwatch has waited.
pub fn own_wait() -> Size { read_usage("/proc/thread-self/schedstat").waited }

// How much `own_wait` has grown since it returned `earlier`. It never shrinks on a sound kernel.
pub fn own_wait_since(earlier: Size) -> Size {
  Size.of(own_wait() - earlier) else fail BadStatistics {}
}

// A kernel that keeps no statistics has no such file, or fills it with zeros. Every run would then
// look undisturbed.
pub fn check_available() {
  text = io.read_text("/proc/thread-self/schedstat") catch io.Error { reason: :missing, .. } { "" }
  if parse_usage(text) is none or text.trim() == "0 0 0" { fail BadStatistics {} }
}

// A process can exit, or hide itself by changing its user, at any step of a sample. The errors vary
// with the moment, so here and in `read_thread` any of them means that there's nothing to see.
pub fn threads_of(pid: Int) -> List<Int> {
  names = io.list_names("/proc/{pid}/task") catch io.Error(_) { return [] }
  names.filter_map(name => name.to_int())
}

// Returns the thread's usage, and the processes that it has started.
pub fn read_thread(pid: Int, thread: Int) -> (Usage, List<Int>)? {
  usage = read_usage("/proc/{pid}/task/{thread}/schedstat") catch io.Error(_) { return none }
  children = io.read_text("/proc/{pid}/task/{thread}/children") catch io.Error(_) { "" }
  (usage, children.words().filter_map(word => word.to_int()))
}
