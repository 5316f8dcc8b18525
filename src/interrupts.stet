// Makes every signal that would end the runner, and that it can catch, stop its work first.
import codec
import io
import sockets { SignalQueue }
import tasks
import unix { SignalKind }

pub data BadStatus {}

pub BadStatus is Shown {
  fn text(self) -> LogLine {
    "this kernel doesn't list the ignored signals in /proc/self/status"
  }
}

// These don't end a process.
const harmless: List<SignalKind> = [:chld, :cont, :tstp, :winch]

// Runs `work`, and cancels it when such a signal arrives. The program then ends by that signal once
// main returns, even if `work` fails. Later signals are caught too, for as long as `work` takes.
pub fn stop_at_signal<E>(work: fn() -> u8 fails E) -> u8 {
  sockets.receive_signals(signals_to_queue(), queue => {
    var queued: SignalKind? = none

    // The runtime ends the program at a Ctrl-C that follows any signal in this list, so the others
    // are queued instead. A time limit could cut a cleanup short too.
    (exit_code, ctrl_c) = sockets.until_signal([:int], forever, () => {
      tasks.cancel_when_with(edit queued, work, (edit first) => { first = queue.next() })
    }) catch e {
      end_by(queued, queue)
      fail e
    }

    end_by(queued else ctrl_c, queue)
    exit_code
  })
}

// A signal is still in the queue if it came after the work's last wait.
fn end_by(received: SignalKind?, queue: SignalQueue) {
  if (received else queue.next(wait: 0s)) is some(signal) { Signals.exit_with_signal(signal) }
}

// Unlike `until_signal`, a queue would catch a signal that our parent had set to be ignored.
fn signals_to_queue() -> List<SignalKind> {
  ignored = ignored_signals(io.read("/proc/self/status")) else fail BadStatus {}
  SignalKind.all.filter(signal => {
    signal.can_be_received
      and signal is not :int
      and not harmless.has(signal)
      and (ignored >> (signal.number - 1)) & 1 == 0
  })
}

// Returns a mask whose lowest bit is for signal 1. The file needn't be UTF-8, since it has the
// program's name.
fn ignored_signals(status: [u8]) -> u64? {
  line = try status.split('\n').first_where(line => line.starts_with("SigIgn:"))
  mask = try codec.from_hex(line["SigIgn:".size..].trim())
  mask.be64(0)
}
