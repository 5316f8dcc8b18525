// Makes every signal that would end the runner, and that it can catch, stop its work first.
import codec
import io
import sockets { SignalQueue }
import tasks
import unix { SignalKind }

pub data BadStatus {}

pub BadStatus is Shown {
  fn text(self) -> LogLine {
    "this kernel doesn't list the ignored signals in /proc/self/status"
  }
}

// The runtime cancels work for these itself, and ends the program at a second Ctrl-C.
const requests: List<SignalKind> = [:int, :term, :hup, :quit, :xcpu]

// These don't end a process.
const harmless: List<SignalKind> = [:chld, :cont, :tstp, :winch]

// Runs `work`, and cancels it when such a signal arrives. The program then ends by that signal once
// main returns, even if `work` fails. Later signals are caught too, for as long as `work` takes.
pub fn stop_at_signal<E>(work: fn() -> u8 fails E) -> u8 {
  sockets.receive_signals(stray_signals(), strays => {
    var stray: SignalKind? = none

    // Any time limit here could cut a cleanup short.
    (exit_code, request) = sockets.until_signal(requests, forever, () => {
      tasks.cancel_when_with(edit stray, work, (edit first) => { first = strays.next() })
    }) catch e {
      end_by(stray, strays)
      fail e
    }

    end_by(request else stray, strays)
    exit_code
  })
}

// A stray signal is still in the queue if it came after the work's last wait.
fn end_by(received: SignalKind?, strays: SignalQueue) {
  if (received else strays.next(wait: 0s)) is some(signal) { Signals.exit_with_signal(signal) }
}

// Unlike `until_signal`, a queue would catch a signal that our parent had set to be ignored.
fn stray_signals() -> List<SignalKind> {
  ignored = ignored_signals(io.read("/proc/self/status")) else fail BadStatus {}
  SignalKind.all.filter(signal => {
    signal.can_be_received
      and not requests.has(signal)
      and not harmless.has(signal)
      and (ignored >> (signal.number - 1)) & 1 == 0
  })
}

// Returns a mask whose lowest bit is for signal 1. The file needn't be UTF-8, since it has the
// program's name.
fn ignored_signals(status: [u8]) -> u64? {
  line = try status.split('\n').first_where(line => line.starts_with("SigIgn:"))
  mask = try codec.from_hex(line["SigIgn:".size..].trim())
  mask.be64(0)
}
