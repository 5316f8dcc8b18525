// Signals that end the runner.
import exec { Orphan }
import tasks
import unix
import server/scenarios { start_command }
import ../main { Millis, with_tool }

with scenarios

// By signal(7), these are the ones that don't end a process. The rest are taken from the runtime's
// list of what it can catch, and not from ours.
const fatal_signals = unix.SignalKind.all.filter(
  signal => signal.can_be_received and signal is not :chld | :cont | :tstp | :winch
)

test "a signal kills the run in progress, gives the report so far, and then ends the program" {
  (signal, code): (unix.SignalKind, Int) =
    each((:hup, 129), (:int, 130), (:quit, 131), (:term, 143), (:xcpu, 152))
  with_tool(() => {
    runner = start_command("-m 2% -w 0 slow quick")
    _ = tasks.sleep(80ms)  // This is early in the fourth pair.
    runner.signal(signal)

    expect runner.wait_for_exit(2ms) == code
    expect runner.stdout().starts_with("No answer: the race was interrupted.")
    expect runner.stdout().ends_with(
      "3 pairs: 3 kept, 0 set aside for scheduling delays, 0 dropped for a failed run.\n"
    )
    expect Exec.calls.size == 7
  })
}

test "any fatal signal that can be caught, at any moment, does just what SIGTERM does" (
  which: u8,
  moment: Millis,
  is_repeated: Bool,
) {
  signal = fatal_signals[Int(which) % fatal_signals.size]
  with_tool(() => {
    var reports = List<Text>()
    for sent in [:term, signal] {
      runner = start_command("-m 2% -w 0 quick quick")
      _ = tasks.sleep(moment * 1ms + 500us)
      Exec.orphans.push(Orphan { pid: 77, is_running: true })
      for _ in 0..=Int(is_repeated) { runner.signal(sent) }

      expect runner.wait_for_exit(100us) == 128 + sent.number
      expect runner.stdout().starts_with("No answer: the race was interrupted.")
      expect Exec.orphans.is_empty()
      reports.push(runner.stdout())
    }

    expect reports[0] == reports[1]
  })
}

// Ctrl-C also ends the reader in `fair-race … | tee log`.
test "a signal still ends the program if nobody is left to read the report" {
  (signal, code): (unix.SignalKind, Int) = each((:int, 130), (:usr1, 138))
  with_tool(() => {
    runner = start_command("-m 2% slow quick")
    _ = tasks.sleep(80ms)
    runner.close_output()
    runner.signal(signal)
    expect runner.wait_for_exit(1s) == code
  })
}

test "a first Ctrl-C doesn't cut short the cleanup that another signal began" {
  signal = each(fatal_signals.filter(other => other is not :int))
  with_tool(() => {
    runner = start_command("-m 2% hangs hangs")
    _ = tasks.sleep(80ms)
    for _ in 0..3 { Exec.signal.answer_next(:done) }  // The kill has no effect.
    for sent in [signal, :int] {
      runner.signal(sent)
      expect runner.wait_for_exit(5s) is none
    }
  })
}

test "a second Ctrl-C ends the program during a slow cleanup" {
  with_tool(() => {
    runner = start_command("-m 2% hangs hangs")
    _ = tasks.sleep(80ms)
    for _ in 0..3 { Exec.signal.answer_next(:done) }  // The kill has no effect.
    runner.signal(:int)
    expect runner.wait_for_exit(5s) is none
    runner.signal(:int)
    expect runner.wait_for_exit(1ms) == 130
  })
}
