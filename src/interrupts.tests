import sockets { FakeSignals }
import system { FakeDisk }

with Signals = FakeSignals.new(), Fs, Disk, FileInfo, FileControl = FakeDisk.new()

// The program's name here isn't UTF-8, and looks like the line that we want.
fn start_ignoring(signals: [SignalKind]) {
  var mask: u64 = 0
  for signal in signals { mask |= u64(1) << (signal.number - 1) }
  Fs.files["/proc/self/status"] = concat([
    "Name:\tSigIgn:",
    [u8(0xff)],
    "\nSigBlk:\t0000000000000200\nSigIgn:\t{mask.hex(16)}\nSigCgt:\t0000000000000400\n",
  ])
}

test "just the signals that were ignored at the start are left uncaught" (
  ignored: List<SignalKind>,
) {
  start_ignoring([])
  expected = signals_to_queue().filter(signal => not ignored.has(signal))
  start_ignoring(ignored)
  expect signals_to_queue() == expected
}

test "with no signal, the work decides the exit code" {
  start_ignoring([])
  expect stop_at_signal(() => 7) == 7
  expect Signals.exit_signal is none
}

test "neither time nor more signals cut a cleanup short" {
  signal: SignalKind = each(:term, :usr1)
  start_ignoring([])
  for delay in [1s, 2s] { Signals.after(delay, signal) }
  Signals.after(3s, :alrm)

  _ = stop_at_signal(() => {
    expect tasks.sleep(1h) is :canceled
    expect tasks.uncanceled(forever, () => tasks.sleep(10m)) is :woke
    1
  })

  expect Signals.exit_signal == signal and Signals.scheduled.is_empty()
}

test "a signal that comes after the work's last wait still ends the program" {
  signal: SignalKind = each(:term, :usr1)
  start_ignoring([])
  _ = stop_at_signal(() => {
    Signals.after(0s, signal)
    0
  })

  expect Signals.exit_signal == signal
}
