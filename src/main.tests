// The simulated machine on which the tests in scenes/ run the real main.
import exec { Script }
import sim
import tasks
import server/scenarios { HostProcess, write_file }

with scenarios

pub type Millis = Int where 1 <= it <= 60

pub fn with_tool(scene: fn()) {
  scenarios.run(main, autostart: false, () => {
    sim.set_max_delay(0ms)  // The reports have exact times.
    Exec.only_scripts = true
    Exec.register("/bin/quick", Script { steps: [:sleep(10ms)] })
    Exec.register("/bin/slow", Script { steps: [:sleep(15ms)] })
    Exec.register("/bin/fails", Script { code: 3 })
    Exec.register("/bin/hangs", Script { steps: [:sleep(1h)] })

    write_file("/proc/thread-self/schedstat", "1 0 1\n")
    write_file("/proc/self/status", "SigIgn:\t0000000000000000\n")
    set_every_wait(0)
    scene()
  })
}

// Each run will have waited for this many microseconds. The fake numbers the runs from
// 4,000,001.
pub fn set_every_wait(waited: Int) {
  for pid in 4_000_000..4_000_120 { write_file("/proc/{pid}/schedstat", "1 {waited * 1000} 1\n") }
}

pub fn register_step(line: Text, script: Script) { Exec.register("/bin/sh", script, [line]) }

// Stops the runner for a while, a few times. Each pause has the time before it, and its length.
pub fn suspend(runner: HostProcess, pauses: [(Millis, Millis)]) {
  for (gap, length) in pauses.first_items(4) {
    _ = tasks.sleep(gap * 1ms)
    runner.signal(:stop)
    _ = tasks.sleep(length * 1ms)
    runner.signal(:cont)
  }
}
