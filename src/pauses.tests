import sockets { FakeSignals, Signals }
import ./runs { Part, Timing, failed }

with Signals = FakeSignals.new()

const timed: Outcome = :timed(Timing { elapsed: 1000, waited: 0 })
const repeated: Outcome = :timed(Timing { elapsed: 2000, waited: 0 })

// The first run is paused, and ends with `first`. Any later one is `repeated`.
fn run_with_pause(first: Outcome, time_left: Duration = 1m) -> Outcome? {
  var count = 0
  sockets.receive_signals([:cont], resumes => tasks.limit_waits(time_left, () => {
    run_unpaused(resumes, () => {
      if tasks.is_canceled() { return none }
      count += 1
      if count > 1 { return repeated }
      Signals.after(1s, :cont)
      _ = tasks.uncanceled(forever, () => tasks.sleep(2s))
      first
    })
  }))
}

test "a paused run is repeated if it was timed or called hung" {
  expect run_with_pause(each(timed, failed(each(Part.all), :hung))) == repeated
}

test "a pause doesn't hide a kill or a bad exit code" {
  outcome = failed(each(Part.all), each(:exited(3), :killed(11)))
  expect run_with_pause(outcome) == outcome
}

test "a paused run doesn't count just because there's no time to repeat it" {
  expect run_with_pause(timed, time_left: 1.5s) is none
}
