// How one run of a command ended, and the test for whether the scheduler disturbed it.
import unix
import ./evidence { Elapsed }
import ./percent { Percent, million }

// The processor time of a command's threads and subprocesses, in microseconds. `unwatched` is the
// part that they used after their waits were last read, or without those ever being read.
pub data Work { used: Size = 0, unwatched: Size = 0 }

pub fn Work.plus(self, other: Work) -> Work {
  Work { used: @used + other.used, unwatched: @unwatched + other.unwatched }
}

pub fn Work.is_mostly_unwatched(self) -> Bool {
  claim result == (@unwatched > @used - @unwatched)

  @unwatched * 2 > @used
}

// The times are in microseconds. `waited` is the time spent ready to run but without a processor.
pub data Timing { elapsed: Elapsed, waited: Size, work: Work = Work {} }

pub type Failure = exited(Int) | killed(Int) | hung

pub Failure is Shown {
  fn text(self) -> Text {
    match self {
      :exited(code) => "exited with code {code}"
      :killed(number) => match unix.SignalKind.of_number(number) {
        some(signal) => "was killed by SIG{signal.name.upper_ascii()}"
        none => "was killed by signal {number}"
      }
      :hung => "was still running at the timeout"
    }
  }
}

// The parts of a run, in order. Each only follows one that worked.
pub type Part = prepare | command | check

// Which part of a run failed, and how.
pub data Fault { part: Part, failure: Failure }

// A fault has no time in it, so none can be counted by mistake.
pub type Outcome = timed(Timing) | failed(Fault)

pub fn failed(part: Part, failure: Failure) -> Outcome { :failed(Fault { part, failure }) }

// Starting a process costs about this much waiting, in microseconds, even on an idle machine.
const unavoidable_wait = 200

// `max_wait` is a share of the run's own time, so a slower run is allowed a longer wait.
pub fn Timing.is_disturbed(self, max_wait: Percent) -> Bool {
  // A run that didn't wait isn't set aside, however long it took.
  claim if @waited <= 200 or @waited * 1_000_000 <= @elapsed * max_wait.ppm { not result }
  claim if max_wait.ppm >= 1_000_000 { not result }
  claim if 200 < @waited <= @elapsed and @waited * 1_000_000 > @elapsed * max_wait.ppm { result }

  // Waits that overlapped can add up to more than the whole run.
  lost = min(@waited, @elapsed)
  @waited > unavoidable_wait and i128(lost) * million > i128(@elapsed) * max_wait.ppm
}

pub proof fn slowness_never_discards(run: Timing, slower: Timing, max_wait: Percent) {
  require slower.waited == run.waited and slower.elapsed >= run.elapsed

  claim if slower.is_disturbed(max_wait) { run.is_disturbed(max_wait) }
}
