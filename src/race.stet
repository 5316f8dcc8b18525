// The race itself: warm-ups, and then shuffled pairs until there's a reason to stop.
import tasks
import ./boundary { ErrorRate }
import ./evidence { Side, Verdict }
import ./percent { Percent }
import ./runs { Failure, Outcome }
import ./tally { Tally }

pub data Rules {
  margin: Percent,
  error_rate: ErrorRate,
  max_wait: Percent,
  warm_ups: Size,
  budget: Duration,
}

// How a command's runs have ended, warm-ups included.
pub data Health { finished: Size = 0, failed: Size = 0, last_failure: Failure? = none }

fn Health.note(edit self, outcome: Outcome) {
  match outcome {
    :timed(_) => @finished += 1
    :failed(failure) => {
      @failed += 1
      @last_failure = failure
    }
  }
}

// A command that fails this often before it has ever worked is probably mistyped.
const tries_to_work = 5

fn Health.is_broken(self) -> Bool { @finished == 0 and @failed >= tries_to_work }

pub type Ending = answered(Verdict) | out_of_time | interrupted | broken(Side)

pub type Race {
  pub readonly rules: Rules,
  pub readonly tally: Tally,
  health_a: Health = Health {},
  health_b: Health = Health {},
}
  claim @tally.evidence.boundary.error_rate == @rules.error_rate

pub fn Race.new(rules: Rules) -> Race { Race { rules, tally: Tally.new(rules.error_rate) } }

pub fn Race.health(self, side: Side) -> Health {
  if side is :a { @health_a } else { @health_b }
}

// `run_once` runs a command, and returns none if a cancel or the budget cut it short.
pub fn Race.run<E>(edit self, run_once: fn(Side) -> Outcome? fails E) -> Ending {
  claim if succeeds and result is :answered(verdict) {
    @tally.evidence.verdict(@rules.margin) == verdict
  }

  ending = tasks.limit_waits(@rules.budget, () => @run_pairs(run_once))
  ending else if tasks.is_canceled() { :interrupted } else { :out_of_time }
}

// Returns none if it was cut short.
fn Race.run_pairs<E>(edit self, run_once: fn(Side) -> Outcome? fails E) -> Ending? {
  var warm_ups_left = @rules.warm_ups
  loop {
    // The error rate rests on this toss. It keeps any advantage in going first or second, and any
    // drift in the machine's speed, from favoring a command.
    leader: Side = if Random.below(2) == 0 { :a } else { :b }
    first = try @run_side(leader, run_once)
    second = try @run_side(leader.other(), run_once)

    if warm_ups_left > 0 {
      warm_ups_left -= 1
    } else {
      (a, b) = if leader is :a { (first, second) } else { (second, first) }
      @tally.add(a, b, @rules.max_wait)
    }

    if @reason_to_stop() is some(ending) { return ending }
  }
}

fn Race.run_side<E>(edit self, side: Side, run_once: fn(Side) -> Outcome? fails E) -> Outcome? {
  if tasks.is_canceled() { return none }
  outcome = try run_once(side)
  edit health = if side is :a { @health_a } else { @health_b }
  health.note(outcome)
  outcome
}

fn Race.reason_to_stop(self) -> Ending? {
  if @tally.evidence.verdict(@rules.margin) is some(verdict) { return :answered(verdict) }
  if @health_a.is_broken() { return :broken(:a) }
  if @health_b.is_broken() { return :broken(:b) }
  none
}
