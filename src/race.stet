// The race itself: warm-ups, and then shuffled pairs until there's a reason to stop.
import tasks
import ./boundary { ErrorRate }
import ./evidence { Side, Verdict }
import ./percent { Percent }
import ./runs { Failure, Fault, Outcome }
import ./tally { Tally }

pub data Rules {
  margin: Percent,
  error_rate: ErrorRate,
  max_wait: Percent,
  warm_ups: Size,
  budget: Duration,
}

// How a command's runs have ended, warm-ups included.
pub data Health { finished: Size = 0, failed: Size = 0, last_fault: Fault? = none }

// A command that fails this often before it has ever worked is probably mistyped.
const tries_to_work = 5

fn Health.is_broken(self) -> Bool { @finished == 0 and @failed >= tries_to_work }

pub data Unprepared { side: Side, failure: Failure }

pub type Ending =
  | answered(Verdict)
  | out_of_time
  | interrupted
  | broken(Side)
  | unprepared(Unprepared)

pub type Race {
  pub readonly rules: Rules,
  pub readonly tally: Tally,
  health_a: Health = Health {},
  health_b: Health = Health {},
}
  claim @tally.evidence.boundary.error_rate == @rules.error_rate

pub fn Race.new(rules: Rules) -> Race { Race { rules, tally: Tally.new(rules.error_rate) } }

pub fn Race.health(self, side: Side) -> Health {
  if side is :a { @health_a } else { @health_b }
}

spec fn is_unprepared(outcome: Outcome) -> Bool { outcome is :failed(Fault { part: :prepare, .. }) }

spec fn Race.verdict(self) -> Verdict? { @tally.evidence.verdict(@rules.margin) }

// `run_once` runs a command, and returns none if a cancel or the budget cut it short.
pub fn Race.run<E>(edit self, run_once: fn(Side) -> Outcome? fails E) -> Ending {
  claim if succeeds and result is :answered(verdict) { @verdict() == verdict }
  claim @rules == old @rules

  // A verdict is never held back, and a race that has one runs no more pairs.
  claim if succeeds and old @verdict() is none and result is not :answered(_) { @verdict() is none }
  claim before Race.run_pair(race, _) { old @verdict() is not none or race.verdict() is none }

  ending = tasks.limit_waits(@rules.budget, () => @run_pairs(run_once)) catch Unprepared(cause) {
    return :unprepared(cause)
  }

  ending else if tasks.is_canceled() { :interrupted } else { :out_of_time }
}

// Returns none if it was cut short.
fn Race.run_pairs<E>(edit self, run_once: fn(Side) -> Outcome? fails E) -> Ending? {
  // The warm-ups never reach the books, and each later pair goes in once, as it was run.
  claim before Tally.add(_, a, b, max_wait) {
    Race.run_pair.calls.size == old @rules.warm_ups + Tally.add.calls.size + 1
      and last Race.run_pair returned some(pair)
      and pair == (a, b)
      and max_wait == old @rules.max_wait
  }

  // Nor does a pair in which a command couldn't be prepared.
  claim before Tally.add(_, a, b, _) { not is_unprepared(a) and not is_unprepared(b) }

  claim before Race.run_pair(_, _) {
    Tally.add.calls.size == max(Race.run_pair.calls.size - old @rules.warm_ups, 0)
  }

  var warm_ups_left = @rules.warm_ups
  loop {
    invariant warm_ups_left == max(@rules.warm_ups - Race.run_pair.calls.size, 0)
    invariant Tally.add.calls.size == max(Race.run_pair.calls.size - @rules.warm_ups, 0)

    (a, b) = try @run_pair(run_once)
    if warm_ups_left > 0 { warm_ups_left -= 1 } else { @tally.add(a, b, @rules.max_wait) }
    if @reason_to_stop() is some(ending) { return ending }
  }
}

// Returns A's outcome and B's, or none if either was cut short.
fn Race.run_pair<E>(edit self, run_once: fn(Side) -> Outcome? fails E) -> (Outcome, Outcome)? {
  // A new toss of a coin picks who goes first, and the other goes second.
  claim Random.below.calls.size == 1 and Random.below(2) called
  claim before Race.run_side(_, side, _) {
    Race.run_side.calls.size < 2
      and last Random.below returned toss
      and (side == :a) == (toss == Race.run_side.calls.size)
  }

  // Each command is credited with its own run.
  claim if succeeds and result is some((a, b)) {
    any Race.run_side(_, side, _) returned outcome { side == :a and outcome == a }
      and any Race.run_side(_, side, _) returned outcome { side == :b and outcome == b }
  }

  // The error rate rests on this toss. It keeps any advantage in going first or second, and any
  // drift in the machine's speed, from favoring a command.
  leader: Side = if Random.below(2) == 0 { :a } else { :b }
  first = try @run_side(leader, run_once)
  second = try @run_side(leader.other(), run_once)
  if leader is :a { (first, second) } else { (second, first) }
}

fn Race.run_side<E>(edit self, side: Side, run_once: fn(Side) -> Outcome? fails E) -> Outcome? {
  if tasks.is_canceled() { return none }
  outcome = try run_once(side)
  edit health = if side is :a { @health_a } else { @health_b }
  match outcome {
    :timed(_) => health.finished += 1
    // The command wasn't run, and any later run would start from an unknown state.
    :failed(Fault { part: :prepare, failure }) => fail Unprepared { side, failure }
    :failed(fault) => {
      health.failed += 1
      health.last_fault = fault
    }
  }

  outcome
}

fn Race.reason_to_stop(self) -> Ending? {
  if @tally.evidence.verdict(@rules.margin) is some(verdict) { return :answered(verdict) }
  if @health_a.is_broken() { return :broken(:a) }
  if @health_b.is_broken() { return :broken(:b) }
  none
}
