// The books of a race: which pairs count, which were set aside, and whose fault that was.
import ./boundary { ErrorRate }
import ./evidence { Elapsed, Evidence, Side, gap }
import ./percent { Percent }
import ./runs { Outcome, Work }

pub data KeptPair { a: Elapsed, b: Elapsed }

pub fn KeptPair.of(self, side: Side) -> Elapsed {
  if side is :a { @a } else { @b }
}

// The pairs that the scheduler disturbed, by which of their runs waited too long.
pub data Discards { only_a: Size = 0, only_b: Size = 0, both: Size = 0 }

pub fn Discards.total(self) -> Int { @only_a + @only_b + @both }

pub fn Discards.caused_by(self, side: Side) -> Size {
  if side is :a { @only_a } else { @only_b }
}

// The command that by itself caused most of the discards, if there is one.
pub fn Discards.culprit(self) -> Side? {
  claim (result == :a) == (@only_a > @only_b + @both)
  claim (result == :b) == (@only_b > @only_a + @both)

  if @only_a * 2 > @total() { :a } else if @only_b * 2 > @total() { :b } else { none }
}

pub type Tally {
  pub readonly kept: List<KeptPair> = [],
  pub readonly evidence: Evidence,
  pub readonly discards: Discards = Discards {},
  pub readonly failed_pairs: Size = 0,
  work_a: Work = Work {},
  work_b: Work = Work {},
}
  // The estimate and the table of times are about the same pairs.
  claim is_permutation(@evidence.gaps, @kept.map(pair => gap(pair.a, pair.b)))

pub fn Tally.new(error_rate: ErrorRate) -> Tally { Tally { evidence: Evidence.new(error_rate) } }

pub fn Tally.pairs(self) -> Int { @kept.size + @discards.total() + @failed_pairs }

// The total over a command's kept runs.
pub fn Tally.work(self, side: Side) -> Work {
  if side is :a { @work_a } else { @work_b }
}

pub fn Tally.add(edit self, a: Outcome, b: Outcome, max_wait: Percent) {
  claim @pairs() == old @pairs() + 1

  // A pair counts if both of its runs finished undisturbed, and otherwise leaves no trace in the
  // times, the evidence or the totals of work.
  claim if a is :timed(x)
      and b is :timed(y)
      and not x.is_disturbed(max_wait)
      and not y.is_disturbed(max_wait) {
    @kept == old @kept + [KeptPair { a: x.elapsed, b: y.elapsed }]
      and is_permutation(@evidence.gaps, old @evidence.gaps + [gap(x.elapsed, y.elapsed)])
      and @work(:a).used == old @work(:a).used + x.work.used
      and @work(:b).used == old @work(:b).used + y.work.used
      and @work(:a).unwatched == old @work(:a).unwatched + x.work.unwatched
      and @work(:b).unwatched == old @work(:b).unwatched + y.work.unwatched
  } else {
    @kept == old @kept
      and @evidence == old @evidence
      and every side: Side { @work(side) == old @work(side) }
  }

  // A discard is put down to the runs that were disturbed, and a failure is never called a discard.
  claim if a is :timed(x) and b is :timed(y) {
    late_a = x.is_disturbed(max_wait)
    late_b = y.is_disturbed(max_wait)
    @discards.only_a == old @discards.only_a + Int(late_a and not late_b)
      and @discards.only_b == old @discards.only_b + Int(late_b and not late_a)
      and @discards.both == old @discards.both + Int(late_a and late_b)
  } else {
    @discards == old @discards and @failed_pairs == old @failed_pairs + 1
  }

  (:timed(run_a), :timed(run_b)) = (a, b) else {
    @failed_pairs += 1
    return
  }

  match (run_a.is_disturbed(max_wait), run_b.is_disturbed(max_wait)) {
    (true, true) => @discards.both += 1
    (true, false) => @discards.only_a += 1
    (false, true) => @discards.only_b += 1
    (false, false) => {
      @kept.push(KeptPair { a: run_a.elapsed, b: run_b.elapsed })
      @evidence.add(gap(run_a.elapsed, run_b.elapsed))
      @work_a = @work_a.plus(run_a.work)
      @work_b = @work_b.plus(run_b.work)
    }
  }
}
