// Puts the result of a race into words.
import printf
import unicode
import ./commands { Contender, PipeRemedy }
import ./evidence { Elapsed, Estimate, Side, Verdict, gap, median }
import ./percent { Percent, million }
import ./race { Ending, Health, Race, Unprepared }
import ./runs { Fault }
import ./tally { Tally }

// `contenders` are A and B.
pub fn write(result: Race, ending: Ending, contenders: [Contender; 2]) -> Text {
  var lines: List<Text> = [
    headline(ending, result.rules.margin),
    estimate_line(result),
    "",
    times_table(result.tally, contenders).trim_end(),
    "",
    pairs_line(result.tally),
  ]
  if result.tally.discards.culprit() is some(side) { lines.push(blame_line(result.tally, side)) }
  for side in Side.all {
    health = result.health(side)
    fault = health.last_fault else continue
    lines.push(with_hint(failure_line(side, health, fault), contenders[Int(side)], fault))
  }

  if ending is :unprepared(Unprepared { side, failure }) {
    told = "The step to prepare {side.label} {failure}."
    lines.push(with_hint(told, contenders[Int(side)], Fault { part: :prepare, failure }))
  }

  if ending is :answered(verdict) and average_line(result, verdict) is some(line) {
    lines.push(line)
  }

  for side in Side.all {
    if result.tally.work(side).is_mostly_unwatched() { lines.push(unwatched_line(side)) }
  }

  lines.join("\n") + "\n"
}

fn headline(ending: Ending, margin: Percent) -> Text {
  match ending {
    :answered(:faster(side)) => "{side.label} is faster, by more than {margin}."
    :answered(:equal) => "A and B are effectively equal, to within {margin}."
    :out_of_time => "No answer: the time budget ran out."
    :interrupted => "No answer: the race was interrupted."
    :broken(side) => "No answer: {side.label} failed every time."
    :unprepared(cause) => "No answer: {cause.side.label} could not be prepared."
  }
}

fn estimate_line(result: Race) -> Text {
  gaps = result.tally.evidence.gaps
  if gaps.is_empty() { return "There's no estimate, since no pair was kept." }

  middle = median(gaps)
  confidence = Percent { ppm: million - result.rules.error_rate }
  estimate = result.tally.evidence.estimate()
    else return "Typically, {comparison(middle)} (too few pairs for a {confidence} interval)."

  range = interval(estimate, result.rules.margin)
  "Typically, {comparison(middle)} ({confidence} interval: {range})."
}

type Hundredths = Decimal(2)

fn comparison(difference: Int) -> Text {
  slower: Side = if difference >= 0 { :b } else { :a }
  amount = Hundredths.from_ratio(difference.abs(), 10_000, :half_even) else panic("it only shrinks")
  "{slower.label} takes {amount}% longer than {slower.other().label}"
}

fn interval(estimate: Estimate, margin: Percent) -> Text {
  proved require estimate.low <= estimate.median <= estimate.high

  (low, high) = printed_ends(estimate, margin)
  "{signed_percent(low)} to {signed_percent(high)}"
}

const hundredth = 100  // of a percent, in millionths

// How much longer the typically slower command takes, in millionths of the other's time.
fn printed_ends(estimate: Estimate, margin: Percent) -> (Int, Int) {
  proved require estimate.low <= estimate.median <= estimate.high

  // Whoever reads the interval finds that it bears out the verdict.
  claim match estimate.verdict(margin) {
    some(:faster(_)) => result.0 > margin.ppm
    some(:equal) => -margin.ppm <= result.0 and result.1 <= margin.ppm
    none => true
  }

  // It covers the whole estimate, and less than a hundredth of a percent more at each end.
  claim if estimate.median >= 0 {
    is_just_below(result.0, estimate.low) and 0 <= result.1 - estimate.high < 100
  } else {
    is_just_below(result.0, -estimate.high) and 0 <= result.1 + estimate.low < 100
  }

  (low_gap, high) = if estimate.median >= 0 {
    (estimate.low, estimate.high)
  } else {
    (-estimate.high, -estimate.low)
  }

  // A negative gap is a share of this command's own time, so it's converted to one of the other's.
  low = if low_gap >= 0 { low_gap } else { -share_of_longer(-low_gap) }

  // Each end is rounded outward, unless that would take it to the other side of the margin.
  down = low.floor_div(hundredth) * hundredth
  up = high.ceil_div(hundredth) * hundredth
  (
    if down <= margin.ppm < low or down < -margin.ppm <= low { low } else { down },
    if high <= margin.ppm < up { high } else { up },
  )
}

spec fn is_just_below(printed: Int, exact_gap: Int) -> Bool {
  whole = 1_000_000 + max(-exact_gap, 0)
  printed * whole <= exact_gap * 1_000_000 < (printed + 100) * whole
}

// Turns a share of the shorter of two times into one of the longer, rounded up.
fn share_of_longer(of_shorter: Int) -> Int {
  longer = i128(of_shorter) + million
  Int((i128(of_shorter) * million + longer - 1) / longer)
}

type TenThousandths = Decimal(4)

fn signed_percent(ppm: Int) -> Text {
  amount = if ppm % hundredth == 0 {
    Hundredths.units(ppm / hundredth).text()
  } else {
    TenThousandths.units(ppm).text()
  }

  if ppm > 0 { "+{amount}%" } else { "{amount}%" }
}

fn times_table(books: Tally, contenders: [Contender; 2]) -> Text {
  var rows: List<List<Text>> = [["", "median", "mean", "slowest", "command"]]
  for side in Side.all {
    times = books.kept.map(pair => Int(pair.of(side))).sorted()
    figures: List<Text> = if times.last() is some(slowest) {
      [duration(median(times)), duration(mean(books, side)), duration(slowest)]
    } else {
      ["-", "-", "-"]
    }

    command = printf.replace_control_chars(contenders[Int(side)].command.text)
    rows.push([copy side.label] + figures + [command])
  }

  unicode.format_table(rows, [:left, :right, :right, :right, :left])
}

fn mean(books: Tally, side: Side) -> Elapsed {
  require not books.kept.is_empty()

  books.kept.sum(pair => Int(pair.of(side))) / books.kept.size
}

fn duration(micros: Int) -> Text {
  if micros < million {
    "{(F64(micros) / 1e3).to_fixed(3)} ms"
  } else {
    "{(F64(micros) / 1e6).to_fixed(3)} s"
  }
}

fn pairs_line(books: Tally) -> Text {
  "{books.pairs().with_noun("pair", "pairs")}: {books.kept.size.with_commas()} kept, "
    + "{books.discards.total().with_commas()} set aside for scheduling delays, "
    + "{books.failed_pairs.with_commas()} dropped for a failed run."
}

fn blame_line(books: Tally, side: Side) -> Text {
  share = "{books.discards.caused_by(side).with_commas()} of {books.discards.total().with_commas()}"
  "{side.label} caused most of the discards ({share}). If it competes with itself for processors,\n"
    + "the pairs that were kept may flatter it. To keep more of them, raise --max-wait."
}

fn failure_line(side: Side, health: Health, fault: Fault) -> Text {
  share =
    "{health.failed.with_commas()} of {(health.failed + health.finished).with_noun("run", "runs")}"
  subject = if fault.part is :check { "didn't pass its check, which " } else { "" }
  "{side.label} failed in {share}, warm-ups included. The last to fail {subject}{fault.failure}."
}

// Follows the words about a fault with a hint, if it looks like a broken pipe.
fn with_hint(told: Str, contender: Contender, fault: Fault) -> Text {
  if fault.failure != :exited(141) { return told }
  remedy = contender.line(fault.part)?.pipe_remedy else return told
  "{told}\nCode 141 usually means a broken pipe. To allow that, {advice(remedy)}."
}

table advice(remedy: PipeRemedy) -> Str {
  :turn_off_pipefail => `begin the line with "set +o pipefail;"`
  :list_141          => "add 141 to --allow-exit"
}

// A median can't see a command that's very slow now and then, so this says when the means disagree.
fn average_line(result: Race, verdict: Verdict) -> Text? {
  average = gap(mean(result.tally, :a), mean(result.tally, :b))
  by_average =
    Estimate { low: average, median: average, high: average }.verdict(result.rules.margin)
  if by_average == verdict { return none }
  "The verdict is about the typical pair. On average, {comparison(average)}."
}

fn unwatched_line(side: Side) -> Text {
  "Most of {side.label}'s work was too brief for its waits to be read, so a busy processor could have\n"
    + `gone unnoticed. If the line runs one program through a shell, begin it with "exec".`
}
