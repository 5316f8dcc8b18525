// Reads the options, runs the race and prints the report.
import cli
import exec
import io
import sockets
import system
import tasks
import ./child
import ./commands { Contender, Written }
import ./exit_codes { ExitCodes, only_zero }
import ./interrupts
import ./pauses
import ./percent { Percent, million }
import ./race { Ending, Race, Rules }
import ./reaper { Reaper }
import ./report
import ./search { Program }
import ./steps
import ./waits

// No process is started without the cleanup that `child.run` promises.
claim never uses programs except [child.run, Program.find, Reaper.new]
claim never uses exec.start except [child.run]

// Nor is a command run without going through its steps.
claim never uses child.run except [steps.run]

type CommandLine = Text where not it.is_blank(), "can't be blank"
type Span = Duration where it > 0s, "has to be more than 0s"

// Races two commands in shuffled pairs, until one is faster, they're effectively equal, or time
// runs out. Exits with 0 for an answer, 1 for none, and 2 for an error.
data Options {
  a: CommandLine,      // the first command, as one argument
  b: CommandLine,      // the second command
  margin: Percent,     // the smallest difference worth caring about, such as 2%
  budget: Span = 60s,  // the longest that the race may take, warm-ups included
  timeout: Span?,      // when to call a run hung (default: a quarter of the budget)
  warm_ups: Size = 3,  // how many untimed pairs to run first
  // the most that the chance of a wrong answer may be
  error_rate: Percent = Percent { ppm: 50_000 },
  // how much of a run may be spent waiting for a processor
  max_wait: Percent = Percent { ppm: 50_000 },
  // the exit codes with which a command has worked, such as 1,3-5, as well as 0
  allow_exit: ExitCodes = only_zero,
  prepare: CommandLine?,    // an untimed step before each run, such as 'make clean'
  prepare_a: CommandLine?,  // A's own step, in place of --prepare
  prepare_b: CommandLine?,  // B's own step, in place of --prepare
  check: CommandLine?,      // an untimed step after each run, which the run has to pass
  check_a: CommandLine?,    // A's own check, in place of --check
  check_b: CommandLine?,    // B's own check, in place of --check
} where 0 < error_rate.ppm < million, "--error-rate has to be above 0% and below 100%"

Options is cli.Cli {
  a as "A",
  b as "B",
  margin as "-m --margin PERCENT",
  budget as "-b --budget TIME",
  timeout as "-t --timeout TIME",
  warm_ups as "-w --warm-ups N",
  error_rate as "-e --error-rate PERCENT",
  max_wait as "--max-wait PERCENT",
  allow_exit as "--allow-exit CODES",
  prepare as "--prepare LINE",
  prepare_a as "--prepare-a LINE",
  prepare_b as "--prepare-b LINE",
  check as "--check LINE",
  check_a as "--check-a LINE",
  check_b as "--check-b LINE"
}

fn Options.rules(self) -> Rules {
  Rules {
    margin: @margin,
    error_rate: @error_rate.ppm,
    max_wait: @max_wait,
    warm_ups: @warm_ups,
    budget: @budget,
  }
}

// A and B.
fn Options.contenders(self) -> [Contender; 2] {
  commands.parse(
    Written { command: @a, prepare: @prepare_a else @prepare, check: @check_a else @check },
    Written { command: @b, prepare: @prepare_b else @prepare, check: @check_b else @check },
    @allow_exit,
  )
}

fn exit_code(ending: Ending) -> u8 {
  match ending {
    :answered(_) => 0
    :out_of_time | :interrupted => 1
    :broken(_) | :unprepared(_) => 2
  }
}

fn run(options: Options) -> u8 {
  var contenders = options.contenders()
  timeout = options.timeout else (options.budget / 4)
  waits.check_available()
  for edit contender in contenders { contender.find_program() }
  cleaner = Reaper.new()

  var result = Race.new(options.rules())

  // The children have groups of their own, so a terminal's signals reach only this process.
  interrupts.stop_at_signal(() => {
    ending = sockets.receive_signals([:cont], resumes => result.run(side => {
      pauses.run_unpaused(resumes, () => steps.run(contenders[Int(side)], timeout, cleaner))
    }))

    print(report.write(result, ending, contenders))
    exit_code(ending)
  })
}

// After a signal, a reader that's stuck can hold up the program's end for only a minute.
fn print(text: Str) {
  if tasks.is_canceled() {
    tasks.uncanceled(1m, () => io.write_stdout(text))
  } else {
    io.write_stdout(text)
  }
}

fn main() -> u8 {
  options = cli.read<Options>("fair-race") catch e { return cli.report(e) }
  run(options) catch e { io.report(2, "fair-race: {system.unquoted_line("{e}")}") }
}
