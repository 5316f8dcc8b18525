// Decides, once for a race, how the lines of its commands and their steps are run.
import ./child { Job }
import ./exit_codes { ExitCodes }
import ./runs { Part }
import ./search { Program }
import ./stages
import ./syntax { has_pipe, is_lone_exit_or_exec, needs_bash, needs_shell }

// One command and its steps, as the user wrote them.
pub data Written { command: Text, prepare: Text? = none, check: Text? = none }

// How the user can allow a broken pipe in a line.
pub type PipeRemedy = turn_off_pipefail | list_141

// `pipe_remedy` is none for a line with no pipe to break.
pub data Line { text: Text, job: Job, pipe_remedy: PipeRemedy? }

// One side of the race.
pub type Contender {
  pub readonly prepare: Line?,
  pub readonly command: Line,
  pub readonly check: Line?,
}
  // The list of exit codes never excuses a step.
  claim if @prepare is some(step) { step.job.allowed.listed.is_empty() }
  claim if @check is some(step) { step.job.allowed.listed.is_empty() }

pub fn Contender.line(self, part: Part) -> Line? {
  match part {
    :prepare => @prepare
    :command => @command
    :check => @check
  }
}

// Keeps the search of PATH out of the command's times. A step isn't timed, so its shell is only
// searched for when it's reached.
pub fn Contender.find_program(edit self) { @command.job.program.find() }

// Returns A and B.
pub fn parse(a: Written, b: Written, codes: ExitCodes) -> [Contender; 2] {
  require not a.command.is_blank() and not b.command.is_blank()

  // Neither command is allowed a code that wasn't listed.
  claim if succeeds {
    every contender in result {
      every code in contender.command.job.allowed.listed { codes.listed.has(code) }
    }
  }

  stages.require_plain(:a, a.command, codes)
  stages.require_plain(:b, b.command, codes)
  why_bash = reason_for_bash(a.lines() + b.lines())
  [parse_side(a, b.command, codes, why_bash), parse_side(b, a.command, codes, why_bash)]
}

fn Written.lines(self) -> List<Text> { [@prepare, @command, @check].filter_map(line => copy line) }

// For the error if bash can't be run. It's none if no line calls for bash.
fn reason_for_bash(lines: [Text]) -> Str? {
  if lines.any(has_pipe) { return "a race with a | needs bash, for its pipefail" }
  if lines.any(needs_bash) { "a race with a &> needs bash" } else { none }
}

fn parse_side(own: Written, rival: Str, codes: ExitCodes, why_bash: Str?) -> Contender {
  // Each part is made from its own line.
  claim result.prepare == parse_step(own.prepare, why_bash)
  claim result.command == parse_command(own.command, rival, codes, why_bash)
  claim result.check == parse_step(own.check, why_bash)

  Contender {
    prepare: parse_step(own.prepare, why_bash),
    command: parse_command(own.command, rival, codes, why_bash),
    check: parse_step(own.check, why_bash),
  }
}

// A shell takes time to start, so it's avoided if possible, and otherwise both commands pay for it.
fn parse_command(line: Str, rival: Str, codes: ExitCodes, why_bash: Str?) -> Line {
  claim every code in result.job.allowed.listed { codes.listed.has(code) }

  // A listed code is only withheld if it could stand for a signal.
  claim every code in codes.listed { 129 <= code <= 192 or result.job.allowed.listed.has(code) }

  // A shell's report of a crash, by SIGHUP to SIGUSR2 or by SIGTERM, is never excused.
  claim if (needs_shell(line) or needs_shell(rival)) and not is_lone_exit_or_exec(line) {
    every code in result.job.allowed.listed { code is not 129..=140 | 143 }
  }

  if not needs_shell(line) and not needs_shell(rival) {
    job = Job { ..job_for(split(line), why_bash), allowed: codes }
    return Line { text: line, job, pipe_remedy: none }
  }

  allowed = if is_lone_exit_or_exec(line) { codes } else { codes.without_crashes() }
  words = if stages.are_checked(line, codes) {
    in_bash(stages.with_check_at_exit(line, allowed))
  } else if stages.are_checked(rival, codes) {
    in_bash(stages.with_check_at_start(line, allowed))
  } else if needs_bash(line) or needs_bash(rival) {
    in_bash(line)
  } else {
    in_shell(line)
  }

  Line {
    text: line,
    job: Job { ..job_for(words, why_bash), allowed },
    pipe_remedy: if stages.are_checked(line, codes) { :list_141 } else { pipefail_remedy(line) },
  }
}

// A step isn't timed, so its shell needn't match any other line's.
fn parse_step(step: Text?, why_bash: Str?) -> Line? {
  line = try step
  words = if needs_bash(line) { in_bash(line) } else { in_shell(line) }
  job = Job { ..job_for(words, why_bash), shows_errors: true }
  Line { text: line, job, pipe_remedy: pipefail_remedy(line) }
}

fn pipefail_remedy(line: Str) -> PipeRemedy? {
  if has_pipe(line) { :turn_off_pipefail } else { none }
}

// A program and its arguments.
type Words = List<Text> where it.size > 0

const bash = "bash"

fn split(line: Str) -> Words { line.words().map(word => copy word) }

fn in_shell(line: Str) -> Words { ["/bin/sh", "-c", "--", copy line] }

// Under ssh, bash would otherwise read ~/.bashrc at the start of every run.
fn in_bash(line: Str) -> Words { [bash, "--norc", "-o", "pipefail", "-c", "--", copy line] }

// A plain command that names bash may be the first to miss it, so it gets the race's reason too.
fn job_for(words: Words, why_bash: Str?) -> Job {
  why_needed = if words[0] == bash { why_bash } else { none }
  Job { program: Program.new(words[0], why_needed), arguments: words[1..] }
}
