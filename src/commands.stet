// Turns the lines of the commands and their steps into programs and arguments.
import ./child { Job }
import ./exit_codes { ExitCodes }
import ./search { Program }
import ./stages
import ./syntax { is_lone_exit_or_exec, needs_bash, needs_shell }

// A program and its arguments.
type Words = List<Text> where it.size > 0

// A shell takes time to start, so it's avoided if possible, and otherwise both commands pay for it.
pub fn parse(a: Str, b: Str, codes: ExitCodes) -> [Job; 2] {
  require not a.is_blank() and not b.is_blank()

  // Neither command is allowed a code that wasn't listed.
  claim if succeeds {
    every command in result {
      every code in command.allowed.listed { codes.listed.has(code) }
    }
  }

  stages.require_plain(:a, a, codes)
  stages.require_plain(:b, b, codes)
  [parse_one(a, b, codes), parse_one(b, a, codes)]
}

fn parse_one(line: Str, rival: Str, codes: ExitCodes) -> Job {
  claim every code in result.allowed.listed { codes.listed.has(code) }

  // A listed code is only withheld if it could stand for a signal.
  claim every code in codes.listed { 129 <= code <= 192 or result.allowed.listed.has(code) }

  // A shell's report of a crash, by SIGHUP to SIGUSR2 or by SIGTERM, is never excused.
  claim if (needs_shell(line) or needs_shell(rival)) and not is_lone_exit_or_exec(line) {
    every code in result.allowed.listed { code is not 129..=140 | 143 }
  }

  if not needs_shell(line) and not needs_shell(rival) {
    return Job { ..job_for(split(line)), allowed: codes }
  }

  allowed = if is_lone_exit_or_exec(line) { codes } else { codes.without_crashes() }
  words = if stages.are_checked(line, codes) {
    in_bash(stages.with_check_at_exit(line, allowed))
  } else if stages.are_checked(rival, codes) {
    in_bash(stages.with_check_at_start(line, allowed))
  } else if needs_bash(line) or needs_bash(rival) {
    in_bash(line)
  } else {
    in_shell(line)
  }

  Job { ..job_for(words), allowed }
}

// A step isn't timed, so its shell needn't match any other line's.
pub fn parse_step(line: Str) -> Job {
  Job {
    ..job_for(if needs_bash(line) { in_bash(line) } else { in_shell(line) }),
    shows_errors: true,
  }
}

fn job_for(words: Words) -> Job {
  Job { program: Program.new(words[0]), arguments: words[1..] }
}

fn in_shell(line: Str) -> Words { ["/bin/sh", "-c", "--", copy line] }

// Under ssh, bash would otherwise read ~/.bashrc at the start of every run.
fn in_bash(line: Str) -> Words { ["bash", "--norc", "-o", "pipefail", "-c", "--", copy line] }

fn split(line: Str) -> Words { line.words().map(word => copy word) }
