// Turns the lines of the commands and their steps into programs and arguments.
import ./child { Words }
import ./exit_codes { ExitCodes, only_zero }
import ./stages

// What to start for a command, and the codes with which it has worked.
pub data Command { words: Words, allowed: ExitCodes }

// A shell gives these no special meaning, apart from an = in the first word.
const plain = ascii_set_where(c => c.is_letter() or c.is_digit() or " _-+./,:@%=".bytes.has(c))

fn first_word(line: Str) -> Str { line.trim().cut(' ').0 }

// Only a shell can run these, since they aren't programs.
fn is_exit_or_exec(line: Str) -> Bool { first_word(line) is "exit" | "exec" }

fn needs_shell(line: Str) -> Bool {
  line.bytes.skip(0, plain) < line.size or first_word(line).contains("=") or is_exit_or_exec(line)
}

// Even a | that's quoted, or is part of ||, counts.
pub fn has_pipe(line: Str) -> Bool { line.has('|') }

// Unless `pipefail` is on, a pipeline hides the failure of any stage but its last, and /bin/sh may
// not have that option. It may also read &> as & and then >, and leave the work in the background.
pub fn needs_bash(line: Str) -> Bool { has_pipe(line) or line.contains("&>") }

// Whether each stage of this command has to exit with 0 or a listed code. Without a list,
// `pipefail` sees to that.
pub fn has_checked_stages(line: Str, codes: ExitCodes) -> Bool {
  codes != only_zero and has_pipe(line)
}

// A shell takes time to start, so it's avoided if possible, and otherwise both commands pay for it.
pub fn parse(a: Str, b: Str, codes: ExitCodes) -> [Command; 2] {
  require not a.is_blank() and not b.is_blank()

  // Neither command is allowed a code that wasn't listed.
  claim every command in result {
    every code in command.allowed.listed { codes.listed.has(code) }
  }

  [parse_one(a, b, codes), parse_one(b, a, codes)]
}

fn parse_one(line: Str, rival: Str, codes: ExitCodes) -> Command {
  claim every code in result.allowed.listed { codes.listed.has(code) }

  // A listed code is only withheld if it could stand for a signal.
  claim every code in codes.listed { 129 <= code <= 192 or result.allowed.listed.has(code) }

  // A shell's report of a crash, by SIGHUP to SIGUSR2 or by SIGTERM, is never excused.
  claim if (needs_shell(line) or needs_shell(rival)) and not is_lone_exit_or_exec(line) {
    every code in result.allowed.listed { code is not 129..=140 | 143 }
  }

  if not needs_shell(line) and not needs_shell(rival) {
    return Command { words: split(line), allowed: codes }
  }

  allowed = if is_lone_exit_or_exec(line) { codes } else { codes.without_crashes() }
  words = if has_checked_stages(line, codes) {
    in_bash(stages.with_check_at_exit(line, allowed))
  } else if has_checked_stages(rival, codes) {
    in_bash(stages.with_check_at_start(line, allowed))
  } else if needs_bash(line) or needs_bash(rival) {
    in_bash(line)
  } else {
    in_shell(line)
  }

  Command { words, allowed }
}

// The shell of such a line passes on no program's ending, so it can't turn a crash into a code.
fn is_lone_exit_or_exec(line: Str) -> Bool {
  is_exit_or_exec(line) and line.find_in(separators) is none and not has_control_ampersand(line)
}

const separators = ascii_set(";|\n")

// Whether the line has an & that could end a command. One that's part of >& or &> doesn't, but the
// one in \>& does.
fn has_control_ampersand(line: Str) -> Bool {
  line.replace(`\>`, "_").replace(">&", ">").replace("&>", ">").has('&')
}

// Only the stages of a line's last pipeline can be checked. So this names whatever could give such
// a command another pipeline, even if it's quoted.
pub fn why_refused(line: Str, codes: ExitCodes) -> Str? {
  if not has_checked_stages(line, codes) { return none }
  if line.has(';') { return "a ;" }
  if line.has('(') { return "a (" }
  if line.has('`') { return "a backquote" }
  if line.has('\n') { return "a newline" }
  if line.contains("||") { return "a ||" }
  if has_control_ampersand(line) { return "an &, other than as >& or &>," }
  none
}

// A step isn't timed, so its shell needn't match any other line's.
pub fn parse_step(line: Str) -> Words {
  if needs_bash(line) { in_bash(line) } else { in_shell(line) }
}

fn in_shell(line: Str) -> Words { ["/bin/sh", "-c", "--", copy line] }

// Under ssh, bash would otherwise read ~/.bashrc at the start of every run.
fn in_bash(line: Str) -> Words { ["bash", "--norc", "-o", "pipefail", "-c", "--", copy line] }

fn split(line: Str) -> Words { line.words().map(word => copy word) }
