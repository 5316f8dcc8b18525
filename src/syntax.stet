// What a line asks of a shell. It goes by the characters alone, so quotes hide none of them.

// A shell gives these no special meaning, apart from an = in the first word.
const plain = ascii_set_where(c => c.is_letter() or c.is_digit() or " _-+./,:@%=".bytes.has(c))

fn first_word(line: Str) -> Str { line.trim().cut(' ').0 }

// Only a shell can run these, since they aren't programs.
fn is_exit_or_exec(line: Str) -> Bool { first_word(line) is "exit" | "exec" }

pub fn needs_shell(line: Str) -> Bool {
  line.bytes.skip(0, plain) < line.size or first_word(line).contains("=") or is_exit_or_exec(line)
}

// Even a | that's quoted, or is part of ||, counts.
pub fn has_pipe(line: Str) -> Bool { line.has('|') }

// Unless `pipefail` is on, a pipeline hides the failure of any stage but its last, and /bin/sh may
// not have that option. It may also read &> as & and then >, and leave the work in the background.
pub fn needs_bash(line: Str) -> Bool { has_pipe(line) or line.contains("&>") }

// The shell of such a line passes on no program's ending, so it can't turn a crash into a code.
pub fn is_lone_exit_or_exec(line: Str) -> Bool {
  is_exit_or_exec(line) and line.find_in(separators) is none and not has_control_ampersand(line)
}

const separators = ascii_set(";|\n")

// Whether the line has an & that could end a command. One that's part of >& or &> doesn't, but the
// one in \>& does.
pub fn has_control_ampersand(line: Str) -> Bool {
  line.replace(`\>`, "_").replace(">&", ">").replace("&>", ">").has('&')
}
