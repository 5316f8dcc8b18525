// Keeps a listed exit code from hiding how a pipeline's other stages ended. Bash gives a pipeline
// the code of its last stage to fail, so `./crashes | grep x` exits with grep's 1. Only bash sees
// the other codes, so it checks them as it exits.
import ./evidence { Side }
import ./exit_codes { ExitCodes, only_zero }
import ./syntax { has_control_ampersand, has_pipe }

// Whether each stage of this command has to exit with 0 or a listed code. Without a list,
// `pipefail` sees to that.
pub fn are_checked(line: Str, codes: ExitCodes) -> Bool { codes != only_zero and has_pipe(line) }

pub data NotPlain { side: Side, line: Text, reason: Text }

pub NotPlain is Shown {
  fn text(self) -> Text {
    "with --allow-exit, a command with a | has to be one plain pipeline, "
      + "but {@side.label} has {@reason} in it: {@line}"
  }
}

// Only the stages of a line's last pipeline can be checked, so it mustn't have another.
pub fn require_plain(side: Side, line: Str, codes: ExitCodes) {
  if why_refused(line, codes) is some(reason) { fail NotPlain { side, line, reason } }
}

// Names whatever could give the command another pipeline, even if it's quoted.
fn why_refused(line: Str, codes: ExitCodes) -> Str? {
  if not are_checked(line, codes) { return none }
  if line.has(';') { return "a ;" }
  if line.has('(') { return "a (" }
  if line.has('`') { return "a backquote" }
  if line.has('\n') { return "a newline" }
  if line.contains("||") { return "a ||" }
  if has_control_ampersand(line) { return "an &, other than as >& or &>," }
  none
}

// Returns a script for bash that runs `line`, which is one plain pipeline. If a stage's code isn't
// allowed, it exits with the last such code.
pub fn with_check_at_exit(line: Str, allowed: ExitCodes) -> Text {
  script(line, allowed, `trap "$_race_check" EXIT`)
}

// The same for the rival of such a line, if it has no |. It makes the check at the start, when
// there's nothing to find, so that both commands pay for one.
pub fn with_check_at_start(line: Str, allowed: ExitCodes) -> Text {
  script(line, allowed, `eval "$_race_check"`)
}

const check = `for _race_code in "${PIPESTATUS[@]}"; do `
  + `[[ $_race_allowed == *,$_race_code,* ]] || _race_failure=$_race_code; done; `
  + `[[ ! $_race_failure ]] || exit $_race_failure`

// Bash replaces itself with a lone program, unless it has an EXIT trap, and the fork would cost
// half a millisecond that a pipeline doesn't pay. So `action` waits for the line's first command,
// by when bash has made that choice. No trap runs between the line's commands.
fn script(line: Str, allowed: ExitCodes, action: Str) -> Text {
  "_race_allowed=,0,{allowed}, _race_failure= _race_check='{check}'; "
    + "trap 'trap - DEBUG; {action}' DEBUG\n{line}"
}
