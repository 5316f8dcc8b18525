// Keeps a listed exit code from hiding how a pipeline's other stages ended. Bash gives a pipeline
// the code of its last stage to fail, so `./crashes | grep x` exits with grep's 1. Only bash sees
// the other codes, so it checks them as it exits.
import ./exit_codes { ExitCodes }

// Returns a script for bash that runs `line`, which is one plain pipeline. If a stage's code isn't
// allowed, it exits with the last such code.
pub fn with_check_at_exit(line: Str, allowed: ExitCodes) -> Text {
  script(line, allowed, `trap "$_race_check" EXIT`)
}

// The same for the rival of such a line, if it has no |. It makes the check at the start, when
// there's nothing to find, so that both commands pay for one.
pub fn with_check_at_start(line: Str, allowed: ExitCodes) -> Text {
  script(line, allowed, `eval "$_race_check"`)
}

const check = `for _race_code in "${PIPESTATUS[@]}"; do `
  + `[[ $_race_allowed == *,$_race_code,* ]] || _race_failure=$_race_code; done; `
  + `[[ ! $_race_failure ]] || exit $_race_failure`

// Bash replaces itself with a lone program, unless it has an EXIT trap, and the fork would cost
// half a millisecond that a pipeline doesn't pay. So `action` waits for the line's first command,
// by when bash has made that choice. No trap runs between the line's commands.
fn script(line: Str, allowed: ExitCodes, action: Str) -> Text {
  "_race_allowed=,0,{allowed}, _race_failure= _race_check='{check}'; "
    + "trap 'trap - DEBUG; {action}' DEBUG\n{line}"
}
