// Keeps a listed exit code from hiding a crash in a pipeline. Bash gives a pipeline the code of its
// last stage to fail, so `./crashes | grep x` exits with grep's 1. Only bash sees the other stages'
// codes, so the traps in watch_stages.bash read them.
import ./exit_codes { ExitCodes, is_crash_in_shell, only_zero }

const traps: Str = embed "watch_stages.bash"
const crashes = ExitCodes { listed: List.filled_by(256, code => code).filter(is_crash_in_shell) }

// Returns a script for bash that runs `line`. If a stage crashed, it exits with the crash's code in
// place of a listed one.
pub fn watched(line: Str, listed: ExitCodes) -> Text {
  if listed == only_zero { return line }

  // Only DEBUG sees every pipeline, but it comes before each command, and would slow a loop.
  events = if has_loop(line) { "ERR RETURN" } else { "ERR RETURN DEBUG" }
  "_race_allowed=,{listed}, _race_crashes=,{crashes}, _race_events='{events}'\n{traps}{line}"
}

const word_breaks = ascii_set(" \t\n;&|()<>`")

fn has_loop(line: Str) -> Bool {
  ["do", "done"].all(word => line.split_in(word_breaks).has(word))
}
