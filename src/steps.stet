// Puts the untimed steps around a run of a command.
import ./child { ProcessOutcome, Words }
import ./commands
import ./reaper { Reaper }
import ./runs { Outcome }

// One command's steps, as the user wrote them.
pub data Steps { prepare: Text? = none, check: Text? = none }

pub fn Steps.needs_bash(self) -> Bool {
  [@prepare, @check].any(step => step is some(line) and commands.has_pipe(line))
}

// Returns none if the command or a step was cut short.
pub fn run(command: Words, steps: Steps, timeout: Duration, cleaner: Reaper) -> Outcome? {
  if steps.prepare is some(line) and (try run_step(line, timeout, cleaner)) is :failed(failure) {
    return :unprepared(failure)
  }

  timing = match try child.run(command, timeout, cleaner) {
    :timed(finished) => finished
    :failed(failure) => return :failed(failure)
  }

  if steps.check is some(line) and (try run_step(line, timeout, cleaner)) is :failed(failure) {
    return :failed_check(failure)
  }

  :timed(timing)
}

// A step is watched as a command is, since that's what reaps its orphans while it runs.
fn run_step(line: Str, timeout: Duration, cleaner: Reaper) -> ProcessOutcome? {
  child.run(commands.parse_step(line), timeout, cleaner, error: :inherit)
}
