// Puts the untimed steps around a run of a command.
import ./child { Job, ProcessOutcome }
import ./commands
import ./reaper { Reaper }
import ./runs { Outcome, failed }

// One command's steps, as the user wrote them.
pub data Steps { prepare: Text? = none, check: Text? = none }

pub fn Steps.lines(self) -> List<Text> { [@prepare, @check].filter_map(step => copy step) }

// Returns none if the command or a step was cut short.
pub fn run(command: Job, steps: Steps, timeout: Duration, cleaner: Reaper) -> Outcome? {
  spec command_at = Int(steps.prepare is not none)

  // The prepare step comes first, then the command and then the check, each with the whole timeout.
  claim before child.run(job, limit, _) {
    at = child.run.calls.size
    limit == timeout
      and if at < command_at {
        steps.prepare is some(line) and job == commands.parse_step(line)
      } else if at == command_at {
        job == command
      } else {
        at == command_at + 1 and steps.check is some(line) and job == commands.parse_step(line)
      }
  }

  // The list of exit codes serves the command, and never excuses a step.
  claim before child.run(job, _, _) {
    child.run.calls.size == command_at or job.allowed.listed.is_empty()
  }

  // Nothing follows a part that failed, was cut short or couldn't be cleaned up.
  claim before child.run(_, _, _) {
    child.run never failed and every child.run returned part { part is some(:timed(_)) }
  }

  // A run has a time just when all of its parts ran and worked.
  claim if succeeds {
    (result is some(:timed(_)))
      == (child.run.calls.size == command_at + 1 + Int(steps.check is not none)
        and every child.run returned part { part is some(:timed(_)) })
  }

  // Its time, waits and work are then the command's own.
  claim if succeeds and result is some(:timed(timing)) {
    child.run.calls[command_at].result is some(some(:timed(own))) and own == timing
  }

  if steps.prepare is some(line) and (try run_step(line, timeout, cleaner)) is :failed(failure) {
    return failed(:prepare, failure)
  }

  ran = try child.run(command, timeout, cleaner)
  timing = match ran {
    :timed(finished) => finished
    :failed(failure) => return failed(:command, failure)
  }

  if steps.check is some(line) and (try run_step(line, timeout, cleaner)) is :failed(failure) {
    return failed(:check, failure)
  }

  :timed(timing)
}

// A step is watched as a command is, since that's what reaps its orphans while it runs.
fn run_step(line: Str, timeout: Duration, cleaner: Reaper) -> ProcessOutcome? {
  child.run(commands.parse_step(line), timeout, cleaner)
}
