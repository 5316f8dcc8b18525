// Puts the untimed steps around a run of a command.
import ./child
import ./commands { Contender }
import ./reaper { Reaper }
import ./runs { Outcome, failed }

// Returns none if the command or a step was cut short.
pub fn run(contender: Contender, timeout: Duration, cleaner: Reaper) -> Outcome? {
  spec command_at = Int(contender.prepare is not none)

  // The prepare step comes first, then the command and then the check, each with the whole timeout.
  claim before child.run(job, limit, _) {
    at = child.run.calls.size
    limit == timeout
      and if at < command_at {
        contender.prepare is some(step) and job == step.job
      } else if at == command_at {
        job == contender.command.job
      } else {
        at == command_at + 1 and contender.check is some(step) and job == step.job
      }
  }

  // The list of exit codes serves the command, and never excuses a step.
  claim before child.run(job, _, _) {
    child.run.calls.size == command_at or job.allowed.listed.is_empty()
  }

  // Nothing follows a part that failed, was cut short or couldn't be cleaned up.
  claim before child.run(_, _, _) {
    child.run never failed and every child.run returned part { part is some(:timed(_)) }
  }

  // A run has a time just when all of its parts ran and worked.
  claim if succeeds {
    (result is some(:timed(_)))
      == (child.run.calls.size == command_at + 1 + Int(contender.check is not none)
        and every child.run returned part { part is some(:timed(_)) })
  }

  // Its time, waits and work are then the command's own.
  claim if succeeds and result is some(:timed(timing)) {
    child.run.calls[command_at].result is some(some(:timed(own))) and own == timing
  }

  // A step is sampled as a command is, since that's what reaps its orphans while it runs.
  if contender.prepare is some(step) {
    ran = try child.run(step.job, timeout, cleaner)
    if ran is :failed(failure) { return failed(:prepare, failure) }
  }

  timing = match try child.run(contender.command.job, timeout, cleaner) {
    :timed(finished) => finished
    :failed(failure) => return failed(:command, failure)
  }

  if contender.check is some(step) {
    ran = try child.run(step.job, timeout, cleaner)
    if ran is :failed(failure) { return failed(:check, failure) }
  }

  :timed(timing)
}
