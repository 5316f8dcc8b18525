// Keeps the time that the runner spends suspended, as by Ctrl-Z, out of the race. The command runs
// on meanwhile, but nobody is there to stop the clock or to enforce the timeout. /proc doesn't show
// that as a wait, so the only sign of it is the SIGCONT that ends it.
import sockets { SignalQueue }
import tasks
import ./runs { Outcome }

// Calls `run_once` until it gets through without a pause. `resumes` has to receive SIGCONT.
pub fn run_unpaused<E>(resumes: SignalQueue, run_once: fn() -> Outcome? fails E) -> Outcome? {
  loop {
    outcome = try run_once()
    if not was_resumed(resumes) or failed_by_itself(outcome) { return outcome }
  }
}

// A kill or a bad exit code owes nothing to the clock, as a hang may, so it always stands.
fn failed_by_itself(outcome: Outcome) -> Bool {
  outcome is :failed(fault) and fault.failure is not :hung
}

// Takes a SIGCONT from the queue, even if the budget has run out.
fn was_resumed(resumes: SignalQueue) -> Bool {
  tasks.uncanceled(forever, () => resumes.next(wait: 0s)) is not none
}
