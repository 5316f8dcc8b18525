// Kills and reaps the processes that a run leaves, even those that have left its process group.
import exec
import system
import tasks

pub data CannotCleanUp { cause: system.FsError }

pub CannotCleanUp is Shown {
  fn text(self) -> Text {
    "can't clean up the processes that a command leaves: {@cause}"
  }
}

// `bystanders` were our children before any run, as `tee` is after `fair-race … > >(tee log)`.
// They're never reaped, so their IDs can't pass to another process.
pub type Reaper { bystanders: List<Int> }

pub fn Reaper.new() -> Reaper {
  claim if succeeds { Exec.adopt_orphans returned :done }

  // A process whose parent dies then becomes our child, so it can be found.
  if Exec.adopt_orphans() is :failed(cause) { fail CannotCleanUp { cause } }
  Reaper { bystanders: orphans() }
}

// The processes of the current run, alive or not, whose parents have died.
pub fn Reaper.leftovers(self) -> List<Int> { orphans().filter(pid => not @bystanders.has(pid)) }

// Reaps the leftovers that have exited, as init would if they weren't ours, since a command may be
// waiting for one to go. It stops early once `has_ended`, so as not to hold up the stopwatch.
// Returns the processor time of those that it reaped.
pub fn Reaper.reap_exited(self, has_ended: fn() -> Bool) -> Size {
  claim before Exec.take_adopted(pid) { not @bystanders.has(pid) }

  // The rest of such a process's group may still be at work.
  claim never uses Exec.signal

  var used: Size = 0
  for pid in exited_orphans() {
    if has_ended() { break }
    if @bystanders.has(pid) { continue }
    orphan = take_orphan(pid)
    used += processor_time(orphan)
    _ = exec.wait_for_end(orphan)
  }

  used
}

// `end` is how the leader itself ended, and `used_by_leftovers` is the others' processor time.
pub data Cleanup { end: exec.StopResult, used_by_leftovers: Size }

// Kills the leader's group and whatever escaped from it, and waits until they're all gone.
pub fn Reaper.clean_up(self, leader: exec.Child) -> Cleanup {
  // It only returns once the kernel, asked after the last kill, lists no child but the bystanders.
  claim if succeeds {
    last Exec.adopted returned :ok(running)
      and last Exec.unreaped returned :ok(exited)
      and every pid in running + exited { @bystanders.has(pid) }
  }

  claim if succeeds {
    after exec.stop returned _ { Exec.adopted called }
  }

  // In the other order, a process that exited in between would be in neither list.
  claim if succeeds {
    after Exec.adopted returned _ { Exec.unreaped called }
  }

  // The leader's group is always killed, and a bystander never is.
  claim exec.stop(leader, :kill, _) called
  claim if succeeds { result.end is not :timed_out }
  claim before Exec.take_adopted(pid) { not @bystanders.has(pid) }
  claim never uses Exec.signal_adopted

  tasks.uncanceled(forever, () => {
    // The leader hasn't been reaped, so its ID can't yet name somebody else's group.
    end = kill(leader)

    // Each process that dies hands its children to us, for the next round.
    var used: Size = 0
    loop {
      leftovers = @leftovers()
      if leftovers.is_empty() { return Cleanup { end, used_by_leftovers: used } }
      for pid in leftovers { used += kill_orphan(take_orphan(pid)) }
    }
  })
}

// A process that has a lot of memory to give back, or is in a disk call, can be slow to die.
const time_to_die = 30s

fn kill(process: exec.Child) -> exec.StopResult {
  var end = exec.stop(process, :kill, 0s)
  if end is :timed_out {
    end = tasks.limit_waits(time_to_die, () => exec.wait_for_end(process))
  }

  if end is :timed_out { fail CannotCleanUp { cause: :busy } }
  end
}

// Returns its processor time, which can only be read between its death and its reaping.
fn kill_orphan(orphan: exec.Child) -> Size {
  // It may lead no group. If it can't be signaled at all, the wait says so.
  for group in [true, false] { _ = Exec.signal(orphan, :kill, group) }
  if not ends_within(orphan, time_to_die) { fail CannotCleanUp { cause: :busy } }
  used = processor_time(orphan)
  _ = kill(orphan)
  used
}

// Leaves the process unreaped.
pub fn ends_within(process: exec.Child, limit: Duration) -> Bool {
  tasks.limit_waits(limit, () => Exec.wait_without_reaping(process)) is :exited
    or Exec.has_ended(process)
}

// The microseconds that a process which has ended spent on processors, with its threads and the
// processes that it waited for.
pub fn processor_time(process: exec.Child) -> Size {
  :ok(in_user, in_kernel, _) = Exec.resource_usage(process)
    else panic("a process that has ended, and isn't reaped, has its usage")
  in_user + in_kernel
}

// The children that we didn't start, alive or not.
fn orphans() -> List<Int> {
  claim if succeeds {
    last Exec.adopted returned :ok(running)
      and last Exec.unreaped returned :ok(exited)
      and every pid in running + exited { result.has(pid) }
  }

  var pids = match Exec.adopted() {
    :ok(running) => running
    :failed(cause) => fail CannotCleanUp { cause }
  }

  // One that has only just exited is in both lists.
  for pid in exited_orphans() { pids.push_unique(pid) }
  pids
}

fn exited_orphans() -> List<Int> {
  match Exec.unreaped() {
    :ok(exited) => exited
    :failed(cause) => fail CannotCleanUp { cause }
  }
}

fn take_orphan(pid: Int) -> exec.Child {
  match Exec.take_adopted(pid) {
    :ok(orphan) => orphan
    :failed(cause) => fail CannotCleanUp { cause }
  }
}
