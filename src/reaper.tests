import exec { FakeExec, FakeStreams, Orphan, Script, Scripts }

with Exec, Scripts = FakeExec.new(), Net = FakeStreams.new()

fn start_leader(lifetime: Duration = 1h) -> exec.Child {
  Exec.register("job", Script { steps: [:sleep(lifetime)] })
  :started(leader) = exec.start(exec.any_command(["job"]), exec.Start { group: :new_group })
    else panic("it's registered")
  leader
}

test "a leftover's own descendants are killed too, however deep they go" {
  cleaner = Reaper.new()

  // Each one only becomes our child when the one before it has died.
  for pid in 100..150 {
    Exec.orphans.push(Orphan { pid, is_running: true })
    Exec.adopted.answer_next(:ok([pid]))
  }

  expect cleaner.clean_up(start_leader()).end == :killed(9)
  expect Exec.orphans.is_empty()
}

test "a cancel doesn't cut the cleanup short" {
  cleaner = Reaper.new()
  leader = start_leader()
  Exec.orphans.push(Orphan { pid: 77, is_running: true })
  expect tasks.limit_waits(0s, () => cleaner.clean_up(leader)).end == :killed(9)
  expect Exec.orphans.is_empty()
}

test "a kernel that won't hand over orphans is refused" {
  Exec.adopt_orphans.answer_next(:failed(:unsupported))
  expect Reaper.new() fails CannotCleanUp { cause: :unsupported }
}

test "a leftover that can't be listed or taken is an error" {
  cleaner = Reaper.new()
  Exec.orphans.push(Orphan { pid: 77, is_running: true })
  match each(0..3) {
    0 => Exec.adopted.answer_next(:failed(:denied))
    1 => Exec.unreaped.answer_next(:failed(:denied))
    else => Exec.take_adopted.answer_next(:failed(:denied))
  }

  expect cleaner.clean_up(start_leader()) fails CannotCleanUp { cause: :denied }
}

// `exec.stop` sends three signals, and after this none of them has any effect.
fn make_next_kill_fail() {
  for _ in 0..3 { Exec.signal.answer_next(:done) }
}

test "a process that's slow to die is waited for, even past the budget" {
  cleaner = Reaper.new()
  make_next_kill_fail()
  leader = start_leader(lifetime: 20s)
  budget_left = each(1m, 0s)
  expect tasks.limit_waits(budget_left, () => cleaner.clean_up(leader)).end == :exited(0)
}

test "a process that won't die is an error" {
  cleaner = Reaper.new()
  began = Clock.monotonic()
  make_next_kill_fail()
  expect cleaner.clean_up(start_leader()) fails CannotCleanUp { cause: :busy }
  expect 30s <= Clock.monotonic() - began < 32s
}

test "a leftover that won't die is an error" {
  cleaner = Reaper.new()
  leader = start_leader(lifetime: 1ms)
  _ = tasks.sleep(1s)
  Exec.orphans.push(Orphan { pid: 77, is_running: true })
  began = Clock.monotonic()
  make_next_kill_fail()  // This is the leader's, and the leftover then gets two signals.
  for _ in 0..2 { Exec.signal.answer_next(:done) }
  expect cleaner.clean_up(leader) fails CannotCleanUp { cause: :busy }
  expect 30s <= Clock.monotonic() - began < 32s
}

test "reaping stops when the command ends" {
  cleaner = Reaper.new()
  for pid in 77..80 { Exec.orphans.push(Orphan { pid }) }
  _ = cleaner.reap_exited(() => Exec.orphans.size < 3)
  expect Exec.orphans.size == 2
}
