import system { FakeDisk }
import unix { FileControl, FileInfo }

with Fs, Disk, FileInfo, FileControl = FakeDisk.new()

fn set_thread(pid: Int, thread: Int, waited: Int, children: Str = "") {
  Fs.write_file("/proc/{pid}/task/{thread}/schedstat", "1 {waited * 1000} 1\n")
  Fs.write_file("/proc/{pid}/task/{thread}/children", children)
}

test "with no time to spare, waits in one sample count once, and those in different samples add up" {
  var watch = Watch.new(10)
  set_thread(10, 10, 5)
  set_thread(10, 11, 300, children: "20 ")
  set_thread(20, 20, 400)
  watch.sample(0, [], () => false)
  expect watch.total == 400

  // Process 20 has gone, and so has 21 by the time that it's read.
  set_thread(10, 11, 350, children: "21 30 ")
  set_thread(30, 30, 1000)
  watch.sample(0, [], () => false)
  watch.sample(0, [], () => false)
  expect watch.total == 1400
  expect watch.total_at_end(Usage { ran: 1, waited: 12 }) == 1407
}

test "waits add up as far as they fit in the time since the last sample, less the threads' work" {
  (now, expected) = each((9000, 700), (1750, 700), (1749, 699), (1451, 401), (1001, 400))
  var watch = Watch.new(10)
  watch.sample(1000, [], () => false)
  set_thread(10, 10, 300, children: "20 ")
  Fs.write_file("/proc/20/task/20/schedstat", "50000 400000 1\n")
  watch.sample(now, [], () => false)
  expect watch.total == expected
}

test "a sample that meets the command's end doesn't take the work that it missed for time to spare" {
  for thread in 10..=12 { set_thread(10, thread, 300) }
  var watch = Watch.new(10)
  watch.sample(9000, [], () => Fs.read.calls.size >= 4)
  expect watch.total == 300
}

test "a peek's delay counts if no sample follows, and only once if one does" {
  var watch = Watch.new(10)
  for thread in 10..=12 { set_thread(10, thread, 300) }
  watch.peek(9000, [], () => false)
  expect watch.total_at_end(Usage { ran: 0, waited: 300 }) == 900

  is_cut_short = each(false, true)
  watch.sample(9500, [], () => is_cut_short)
  expect watch.total == 900 and watch.peeked == 0
}

test "a process that's listed twice in one sample counts once" {
  set_thread(10, 10, 0, children: "20 ")
  set_thread(20, 20, 400)
  var watch = Watch.new(10)
  watch.sample(9000, [20], () => false)
  expect watch.total == 400
}

test "a thread that exits during a sample doesn't hide the others" {
  var watch = Watch.new(10)
  set_thread(10, 12, 700)
  for gone in [11, 13] { Fs.write_file("/proc/10/task/{gone}/children", "") }
  watch.sample(0, [], () => false)
  expect watch.total == 700
}

test "a new thread that has an old one's ID starts from nothing" {
  var watch = Watch.new(10)
  for waited in [500, 30] {
    set_thread(10, 11, waited)
    watch.sample(0, [], () => false)
  }

  expect watch.total == 530
}

test "a sample stops when the command ends, and loses none of the leader's wait" {
  var watch = Watch.new(10)
  set_thread(10, 10, 500)
  watch.sample(0, [], () => true)
  expect watch.total == 0 and watch.total_at_end(Usage { ran: 1, waited: 500 }) == 500
}

test "a command with one thread has exactly that thread's wait" (steps: List<u16>, last: u16) {
  var watch = Watch.new(10), waited = 0
  for step in steps {
    waited += step
    set_thread(10, 10, waited)
    watch.sample(0, [], () => false)
  }

  expect watch.total_at_end(Usage { ran: 1, waited: waited + last }) == waited + last
}

test "a sample doesn't go on through the other processes once the command has ended" {
  set_thread(10, 10, 0, children: "20 21 22 ")
  for pid in 20..=22 { set_thread(pid, pid, 0) }
  var watch = Watch.new(10)
  watch.sample(0, [], () => Fs.read.calls.size > 0)
  expect Fs.list.calls.size == 1
}

type Parents = List<u8> where it.size <= 100  // The fake disk is slow with thousands of folders.

// Process 10 is the leader, and each later one is the child of one before it.
test "a sample opens at most one more file after the end, whatever the tree and the moment" (
  parents: Parents,
  reads_before_end: u8,
) {
  var children: List<Text> = List.filled(parents.size + 1, "")
  for at, parent in parents { children[Int(parent) % (at + 1)].add("{11 + at} ") }
  for at, list in children { set_thread(10 + at, 10 + at, 0, children: list) }

  // A thread's two files are read together.
  end = Int(reads_before_end) % (3 * children.size)
  var watch = Watch.new(10)
  watch.sample(0, [], () => Fs.list.calls.size + Fs.read.calls.size >= end)
  expect Fs.list.calls.size + Fs.read.calls.size <= end + 1
}

// Each step says which of three threads works, and for how long, before the next sample.
test "each thread's work is watched up to its last reading, and counts once" (
  steps: List<(u8, u16)>,
  last: u16,
) {
  var watch = Watch.new(10), ran = [0, 0, 0]
  for (which, work) in steps {
    at = Int(which) % 3
    ran[at] += work
    Fs.write_file("/proc/10/task/{10 + at}/schedstat", "{ran[at] * 1000} 0 1\n")
    watch.sample(0, [], () => false)
  }

  expect watch.watched_at_end(Usage { ran: ran[0] + last, waited: 0 }) == ran.sum() + last
}
