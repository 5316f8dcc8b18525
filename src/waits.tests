import system { FakeDisk }
import unix { FileControl, FileInfo }

with Fs, Disk, FileInfo, FileControl = FakeDisk.new()

test "reads a schedstat file" {
  expect parse_usage("817083 13266 3\n") == Usage { ran: 817, waited: 13 }
  expect parse_usage(each("", "1 2", "1 x 3", "1 -2 3")) is none
}

test "a count that goes backward is refused" {
  Fs.write_file("/proc/thread-self/schedstat", "1 7000 1\n")
  expect own_wait_since(5) == 2
  expect own_wait_since(8) fails BadStatistics {}
}

test "a kernel without scheduler statistics is refused" {
  if each(true, false) { Fs.write_file("/proc/thread-self/schedstat", "0 0 0\n") }
  expect check_available() fails BadStatistics {}
}
