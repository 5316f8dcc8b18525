expect watched("a | b", only_zero) == "a | b"

test "a loop isn't slowed by a trap before each of its commands" {
  line = each("a | while read x; do :; done", "(for x in 1;do a;done)|b", "until a|b\ndo\n:\ndone")
  expect not watched(line, ExitCodes { listed: [1] }).contains("DEBUG")
}

expect not has_loop(each("a | b", "a | grep done", "undo | undone"))
