test "plain commands are run directly" {
  [a, b] = parse(" ./old  --level=3 in.txt", "new")
  expect a == ["./old", "--level=3", "in.txt"] and b == ["new"]
}

test "if either command needs a shell, both get one" {
  line = each("a > out", "a 'b c'", "a *.txt", "N=1 a", "a $HOME", "~/a", "a\nb")
  [a, b] = parse(line, "new")
  expect a == ["/bin/sh", "-c", "--", line] and b == ["/bin/sh", "-c", "--", "new"]
  expect parse("new", line) == [b, a]
}

test "a line gets a shell if its first word is exit, and not for a word that's only like it" {
  expect parse(each("exit", " exit 3"), "new")[1] == ["/bin/sh", "-c", "--", "new"]
  expect parse(each("exits 3", "./exit", "old exit"), "new")[1] == ["new"]
}

test "a line gets a shell if its first word is exec, but not for the shell's other words" {
  expect parse(each("exec", " exec ./old"), "new")[1] == ["/bin/sh", "-c", "--", "new"]
  expect parse(each("execs a", "./exec", "old exec", "cd old"), "new")[1] == ["new"]
}

test "each character that's special to a shell gets one" {
  special = each("&;<>()$`\\\"'*?[#~!\{\t\n".char_list())
  expect parse("a {special}b", "new")[0][0] == "/bin/sh"
}

test "if either command has a |, both get bash with pipefail" {
  line = each("a | b", "a|b", "a || b", "a '|'", "a |b")
  other = each("new", "new > out", "c | d")
  bash: List<Text> = ["bash", "--norc", "-o", "pipefail", "-c", "--"]
  [a, b] = parse(line, other)
  expect a == bash + [copy line] and b == bash + [copy other]
  expect parse(other, line) == [b, a]
}

test "a step always gets a shell, which is bash if its line has a |" {
  expect parse_step("make clean") == ["/bin/sh", "-c", "--", "make clean"]
  expect parse_step("a || b") == ["bash", "--norc", "-o", "pipefail", "-c", "--", "a || b"]
}
