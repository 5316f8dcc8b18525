import ./child { Job }
import ./exit_codes { only_zero }
import ./syntax { Piece, spell }

fn Job.words(self) -> Words { [copy @program.name] + @arguments }

// The jobs for two commands that have no steps.
fn jobs(a: Str, b: Str, codes: ExitCodes) -> [Job; 2] {
  [first, second] = parse(Written { command: a }, Written { command: b }, codes)
  [first.command.job, second.command.job]
}

fn words(a: Str, b: Str) -> [Words; 2] {
  [first, second] = jobs(a, b, only_zero)
  [first.words(), second.words()]
}

fn step_words(line: Str) -> Words {
  step = parse_step(line, none) else panic("there is a line")
  step.job.words()
}

test "plain commands are run directly" {
  [a, b] = words(" ./old  --level=3 in.txt", "new")
  expect a == ["./old", "--level=3", "in.txt"] and b == ["new"]
}

test "if either command needs a shell, both get one" {
  line = each("a > out", "a 'b c'", "a *.txt", "N=1 a", "a $HOME", "~/a", "a\nb")
  [a, b] = words(line, "new")
  expect a == ["/bin/sh", "-c", "--", line] and b == ["/bin/sh", "-c", "--", "new"]
  expect words("new", line) == [b, a]
}

test "a line gets a shell if its first word is exit, and not for a word that's only like it" {
  expect words(each("exit", " exit 3"), "new")[1] == ["/bin/sh", "-c", "--", "new"]
  expect words(each("exits 3", "./exit", "old exit"), "new")[1] == ["new"]
}

test "a line gets a shell if its first word is exec, but not for the shell's other words" {
  expect words(each("exec", " exec ./old"), "new")[1] == ["/bin/sh", "-c", "--", "new"]
  expect words(each("execs a", "./exec", "old exec", "cd old"), "new")[1] == ["new"]
}

test "each character that's special to a shell gets one" {
  special = each("&;<>()$`\\\"'*?[#~!\{\t\n".char_list())
  expect words("a {special}b", "new")[0][0] == "/bin/sh"
}

test "if either command has a |, both get bash with pipefail" {
  line = each("a | b", "a|b", "a || b", "a '|'", "a |b")
  other = each("new", "new > out", "c | d")
  bash: List<Text> = ["bash", "--norc", "-o", "pipefail", "-c", "--"]
  [a, b] = words(line, other)
  expect a == bash + [copy line] and b == bash + [copy other]
  expect words(other, line) == [b, a]
}

test "a step always gets a shell, which is bash if its line calls for it" {
  expect step_words("make clean") == ["/bin/sh", "-c", "--", "make clean"]
  expect step_words("a || b") == ["bash", "--norc", "-o", "pipefail", "-c", "--", "a || b"]
}

test "bash runs just the lines that have a | or a &> anywhere, and their rivals" (
  pieces: List<Piece>,
) {
  calls_for_bash = pieces.has(:bar)
    or List
      .filled_by(pieces.size, at => at)
      .any(at => pieces[at] is :and_sign and pieces.get(at + 1) == :arrow)
  line = spell(pieces)
  for started in words(line, "new")[..] + words("old", line) + [step_words(line)] {
    expect (started[0] == "bash") == calls_for_bash
  }
}

test "a crash's code is only allowed where no shell could have made it of a crash" {
  (line, rival, is_allowed) = each(
    ("old", "new", true),
    ("exec old", "new", true),
    ("exec old > out 2>&1", "a | b", true),
    ("exec old &> out", "new", true),
    ("exec > out &&> log old", "new", false),
    ("exit 139", "new", true),
    ("old > out", "new", false),
    ("old", "exec new", false),
    ("old", "a | b", false),
    ("exec a | b", "new", false),
    ("exec > out; old", "new", false),
    ("exec > out && old", "new", false),
    ("exec > out\nold", "new", false),
  )
  listed = ExitCodes { listed: [1, 139] }
  for command in [jobs(line, rival, listed)[0], jobs(rival, line, listed)[1]] {
    expect command.allowed.allows(1) and command.allowed.allows(139) == is_allowed
  }
}

test "a list changes how the commands are run only if one of them has a |" {
  (a, b) = (each("old", "old > out", "old &> out"), each("new", "new; exit 1", "new &> out"))
  expect jobs(a, b, ExitCodes { listed: [1] }).map(command => command.words()) == words(a, b)[..]
}

// Otherwise the rival would win by the time that the check takes.
test "with a list, the rival of a line with a | pays for the same check of stages" {
  (line, rival) = (each(`/bin/true "|"`, "a | b"), each(`/bin/true "x"`, "new", "new &> out"))
  listed = ExitCodes { listed: [1] }
  [a, b] = jobs(line, rival, listed)
  expect jobs(rival, line, listed) == [b, a]

  (setup, _) = a.words()[6].cut('\n')
  at_exit = `trap "$_race_check" EXIT`
  expect setup.contains("PIPESTATUS") and setup.contains(at_exit)
  expect b.words() == a.words()[..6] + ["{setup.replace(at_exit, `eval "$_race_check"`)}\n{rival}"]
}
