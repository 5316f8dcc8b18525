// Finds programs in PATH.
import exec
import system

pub type Program {
  pub readonly name: Text,  // as it was written
  pub readonly file: Text,  // what's run for that name
  why_needed: Text?,        // begins the error if it can't be run
}

// Until `find` has been called, each start of the program searches for it.
pub fn Program.new(name: Str, why_needed: Str? = none) -> Program {
  Program { name, file: name, why_needed }
}

// `cause` is none for a file that isn't a program.
pub data CannotStart { program: Program, cause: system.FsError? }

pub CannotStart is Shown {
  fn text(self) -> Text {
    reason: Text = if @cause is some(cause) { "{cause}" } else { "it isn't a program" }
    problem = "can't run {@program.name}: {reason}"
    if @program.why_needed is some(why) { "{why}: {problem}" } else { problem }
  }
}

// What dash searches if PATH isn't set.
const default_path: Setting = "/usr/local/sbin:/usr/local/bin:/usr/sbin:/usr/bin:/sbin:/bin"

// Settles on the file that /bin/sh would run. A path is left as it is, and needn't exist yet, since
// a prepare step may make it.
pub fn Program.find(edit self) {
  claim never uses programs except [exec.check_exists]

  if @name.has('/') { return }

  var cause: system.FsError = :missing
  folders = Env.get("PATH") else default_path
  for folder in folders.split(':') {
    file = "{if folder.is_empty() { "." } else { folder }}/{@name}"
    exec.check_exists(exec.any_program(file)) catch e {
      if e is :denied { cause = :denied }
      continue
    }

    @file = file
    return
  }

  fail CannotStart { program: self, cause }
}
