// Finds programs in PATH.
import exec
import system

// `cause` is none for a file that isn't a program.
pub data CannotStart { program: Text, cause: system.FsError? }

pub CannotStart is Shown {
  fn text(self) -> Text {
    reason: Text = if @cause is some(cause) { "{cause}" } else { "it isn't a program" }
    "can't run {@program}: {reason}"
  }
}

// What dash searches if PATH isn't set.
const default_path: Setting = "/usr/local/sbin:/usr/local/bin:/usr/sbin:/usr/bin:/sbin:/bin"

// Returns the file that /bin/sh would run for `program`. A path is left as it is, and needn't exist
// yet, since a prepare step may make it.
pub fn find(program: Str) -> Text {
  claim never uses programs except [exec.check_exists]

  if program.has('/') { return program }

  var cause: system.FsError = :missing
  folders = Env.get("PATH") else default_path
  for folder in folders.split(':') {
    file = "{if folder.is_empty() { "." } else { folder }}/{program}"
    exec.check_exists(exec.any_program(file)) catch e {
      if e is :denied { cause = :denied }
      continue
    }

    return file
  }

  fail CannotStart { program, cause }
}
