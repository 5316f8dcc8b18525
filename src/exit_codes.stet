// The exit codes with which a process has worked.

// 0 is always allowed, whether or not it's listed.
pub data ExitCodes { listed: List<Int> = [] }

pub const only_zero = ExitCodes {}

pub fn ExitCodes.allows(self, code: Int) -> Bool { code == 0 or @listed.has(code) }

pub ExitCodes is Shown {
  fn text(self) -> Text {
    if @listed.is_empty() { "0" } else { @listed.map(code => "{code}").join(",") }
  }
}

pub ExitCodes is FromText {
  misfit = "has to be codes from 0 to 255 or ranges of them, separated by commas, such as 1,3-5"

  fn read(text: Str) -> ExitCodes? {
    var listed = List<Int>()
    for item in text.split(',') {
      (first, last) = item.cut('-')
      low = try read_code(first)
      high = try read_code(last else first)
      if low > high { return none }
      for code in low..=high {
        if code != 0 { listed.push_unique(code) }
      }
    }

    ExitCodes { listed }
  }
}

fn read_code(digits: Str) -> Int? { digits.parse_digits_max(10, 255) }

// A shell exits with 128 + N when signal N kills its program. That leaves out SIGPIPE, which only
// means that a reader had had enough, and the signals that can't kill.
pub fn is_crash_in_shell(code: Int) -> Bool {
  code is 129..=192 and code is not 141 | 145..=151 | 156
}

pub fn ExitCodes.without_crashes(self) -> ExitCodes {
  ExitCodes { listed: @listed.filter(code => not is_crash_in_shell(code)) }
}
