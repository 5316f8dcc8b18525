test "reads codes and ranges, which may repeat and overlap" {
  expect ExitCodes.read("1") == ExitCodes { listed: [1] }
  expect ExitCodes.read("3-5,1,4,1") == ExitCodes { listed: [3, 4, 5, 1] }
  expect ExitCodes.read("0,12-12,0010,255") == ExitCodes { listed: [12, 10, 255] }
  expect ExitCodes.read("0") == only_zero
}

test "refuses anything else, wherever it is in the list" {
  item = each(
    "",
    " ",
    " 1",
    "1 ",
    "1\n",
    "1 - 2",
    "256",
    "1-256",
    "5-3",
    "1-0",
    "-",
    "-1",
    "1-",
    "1-2-3",
    "1--2",
    "+1",
    "1-+2",
    "0x1",
    "1.0",
    "1_0",
    "1e1",
    "a",
    "١",
    "18446744073709551617",
  )
  expect ExitCodes.read(each("{item}", "1,{item}", "{item},1")) is none
}

test "a list allows just 0 and its ranges, and reads back what it prints" (
  first: (u8, u8),
  rest: List<(u8, u8)>,
) {
  ranges = ([first] + rest).map(((a, b)) => (Int(min(a, b)), Int(max(a, b))))
  text = ranges.map(((low, high)) => "{low}-{high}").join(",")
  codes = ExitCodes.read(text) else panic("{text} was refused")
  for code in 0..=256 {
    expect codes.allows(code) == (code == 0 or ranges.any(((low, high)) => low <= code <= high))
  }

  expect ExitCodes.read("{codes}") == codes
}
