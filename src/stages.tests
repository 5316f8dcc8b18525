import ./syntax { Piece, spell }

test "a line with a | is refused for any of these, even quoted, but only if there's a list" {
  (mark, reason) = each(
    (";", "a ;"),
    ("(", "a ("),
    ("`", "a backquote"),
    ("\n", "a newline"),
    ("||", "a ||"),
    (each("&", "&&", "|&", "<&", "&&>", ">&&", `\>&`), "an &, other than as >& or &>,"),
  )
  line = each("a {mark} b | c", "a | b '{mark}'")
  expect why_refused(line, ExitCodes { listed: [each(1, 139)] }) == reason
  expect why_refused(line, only_zero) is none
}

expect why_refused("a; b && (c) `d` &\ne", ExitCodes { listed: [1] }) is none

test "a pipeline is accepted just if each | stands alone, and each & is beside a >" (
  pieces: List<Piece>,
) {
  var is_plain = true
  for at, piece in pieces {
    beside = [pieces.get(at - 1), pieces.get(at + 1)]
    if piece is :bar and beside.any(other => other == :bar) { is_plain = false }
    if piece is :and_sign and not beside.any(other => other == :arrow) { is_plain = false }
  }

  expect (why_refused("{spell(pieces)} | b", ExitCodes { listed: [1] }) is none) == is_plain
}
