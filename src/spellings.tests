import unicode

test "the table of files shows any character as an option can spell it" {
  for code in 0..=0x10_ffff {
    char = Char.of(u32(code)) else continue
    name = "a{char}"
    expect unicode.format_table([[name]], []) == "{of_file(name)}\n"
  }
}

test "the two spellings differ only in the invisible marks" {
  name = "a\t\u{1b}\u{202e}\u{10fef1}ñ "
  expect of_text(name) == "a\u{fffd}\u{fffd}\u{fffd}\u{fffd}ñ " and of_file(name) == of_text(name)

  marked = "a{each("\u{61c}", "\u{200e}", "\u{200f}")}b"
  expect of_text(marked) == "a\u{fffd}b" and of_file(marked) == "ab"
}

test "only the first file is spelled without its byte-order mark" {
  expect file_names(["\u{feff}a", "\u{feff}b"]).map(name => name.spelled) == ["a", "\u{feff}b"]
}
