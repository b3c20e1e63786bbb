const no_leading = ZeroRules { leading: :ignored }
const no_trailing = ZeroRules { trailing: :ignored }
const none_matter = ZeroRules { leading: :ignored, trailing: :ignored }

test "a cell of nothing but spaces is blank" {
  cell = each("", " ", "\t \r\n", "\u{b}\u{c}", "\u{a0}", " \u{2003}\u{3000}")
  expect value_of(cell, each(all_matter, no_leading, no_trailing, none_matter)) is none
  expect value_of([' ', 0xa0], all_matter) is none
}

test "spaces around a value are dropped, and nothing else is" {
  expect value_of(each("a  B", "  a  B\t", "\u{a0}a  B "), all_matter) == "a  B"
}

test value_of {
  "007", all_matter    => "007"
  "007", no_leading    => "7"
  " 0070 ", no_leading => "70"
  "000", no_leading    => "0"
  "0", no_leading      => "0"
  "00.5", no_leading   => "0.5"
  "012-Ñ", no_leading  => "12-Ñ"
  "0A", no_leading     => "0A"
  "A007", no_leading   => "A007"
  "-007", no_leading   => "-007"
}

test "a number loses the zeros that end its decimals, if they're ignored" {
  (cell, value) = each(
    ("21101.0", "21101"),
    ("100.00", "100"),
    ("100", "100"),
    ("2.050", "2.05"),
    ("2.05", "2.05"),
    ("0.00", "0"),
    ("0", "0"),
    ("5500.0000000000000000000010", "5500.000000000000000000001"),
  )

  expect value_of(each("{cell}", " {cell}\u{a0}"), no_trailing) == value
  expect value_of(cell, each(all_matter, no_leading)) == cell
}

test "anything else keeps its trailing zeros" {
  for cell in "-7.0 +7.0 7. .50 .0 . 7,0 7e0 7.e0 A7.0 1.2.0 7..0 1,000.0 ٧.0 7\t.0".split(' ') {
    expect value_of(cell, no_trailing) == cell
  }
}

test "a number keeps its leading zeros unless they're ignored too" {
  expect value_of("007.0", no_trailing) == "007"
  expect value_of("007.0", none_matter) == "7"
  expect value_of("00.00", none_matter) == "0"
  expect value_of("00.50", none_matter) == "0.5"
}

test "a cell that isn't UTF-8 is read as Windows-1252" {
  expect value_of(['P', 'E', 0xd1, 'A'], all_matter) == "PEÑA"
  expect value_of([0x80, 0x93, 0x94, 0x96, 0x9f], all_matter) == "€“”–Ÿ"
}

test "no two bytes of Windows-1252 become the same character" {
  decoded = List.filled_by(256, byte => value_of(['<', u8(byte), '>'], all_matter) else "")
  expect Set.of(decoded).size == 256
}

test "a value is never empty, and is its own value" (cell: List<u8>, zeros: ZeroRules) {
  if value_of(cell, zeros) is some(value) {
    expect not value.is_empty()
    expect value_of(value, zeros) == value
  }
}

// The plain version, which takes a character at a time.
fn plain_value(cell: [u8]) -> Text {
  var text = ""
  if cell.utf8() is some(valid) {
    text.add(valid)
  } else {
    for byte in cell {
      text.push_char(if byte is 0x80..=0x9f { windows_1252[byte - 0x80] } else { Char(byte) })
    }
  }

  unicode.trim(text)
}

test "a cell is decoded and trimmed as the plain version does it" (runs: List<(u8, u8)>) {
  cell = runs.flat_map(((size, byte)) => List.filled(size % 40, u8('a')) + [byte])
  for edge in ["", " ", "\u{a0} ", "é"] {
    for written in [concat([edge, cell, edge]), concat([edge, cell.utf8_lossy(), edge])] {
      expect (value_of(written, all_matter) else "") == plain_value(written)
    }
  }
}

test "a cell of the widest characters fits in its buffer" {
  for size in 1..100 {
    expect value_of(List.filled(size, u8(0x80)), all_matter) == "€".repeat(size)
  }
}
