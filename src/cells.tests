import csv

fn rows_of(text: [u8], separator: Separator = :comma) -> List<List<Text>> {
  var rows = List<List<Text>>(), row = List<Text>()
  each_cell(text, separator, cell => {
    row.push(cell.text.utf8_lossy())
    if cell.ends_row { rows.push(row.take()) }
  })

  rows
}

test "rows end at LF, CR LF, CR or the end, and empty lines are skipped" {
  expect rows_of("a,b\n\nc,\r\n,d\re") == [["a", "b"], ["c", ""], ["", "d"], ["e"]]
  expect rows_of("").is_empty()
}

test "only the file's own separator ends a cell" {
  expect rows_of("1,5;a|b\tc", :semicolon) == [["1,5", "a|b\tc"]]
}

test "quotes hold separators, line breaks and doubled quotes" {
  expect rows_of("\"a,b\",\"c\nd\",\"e\"\",f\" ,\"\"\n") == [["a,b", "c\nd", "e\",f", ""]]
}

test "a stray quote is kept, and doesn't hide the next row" {
  expect rows_of("TUBO 1/2\",3\n\"EL SOL\" SA,4\"") == [[`TUBO 1/2"`, "3"], [`"EL SOL" SA`, `4"`]]
}

test "a quote after anything but plain spaces is ordinary text, wherever a block ends" {
  before = each("\u{a0}", " \u{a0} ", "\t", "x ", `"x" `, `"x"` + " ".repeat(130))
  for shift in 0..=block_bytes {
    first = "x".repeat(shift)
    expect rows_of("{first},{before}\"a,b\"") == [[first, "{before}\"a", `b"`]]
  }
}

test "a quote that swallows rows is refused" {
  expect rows_of("a,\"b\nc,d\n") fails UnclosedQuote { offset: 2 }
  expect rows_of("a,\"b\nc,\"d\n") fails UnclosedQuote { offset: 2 }
  expect rows_of("a,\"") fails UnclosedQuote { offset: 2 }
}

table Piece | text: Str {
  letter    | "x"
  run       | "abcdefghijklmnopqrstuvwxyz01234"
  comma     | ","
  quote     | "\""
  line_feed | "\n"
  carriage  | "\r"
  space     | " "
  spaces    | "                                                                  "
}

fn joined(pieces: [Piece]) -> Text { pieces.map(piece => piece.text).join("") }

// The plain version, which takes a byte at a time.
fn plain_ends(text: [u8]) -> List<Int> {
  var ends = List<Int>(), is_quoted = false, may_open = true, is_at_start = true
  for at, byte in text {
    if is_quoted {
      is_quoted = byte != '"'
    } else if byte == '"' and may_open {
      (is_quoted, is_at_start) = (true, false)
    } else if not (byte == ' ' and is_at_start) {
      may_open = byte is ',' | '\n' | '\r'
      is_at_start = may_open
      if may_open { ends.push(at) }
    }
  }

  ends
}

test "the masks agree with the plain version, wherever a block ends" (pieces: List<Piece>) {
  for shift in 0..block_bytes {
    text = ",".repeat(shift) + joined(pieces)
    expected = plain_ends(text)
    expect cell_ends(text, :comma) == expected + [text.size]

    var scanner = Scanner.new(:comma), last: Int? = none
    for number, block in text.bytes.chunks(block_bytes).list() {
      if scanner.last_row_end(block) is some(end) { last = number * block_bytes + end - 1 }
    }

    expect last == expected.filter(at => text[at] != ',').max()
  }
}

type Row = List<List<Piece>> where it.size > 0

test "it reads back what the csv library writes" (rows: List<Row>) {
  expected = rows.map(row => row.map(cell => joined(cell)))
  var writer = csv.Writer.for_programs(',')
  for row in expected { writer.write_row(row) }
  expect rows_of(writer.take_text()) == expected
}

test "spaces of any kind after a closing quote leave the cell as it is" (pieces: List<Piece>) {
  spaces: [[u8]] = [" ", "\t", "\u{b}", "\u{c}", "\u{a0}", " \u{2003}\u{3000}", [0xa0, ' ']]
  text = joined(pieces)
  for space in spaces {
    expect rows_of(concat([`"`, text.replace(`"`, `""`), `"`, space, ",x"])) == [[text, "x"]]
  }
}
