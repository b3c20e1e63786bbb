import csv
import system { FakeDisk }
import ./corrections

with Fs, Disk, FileInfo, FileControl = FakeDisk.new()

fn file_of(contents: [u8], has_header: Bool = true) -> DataFile {
  io.save("a.csv", contents)
  DataFile.inspect("a.csv", has_header)
}

fn chunks_of(file: DataFile) -> List<Text> {
  var found = List<Text>(), at = file.data_start
  while at < file.stat.size {
    chunk = file.read_chunk(at, 64)
    found.push(chunk.text[..chunk.size].utf8_lossy())
    at += chunk.size
  }

  found
}

test "the data starts after the byte-order mark, the titles and the header" {
  file = file_of("\u{feff}{each("", "Pagos\n")}\"id\";año\n1;2\n")
  expect file.field_names == ["id", "año"] and chunks_of(file) == ["1;2\n"]
}

test "without a header, the first row is data" {
  file = file_of("1,2\n3,4", has_header: false)
  expect file.field_names == ["column 1", "column 2"] and chunks_of(file) == ["1,2\n3,4"]
  expect chunks_of(file_of("1,,\n2,3,4", has_header: false)) == ["1,,\n2,3,4"]
}

test "a header may be long, or far down, or missing" {
  expect file_of("heading,".repeat(3000) + "z\n1\n").field_names.size == 3001
  expect file_of("\n".repeat(20_000) + "id\n1\n").field_names == ["id"]
  expect file_of(each("", "\u{feff}", "\r\n")).field_names.is_empty()
}

table Piece  | text: Str {
  letter     | "x"
  separators | ",;\t|"
  comma      | ","
  quote      | "\""
  line_feed  | "\n"
  line_end   | "\r\n"
  items      | "1, a; b\n2, c; d\n3, e; f"
}

type Width = Int where 2 <= it <= 6
type Delimiter = Separator where it is not :whole_lines

fn headings_for(width: Width) -> List<Text> { List.filled_by(width, at => "c{at}") }

// Returns a header and the rows, as the csv library writes them.
fn table_text(separator: Delimiter, width: Width, rows: [List<Text>]) -> Text {
  var writer = csv.Writer.for_programs(separator.byte)
  writer.write_row(headings_for(width))
  for row in rows { writer.write_row(row) }
  writer.take_text()
}

test "a table is read with its own separator and header, whatever its cells hold" (
  separator: Delimiter,
  width: Width,
  drawn: List<List<Piece>>,
) {
  (title, times) = (each("", "Pagos\n"), each(1, 60))
  var texts = drawn.map(pieces => pieces.map(piece => piece.text).join("").repeat(times))
  texts.grow_to((texts.size + 1).round_up(width), "")
  file = file_of(title + table_text(separator, width, texts.chunks(width).map(row => row.list())))
  expect file.layout.separator == separator
  expect file.field_names == headings_for(width)
}

test "the layout is found when a cell runs far past the lines that it's guessed from" {
  var row = List<Text>.filled(6, "1")
  row[each(0, 1, 5)] = "Partida, gasas\n".repeat(3000)
  file = file_of("Pagos\n" + table_text(:semicolon, 6, [row]))
  expect file.field_names == headings_for(6)
}

test "without a header, the first row and the usual rows have a field for every cell" (
  separator: Delimiter,
  usual: Width,
) {
  first = each(1..8)
  rows = [first, usual, usual].map(width => "x" + "{Char(separator.byte)}x".repeat(width - 1))
  file = file_of(rows.join("\n"), has_header: false)
  expect file.field_names.size == max(first, usual)
  expect chunks_of(file) == [rows.join("\n")]
}

fn file_from_line(contents: [u8], line: corrections.LineNumber) -> DataFile {
  io.save("a.csv", contents)
  DataFile.inspect("a.csv", true, Correction { header_line: line })
}

type LineEnd = lf | cr | cr_lf

test "any line can be the header, unless it's empty or past the end" (
  lines: List<(Bool, LineEnd)>,
) {
  var text = each("", "\u{feff}")
  for at, (is_filled, end) in lines {
    if is_filled { text.add("h{at + 1}") }

    // A bare LF would join the CR before it.
    text.add(
      if end is :cr {
        "\r"
      } else if end is :lf and not text.ends_with("\r") {
        "\n"
      } else {
        "\r\n"
      }
    )
  }

  for line in 1..lines.size + 3 {
    if lines.get(line - 1) is some((true, _)) {
      expect file_from_line(text, line).field_names == ["h{line}"]
    } else {
      expect file_from_line(text, line) fails Unreadable.no_header_line("a.csv", _)
    }
  }
}

test "the separator is guessed from a header line that's far down, wherever a read ends" {
  titles = "a,b,c\r\n".repeat(2000).pad_end(line_search_bytes - each(0..4), 'x') + "\r\n"
  file = file_from_line("{titles}id;rfc\r\n1;A", 2002)
  expect file.field_names == ["id", "rfc"] and chunks_of(file) == ["1;A"]
}

test "what's wrong from the header line on is still refused" {
  expect file_from_line("\"\nid,\"rfc\n1,A\n", 2) fails Unreadable.unclosed_quote("a.csv", 2)
  expect file_from_line("a\0\n\0b\0\n\0", 2) fails Unreadable.not_text("a.csv")
}

test "a chunk ends between rows, however long they are" {
  long = "2,\"{"x\n".repeat(100)}\"\n"
  last = "3,{"y".repeat(100)}"
  expect chunks_of(file_of("a,b\n1,1/2\"\n{long}{last}")) == ["1,1/2\"\n", long, last]
}

test "lines are counted whichever way they end" { expect file_of("a\r\nb\rc\n\nd").line_at(8) == 5 }

test "what isn't delimited text is refused" {
  expect file_of([0xff, 0xfe, 'a', 0]) fails Unreadable.not_text("a.csv")
  expect file_of("a,b\n1,\"2\n") fails Unreadable.unclosed_quote("a.csv", 2)
  expect DataFile.inspect("absent", true) fails io.Error { reason: :missing, .. }
}

test "an unclosed quote in or near the header is refused, and doesn't hide the separator" {
  expect file_of("id,\"rfc\n1,A\n2,B\n") fails Unreadable.unclosed_quote("a.csv", 1)
  expect file_of("Pagos\nid,rfc\n1,\"A\n2,B\n") fails Unreadable.unclosed_quote("a.csv", 3)
}

test "an unclosed quote is refused with its line, whichever cell it opens" (
  separator: Delimiter,
  width: Width,
  position: u8,
) {
  (titles, height) = (each(0, 1, 3), each(5, 70))
  var written = List<Text>.filled(height * width, "x")
  at = Int(position) % written.size
  written[at] = "\"x"
  rows = written.chunks(width).map(row => row.join("{Char(separator.byte)}"))
  text = "Pagos\n".repeat(titles) + rows.join("\n")
  expect file_of(text) fails Unreadable.unclosed_quote("a.csv", titles + at / width + 1)
}

test "a list of whole lines isn't refused for a quote after a comma" {
  expect file_of("pieza\nTUBO,\"A\nCODO\nTAPA\n").field_names == ["pieza"]
}

test "a quote that runs to the end of the file is refused, and not read as one row" {
  file = file_of("a,b\n{"1,2\n".repeat(5000)}3,\"4\n{"5,6\n".repeat(100)}")
  expect chunks_of(file) fails Unreadable.unclosed_quote("a.csv", 5002)
}

test "a file that changes between readings is refused" {
  file = file_of("a\n1\n2\n")
  io.save("a.csv", each("a\n1\n", "a\n1\n3\n", "a\n1\n2\n3\n"))
  expect chunks_of(file) fails io.Error { reason: :changed, .. }
  expect file.read_rows(file.data_start, 64) fails io.Error { reason: :changed, .. }
}

test "cells are read back by their offsets, however long or far apart they are" {
  long = "x,\n".repeat(each(1, 2000))
  file = file_of("a,b\n1,\"{long}\"\r\n{"2,3\n".repeat(each(1, 2000))}4,last")
  var found = List<Text>()
  file.each_cell_at([4, 6, file.stat.size - 4], text => found.push(text.utf8_lossy()))
  expect found == ["1", long, "last"]

  io.save("a.csv", "z".repeat(file.stat.size + 1))
  expect file.each_cell_at([4], _ => {}) fails io.Error { reason: :changed, .. }
}
