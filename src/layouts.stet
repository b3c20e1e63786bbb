// Works out how an undocumented file is laid out, from its first rows.
import ./cells { Separator }
import ./values

pub const sample_lines = 50

const line_ends = ascii_set("\r\n")

// The table starts at offset `start`. Any rows before that are titles.
pub data Layout { separator: Separator, start: Int, title_rows: Int, usual_width: Int }

// `filled` counts its cells that aren't blank, and `lines` counts the sampled lines that it spans.
data Row { start: Int, end: Int, width: Int = 0, filled: Int = 0, lines: Int = 1 }

data Candidate { layout: Layout, fitting_lines: Int }

// Unless a separator is given, the one whose table covers the most lines wins, and then the one
// that makes the most cells. Counting rows would favor a wrong one, which takes each line of a
// quoted cell for a row.
pub fn guess(sample: [u8], given: Separator? = none) -> Layout {
  claim if given is some(separator) { result.separator == separator }

  if given is some(separator) {
    return try_separator(sample, separator)?.layout else untitled(sample, separator)
  }

  candidates = Separator.all.filter_map(separator => try_separator(sample, separator))
  best = candidates.max_by(candidate => (candidate.fitting_lines, candidate.layout.usual_width))
  best?.layout else Layout { separator: :whole_lines, start: 0, title_rows: 0, usual_width: 1 }
}

fn try_separator(sample: [u8], separator: Separator) -> Candidate? {
  rows = first_rows(sample, separator)
  widths = rows.map(row => row.width).filter(width => width > 1)
  usual = try widths.max_by(width => lines_in(rows, row => row.width == width))
  fitting_lines = lines_in(rows, row => row.fits(usual))
  title_rows = try rows.find_where(row => row.fits(usual) and not row.is_padded_title(rows))
  if title_rows > 0 and fitting_lines <= rows.count(row => not row.fits(usual)) { return none }

  layout = Layout { separator, start: rows[title_rows].start, title_rows, usual_width: usual }
  Candidate { layout, fitting_lines }
}

// The layout of a file in which the given separator shows no clear table, and so no titles.
fn untitled(sample: [u8], separator: Separator) -> Layout {
  rows = first_rows(sample, separator)
  usual = rows.max_by(row => (lines_in(rows, other => other.width == row.width), row.width))
  Layout { separator, start: 0, title_rows: 0, usual_width: usual?.width else 1 }
}

fn lines_in(rows: [Row], is_counted: fn(Row) -> Bool) -> Int {
  rows.filter(is_counted).sum(row => row.lines)
}

// This lets in a header that lacks the other rows' trailing separator, and keeps out a title with a
// comma in it.
fn Row.fits(self, usual_width: Int) -> Bool { 2 * @width > usual_width }

// A spreadsheet saves a title with an empty cell for each other column, as in `Informe,,,`.
fn Row.is_padded_title(self, rows: [Row]) -> Bool {
  @filled <= 1 and rows.any(row => row.filled > 2)
}

// Returns the rows that start on the first `sample_lines` lines that aren't empty.
fn first_rows(sample: [u8], separator: Separator) -> List<Row> {
  var rows = List<Row>(), start = sample.skip(0, line_ends)
  for _ in 0..sample_lines {
    if start == sample.size { break }
    if edit rows.last() is some(row) and start < row.end {
      row.lines += 1
    } else {
      rows.push(row_at(sample, start, separator))
    }

    size = sample[start..].find_in(line_ends) else break
    start = sample.skip(start + size, line_ends)
  }

  rows
}

fn row_at(sample: [u8], start: Int, separator: Separator) -> Row {
  var row = Row { start, end: start }, scratch = List<u8>()
  loop {
    rest = sample[row.end..]
    size = cells.first_cell_size(rest, separator) else rest.size
    is_closed = cells.with_text(rest[..size], edit scratch, text => {
      if not values.is_blank(text) { row.filled += 1 }
    })

    // An unclosed quote mustn't hide the separator. It's refused later, when its row is read.
    if not is_closed {
      row.end = sample.skip(row.end + cells.indent_size(rest), `"`)
      continue
    }

    row.end += size
    row.width += 1
    if row.end == sample.size or line_ends.has(sample[row.end]) { return row }
    row.end += 1
  }
}

// Returns the values in the first row, with "" for a blank, and the offset of the rows after it.
pub fn first_row(text: [u8], separator: Separator) -> (List<Text>, Int) {
  var row = List<Text>(), starts = List<Int>()
  cells.each_cell(text, separator, cell => {
    if cell.column == 0 { starts.push(cell.row_start) }
    if starts.size == 1 {
      row.push(values.value_of(cell.text, values.all_matter) else "")
    }
  })

  (row, starts.get(1) else text.size)
}

// A heading that's blank or repeated doesn't say which field it is, so its position is added.
pub fn field_names(headings: [Text]) -> List<Text> {
  var times = Map<Text, Int>()
  for heading in headings { times.increment(heading) }
  List.filled_by(headings.size, at => {
    if headings[at].is_empty() { return "column {at + 1}" }
    if times.get(headings[at]) == 1 { headings[at] } else { "{headings[at]} (column {at + 1})" }
  })
}
