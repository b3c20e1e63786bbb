// Works out how an undocumented file is laid out, from its first rows.
import ./cells { Separator }
import ./values

pub const sample_rows = 50

// The table starts at offset `start`. Any rows before that are titles.
pub data Layout { separator: Separator, start: Int, title_rows: Int }

// `filled` counts its cells that aren't blank.
data Row { start: Int, width: Int, filled: Int }

data Candidate { layout: Layout, fitting_rows: Int, width: Int }

// The separator that splits the most rows wins, and then the one that makes the most cells.
pub fn guess(sample: [u8]) -> Layout {
  candidates = Separator.all.filter_map(separator => try_separator(sample, separator))
  best = candidates.max_by(candidate => (candidate.fitting_rows, candidate.width))
  best?.layout else Layout { separator: :whole_lines, start: 0, title_rows: 0 }
}

fn try_separator(sample: [u8], separator: Separator) -> Candidate? {
  rows = first_rows(sample, separator)
  widths = rows.map(row => row.width).filter(width => width > 1)
  usual = try widths.max_by(width => widths.count(other => other == width))
  fitting_rows = rows.count(row => row.fits(usual))
  title_rows = try rows.find_where(row => row.fits(usual) and not row.is_padded_title(rows))
  if title_rows > 0 and 2 * fitting_rows <= rows.size { return none }

  layout = Layout { separator, start: rows[title_rows].start, title_rows }
  Candidate { layout, fitting_rows, width: usual }
}

// This lets in a header that lacks the other rows' trailing separator, and keeps out a title with a
// comma in it.
fn Row.fits(self, usual_width: Int) -> Bool { 2 * @width > usual_width }

// A spreadsheet saves a title with an empty cell for each other column, as in `Informe,,,`.
fn Row.is_padded_title(self, rows: [Row]) -> Bool {
  @filled <= 1 and rows.any(row => row.filled > 2)
}

fn first_rows(sample: [u8], separator: Separator) -> List<Row> {
  var rows = List<Row>(), filled = 0
  cells.each_cell(sample, separator, cell => {
    if not cell.text.trim().is_empty() { filled += 1 }
    if cell.ends_row {
      rows.push(Row { start: cell.row_start, width: cell.column + 1, filled })
      filled = 0
    }
  }) catch cells.UnclosedQuote(_) {}  // The separator is wrong, or the sample ends inside a cell.

  rows.truncate(sample_rows)
  rows
}

// Returns the values in the first row, with "" for a blank, and the offset of the rows after it.
pub fn first_row(text: [u8], separator: Separator) -> (List<Text>, Int) {
  var row = List<Text>(), starts = List<Int>()
  cells.each_cell(text, separator, cell => {
    if cell.column == 0 { starts.push(cell.row_start) }
    if starts.size == 1 { row.push(values.value_of(cell.text, :matter) else "") }
  })

  (row, starts.get(1) else text.size)
}

// A heading that's blank or repeated doesn't say which field it is, so its position is added.
pub fn field_names(headings: [Text]) -> List<Text> {
  var times = Map<Text, Int>()
  for heading in headings { times.increment(heading) }
  List.filled_by(headings.size, at => {
    if headings[at].is_empty() { return "column {at + 1}" }
    if times.get(headings[at]) == 1 { headings[at] } else { "{headings[at]} (column {at + 1})" }
  })
}
