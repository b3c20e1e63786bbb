// Turns a chunk's cells into values for the table.
//
// It takes a strip of rows, and goes down one column of it at a time. The cells of a column are
// alike, so the processor can predict which way each will go.
import ./batches { Batch }
import ./bookmarks { Bookmarks }
import ./cells { UnclosedQuote }
import ./chunks { Chunk, Row, cell_size }
import ./columns { Column, Span }
import ./piles { ColumnNumber, Pile }
import ./repeats { Repeats }
import ./values { ZeroRules }

// A strip's text should fit in the fastest cache.
const strip_rows = 128

// A ragged row has fewer or more cells than its file has fields, whatever they hold.
pub data RowCounts { total: Size = 0, ragged: Size = 0, first_ragged_offset: Int? = none }

pub fn RowCounts.add(edit self, other: RowCounts) {
  @total += other.total
  @ragged += other.ragged
  if other.first_ragged_offset is some(offset) {
    @first_ragged_offset = min(offset, @first_ragged_offset else offset)
  }
}

// `filled` counts each wanted field's cells that aren't blank, whatever their hashes, and `rows`
// has an item for each file.
pub data Tally { filled: List<Size>, rows: List<RowCounts> }

pub fn Tally.new(pile: Pile) -> Tally {
  Tally {
    filled: List.filled(pile.field_count(), Size(0)),
    rows: List.filled(pile.files.size, RowCounts {}),
  }
}

pub fn Tally.add(edit self, other: Tally) {
  for field, count in other.filled { @filled[field] += count }
  for file, counts in other.rows { @rows[file].add(counts) }
}

// One core's work in a pass. `wanted` has an item for each field.
pub data Reader {
  pile: read Pile,
  marks: read Bookmarks,
  wanted: [Bool],
  zeros: ZeroRules,
  batch: Batch,
  tally: Tally,
  repeats: Repeats,
  unquoted: List<u8> = [],
  decoded: List<u8> = [],
}

// Adds the values in a chunk, which is from this offset of this file, to the batch. It isn't
// `simd`, so that the loops which it calls aren't inlined into one large function.
pub fn Reader.read(edit self, chunk: Chunk, file: Int, offset: Int) {
  (first_column, width) = (@pile.first_columns[file], @pile.files[file].field_names.size)
  var starts = [Size(0); strip_rows], spans = [Span { start: 0, size: 0 }; strip_rows]
  @tally.rows[file].total += chunk.rows.size
  for strip in chunk.rows.chunks(strip_rows) {
    var count: Size = 0
    for row in strip {
      if row.cells != width { @read_ragged_row(chunk, row, file, offset) }
      starts[count] = row.start
      count += Int(row.cells >= width)
    }

    if count == 0 { continue }
    for number in first_column..first_column + width {
      @read_column(chunk, edit starts[..count], edit spans, number, offset)
    }
  }
}

// Reads the cell at each start, and moves the starts on to the next column.
inline fn Reader.read_column(
  edit self,
  chunk: Chunk,
  edit starts: [Size],
  edit spans: [Span; strip_rows],
  number: ColumnNumber,
  offset: Int,
) {
  // The values are counted for the field that their bookmarks lead back to.
  claim before Column.add_plain(column, _, _, _) {
    column.number == number and column.field == (old @pile).fields[number]
  }

  field = @pile.fields[number]
  found = columns.next_cells(chunk, edit starts, edit spans)
  if not @wanted[field] { return }
  kept = @repeats.drop_repeats(chunk.text, edit spans[..found], field)
  column = Column { text: chunk.text, number, field, offset, zeros: @zeros }
  left = column.add_plain(edit spans[..kept], @marks, edit @batch)
  @tally.filled[field] += found - left
  for span in spans[..left] {
    @tally.filled[field] += Int(@add_cell(chunk.text, span, number, offset))
  }
}

// Adds any cell's value, or returns false if it's blank.
fn Reader.add_cell(edit self, text: [u8], span: Span, column: ColumnNumber, offset: Int) -> Bool {
  // A cell that's counted as filled by a short cut would have been counted here too.
  claim if succeeds and values.has_ink(text[span.start..][..span.size]) { result }

  // A field's cell is counted as filled exactly when a value is added for it.
  claim if succeeds { Batch.add.calls.size == Int(result) }

  var is_filled = false
  edit batch = @batch
  edit decoded = @decoded
  (zeros, marks, pile) = (@zeros, @marks, @pile)
  is_closed = cells.with_text(text[span.start..][..span.size], edit @unquoted, cell => {
    values.with_value(cell, zeros, edit decoded, value => {
      is_filled = true
      batch.add(value, pile.fields[column], marks.place_of(column, offset + span.start))
    })
  })

  if not is_closed { fail UnclosedQuote { offset: span.start } }
  is_filled
}

// Counts a ragged row. It reads all the cells of one that has too few, and checks the quotes of the
// extra cells of one that has too many.
fn Reader.read_ragged_row(edit self, chunk: Chunk, row: Row, file: Int, offset: Int) {
  (first_column, width) = (@pile.first_columns[file], @pile.files[file].field_names.size)
  @tally.rows[file].add(RowCounts { ragged: 1, first_ragged_offset: offset + row.start })
  var start = row.start
  for column in 0..row.cells {
    span = Span { start, size: cell_size(chunk.ends, start) }
    start += span.size + 1
    if span.size == 0 { continue }
    if column >= width {
      is_closed = cells.with_text(chunk.text[span.start..][..span.size], edit @unquoted, _ => {})
      if not is_closed { fail UnclosedQuote { offset: span.start } }
    } else if row.cells < width {
      number = first_column + column
      field = @pile.fields[number]
      if @wanted[field] {
        @tally.filled[field] += Int(@add_cell(chunk.text, span, number, offset))
      }
    }
  }
}
