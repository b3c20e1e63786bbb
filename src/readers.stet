// Turns a chunk's cells into values for the table.
//
// It takes a strip of rows, and goes down one column of it at a time. The cells of a column are
// alike, so the processor can predict which way each will go.
import hint
import masks
import ./batches { Batch }
import ./bookmarks { Bookmarks }
import ./cells { Separator, UnclosedQuote }
import ./chunks { Chunk, Row, cell_size, padding }
import ./field_masks { Field }
import ./piles { Pile }
import ./repeats { CellSize, Repeats, Written }
import ./value_keys { InlineSize }
import ./values { LeadingZeros }

// A strip's text should fit in the fastest cache.
const strip_rows = 128

// A ragged row has fewer cells than its file has fields, or a value beyond the last of them.
pub data RowCounts { total: Size = 0, ragged: Size = 0, first_ragged_offset: Int? = none }

pub fn RowCounts.add(edit self, other: RowCounts) {
  @total += other.total
  @ragged += other.ragged
  if other.first_ragged_offset is some(offset) {
    @first_ragged_offset = min(offset, @first_ragged_offset else offset)
  }
}

// `filled` counts each wanted field's cells that aren't blank, whatever their hashes, and `rows`
// has an item for each file.
pub data Tally { filled: List<Size>, rows: List<RowCounts> }

pub fn Tally.new(pile: Pile) -> Tally {
  Tally {
    filled: List.filled(pile.field_count(), Size(0)),
    rows: List.filled(pile.files.size, RowCounts {}),
  }
}

pub fn Tally.add(edit self, other: Tally) {
  for field, count in other.filled { @filled[field] += count }
  for file, counts in other.rows { @rows[file].add(counts) }
}

// A cell as it's written, in its chunk.
type Span { start: Size, size: Size }

// One core's work in a pass. `wanted` has an item for each field.
pub data Reader {
  pile: read Pile,
  marks: read Bookmarks,
  wanted: [Bool],
  zeros: LeadingZeros,
  batch: Batch,
  tally: Tally,
  repeats: Repeats,
  unquoted: List<u8> = [],
  decoded: List<u8> = [],
}

// Adds the values in a chunk, which is from this offset of this file, to the batch.
pub simd fn Reader.read(edit self, chunk: Chunk, file: Int, offset: Int) {
  (first_field, width) = (@pile.first_fields[file], @pile.files[file].field_names.size)
  var starts = [Size(0); strip_rows], spans = [Span { start: 0, size: 0 }; strip_rows]
  @tally.rows[file].total += chunk.rows.size
  for strip in chunk.rows.chunks(strip_rows) {
    var count: Size = 0
    for row in strip {
      if row.cells != width { @read_odd_row(chunk, row, file, offset) }
      starts[count] = row.start
      count += Int(row.cells >= width)
    }

    if count == 0 { continue }
    for field in first_field..first_field + width {
      @read_column(chunk, edit starts[..count], edit spans, field, offset)
    }
  }
}

// Reads the cell at each start, and moves the starts on to the next column.
inline fn Reader.read_column(
  edit self,
  chunk: Chunk,
  edit starts: [Size],
  edit spans: [Span; strip_rows],
  field: Field,
  offset: Int,
) {
  (kept, dropped) = if @repeats.is_watching(field) {
    next_new_cells(chunk, edit starts, edit spans, @repeats, field)
  } else {
    (next_cells(chunk.ends, edit starts, edit spans), Size(0))
  }

  if not @wanted[field] { return @repeats.record(field, 0, kept) }
  @tally.filled[field] += dropped
  @add_cells(chunk.text, edit spans[..kept], field, offset)
  if @repeats.is_watching(field) { @remember(chunk.text, spans[..kept], field) }
  @repeats.record(field, dropped, kept)
}

// Moves each start past a cell. Puts those that aren't empty in `spans`, and returns their number.
simd fn next_cells(ends: [u8], edit starts: [Size], edit spans: [Span; strip_rows]) -> Size {
  var count: Size = 0
  for edit start in starts {
    size = cell_size(ends, start)
    spans[count] = Span { start, size }
    count += Int(size > 0)
    start += size + 1
  }

  count
}

// Does the same, but leaves out repeats too, and also returns the number of those.
simd fn next_new_cells(
  chunk: Chunk,
  edit starts: [Size],
  edit spans: [Span; strip_rows],
  repeats: Repeats,
  field: Field,
) -> (Size, Size) {
  hint.no_inline()
  var count: Size = 0, empty: Size = 0
  for edit start in starts {
    span = Span { start, size: cell_size(chunk.ends, start) }
    start += span.size + 1
    if CellSize.of(span.size) is some(size)
        and repeats.has(Written.of(chunk.text[span.start..][..padding], size), field) {
      continue
    }

    spans[count] = span
    count += Int(span.size > 0)
    empty += Int(span.size == 0)
  }

  (count, starts.size - count - empty)
}

// `add_cells` has just read these, and has emptied the blanks, whose repeats mustn't count as
// filled.
fn Reader.remember(edit self, text: [u8], spans: [Span], field: Field) {
  for span in spans {
    size = CellSize.of(span.size) else continue
    if size > 0 { @repeats.add(Written.of(text[span.start..], size), field) }
  }
}

// Most cells are their own values, and take a short cut.
simd fn Reader.add_cells(edit self, text: [u8], edit spans: [Span], field: Field, offset: Int) {
  drops_zeros = @zeros is :ignored
  var blanks: Size = 0
  for edit span in spans {
    padded = text[span.start..][..padding]
    if not (drops_zeros and padded[0] == '0') {
      if InlineSize.of(span.size) is some(size) {
        if value_keys.numeral_key(padded, size) is some(head) {
          @batch.add_numeral(head, field)
          continue
        }

        if is_plain(text, span) {
          @batch.add_text(padded, size, field)
          continue
        }
      } else if is_plain(text, span) {
        place = @marks.place_of(field, offset + span.start)
        @batch.add_long(text[span.start..][..span.size], field, place)
        continue
      }
    }

    if not @add_cell(text, span, field, offset) {
      span.size = 0
      blanks += 1
    }
  }

  @tally.filled[field] += spans.size - blanks
}

// Says whether a cell is ASCII, with no quote at its start and no space at either end.
inline fn is_plain(text: [u8], span: Span) -> Bool {
  if (text[span.start] <= '"') | (text[span.start + span.size - 1] <= ' ') { return false }
  var at: Size = 0
  loop {
    block = text[span.start + at..][..padding]
    ascii = masks.first_set_bit(masks.bitmask_x64(k => block[k] >= 0x80))
    at += ascii
    if at >= span.size { return true }
    if ascii < padding { return false }
  }
}

// Adds any cell's value, or returns false if it's blank. With no field, it only tests for that.
fn Reader.add_cell(edit self, text: [u8], span: Span, field: Field?, offset: Int) -> Bool {
  hint.no_inline()
  var is_filled = false
  edit batch = @batch
  edit decoded = @decoded
  (zeros, marks) = (@zeros, @marks)
  is_closed = cells.with_text(text[span.start..][..span.size], edit @unquoted, cell => {
    values.with_value(cell, zeros, edit decoded, value => {
      is_filled = true
      if field is some(to) {
        batch.add(value, to, marks.place_of(to, offset + span.start))
      }
    })
  })

  if not is_closed { fail UnclosedQuote { offset: span.start } }
  is_filled
}

// Reads all the cells of a row that has too few, or the extra ones of a row that has too many.
fn Reader.read_odd_row(edit self, chunk: Chunk, row: Row, file: Int, offset: Int) {
  (first_field, width) = (@pile.first_fields[file], @pile.files[file].field_names.size)
  var start = row.start, is_ragged = row.cells < width
  for column in 0..row.cells {
    span = Span { start, size: cell_size(chunk.ends, start) }
    start += span.size + 1
    if span.size == 0 { continue }
    if column >= width {
      if @add_cell(chunk.text, span, none, offset) { is_ragged = true }
    } else if row.cells < width and @wanted[first_field + column] {
      @tally.filled[first_field + column] += Int(
        @add_cell(chunk.text, span, first_field + column, offset)
      )
    }
  }

  if is_ragged {
    @tally.rows[file].add(RowCounts { ragged: 1, first_ragged_offset: offset + row.start })
  }
}
