// Turns a chunk's cells into values for the table.
//
// It takes a strip of rows, and goes down one column of it at a time. The cells of a column are
// alike, so the processor can predict which way each will go.
import hint
import masks
import ./batches { Batch }
import ./bookmarks { Bookmarks }
import ./cells { Separator, UnclosedQuote }
import ./chunks { Chunk, Row, cell_size, padding }
import ./field_masks { Field }
import ./piles { Pile }
import ./value_keys { InlineSize }
import ./values { LeadingZeros }

// A strip's text should fit in the fastest cache.
const strip_rows = 128

// A ragged row has fewer cells than its file has fields, or a value beyond the last of them.
pub data RowCounts { total: Size = 0, ragged: Size = 0, first_ragged_offset: Int? = none }

pub fn RowCounts.add(edit self, other: RowCounts) {
  @total += other.total
  @ragged += other.ragged
  if other.first_ragged_offset is some(offset) {
    @first_ragged_offset = min(offset, @first_ragged_offset else offset)
  }
}

// `filled` counts each wanted field's cells that aren't blank, whatever their hashes, and `rows`
// has an item for each file.
pub data Tally { filled: List<Size>, rows: List<RowCounts> }

pub fn Tally.new(pile: Pile) -> Tally {
  Tally {
    filled: List.filled(pile.field_count(), Size(0)),
    rows: List.filled(pile.files.size, RowCounts {}),
  }
}

pub fn Tally.add(edit self, other: Tally) {
  for field, count in other.filled { @filled[field] += count }
  for file, counts in other.rows { @rows[file].add(counts) }
}

// A cell as it's written, in its chunk.
type Span { start: Size, size: Size }

// One core's work in a pass. `wanted` has an item for each field.
pub data Reader {
  pile: read Pile,
  marks: read Bookmarks,
  wanted: [Bool],
  zeros: LeadingZeros,
  batch: Batch,
  tally: Tally,
  unquoted: List<u8> = [],
  decoded: Text = "",
}

// Adds the values in a chunk, which is from this offset of this file, to the batch.
pub simd fn Reader.read(edit self, chunk: Chunk, file: Int, offset: Int) {
  (first_field, width) = (@pile.first_fields[file], @pile.files[file].field_names.size)
  var starts = [Size(0); strip_rows], spans = [Span { start: 0, size: 0 }; strip_rows]
  @tally.rows[file].total += chunk.rows.size
  for strip in chunk.rows.chunks(strip_rows) {
    var count: Size = 0
    for row in strip {
      if row.cells != width { @read_odd_row(chunk, row, file, offset) }
      starts[count] = row.start
      count += Int(row.cells >= width)
    }

    if count == 0 { continue }
    for field in first_field..first_field + width {
      found = next_cells(chunk.ends, edit starts[..count], edit spans)
      if @wanted[field] { @add_cells(chunk.text, spans[..found], field, offset) }
    }
  }
}

// Moves each start past a cell. Puts those that aren't empty in `spans`, and returns their number.
simd fn next_cells(ends: [u8], edit starts: [Size], edit spans: [Span; strip_rows]) -> Size {
  var count: Size = 0
  for edit start in starts {
    size = cell_size(ends, start)
    spans[count] = Span { start, size }
    count += Int(size > 0)
    start += size + 1
  }

  count
}

// Most cells are their own values, and take a short cut.
simd fn Reader.add_cells(edit self, text: [u8], spans: [Span], field: Field, offset: Int) {
  drops_zeros = @zeros is :ignored
  var blanks: Size = 0
  for span in spans {
    padded = text[span.start..][..padding]
    if not (drops_zeros and padded[0] == '0') {
      if InlineSize.of(span.size) is some(size) {
        if value_keys.numeral_key(padded, size) is some(head) {
          @batch.add_numeral(head, field)
          continue
        }

        if is_plain(text, span) {
          @batch.add_text(padded, size, field)
          continue
        }
      } else if is_plain(text, span) {
        place = @marks.place_of(field, offset + span.start)
        @batch.add_long(text[span.start..][..span.size], field, place)
        continue
      }
    }

    blanks += Int(not @add_cell(text, span, field, offset))
  }

  @tally.filled[field] += spans.size - blanks
}

// Says whether a cell is ASCII, with no quote at its start and no space at either end.
inline fn is_plain(text: [u8], span: Span) -> Bool {
  if (text[span.start] <= '"') | (text[span.start + span.size - 1] <= ' ') { return false }
  var at: Size = 0
  loop {
    block = text[span.start + at..][..padding]
    ascii = masks.first_set_bit(masks.bitmask_x64(k => block[k] >= 0x80))
    at += ascii
    if at >= span.size { return true }
    if ascii < padding { return false }
  }
}

// Adds any cell's value, or returns false if it's blank. With no field, it only tests for that.
fn Reader.add_cell(edit self, text: [u8], span: Span, field: Field?, offset: Int) -> Bool {
  hint.no_inline()
  var is_filled = false
  edit batch = @batch
  edit decoded = @decoded
  (zeros, marks) = (@zeros, @marks)
  is_closed = cells.with_text(text[span.start..][..span.size], edit @unquoted, cell => {
    values.with_value(cell, zeros, edit decoded, value => {
      is_filled = true
      if field is some(to) {
        batch.add(value, to, marks.place_of(to, offset + span.start))
      }
    })
  })

  if not is_closed { fail UnclosedQuote { offset: span.start } }
  is_filled
}

// Reads all the cells of a row that has too few, or the extra ones of a row that has too many.
fn Reader.read_odd_row(edit self, chunk: Chunk, row: Row, file: Int, offset: Int) {
  (first_field, width) = (@pile.first_fields[file], @pile.files[file].field_names.size)
  var start = row.start, is_ragged = row.cells < width
  for column in 0..row.cells {
    span = Span { start, size: cell_size(chunk.ends, start) }
    start += span.size + 1
    if span.size == 0 { continue }
    if column >= width {
      if @add_cell(chunk.text, span, none, offset) { is_ragged = true }
    } else if row.cells < width and @wanted[first_field + column] {
      @add_cells(chunk.text, [span], first_field + column, offset)
    }
  }

  if is_ragged {
    @tally.rows[file].add(RowCounts { ragged: 1, first_ragged_offset: offset + row.start })
  }
}
