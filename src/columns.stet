// The loops that go down one column of a strip of rows. Each is kept small and apart from the rest,
// so that all it needs stays in registers.
import masks
import ./batches { Batch }
import ./bookmarks { Bookmarks }
import ./chunks { Chunk, cell_size, padding }
import ./field_masks { Field }
import ./piles { ColumnNumber }
import ./value_keys { InlineSize, max_inline_bytes, max_numeral_bytes }
import ./values { ZeroRules, is_plain }

const high_bits: u64 = 0x8080_8080_8080_8080

// A cell as it's written, in its chunk.
pub data Span { start: Size, size: Size }

// Cells of one column, in a chunk that was read from `offset`. None is empty.
pub data Column { text: [u8], number: ColumnNumber, field: Field, offset: Int, zeros: ZeroRules }

pub spec fn are_filled(spans: [Span]) -> Bool {
  every span in spans { span.size > 0 }
}

// Says that no cell is empty, or has trailing zeros to drop.
spec fn Column.are_ready(self, spans: [Span]) -> Bool {
  every span in spans {
    span.size > 0 and (@zeros.trailing is :matter or lacks_trailing_zeros(@text, span))
  }
}

spec fn lacks_trailing_zeros(text: [u8], span: Span) -> Bool {
  span.start + span.size <= text.size
    and not values.has_trailing_zero(text[span.start..span.start + span.size])
}

// Says whether each span is a cell that isn't empty, and is ended by a byte that isn't 0.
pub spec fn are_cells(spans: [Span], text: [u8]) -> Bool {
  every span in spans {
    span.size > 0 and span.start + span.size < text.size and text[span.start + span.size] != 0
  }
}

// Moves each start past a cell. Puts those that aren't empty in `spans`, and returns their number.
pub simd fn next_cells(chunk: Chunk, edit starts: [Size], edit spans: [Span]) -> Size {
  require starts.size <= spans.size
  claim result <= spans.size and are_cells(spans[..result], chunk.text)

  var count: Size = 0
  for edit start in starts {
    size = cell_size(chunk.ends, start)
    spans[count] = Span { start, size }
    count += Int(size > 0)
    start += size + 1
  }

  count
}

// Moves the spans that `consume` refuses to the front, and returns their number.
pub inline fn sift(edit spans: [Span], consume: fn(Span) -> Bool) -> Size {
  var left: Size = 0
  for at in 0..spans.size {
    span = spans[at]
    if not consume(span) {
      spans[left] = span
      left += 1
    }
  }

  left
}

// Most cells are their own values. This adds those to the batch, and sifts out the rest.
pub inline fn Column.add_plain(
  self,
  edit spans: [Span],
  marks: Bookmarks,
  edit batch: Batch,
) -> Size {
  proved require are_filled(spans)

  // This has a loop of its own, so that the others pay nothing for it.
  if @zeros.trailing is :ignored { @drop_trailing_zeros(edit spans) }

  // The first cell shows which loop is likely to take them all.
  first = spans.first()?.size else return 0
  var left = spans.size
  if first > max_inline_bytes { left = @add_long(edit spans, marks, edit batch) }
  if first <= max_numeral_bytes { left = @add_numerals(edit spans, edit batch) }
  if left > 0 { left = @add_text(edit spans[..left], edit batch) }
  if left > 0 and first > max_numeral_bytes { left = @add_numerals(edit spans[..left], edit batch) }
  if left > 0 and first <= max_inline_bytes {
    left = @add_long(edit spans[..left], marks, edit batch)
  }

  left
}

// Shortens the span of a number such as 2.50, which then has the same value and the same start.
simd fn Column.drop_trailing_zeros(self, edit spans: [Span]) {
  proved require are_filled(spans)
  claim @are_ready(spans)

  // It takes off just what the rule does.
  claim every at, was in old spans {
    was.start + was.size <= @text.size
      and spans[at].start == was.start
      and spans[at].size == values.end_of_value(@text[was.start..was.start + was.size], :ignored)
  }

  for edit span in spans {
    span.size = values.end_of_value(@text[span.start..span.start + span.size], :ignored)
  }
}

simd fn Column.add_numerals(self, edit spans: [Span], edit batch: Batch) -> Size {
  proved require @are_ready(spans)
  claim @are_ready(spans)
  claim before Batch.add_numeral(_, value, _, to) { is_plain(value, @zeros) and to == @field }

  (text, field, refused) = (@text, u32(@field), @refused_start())
  sift(edit spans, span => {
    size = InlineSize.of(span.size) else return false
    padded = text[span.start..span.start + padding]
    head = value_keys.numeral_key(padded, size) else return false
    if padded[0] == refused { return false }
    batch.add_numeral(padded[..size], head, field)
    true
  })
}

simd fn Column.add_text(self, edit spans: [Span], edit batch: Batch) -> Size {
  proved require @are_ready(spans)
  claim @are_ready(spans)
  claim before Batch.add_text(_, padded, size, to) {
    is_plain(padded[..size], @zeros) and to == @field
  }

  (text, field, refused) = (@text, u32(@field), @refused_start())
  sift(edit spans, span => {
    size = InlineSize.of(span.size) else return false
    padded = text[span.start..span.start + padding]
    if not has_plain_ends(padded[..size], refused) { return false }
    if masks.bitmask_x32(k => padded[k] >= 0x80).trailing_zeros() < size { return false }
    if value_keys.numeral_key(padded, size) is not none { return false }
    batch.add_text(padded, size, field)
    true
  })
}

simd fn Column.add_long(self, edit spans: [Span], marks: Bookmarks, edit batch: Batch) -> Size {
  proved require @are_ready(spans)
  claim @are_ready(spans)
  claim before Batch.add_long(_, value, to, _) { is_plain(value, @zeros) and to == @field }

  // A value's bookmark is for the column and offset that it was read from.
  claim before Batch.add_long(_, value, to, place) {
    last Bookmarks.place_of(_, column, offset) returned given
      and (given, column, to) == (place, @number, @field)
      and appears_at(@text, value, offset - @offset)
  }

  (text, number, field, refused) = (@text, @number, @field, @refused_start())
  sift(edit spans, span => {
    if span.size <= max_inline_bytes { return false }
    cell = text[span.start..span.start + span.size]
    if not has_plain_ends(cell, refused) or not is_ascii(cell) { return false }
    batch.add_long(cell, field, marks.place_of(number, @offset + span.start))
    true
  })
}

// A plain cell can't start with this byte.
inline fn Column.refused_start(self) -> u8 {
  if @zeros.leading is :ignored { '0' } else { '"' }
}

// Says that there's no quote at the start, and no space at either end.
inline fn has_plain_ends(cell: [u8], refused_start: u8) -> Bool {
  cell[0] > '"' and cell[0] != refused_start and cell[cell.size - 1] > ' '
}

inline fn is_ascii(cell: [u8]) -> Bool {
  require cell.size > 16
  claim if result {
    every byte in cell { byte < 0x80 }
  }

  var bits = cell.load_le64(cell.size - 16) | cell.load_le64(cell.size - 8)
  for at in 0..cell.size - 16 by 16 {
    invariant if bits & high_bits == 0 {
      every k in 0..cell.size { at <= k < cell.size - 16 or cell[k] < 0x80 }
    }

    bits |= cell.load_le64(at) | cell.load_le64(at + 8)
  }

  bits & high_bits == 0
}
