// Remembers short cells that a core has read lately. A column of codes or dates has few values, so
// most of its cells can be dropped as they're written, before they're decoded or hashed.
part proofs/repeats

import ./columns { Span, are_cells }
import ./field_masks { Field }
import ./value_keys
import ./values { has_ink }

const max_cell_bytes = 13

type CellSize = Int where 0 <= it <= max_cell_bytes

// A set of cells that differ only in the low 4 bits of their last byte, as a run of codes does. It
// has their other bits and the byte that ends them, which isn't 0, and so shows their size. The top
// 16 bits of `high` say which of the 16 such cells are in the set.
type Written { low: u64, high: u64 }

const members_shift = 48
const shared_high: u64 = (1 << members_shift) - 1

// For each size, this has the bits that a set's cells share.
const shared_bits: List<Written> = List.filled_by(max_cell_bytes + 1, size => {
  Written { low: shared_in_word(size), high: shared_in_word(size - 8) }
})

fn shared_in_word(size: Int) -> u64 {
  last_low_bits = if 1 <= size <= 8 { u64(0x0f) << (8 * (size - 1)) } else { 0 }
  value_keys.first_bytes(size + 1) ^ last_low_bits
}

// Returns the set of just one cell, which is the first `size` bytes.
inline fn Written.of(padded: [u8], size: CellSize) -> Written {
  require padded.size >= 16
  claim if size > 0 and padded[size] != 0 { result.is_just(padded[..size]) }

  proof loads_cell(padded, size)
  Written.of_words(padded.load_le64(0), padded.load_le64(8), padded[(size - 1) & 15], size)
}

inline fn Written.of_words(low: u64, high: u64, last_byte: u8, size: CellSize) -> Written {
  member = (u64(1) << members_shift) << Int(last_byte & 15)
  Written { low: low & shared_bits[size].low, high: (high & shared_bits[size].high) | member }
}

inline fn Written.has(self, cell: Written) -> Bool {
  (@low ^ cell.low) | ((@high ^ cell.high) & (cell.high | shared_high)) == 0
}

// A cell that doesn't belong in this set starts a new one.
inline fn Written.after_adding(self, cell: Written) -> Written {
  is_same_set = (@low ^ cell.low) | ((@high ^ cell.high) & shared_high) == 0
  Written { low: cell.low, high: if is_same_set { @high | cell.high } else { cell.high } }
}

inline fn Written.slot(self, field: Field, slot_count: Size) -> Int {
  (@hash() + field) & (slot_count - 1)
}

inline fn Written.hash(self) -> Int {
  Int(((@low +% (@high & shared_high) *% 0x2545_f491_4f6c_dd1d) *% 0x9e37_79b9_7f4a_7c15) >> 48)
}

const max_slots = 1 << 15

// A field starts with this much credit. It gains two for a repeat and loses one for any other cell.
// If that runs out, it isn't looked at for the next `rest_cells`.
const first_credit = 4096
const rest_cells = 200_000

// A set goes in the slot of its hash plus its field's number. So one slot never has the same set
// for two fields, and needn't say which field it has. A negative credit counts cells left to rest.
pub type Repeats { slots: List<Written>, credits: List<Int> }
  claim @credits.size <= @slots.size and is_slot_count(@slots.size)

// Says whether this cell, as it's written, may be dropped from this field.
spec fn Repeats.knows(self, field: Field, cell: [u8]) -> Bool {
  field < @credits.size and is_in_slots(@slots, field, cell)
}

spec fn cell_at(text: [u8], span: Span) -> [u8] {
  if span.start + span.size <= text.size { text[span.start..span.start + span.size] } else { [] }
}

pub fn Repeats.new(field_count: Size, pile_bytes: Size) -> Repeats {
  claim every field: Field {
    every cell: List<u8> { not result.knows(field, cell) }
  }

  size = 1 << (pile_bytes / 256).clamp(1, max_slots - 1).bit_width()
  Repeats {
    slots: List.filled_by(size, _ => Written { low: 0, high: 0 }),
    credits: List.filled(min(field_count, size), first_credit),
  }
}

// Moves the cells that may be new to the front, and returns their number. The rest aren't blank.
pub inline fn Repeats.drop_repeats(
  edit self,
  text: [u8],
  edit spans: [Span],
  field: Field,
) -> Size {
  proved require are_cells(spans, text)
  claim result <= spans.size and are_cells(spans, text)

  // A cell is dropped only if it was known for this field.
  claim every span in old spans {
    spans[..result].has(span) or (old self).knows(field, cell_at(text, span))
  }

  // A cell becomes known only for a field in which it was kept, and only if it isn't blank.
  claim every other: Field {
    every cell: List<u8> {
      if @knows(other, cell) and not (old self).knows(other, cell) {
        other == field and has_ink(cell) and is_among(cell, text, spans[..result])
      }
    }
  }

  var kept = spans.size
  if @is_watching(field) {
    kept = @sift(text, edit spans, field)
    if kept > 0 { @remember(text, spans[..kept], field) }
  }

  @record(field, spans.size - kept, kept)
  kept
}

simd fn Repeats.sift(self, text: [u8], edit spans: [Span], field: Field) -> Size {
  proved require are_cells(spans, text)
  claim result <= spans.size and are_cells(spans, text)
  claim every span in old spans {
    spans[..result].has(span) or is_in_slots(@slots, field, cell_at(text, span))
  }

  columns.sift(edit spans, span => {
    size = CellSize.of(span.size) else return false
    @has(Written.of(text[span.start..span.start + 16], size), field)
  })
}

simd fn Repeats.remember(edit self, text: [u8], spans: [Span], field: Field) {
  proved require are_cells(spans, text), field < @credits.size
  claim @credits == old @credits
  claim learns_only(old @slots, @slots, field, text, spans)

  for at, span in spans {
    invariant learns_only(old @slots, @slots, field, text, spans[..at])

    size = CellSize.of(span.size) else continue
    cell = text[span.start..]
    if is_never_blank(cell[0]) or is_never_blank(cell[size / 2]) {
      written = Written.of(cell, size)
      spec before = @slots
      @add(written, field)
      proof learns_one(before, @slots, written, field, cell[..size])
    }
  }
}

inline fn is_never_blank(byte: u8) -> Bool { '"' < byte < 0x7f }

// Says whether it's worth looking for repeats in this field. If not, it mustn't be done.
inline fn Repeats.is_watching(self, field: Field) -> Bool {
  field < @credits.size and @credits[field] >= 0
}

inline fn Repeats.has(self, cell: Written, field: Field) -> Bool {
  @slots[cell.slot(field, @slots.size)].has(cell)
}

inline fn Repeats.add(edit self, cell: Written, field: Field) {
  edit kept = @slots[cell.slot(field, @slots.size)]
  kept = kept.after_adding(cell)
}

// Call this with the numbers of a field's cells that were dropped, and that weren't.
fn Repeats.record(edit self, field: Field, dropped: Size, others: Size) {
  edit credit = @credits.get(field) else return
  if credit < 0 {
    credit += others
    if credit >= 0 { credit = first_credit }
  } else {
    credit = min(credit + 2 * dropped - others, 2 * first_credit)
    if credit < 0 { credit = -rest_cells }
  }
}
