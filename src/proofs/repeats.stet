// Why a slot never answers for another cell, or for another field.
part of repeats

spec fn Written.byte(self, at: Int) -> u8 {
  if 0 <= at < 8 { byte_of(@low, at) } else if 8 <= at < 14 { byte_of(@high, at - 8) } else { 0 }
}

// Says whether it's the set of just this cell.
spec fn Written.is_just(self, cell: [u8]) -> Bool {
  last = cell.size - 1
  0 <= last < max_cell_bytes
    and (every at in 0..last { @byte(at) == cell[at] })
    and @byte(last) == cell[last] & 0xf0
    and @byte(cell.size) != 0
    and (every at in cell.size + 1..14 { @byte(at) == 0 })
    and @high >> members_shift == u64(1) <<% Int(cell[last] & 15)
}

spec fn is_slot_count(count: Int) -> Bool {
  any bits in 0..16 { count == 1 << bits }
}

spec fn slots_have(slots: [Written], field: Field, written: Written) -> Bool {
  0 < slots.size <= max_slots
    and slots.get(written.slot(field, slots.size)) is some(kept)
    and kept.has(written)
}

spec fn is_in_slots(slots: [Written], field: Field, cell: [u8]) -> Bool {
  any written: Written { written.is_just(cell) and slots_have(slots, field, written) }
}

spec fn is_among(cell: [u8], text: [u8], spans: [Span]) -> Bool {
  any span in spans { cell_at(text, span) == cell }
}

spec fn learns_only(
  before: [Written],
  after: [Written],
  field: Field,
  text: [u8],
  spans: [Span],
) -> Bool {
  after.size == before.size and every other: Field {
    every cell: List<u8> {
      if other < before.size
          and is_in_slots(after, other, cell)
          and not is_in_slots(before, other, cell) {
        other == field and has_ink(cell) and is_among(cell, text, spans)
      }
    }
  }
}

proof fn loads_cell(padded: [u8], size: CellSize) {
  require padded.size >= 16
  claim if size > 0 and padded[size] != 0 {
    Written.of_words(padded.load_le64(0), padded.load_le64(8), padded[size - 1], size)
      .is_just(padded[..size])
  }

  if size > 0 {
    whole = Written { low: padded.load_le64(0), high: padded.load_le64(8) }
    prove every at in 0..14 { whole.byte(at) == padded[at] }
    masks_bytes(whole, padded[size - 1], size)
  }
}

proof fn masks_bytes(whole: Written, last_byte: u8, size: CellSize) {
  require size > 0

  spec masked = Written.of_words(whole.low, whole.high, last_byte, size)
  claim masked.high >> members_shift == u64(1) <<% Int(last_byte & 15)
  claim every at in 0..14 {
    masked.byte(at)
      == whole.byte(at) & if at == size - 1 { 0xf0 } else if at <= size { 0xff } else { 0 }
  }
}

proof fn a_set_of_one_has_one_cell(written: Written, a: [u8], b: [u8]) {
  require written.is_just(a), written.is_just(b)
  claim a == b
}

proof fn fields_have_their_own_slots(written: Written, a: Field, b: Field, count: Size) {
  require is_slot_count(count), a < count, b < count
  claim if written.slot(a, count) == written.slot(b, count) { a == b }
}

proof fn adds_one_member(kept: Written, added: Written, cell: [u8], asked: Written, other: [u8]) {
  require added.is_just(cell), asked.is_just(other)
  claim if kept.after_adding(added).has(asked) { kept.has(asked) or asked == added }
}

proof fn learns_one(before: [Written], after: [Written], added: Written, field: Field, cell: [u8]) {
  require is_slot_count(before.size),
    before.size <= max_slots,
    field < before.size,
    added.is_just(cell)

  spec slot = added.slot(field, before.size)

  require 0 <= slot < before.size,
    after == before.with_item_at(slot, before[slot].after_adding(added))

  claim every other: Field {
    every asked: List<u8> {
      if other < before.size and is_in_slots(after, other, asked) {
        is_in_slots(before, other, asked) or (other == field and asked == cell)
      }
    }
  }

  prove every other: Field {
    every asked: List<u8> {
      every written: Written {
        if other < before.size and written.is_just(asked) and slots_have(after, other, written) {
          slots_have(before, other, written) or (other == field and asked == cell)
        }
      }
    }
  } by {
    adds_one_member(before[slot], added, cell, written, asked)
    fields_have_their_own_slots(added, field, other, before.size)
    if written == added { a_set_of_one_has_one_cell(added, cell, asked) }
  }
}
