// What set of fields a mask stands for, and the lemmas about its lanes.
part of field_masks

spec fn has_row(words: [u64], row: Int) -> Bool {
  0 <= row < 64 * words.size and has_bit(words[row / 64], row % 64)
}

// Says whether the rows that haven't been given out are empty. They stay so as long as `add` is
// passed only this pool's masks, which the table is tested to do.
spec fn Pool.has_clean_rows(self) -> Bool {
  every row: Size {
    every field: Field { row < @rows or not is_marked(@bitmaps, @pending, row, field) }
  }
}

spec fn Pool.owns(self, mask: Mask) -> Bool { @has_clean_rows() and mask < @first_row + @rows }

spec fn is_set(bitmaps: [List<u64>], row: Int, field: Int) -> Bool {
  0 <= field < bitmaps.size and has_row(bitmaps[field], row)
}

spec fn is_marked(bitmaps: [List<u64>], pending: [Bit], row: Int, field: Int) -> Bool {
  is_set(bitmaps, row, field) or any bit in pending { bit.row == row and bit.field == field }
}

// Says whether the mask stands for a set that has this field.
spec fn Pool.holds(self, mask: Mask, field: Field) -> Bool {
  if mask < @first_row {
    lists(mask, @lane_bits, field)
  } else {
    is_marked(@bitmaps, @pending, mask - @first_row, field)
  }
}

spec fn lists(mask: Mask, lane_bits: LaneBits, field: Int) -> Bool {
  any k in 0..4 { lane_at(mask, lane_bits, k) == field + 1 }
}

spec fn lane_at(mask: Mask, lane_bits: LaneBits, k: Int) -> u64 {
  require 0 <= k < 4

  if lane_bits == 9 { (mask >> (9 * k)) & 0x1ff } else { (mask >> (14 * k)) & 0x3fff }
}

// Says whether every mask that had been given out, but for one, stands for the same fields.
spec fn Pool.keeps_others(self, before: Pool, changed: Mask) -> Bool {
  every mask: Mask {
    every field: Field {
      mask == changed
        or mask >= before.first_row + before.rows
        or @holds(mask, field) == before.holds(mask, field)
    }
  }
}

proof fn lists_first_lane(mask: Mask, lane_bits: LaneBits) {
  claim if (lane_bits == 9 and mask < 1 << 18) or (lane_bits == 14 and mask < 1 << 56) {
    every field: Field {
      lists(mask, lane_bits, field)
        == (lane_at(mask, lane_bits, 0) == field + 1 or lists(mask >> lane_bits, lane_bits, field))
    }
  }
}

proof fn finds_lane(mask: Mask, lane: u64, each_lane: u64, lane_bits: LaneBits) {
  require (lane_bits == 9 and each_lane == 0x201)
    or (lane_bits == 14 and each_lane == 0x400_1000_4001)
  require lane >> lane_bits == 0
  claim if has_zero_lane(mask ^ (lane *% each_lane), each_lane, lane_bits) {
    lists(mask, lane_bits, lane - 1)
  }

  differences = mask ^ (lane *% each_lane)
  lanes = if lane_bits == 9 { 2 } else { 4 }
  prove every k in 0..lanes {
    if lane_at(differences, lane_bits, k) == 0 { lane_at(mask, lane_bits, k) == lane }
  } by {
    prove lane_at(lane *% each_lane, lane_bits, k) == lane by { cases k }
  }
}
