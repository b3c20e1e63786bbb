// Sets of fields, as they're kept in the table of values.
//
// Dozens of files can have thousands of fields, and most values are in very few of them. So a mask
// lists a value's first few fields, each in a lane of bits, and only a value that's in more gets a
// full bitmask, which the mask points to.
//
// Those bitmasks are the rows of a matrix that's stored by field, as a bitmap of each one's rows.
// While a file is being read, only its own fields' bitmaps change, so they stay in the cache. And
// the overlap of two fields is the number of bits that their bitmaps share.
part proofs/field_masks

import masks

// Fields are numbered from 0, through the whole pile.
pub type Field = Size

pub type Mask = u64

pub const no_fields: Mask = 0

// A narrow mask fits in a key's head, and a wide one takes a word after the key. A lane holds a
// field's number plus one, or 0 if it's free. A mask that's too large for its lanes points to a
// row.
pub table Format | bits: Int | extra_words: Size | lanes: Int | lane_bits: Int {
  narrow         | 20        | 0                 | 2          | 9
  wide           | 60        | 1                 | 4          | 14
}

// The wide format is for more fields than a narrow lane can name, or for so many values that the
// narrow one is likely to run out of rows.
pub fn Format.for_pile(field_count: Size, bytes: Size) -> Format {
  if field_count < 1 << Format.narrow.lane_bits and bytes < 1 << 32 { :narrow } else { :wide }
}

// Returns the only field in a narrow mask, which is in this word's low bits.
pub inline fn lone_field(word: u64) -> Field { Int(word & Format.narrow.mask_limit()) - 1 }

// Says whether the word's low bits are a narrow mask that lists just one field.
pub inline fn is_lone(word: u64) -> Bool {
  (word & Format.narrow.mask_limit()) -% 1 < (u64(1) << Format.narrow.lane_bits) - 1
}

// Returns the largest mask.
pub inline fn Format.mask_limit(self) -> Mask { (u64(1) << @bits) - 1 }

const block_words = 8
pub const block_rows = 64 * block_words

// A bit for each row of a block.
pub type RowSet = [u64; block_words]

// The rows of a block that have a field.
pub data FieldRows { field: Field, rows: RowSet }

// Holds the full bitmasks. Each field's bitmap ends with the last word in which it has a bit.
// `each_lane` has the lowest bit of each lane, and `first_row` is the mask that points to row 0.
pub type Pool {
  lane_bits: LaneBits,
  each_lane: u64,
  first_row: Mask,
  max_rows: Int,
  bitmaps: List<List<u64>> = [],
  pending: List<Bit> = [],
  pub readonly rows: Size = 0,
  pub readonly bytes_used: Size = 0,
}
  claim (@lane_bits == 9 and @each_lane == 0x201 and @first_row == 1 << 18)
    or (@lane_bits == 14 and @each_lane == 0x400_1000_4001 and @first_row == 1 << 56)

type Bit { row: Size, field: Field }

type LaneBits = Int where 1 <= it <= 16

// By default, it has as many rows as its masks can point to.
pub fn Pool.new(format: Format, row_limit: Size? = none) -> Pool {
  claim result.has_clean_rows()

  first_row = u64(1) << (format.lanes * format.lane_bits)
  each_lane = (first_row - 1) / ((u64(1) << format.lane_bits) - 1)
  reachable = Int(format.mask_limit() - first_row) + 1
  max_rows = min(reachable, row_limit else reachable)
  Pool { lane_bits: format.lane_bits, each_lane, first_row, max_rows }
}

pub fn Pool.rows_left(self) -> Int { @max_rows - @rows }

// Returns a mask with just this field.
pub inline fn Pool.first(edit self, field: Field) -> Mask {
  claim if (old self).has_clean_rows() {
    @owns(result) and every other: Field { @holds(result, other) == (other == field) }
  }

  claim @keeps_others(old self, no_fields)

  if @is_listable(field) { u64(field + 1) } else { @widen(no_fields, field) }
}

// Returns the mask with the field added. The old mask mustn't be used again, and a row isn't up to
// date until `settle` has been called.
pub inline fn Pool.add(edit self, mask: Mask, field: Field) -> Mask {
  claim if (old self).owns(mask) {
    @owns(result) and every other: Field {
      @holds(result, other) == (other == field or (old self).holds(mask, other))
    }
  }

  claim @keeps_others(old self, mask)

  if @row_of(mask) is some(row) {
    @pending.push(Bit { row, field })
    return mask
  }

  if @is_listable(field) {
    lane = u64(field + 1)
    proof finds_lane(mask, lane, @each_lane, @lane_bits)
    if has_zero_lane(mask ^ (lane *% @each_lane), @each_lane, @lane_bits) { return mask }
    if mask < @first_row >> @lane_bits { return (mask <<% @lane_bits) | lane }
  }

  @widen(mask, field)
}

inline fn Pool.is_listable(self, field: Field) -> Bool { (field + 1) >> @lane_bits == 0 }

// Returns none if the mask lists its fields.
pub inline fn Pool.row_of(self, mask: Mask) -> Size? {
  if mask >= @first_row { Size(mask - @first_row) } else { none }
}

// Replaces the contents of `fields` with those that a mask lists, in no particular order.
pub inline fn Pool.list(self, listed: Mask, edit fields: List<Field>) {
  claim if listed < @first_row {
    every field: Field { fields.has(field) == @holds(listed, field) }
  }

  fields.clear()
  var unread = listed
  while unread != 0 {
    invariant if listed < @first_row {
      every other: Field {
        (fields.has(other) or lists(unread, @lane_bits, other)) == lists(listed, @lane_bits, other)
      }
    }

    proof lists_first_lane(unread, @lane_bits)
    fields.push(take_lane(edit unread, @lane_bits))
  }
}

// Calls visit with the first row of each block, and the fields that have any of its rows, in order.
pub inline fn Pool.each_block(self, visit: fn(Size, [FieldRows])) {
  var found = List<FieldRows>()
  for start in 0..@rows by block_rows {
    found.clear()
    for field, bitmap in @bitmaps {
      if bitmap.size <= start / 64 { continue }
      words = bitmap[start / 64..].first_items(block_words)
      if words.all(word => word == 0) { continue }
      var rows = [u64(0); block_words]
      rows[..words.size].copy_from(words)
      found.push(FieldRows { field, rows })
    }

    visit(start, found)
  }
}

pub inline fn each_row(rows: RowSet, visit: fn(Size)) {
  for at, word in rows {
    var rest = word
    while rest != 0 {
      visit(64 * at + masks.first_set_bit(rest))
      rest = masks.clear_first_set_bit(rest)
    }
  }
}

pub inline fn count_in_both(a: RowSet, b: RowSet) -> Size {
  var count: Size = 0
  for at in 0..block_words { count += (a[at] & b[at]).count_ones() }
  count
}

pub inline fn without(kept: RowSet, removed: RowSet) -> RowSet {
  claim every row in 0..block_rows {
    has_row(result, row) == (has_row(kept, row) and not has_row(removed, row))
  }

  var rest = kept
  for at in 0..block_words { rest[at] &= ~removed[at] }
  rest
}

// Turns a list of fields into a full bitmask, with one more.
fn Pool.widen(edit self, listed: Mask, added: Field) -> Mask {
  require @rows < @max_rows
  proved require listed < @first_row
  claim if (old self).has_clean_rows() {
    @owns(result) and every other: Field {
      @holds(result, other) == (other == added or lists(listed, @lane_bits, other))
    }
  }

  claim @keeps_others(old self, no_fields)

  row = @rows
  @rows += 1
  var unread = listed
  while unread != 0 {
    invariant every at: Size {
      every other: Field {
        (is_marked(@bitmaps, @pending, at, other)
            or (at == row and lists(unread, @lane_bits, other)))
          == (is_marked(@bitmaps, old @pending, at, other)
            or (at == row and lists(listed, @lane_bits, other)))
      }
    }

    proof lists_first_lane(unread, @lane_bits)
    @pending.push(Bit { row, field: take_lane(edit unread, @lane_bits) })
  }

  @pending.push(Bit { row, field: added })
  @first_row + u64(row)
}

// Sets the bits that have been put off. In a loop of their own, their cache misses overlap.
pub simd fn Pool.settle(edit self) {
  claim @pending.is_empty()
  claim every row: Size {
    every field: Field {
      is_set(@bitmaps, row, field) == is_marked(old @bitmaps, old @pending, row, field)
    }
  }

  var bits = @pending.take()
  for bit in bits {
    (field, at) = (bit.field, bit.row / 64)
    if field >= @bitmaps.size or at >= @bitmaps[field].size { @lengthen(field, at + 1) }
    @bitmaps[field][at] |= u64(1) << (bit.row % 64)
  }

  bits.clear()
  @pending = bits
}

fn Pool.lengthen(edit self, field: Field, words: Size) {
  claim every row: Size {
    every other: Field {
      is_set(@bitmaps, row, other) == is_set(old @bitmaps, row, other)
    }
  }

  @bitmaps.grow_to(field + 1, [])
  @bytes_used += 8 * (words - @bitmaps[field].size)
  @bitmaps[field].grow_to(words, 0)
}

// Tests all the lanes at once, by the borrow that subtracting 1 makes from a lane that's 0.
inline fn has_zero_lane(word: u64, each_lane: u64, lane_bits: LaneBits) -> Bool {
  claim if each_lane == 0x201 and lane_bits == 9 {
    result == any k in 0..2 { (word >> (9 * k)) & 0x1ff == 0 }
  } by bits

  claim if each_lane == 0x400_1000_4001 and lane_bits == 14 {
    result == any k in 0..4 { (word >> (14 * k)) & 0x3fff == 0 }
  } by bits

  (word -% each_lane) & ~word & (each_lane <<% (lane_bits - 1)) != 0
}

// Removes the lowest lane, and returns its field.
inline fn take_lane(edit listed: Mask, lane_bits: LaneBits) -> Field {
  claim if lane_bits is 9 | 14 { result + 1 == lane_at(old listed, lane_bits, 0) }
  claim listed == old listed >> lane_bits

  lane = listed & ((u64(1) << lane_bits) - 1)
  listed >>= lane_bits
  Int(lane) - 1
}
