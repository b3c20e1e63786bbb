// Sets of fields, each of which takes one word in the table of values.
//
// Dozens of files can have thousands of fields, and most values are in very few of them. So the
// word lists up to four fields, in lanes of 16 bits, and only a value that's in a fifth gets a full
// bitmask, which the word points to.
//
// Those bitmasks are the rows of a matrix that's stored by columns. While a file is being read,
// only its own fields' columns change, so they stay in the cache. And the overlap of two fields is
// the number of bits that their columns share.
import hint
import masks

// Fields are numbered from 0, through all of the files.
pub type Field = Size

pub type Mask = u64

pub const no_fields: Mask = 0

// A lane holds a field's number plus one, or 0 if it's free. Its top bit is always clear, which
// leaves the word's top bit to say that the rest is the number of a row.
const lane_bits = 16
const each_lane: u64 = 0x0001_0001_0001_0001
const listable_fields = 0x7fff
const first_row: u64 = 1 << 63

const block_words = 8
pub const block_rows = 64 * block_words

// A bit for each row of a block.
pub type RowSet = [u64; block_words]

// The rows of a block that have a field.
pub data Column { field: Field, rows: RowSet }

// Holds the full bitmasks. Each field's column ends with the last word in which it has a bit.
pub type Pool { columns: List<List<u64>>, pub readonly rows: Size, pub readonly bytes_used: Size }

pub fn Pool.new() -> Pool { Pool { columns: [], rows: 0, bytes_used: 0 } }

// Returns the mask with the field added. The old mask mustn't be used again.
pub inline fn Pool.add(edit self, mask: Mask, field: Field) -> Mask {
  if @row_of(mask) is some(row) {
    @set(row, field)
    return mask
  }

  if field < listable_fields {
    lane = u64(field + 1)
    if has_zero_lane(mask ^ (lane * each_lane)) { return mask }
    if mask >> (3 * lane_bits) == 0 { return (mask << lane_bits) | lane }
  }

  @widen(mask, field)
}

// Returns none if the mask lists its fields.
pub inline fn Pool.row_of(self, mask: Mask) -> Size? {
  if mask >= first_row { Size(mask - first_row) } else { none }
}

// Replaces the contents of `fields` with those that a mask lists, in no particular order.
pub inline fn Pool.list(self, listed: Mask, edit fields: List<Field>) {
  fields.clear()
  each_listed(listed, field => fields.push(field))
}

// Calls visit with the first row of each block, and its columns that aren't empty, in order.
pub inline fn Pool.each_block(self, visit: fn(Size, [Column])) {
  var found = List<Column>()
  for start in 0..@rows by block_rows {
    found.clear()
    for field, column in @columns {
      if column.size <= start / 64 { continue }
      words = column[start / 64..].first_items(block_words)
      if words.all(word => word == 0) { continue }
      var rows = [u64(0); block_words]
      rows[..words.size].copy_from(words)
      found.push(Column { field, rows })
    }

    visit(start, found)
  }
}

pub inline fn each_row(rows: RowSet, visit: fn(Size)) {
  for at, word in rows {
    var rest = word
    while rest != 0 {
      visit(64 * at + masks.first_set_bit(rest))
      rest = masks.clear_first_set_bit(rest)
    }
  }
}

pub inline fn count_in_both(a: RowSet, b: RowSet) -> Size {
  var count: Size = 0
  for at in 0..block_words { count += (a[at] & b[at]).count_ones() }
  count
}

pub inline fn without(kept: RowSet, removed: RowSet) -> RowSet {
  var rest = kept
  for at in 0..block_words { rest[at] &= ~removed[at] }
  rest
}

// Turns a list of fields into a full bitmask, with one more.
fn Pool.widen(edit self, listed: Mask, added: Field) -> Mask {
  row = @rows
  @rows += 1
  each_listed(listed, field => @set(row, field))
  @set(row, added)
  first_row + u64(row)
}

inline fn Pool.set(edit self, row: Size, field: Field) {
  if field >= @columns.size or row / 64 >= @columns[field].size { @lengthen(field, row / 64 + 1) }
  @columns[field][row / 64] |= u64(1) << (row % 64)
}

fn Pool.lengthen(edit self, field: Field, words: Size) {
  hint.no_inline()
  @columns.grow_to(field + 1, [])
  @bytes_used += 8 * (words - @columns[field].size)
  @columns[field].grow_to(words, 0)
}

// Tests all four lanes at once, by the borrow that subtracting 1 makes from a lane that's 0.
inline fn has_zero_lane(word: u64) -> Bool {
  claim result == any k in 0..4 { (word >> (lane_bits * k)) & 0xffff == 0 } by bits

  (word -% each_lane) & ~word & (each_lane << 15) != 0
}

inline fn each_listed(listed: Mask, visit: fn(Field)) {
  var rest = listed
  while rest != 0 {
    visit(Int(rest & 0xffff) - 1)
    rest >>= lane_bits
  }
}
