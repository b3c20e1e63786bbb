// Sets of fields, each of which takes one word in the table of values.
//
// With up to 64 fields, that word is the bitmask. But dozens of files can have thousands of fields,
// and most values are in very few of them. So with more, the word lists up to four fields, in lanes
// of 16 bits, and only a value that's in a fifth gets a full bitmask, which the word points to.
import masks

// Fields are numbered from 0, through all of the files.
pub type Field = Size

pub type Mask = u64

pub const no_fields: Mask = 0

// A lane holds a field's number plus one, or 0 if it's free. Its top bit is always clear, which
// leaves the word's top bit to say that the rest is an offset in the pool.
const lane_bits = 16
const each_lane: u64 = 0x0001_0001_0001_0001
const listable_fields = 0x7fff
const in_pool: u64 = 1 << 63

// Holds the full bitmasks, each of which is `width` words.
pub type Pool { width: Size, words: List<u64> }

pub fn Pool.new(field_count: Size) -> Pool { Pool { width: field_count.ceil_div(64), words: [] } }

pub fn Pool.bytes_used(self) -> Int { 8 * @words.size }

// Returns the mask with the field added. The old mask mustn't be used again.
pub inline fn Pool.add(edit self, mask: Mask, field: Field) -> Mask {
  if @width == 1 { return mask | (u64(1) << field) }
  if mask < in_pool and field < listable_fields {
    lane = u64(field + 1)
    if has_zero_lane(mask ^ (lane * each_lane)) { return mask }
    if mask >> (3 * lane_bits) == 0 { return (mask << lane_bits) | lane }
  }

  full = if mask < in_pool { @widen(mask) } else { mask }
  @words[word_of(full, field)] |= u64(1) << (field % 64)
  full
}

// Starts fetching the word that adding this field would change.
pub inline fn Pool.prefetch(self, mask: Mask, field: Field) {
  if @is_pooled(mask) { @words.prefetch(word_of(mask, field)) }
}

// Starts fetching the words that `list` would read.
pub inline fn Pool.prefetch_all(self, mask: Mask) {
  if not @is_pooled(mask) { return }
  for at in 0..@width + 7 by 8 { @words.prefetch(word_of(mask, 0) + at) }
}

inline fn Pool.is_pooled(self, mask: Mask) -> Bool { mask >= in_pool and @width > 1 }

// Replaces the contents of `fields` with the mask's fields, in no particular order.
pub inline fn Pool.list(self, mask: Mask, edit fields: List<Field>) {
  fields.clear()
  if @width == 1 {
    push_set_bits(mask, 0, edit fields)
  } else if mask < in_pool {
    each_listed(mask, field => fields.push(field))
  } else {
    for at, word in @words[word_of(mask, 0)..][..@width] {
      push_set_bits(word, 64 * at, edit fields)
    }
  }
}

// Turns a list of fields into a full bitmask.
fn Pool.widen(edit self, listed: Mask) -> Mask {
  full = in_pool | u64(@words.size)
  @words.grow_by(@width, 0)
  each_listed(listed, field => { @words[word_of(full, field)] |= u64(1) << (field % 64) })
  full
}

inline fn word_of(full: Mask, field: Field) -> Int { Int(full - in_pool) + field / 64 }

// Tests all four lanes at once, by the borrow that subtracting 1 makes from a lane that's 0.
inline fn has_zero_lane(word: u64) -> Bool {
  claim result == any k in 0..4 { (word >> (lane_bits * k)) & 0xffff == 0 } by bits

  (word -% each_lane) & ~word & (each_lane << 15) != 0
}

inline fn each_listed(listed: Mask, visit: fn(Field)) {
  var rest = listed
  while rest != 0 {
    visit(Int(rest & 0xffff) - 1)
    rest >>= lane_bits
  }
}

inline fn push_set_bits(word: u64, first: Field, edit fields: List<Field>) {
  var rest = word
  while rest != 0 {
    fields.push(first + masks.first_set_bit(rest))
    rest = masks.clear_first_set_bit(rest)
  }
}
