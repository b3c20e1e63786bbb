// A value as three words, so that most can be compared and hashed without following a pointer.

pub const max_inline_bytes = 23

const tag_shift = 56
const long_tag: u64 = 0xff << tag_shift

// A short value's bytes fill the words in order, and the last byte of `high` is its size. A longer
// one is kept in a list of bytes beside the keys. Then `low` is its hash, `middle` is its offset in
// that list, and `high` is `long_tag` plus its size.
pub type ValueKey { low: u64, middle: u64, high: u64 }

// No value has this key, since none is empty.
pub const no_key = ValueKey { low: 0, middle: 0, high: 0 }

// Until the key has been `stored`, the list of bytes that goes with it is the value itself.
pub inline fn ValueKey.of(value: [u8]) -> ValueKey {
  require value.size > 0

  size = value.size
  tag = u64(size) <<% tag_shift

  // The last word is loaded so that it ends with the value, and then shifted into place.
  if size <= 8 {
    ValueKey { low: value.load_le64_padded(), middle: 0, high: tag }
  } else if size <= 16 {
    last = value.load_le64(size - 8) >> (8 * (16 - size))
    ValueKey { low: value.load_le64(0), middle: last, high: tag }
  } else if size <= max_inline_bytes {
    last = value.load_le64(size - 8) >> (8 * (24 - size))
    ValueKey { low: value.load_le64(0), middle: value.load_le64(8), high: tag | last }
  } else {
    ValueKey { low: hash_long(value), middle: 0, high: long_tag + u64(size) }
  }
}

pub inline fn ValueKey.is_empty(self) -> Bool { @high == 0 }

pub inline fn ValueKey.is_long(self) -> Bool { @high >= long_tag }

// Copies the value to the end of `bytes` if it's long, and returns a key that finds it there.
pub inline fn ValueKey.stored(self, value: [u8], edit bytes: List<u8>) -> ValueKey {
  if not @is_long() { return self }
  offset = bytes.size
  bytes.extend(value)
  ValueKey { ..self, middle: u64(offset) }
}

// Returns what `stored` put in `bytes`, which is nothing for a short value.
pub inline fn ValueKey.long_part(self, bytes: [u8]) -> [u8] {
  if @is_long() { bytes[Int(@middle)..][..Int(@high - long_tag)] } else { bytes[..0] }
}

// This is as much as the keys alone can tell. It's exact unless both values are long.
pub inline fn ValueKey.may_match(self, other: ValueKey) -> Bool {
  (@low == other.low) & (@high == other.high) & (@is_long() | (@middle == other.middle))
}

// Each key comes with the list that it was stored in. Equal hashes are never taken as a match.
pub inline fn ValueKey.matches(self, bytes: [u8], other: ValueKey, other_bytes: [u8]) -> Bool {
  @may_match(other) and (not @is_long() or @long_part(bytes) == other.long_part(other_bytes))
}

// Calls visit with the value's bytes.
pub inline fn ValueKey.with_value(self, bytes: [u8], visit: fn([u8])) {
  var short = [u8(0); 24]
  short.store_le64(0, @low)
  short.store_le64(8, @middle)
  short.store_le64(16, @high)
  visit(if @is_long() { @long_part(bytes) } else { short[..Int(@high >> tag_shift)] })
}

pub inline fn ValueKey.hash(self) -> u64 {
  if @is_long() { @low } else { mix(mix(@low, @middle), @high) }
}

fn hash_long(value: [u8]) -> u64 {
  require value.size > 16

  var hash = u64(value.size)
  for at in 0..value.size - 16 by 16 {
    hash = mix(hash, mix(value.load_le64(at), value.load_le64(at + 8)))
  }

  mix(hash, mix(value.load_le64(value.size - 16), value.load_le64(value.size - 8)))
}

// Folds a 128-bit product. A factor of 0 would erase the other, so each constant has a byte that
// UTF-8 never uses.
inline fn mix(first: u64, second: u64) -> u64 {
  (a, b) = (first ^ 0xa076_1d64_78fd_642f, second ^ 0xe703_7ed1_a0fb_28db)
  (a *% b) ^ a.mul_high(b)
}
