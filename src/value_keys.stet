// Packs a short value into one to four words, so that it's compared without following a pointer.
//
// The first word is its head: 4 bits for its kind, 40 for the value, and 20 that are left for a
// mask. Any others are tails, whose top 4 bits are 0. So no tail is ever mistaken for a head.
//
//   0001  a numeral, which is up to ten of 0 to 9 , - . and /, at 4 bits each
//   01nn  text, with five bytes in the head and seven in each of its nn tails
//   1     a long value, which is kept elsewhere (see long_values.stet)
//
// Bytes are inverted, and padded with zeros. UTF-8 has no 0xff, so the padding shows the size.
part proofs/value_keys

import ./whole_numbers

pub const max_numeral_bytes = 10
pub const max_inline_bytes = 26

// The number of words in a numeral's key, and in the widest key.
pub const numeral_width = 1
pub const max_width = 4

// A key is loaded a word at a time, so this many bytes have to be readable from the value's start.
pub const padded_bytes = 32

pub const mask_bits = 20
const kind_shift = 60
const numeral_kind: u64 = 0b0001
const text_kind: u64 = 0b0100
const head_bytes = 5
const tail_bytes = 7

const each_byte: u64 = 0x0101_0101_0101_0101

// A numeral's characters are the 14 from ',' on. Each becomes a number from 2 to 15.
const numeral_offset: u64 = 0x2a

// Where each of a numeral's characters is, in the order that's quickest to pack.
const nibble_shifts = [0, 8, 16, 24, 4, 12, 20, 28, 32, 36]

pub type InlineSize = Int where 0 <= it <= max_inline_bytes

// Returns the most bytes of text that fit in this many words.
pub inline fn text_bytes(words: Int) -> Int { head_bytes + tail_bytes * (words - 1) }

// The plain version of a short value's key, which takes a byte at a time.
pub spec fn plain_key(value: [u8]) -> [u64] {
  if is_numeral(value) { return [numeral_head(value)] }
  words = text_words(value.size)
  [text_head(value, words), tail_at(value, 5), tail_at(value, 12), tail_at(value, 19)][..words]
}

pub spec fn is_numeral(value: [u8]) -> Bool {
  value.size <= 10 and every byte in value { ',' <= byte <= '9' }
}

// Says whether a key can stand for these bytes. It can for any UTF-8 that's short enough.
pub spec fn is_packable(value: [u8]) -> Bool {
  1 <= value.size <= max_inline_bytes and every byte in value { byte != 0xff }
}

// Says whether the words start with the value's key, whatever mask its head has.
pub spec fn starts_with_key(words: [u64], value: [u8]) -> Bool {
  key = plain_key(value)
  words.size >= key.size
    and words[0] >> mask_bits == key[0] >> mask_bits
    and every at in 1..key.size { words[at] == key[at] }
}

// Two different values never pack into one key, and nor does one's key start with the other's.
pub proof fn a_key_has_one_value(words: [u64], a: [u8], b: [u8]) {
  require is_packable(a), is_packable(b), starts_with_key(words, a), starts_with_key(words, b)
  claim a == b

  unpacks_to_value(words, a)
  unpacks_to_value(words, b)
}

// In a bucket, a key's head shows its width, and its tails aren't taken for heads or free words.
pub proof fn words_show_their_kinds(value: [u8]) {
  require is_packable(value)

  spec key = plain_key(value)
  claim is_head(key[0]) and width_of(key[0]) == key.size
  claim every at in 1..key.size { key[at] != 0 and key[at] >> kind_shift == 0 }
}

// A key unpacks to the value that it was made from.
pub proof fn unpacks_to_value(words: [u64], value: [u8]) {
  require is_packable(value), starts_with_key(words, value)
  claim unpacked(words) == value

  if is_numeral(value) {
    head_shows_numeral(words[0], value)
    numeral_unpacks(words[0], value, 0)
  } else {
    text_unpacks(words, value)
  }
}

// Returns the head for the first `size` bytes, if they're a numeral.
pub inline fn numeral_key(padded: [u8], size: InlineSize) -> u64? {
  require padded.size >= padded_bytes
  claim (result is not none) == is_numeral(padded[..size])
  claim if result is some(head) { [head] == plain_key(padded[..size]) }

  if size > max_numeral_bytes { return none }

  // These turn what `nibbles` claims of each word's bytes into facts about the value's.
  proof loaded_word_has_bytes(padded, 0)
  proof loaded_word_has_bytes(padded, 8)
  (low, low_errors) = nibbles(padded.load_le64(0), first_bytes(size))
  (high, high_errors) = nibbles(padded.load_le64(8), first_bytes(size - 8))
  if low_errors | high_errors != 0 { return none }
  prove every k in 0..8 { u64(byte_of(low, k)) == nibble_at(padded[..size], k) }
  prove every k in 0..8 { u64(byte_of(high, k)) == nibble_at(padded[..size], 8 + k) }
  proof nibbles_make_head(padded[..size], low, high)
  pack_nibbles(low, high)
}

inline fn pack_nibbles(low: u64, high: u64) -> u64 {
  packed = ((low | (low >> 28)) & 0xffff_ffff) | (((high | (high >> 4)) & 0xff) << 32)
  (numeral_kind << kind_shift) | (packed << mask_bits)
}

// Returns all the bits of a word's first bytes, which may be none or all of them.
pub inline fn first_bytes(count: Int) -> u64 {
  require -8 <= count < padded_bytes
  claim result == low_bytes(count)

  byte_masks[8 + count]
}

const byte_masks: List<u64> = List.filled_by(8 + padded_bytes, at => {
  if at >= 16 { u64.max_value() } else { (u64(1) << (8 * max(at - 8, 0))) - 1 }
})

// Turns each kept byte into its number. The second word is 0 if they all have one. A byte that's
// too low borrows from the next, but only after it has shown up as an error itself.
inline fn nibbles(bytes: u64, kept: u64) -> (u64, u64) {
  proved require any count in 0..9 { kept == low_bytes(count) }
  claim (result.1 == 0)
    == every k in 0..8 { byte_of(kept, k) == 0 or ',' <= byte_of(bytes, k) <= '9' } by bits

  claim if result.1 == 0 {
    every k in 0..8 {
      byte_of(result.0, k) == (byte_of(bytes, k) -% 0x2a) & byte_of(kept, k)
    }
  } by bits

  from_zero = bytes -% ((numeral_offset + 2) * each_byte)
  numbers = from_zero +% (2 * each_byte)
  (numbers & kept, (from_zero | numbers) & kept & (0xf0 * each_byte))
}

// Returns the key for the first `size` bytes, which are UTF-8 and need just n words.
pub inline fn text_key<n>(padded: [u8], size: InlineSize) -> [u64; n] {
  require padded.size >= padded_bytes
  proved require n == text_words(size)
  claim result[0] == text_head(padded[..size], n)
  claim every at in 1..n { result[at] == tail_at(padded[..size], 7 * at - 2) }
  claim if not is_numeral(padded[..size]) { result[..] == plain_key(padded[..size]) }

  proof loads_text(padded, size, 0, head_bytes)
  var words = [u64(0); n]
  head = ~padded.load_le64(0) & first_bytes(if n == 1 { size } else { head_bytes })
  words[0] = ((text_kind + u64(n - 1)) << kind_shift) | (head <<% mask_bits)
  for at in 1..n {
    start = text_bytes(at)
    proof loads_text(padded, size, start, tail_bytes)
    words[at] =
      ~padded.load_le64(start) & first_bytes(if at == n - 1 { size - start } else { tail_bytes })
  }

  words
}

// Says whether the word is the head of a short value's key.
pub inline fn is_head(word: u64) -> Bool { (word >> kind_shift != 0) & (word >> 63 == 0) }

pub inline fn has_tails(head: u64) -> Bool { head >> kind_shift > text_kind }

// Returns the number of words in a short value's key.
pub inline fn width_of(head: u64) -> Int { 1 + max(Int(head >> kind_shift) - Int(text_kind), 0) }

// Adds the bytes of the short value whose key starts `words`.
pub fn unpack(words: [u64], edit value: List<u8>) {
  claim value == old value + unpacked(words)

  packed = (words[0] >> mask_bits) & first_bytes(head_bytes)
  if words[0] >> kind_shift == numeral_kind {
    for at, shift in nibble_shifts {
      invariant value + numeral_from(words[0], at) == old value + numeral_from(words[0], 0)

      nibble = (packed >> shift) & 15
      prove nibble == nibble_in(words[0], at)
      if nibble == 0 { return }
      value.push(u8(nibble + numeral_offset))
    }
  } else {
    unpack_text(packed, edit value)
    for at, tail in words[1..width_of(words[0])] {
      invariant value == old value + text_in(words, at + 1)

      unpack_text(tail, edit value)
    }
  }
}

inline fn unpack_text(word: u64, edit value: List<u8>) {
  claim value == old value + word_text(word)

  value.put_le64(~word)
  value.truncate(value.size - word.leading_zeros() / 8)
}

// Returns the short value whose key starts `words`, if it's a whole number.
pub inline fn number(words: [u64], edit scratch: List<u8>) -> i128? {
  packed = words[0] >> mask_bits
  if words[0] >> kind_shift == numeral_kind {
    if is_numeral_with_marks(words[0]) { return none }
    var total = 0
    for shift in nibble_shifts {
      nibble = Int((packed >> shift) & 15)
      if nibble != 0 { total = 10 * total + nibble + Int(numeral_offset) - '0' }
    }

    return i128(total)
  }

  if not u8.wrap(~packed).is_digit() { return none }
  scratch.clear()
  unpack(words, edit scratch)
  whole_numbers.parse(scratch)
}

// The marks are the numbers 2 to 5, whose top bit is clear and whose middle two differ.
pub inline fn is_numeral_with_marks(word: u64) -> Bool {
  marks = ~word & ((word <<% 1) ^ (word <<% 2)) & (0x88_8888_8888 << mask_bits)
  (word >> kind_shift == numeral_kind) & (marks != 0)
}

// Hashes a short value's key, whatever mask its head has.
pub inline fn hash_short(key: [u64]) -> u64 {
  var hash = key[0] >> mask_bits
  if key.size == 1 { return mix(hash, 0) }
  for tail in key[1..] { hash = mix(hash, tail) }
  hash
}

pub inline fn hash_long(value: [u8]) -> u64 {
  require value.size > max_inline_bytes

  var hash = u64(value.size) <<% 32
  for at in 0..value.size - 16 by 16 {
    hash = mix(value.load_le64(at), value.load_le64(at + 8) ^ hash)
  }

  mix(value.load_le64(value.size - 16), value.load_le64(value.size - 8) ^ hash)
}

// Folds a 128-bit product. A factor of 0 would erase the other, so each constant has a byte that
// UTF-8 never uses.
inline fn mix(first: u64, second: u64) -> u64 {
  (a, b) = (first ^ 0xa076_1d64_78fd_642f, second ^ 0xe703_7ed1_a0fb_28db)
  (a *% b) ^ a.mul_high(b)
}
