// What each word of a key holds, a byte at a time, and why that shows the whole value.
part of value_keys

spec fn text_words(size: Int) -> Int {
  if size <= 5 { 1 } else if size <= 12 { 2 } else if size <= 19 { 3 } else { 4 }
}

spec fn low_bytes(count: Int) -> u64 {
  if count <= 0 {
    0
  } else if count >= 8 {
    u64.max_value()
  } else {
    u64.max_value() >> (64 - 8 * count)
  }
}

spec fn nibble_at(value: [u8], at: Int) -> u64 {
  claim result < 16

  if 0 <= at < value.size { u64((value[at] -% 0x2a) & 15) } else { 0 }
}

spec fn inverted_at(value: [u8], at: Int) -> u8 {
  if 0 <= at < value.size { ~value[at] } else { 0 }
}

spec fn numeral_head(value: [u8]) -> u64 {
  (u64(1) <<% 60)
    | (nibble_at(value, 0) <<% 20)
    | (nibble_at(value, 1) <<% 28)
    | (nibble_at(value, 2) <<% 36)
    | (nibble_at(value, 3) <<% 44)
    | (nibble_at(value, 4) <<% 24)
    | (nibble_at(value, 5) <<% 32)
    | (nibble_at(value, 6) <<% 40)
    | (nibble_at(value, 7) <<% 48)
    | (nibble_at(value, 8) <<% 52)
    | (nibble_at(value, 9) <<% 56)
}

spec fn text_head(value: [u8], words: Int) -> u64 {
  (u64.wrap(3 + words) <<% 60) | ((tail_at(value, 0) & 0xff_ffff_ffff) <<% 20)
}

spec fn tail_at(value: [u8], start: Int) -> u64 {
  claim every k in 0..7 { byte_of(result, k) == inverted_at(value, start + k) }
  claim result >> 56 == 0

  u64(inverted_at(value, start))
    | (u64(inverted_at(value, start + 1)) <<% 8)
    | (u64(inverted_at(value, start + 2)) <<% 16)
    | (u64(inverted_at(value, start + 3)) <<% 24)
    | (u64(inverted_at(value, start + 4)) <<% 32)
    | (u64(inverted_at(value, start + 5)) <<% 40)
    | (u64(inverted_at(value, start + 6)) <<% 48)
}

// One load gives up to `count` of the value's bytes, and none of the padding.
proof fn loads_text(padded: [u8], size: Int, start: Int, count: Int) {
  require 0 <= start, start + 8 <= padded.size, 0 <= size <= padded.size, count is 5 | 7
  claim ~padded.load_le64(start) & low_bytes(min(count, size - start))
    == tail_at(padded[..size], start) & low_bytes(count)

  loaded_word_has_bytes(padded, start)
}

// Reads one of a value's bytes back from its key, inverted, or 0 if it's past the value's end.
spec fn inverted_in(words: [u64], at: Int) -> u8 {
  require 0 <= at < 26

  head = words.get(0) else 0
  if head >> 60 == 1 {
    nibble = if at < 10 { nibble_in(head, at) } else { 0 }
    return if nibble == 0 { 0 } else { ~u8.wrap(nibble +% 0x2a) }
  }

  if at < 5 { return byte_of(head >> 20, at) }
  if text_words(at + 1) + 3 > head >> 60 { return 0 }
  byte_of(words.get((at + 2) / 7) else 0, (at + 2) % 7)
}

spec fn nibble_in(head: u64, at: Int) -> u64 {
  require 0 <= at < 10

  (head >> (20 + nibble_shifts[at])) & 15
}

proof fn key_shows_byte(words: [u64], value: [u8], at: Int) {
  require is_packable(value), starts_with_key(words, value), 0 <= at < 26
  claim inverted_in(words, at) == inverted_at(value, at)

  if is_numeral(value) {
    head_shows_numeral(words[0], value)
  } else {
    head_shows_text(words[0], value, text_words(value.size))
    prove inverted_in(words, at) == inverted_at(value, at) by { cases at }
  }
}

proof fn head_shows_numeral(head: u64, value: [u8]) {
  require head >> 20 == numeral_head(value) >> 20
  claim head >> 60 == 1
  claim every at in 0..10 { nibble_in(head, at) == nibble_at(value, at) }
}

proof fn head_shows_text(head: u64, value: [u8], words: Int) {
  require 1 <= words <= 4, head >> 20 == text_head(value, words) >> 20
  claim head >> 60 == 3 + words
  claim every at in 0..5 { byte_of(head >> 20, at) == byte_of(tail_at(value, 0), at) }
}

proof fn nibbles_make_head(value: [u8], low: u64, high: u64) {
  require every k in 0..8 { u64(byte_of(low, k)) == nibble_at(value, k) }
  require every k in 0..8 { u64(byte_of(high, k)) == nibble_at(value, 8 + k) }
  claim pack_nibbles(low, high) == numeral_head(value) by bits
}

proof fn same_bytes_same_value(a: [u8], b: [u8]) {
  require is_packable(a), is_packable(b)
  require every at in 0..26 { inverted_at(a, at) == inverted_at(b, at) }
  claim a == b

  prove inverted_at(a, a.size - 1) != 0 and inverted_at(b, b.size - 1) != 0
  prove a.size == b.size
  prove every at in 0..a.size { inverted_at(a, at) == inverted_at(b, at) and a[at] == b[at] }
}
