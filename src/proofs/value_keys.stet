// What each word of a key holds, a byte at a time, and why that shows the whole value.
part of value_keys

spec fn text_words(size: Int) -> Int {
  if size <= 5 { 1 } else if size <= 12 { 2 } else if size <= 19 { 3 } else { 4 }
}

spec fn low_bytes(count: Int) -> u64 {
  if count <= 0 {
    0
  } else if count >= 8 {
    u64.max_value()
  } else {
    u64.max_value() >> (64 - 8 * count)
  }
}

spec fn nibble_at(value: [u8], at: Int) -> u64 {
  claim result < 16

  if 0 <= at < value.size { u64((value[at] -% 0x2a) & 15) } else { 0 }
}

spec fn inverted_at(value: [u8], at: Int) -> u8 {
  if 0 <= at < value.size { ~value[at] } else { 0 }
}

spec fn numeral_head(value: [u8]) -> u64 {
  (u64(1) <<% 60)
    | (nibble_at(value, 0) <<% 20)
    | (nibble_at(value, 1) <<% 28)
    | (nibble_at(value, 2) <<% 36)
    | (nibble_at(value, 3) <<% 44)
    | (nibble_at(value, 4) <<% 24)
    | (nibble_at(value, 5) <<% 32)
    | (nibble_at(value, 6) <<% 40)
    | (nibble_at(value, 7) <<% 48)
    | (nibble_at(value, 8) <<% 52)
    | (nibble_at(value, 9) <<% 56)
}

spec fn text_head(value: [u8], words: Int) -> u64 {
  (u64.wrap(3 + words) <<% 60) | ((tail_at(value, 0) & 0xff_ffff_ffff) <<% 20)
}

spec fn tail_at(value: [u8], start: Int) -> u64 {
  claim every k in 0..7 { byte_of(result, k) == inverted_at(value, start + k) }
  claim result >> 56 == 0

  u64(inverted_at(value, start))
    | (u64(inverted_at(value, start + 1)) <<% 8)
    | (u64(inverted_at(value, start + 2)) <<% 16)
    | (u64(inverted_at(value, start + 3)) <<% 24)
    | (u64(inverted_at(value, start + 4)) <<% 32)
    | (u64(inverted_at(value, start + 5)) <<% 40)
    | (u64(inverted_at(value, start + 6)) <<% 48)
}

// One load gives up to `count` of the value's bytes, and none of the padding.
proof fn loads_text(padded: [u8], size: Int, start: Int, count: Int) {
  require 0 <= start, start + 8 <= padded.size, 0 <= size <= padded.size, count is 5 | 7
  claim ~padded.load_le64(start) & low_bytes(min(count, size - start))
    == tail_at(padded[..size], start) & low_bytes(count)

  loaded_word_has_bytes(padded, start)
}

spec fn nibble_in(head: u64, at: Int) -> u64 {
  require 0 <= at < 10

  (head >> (20 + nibble_shifts[at])) & 15
}

proof fn head_shows_numeral(head: u64, value: [u8]) {
  require head >> 20 == numeral_head(value) >> 20
  claim head >> 60 == 1
  claim every at in 0..10 { nibble_in(head, at) == nibble_at(value, at) }
}

proof fn head_shows_text(head: u64, value: [u8], words: Int) {
  require 1 <= words <= 4, head >> 20 == text_head(value, words) >> 20
  claim head >> 60 == 3 + words
  claim (head >> 20) & 0xff_ffff_ffff == tail_at(value, 0) & 0xff_ffff_ffff
}

proof fn nibbles_make_head(value: [u8], low: u64, high: u64) {
  require every k in 0..8 { u64(byte_of(low, k)) == nibble_at(value, k) }
  require every k in 0..8 { u64(byte_of(high, k)) == nibble_at(value, 8 + k) }
  claim pack_nibbles(low, high) == numeral_head(value) by bits
}

spec fn unpacked(words: [u64]) -> [u8] {
  head = words.get(0) else 0
  if head >> 60 == 1 { numeral_from(head, 0) } else { text_in(words, Int(head >> 60) - 3) }
}

spec fn numeral_from(head: u64, at: Int) -> [u8] {
  decreases 10 - at

  if not (0 <= at < 10) or nibble_in(head, at) == 0 { return [] }
  [u8.wrap(nibble_in(head, at) +% 0x2a)] + numeral_from(head, at + 1)
}

// Returns the text in a key's first words.
spec fn text_in(words: [u64], count: Int) -> [u8] {
  if count <= 1 {
    return word_text(((words.get(0) else 0) >> 20) & 0xff_ffff_ffff)
  }

  text_in(words, count - 1) + word_text(words.get(count - 1) else 0)
}

spec fn word_text(word: u64) -> [u8] { (~word).le_bytes()[..8 - word.leading_zeros() / 8] }

proof fn numeral_unpacks(head: u64, value: [u8], at: Int) {
  require is_numeral(value), 0 <= at <= value.size
  require every k in 0..10 { nibble_in(head, k) == nibble_at(value, k) }
  claim numeral_from(head, at) == value[at..]
  decreases value.size - at

  if at < value.size { numeral_unpacks(head, value, at + 1) }
}

proof fn text_unpacks(words: [u64], value: [u8]) {
  require is_packable(value), not is_numeral(value), starts_with_key(words, value)
  claim unpacked(words) == value

  head_shows_text(words[0], value, text_words(value.size))
  words_unpack(words, value, text_words(value.size))
}

proof fn words_unpack(words: [u64], value: [u8], count: Int) {
  require is_packable(value), not is_numeral(value), starts_with_key(words, value)
  require 1 <= count <= text_words(value.size)
  claim text_in(words, count) == value[..min(7 * count - 2, value.size)]

  if count == 1 {
    // The head holds the value's first five bytes.
    head_shows_text(words[0], value, text_words(value.size))
    word_unpacks((words[0] >> 20) & 0xff_ffff_ffff, value[..min(5, value.size)])
  } else {
    words_unpack(words, value, count - 1)
    word_unpacks(words[count - 1], value[7 * count - 9..min(7 * count - 2, value.size)])
  }
}

proof fn word_unpacks(word: u64, text: [u8]) {
  require text.size < 8, every byte in text { byte != 0xff }
  require every k in 0..8 { byte_of(word, k) == inverted_at(text, k) }
  claim word_text(word) == text
}
