// Values that are hashed and ready to go into the table, sorted by region and by size.
//
// The high half of a hash splits the work, the next 4 bits pick a region, and the low 28 a bucket.
import ./field_masks { Field }
import ./hash_ranges { HashRange }
import ./long_values { Place, no_place }
import ./value_keys { InlineSize, max_inline_bytes, padded_bytes, text_bytes, text_key }
import ./values { is_value }

pub const region_count = 16
pub const home_bits = 28

const entry_bytes = 24

// A queue seldom has more long bytes than this, unless a value is huge or is repeated many times.
const usual_long_bytes = 1 << 19

// `hash` is the low half of the value's.
pub data Entry<n> { key: [u64; n], hash: u32, field: u32 }

// Its value is at start..end of the queue's `long_bytes`.
pub data LongEntry { word: u64, start: Size, end: Size, field: Field }

// What's waiting for one region.
pub data Queue {
  one_word: List<Entry<1>> = [],
  two_words: List<Entry<2>> = [],
  three_words: List<Entry<3>> = [],
  four_words: List<Entry<4>> = [],
  long: List<LongEntry> = [],
  long_bytes: List<u8> = [],
  was_bulky: Bool = false,
}

pub fn Queue.size(self) -> Size {
  @one_word.size + @two_words.size + @three_words.size + @four_words.size + @long.size
}

// Returns roughly the memory that it takes.
pub fn Queue.bytes(self) -> Size { entry_bytes * @size() + @long_bytes.size }

// Call this before each flush. Each of a batch's queues may be bulky in its turn, so one keeps that
// much room only while it needs it.
pub fn Queue.free_spare_room(edit self) {
  is_bulky = @long_bytes.size > usual_long_bytes
  if @was_bulky and not is_bulky { @long_bytes.shrink_to_fit() }
  @was_bulky = is_bulky
}

// It takes only the values whose hashes are in the range.
pub data Batch { hashes: HashRange, queues: [Queue; region_count] }

pub fn Batch.new(hashes: HashRange) -> Batch { Batch { hashes, queues: [Queue {}; region_count] } }

pub fn Batch.size(self) -> Size { @queues.sum(queue => queue.size()) }

pub fn Batch.bytes(self) -> Size { @queues.sum(queue => queue.bytes()) }

// `place` is for its bookmark, if it's long.
pub fn Batch.add(edit self, value: [u8], field: Field, place: Place = no_place) {
  proved require is_value(value)

  size = InlineSize.of(value.size) else return @add_long(value, field, place)
  var padded = [u8(0); padded_bytes]
  padded[..size].copy_from(value)
  if value_keys.numeral_key(padded, size) is some(head) {
    @add_numeral(value, head, u32(field))
  } else {
    @add_text(padded, size, u32(field))
  }
}

pub inline fn Batch.add_numeral(edit self, value: [u8], head: u64, field: u32) {
  proved require is_key_for([head], value)

  @push(value, [head], field, (edit queue, entry) => queue.one_word.push(entry))
}

// The value is the first `size` bytes.
pub inline fn Batch.add_text(edit self, padded: [u8], size: InlineSize, field: u32) {
  proved require size <= padded.size, is_value(padded[..size])
  proved require not value_keys.is_numeral(padded[..size])

  value = padded[..size]
  if size <= text_bytes(1) {
    @push(
      value,
      text_key<1>(padded, size),
      field,
      (edit queue, entry) => queue.one_word.push(entry),
    )
  } else if size <= text_bytes(2) {
    @push(
      value,
      text_key<2>(padded, size),
      field,
      (edit queue, entry) => queue.two_words.push(entry),
    )
  } else if size <= text_bytes(3) {
    @push(
      value,
      text_key<3>(padded, size),
      field,
      (edit queue, entry) => queue.three_words.push(entry),
    )
  } else {
    @push(
      value,
      text_key<4>(padded, size),
      field,
      (edit queue, entry) => queue.four_words.push(entry),
    )
  }
}

pub inline fn Batch.add_long(edit self, value: [u8], field: Field, place: Place) {
  require value.size > max_inline_bytes
  proved require is_value(value)

  hash = value_keys.hash_long(value)
  if not @hashes.has(hash) { return }
  edit queue = @queues[region_of(hash)]
  start = queue.long_bytes.size
  queue.long_bytes.extend(value)

  // A padded code is likely to turn up again, and storing it is quicker than reading it back.
  needs_storing = place >= long_values.bookmark_places.start and value.starts_with("00000000")
  word = long_values.word_for(hash, if needs_storing { no_place } else { place })
  queue.long.push(LongEntry { word, start, end: start + value.size, field })
}

// Every short value comes through here. So none is blank, and however it was read, it has the one
// key that stands for it.
inline fn Batch.push<n>(
  edit self,
  value: [u8],
  key: [u64; n],
  field: u32,
  to: fn(edit Queue, Entry<n>),
) {
  proved require is_key_for(key, value)

  hash = value_keys.hash_short(key)
  if @hashes.has(hash) {
    to(edit @queues[region_of(hash)], Entry { key, hash: u32.wrap(hash), field })
  }
}

spec fn is_key_for(key: [u64], value: [u8]) -> Bool {
  is_value(value) and value_keys.is_packable(value) and key == value_keys.plain_key(value)
}

inline fn region_of(hash: u64) -> Int { Int((hash >> home_bits) % region_count) }
