// A value that's too long for a key takes one word in the table: a 1, then 28 bits of its hash, and
// then 35 for its place. That's the offset of a record in its region's store, or else a bookmark to
// its cell (see bookmarks.stet).
//
// Equal hashes are never taken as a match. A value keeps a bookmark only while no other cell has
// had the same 28 bits. Once one has, both are stored, and their bytes are compared.
import ./field_masks { Mask }
import ./value_keys

const place_bits = 35
const place_mask: u64 = (1 << place_bits) - 1
const long_flag: u64 = 1 << 63

// A record is a mask and a size, of 8 bytes each, and then the value.
const header_bytes = 16
const max_offset = 1 << 32

pub type Place = Int where 0 <= it < 1 << place_bits

// Bookmarks have the places from the first of these up to the second.
pub const bookmark_places: (Int, Int) = (max_offset, 1 << place_bits)

// A value on its way into the table may have one of these in place of a bookmark. The second is for
// one that has been read back from its bookmark.
pub const no_place = 0
pub const recalled = 1

pub inline fn is_long(word: u64) -> Bool { word >= long_flag }

pub inline fn is_bookmark(word: u64) -> Bool { is_long(word) & (place_in(word) >= max_offset) }

pub inline fn word_for(hash: u64, place: Place) -> u64 {
  claim is_long(result) and place_in(result) == place
  claim is_bookmark(result) == (place >= bookmark_places.0)
  claim hash_in(result) & 0xfff_ffff == hash & 0xfff_ffff

  long_flag | (hash <<% place_bits) | u64(place)
}

pub inline fn place_in(word: u64) -> Place { Place(word & place_mask) }

// Returns the low 28 bits of the value's hash, with other bits above them.
pub inline fn hash_in(word: u64) -> u64 { word >> place_bits }

// Says whether the value is long, and has the word's bits of hash.
pub fn could_stand_for(word: u64, value: [u8]) -> Bool {
  value.size > value_keys.max_inline_bytes
    and word_for(value_keys.hash_long(value), place_in(word)) == word
}

// The long values of one region. `longest` is the size of the largest one's record.
pub type Store { records: List<u8>, pub readonly longest: Size }

pub fn Store.new() -> Store { Store { records: [], longest: 0 } }

pub inline fn Store.bytes_used(self) -> Size { @records.size }

// A word can point only so far. This leaves room for the rest of a batch.
pub fn Store.is_nearly_full(self) -> Bool { @records.size >= max_offset / 2 }

// Adds a record, and returns `word` with its place.
pub fn Store.add(edit self, word: u64, value: [u8], mask: Mask) -> u64 {
  require @records.size < max_offset
  claim not is_bookmark(result) and hash_in(result) == hash_in(word)
  claim @value(result) == value and @mask(result) == mask
  claim (old @records).is_prefix_of(@records)

  offset = @records.size
  @records.put_le64(mask)
  @records.put_le64(u64(value.size))
  @records.extend(value)
  @longest = max(@longest, @records.size - offset)
  (word & ~place_mask) | u64(offset)
}

pub inline fn Store.value(self, word: u64) -> [u8] {
  record = @records[place_in(word)..]
  record[header_bytes..][..Int(record.load_le64(8))]
}

pub inline fn Store.mask(self, word: u64) -> Mask { @records.load_le64(place_in(word)) }

pub inline fn Store.set_mask(edit self, word: u64, mask: Mask) {
  @records.store_le64(place_in(word), mask)
}

// Calls visit with each record's place, in order. A place can be used as a word is.
pub inline fn Store.each_place(self, visit: fn(u64)) {
  var at: u64 = 0
  while at < u64(@records.size) {
    visit(at)
    at += u64(header_bytes + @value(at).size)
  }
}

// Starts fetching the record, supposing that its value has this size.
pub inline fn Store.prefetch(self, word: u64, size: Size) {
  @records.prefetch(place_in(word))
  @records.prefetch(place_in(word) + header_bytes + size - 1)
}
