// A value that's too long for a key takes one word in the table: a 1, then 28 bits of its hash, and
// then 35 for its place. That's the offset of a record in its region's store, or else a bookmark to
// its cell (see bookmarks.stet).
//
// Equal hashes are never taken as a match. A value keeps a bookmark only while no other cell has
// had the same 28 bits. Once one has, both are stored, and their bytes are compared.
import ./field_masks { Mask }
import ./value_keys

const place_bits = 35
const place_mask: u64 = (1 << place_bits) - 1
const long_flag: u64 = 1 << 63

// A record is a mask and a size, of 8 bytes each, and then the value.
const header_bytes = 16
const max_offset = 1 << 32
const page_bytes = 1 << 18
const max_pages = max_offset / page_bytes

pub type Place = Int where 0 <= it < 1 << place_bits

// The places from `start` up to `end`, which isn't one of them.
pub data PlaceRange { start: Int, end: Int }

pub fn PlaceRange.is_empty(self) -> Bool { @start >= @end }

pub inline fn PlaceRange.has(self, place: Place) -> Bool { (place >= @start) & (place < @end) }

pub const bookmark_places = PlaceRange { start: max_offset, end: 1 << place_bits }

// A value on its way into the table may have one of these in place of a bookmark. The second is for
// one that has been read back from its bookmark.
pub const no_place = 0
pub const recalled = 1

pub inline fn is_long(word: u64) -> Bool { word >= long_flag }

pub inline fn is_bookmark(word: u64) -> Bool { is_long(word) & (place_in(word) >= max_offset) }

pub inline fn word_for(hash: u64, place: Place) -> u64 {
  claim is_long(result) and place_in(result) == place
  claim is_bookmark(result) == (place >= bookmark_places.start)
  claim hash_in(result) & 0xfff_ffff == hash & 0xfff_ffff

  long_flag | (hash <<% place_bits) | u64(place)
}

pub inline fn place_in(word: u64) -> Place { Place(word & place_mask) }

// Returns the low 28 bits of the value's hash, with other bits above them.
pub inline fn hash_in(word: u64) -> u64 { word >> place_bits }

// Says whether the value is long, and has the word's bits of hash.
pub fn could_stand_for(word: u64, value: [u8]) -> Bool {
  value.size > value_keys.max_inline_bytes
    and word_for(value_keys.hash_long(value), place_in(word)) == word
}

// The long values of one region. They're in pages that never grow, since a list that doubled would
// take up to three times its size. `bytes_used` counts all of that memory but the room that's left
// in the last page, and `longest` is what it counts for the largest record.
pub type Store {
  pages: List<List<u8>> = [],
  pub readonly bytes_used: Size = 0,
  pub readonly longest: Size = 0,
}

pub fn Store.new() -> Store { Store {} }

// A word can point only so far. This leaves room for the rest of a batch.
pub fn Store.is_nearly_full(self) -> Bool { @pages.size >= max_pages / 2 }

// Adds a record, and returns `word` with its place.
pub fn Store.add(edit self, word: u64, value: [u8], mask: Mask) -> u64 {
  require @pages.size < max_pages
  claim not is_bookmark(result) and hash_in(result) == hash_in(word)
  claim @value(result) == value and @mask(result) == mask
  claim every at, page in old @pages { at < @pages.size and page.is_prefix_of(@pages[at]) }

  size = header_bytes + value.size
  room = max(page_bytes - (@pages.last()?.size else page_bytes), 0)
  if size > room {
    @bytes_used += with_overhead(room)
    @pages.push([])
    @pages[@pages.size - 1].reserve_exact(max(size, page_bytes))
  }

  @bytes_used += with_overhead(size)
  @longest = max(@longest, with_overhead(size))

  number = @pages.size - 1
  start = @pages[number].size
  put_record(edit @pages[number], value, mask)
  stored = (word & ~place_mask) | u64(number * page_bytes + start)
  prove place_in(stored) == number * page_bytes + start
  stored
}

inline fn put_record(edit page: List<u8>, value: [u8], mask: Mask) {
  claim value_at(page, (old page).size) == value and page.load_le64((old page).size) == mask
  claim (old page).is_prefix_of(page)

  page.put_le64(mask)
  page.put_le64(u64(value.size))
  page.extend(value)
}

inline fn value_at(page: [u8], start: Size) -> [u8] {
  record = page[start..]
  record[header_bytes..][..Int(record.load_le64(8))]
}

// The allocator takes a little more than a page. A record that's larger has a page to itself, and
// that may be rounded up by a third.
inline fn with_overhead(bytes: Size) -> Size {
  bytes + if bytes > page_bytes { bytes / 3 } else { bytes / 16 }
}

inline fn page_of(word: u64) -> Size { place_in(word) / page_bytes }

inline fn start_in_page(word: u64) -> Size { place_in(word) % page_bytes }

pub inline fn Store.value(self, word: u64) -> [u8] {
  value_at(@pages[page_of(word)], start_in_page(word))
}

pub inline fn Store.mask(self, word: u64) -> Mask {
  @pages[page_of(word)].load_le64(start_in_page(word))
}

pub inline fn Store.set_mask(edit self, word: u64, mask: Mask) {
  @pages[page_of(word)].store_le64(start_in_page(word), mask)
}

// Calls visit with each record's place, in order. A place can be used as a word is.
pub inline fn Store.each_place(self, visit: fn(u64)) {
  for number, page in @pages {
    var at = 0
    while at < page.size {
      place = u64(number * page_bytes + at)
      visit(place)
      at += header_bytes + @value(place).size
    }
  }
}

// Starts fetching the record, supposing that its value has this size. A bookmark has none.
pub inline fn Store.prefetch(self, word: u64, size: Size) {
  page = @pages.get(page_of(word)) else return
  page.prefetch(start_in_page(word))
  page.prefetch(start_in_page(word) + header_bytes + size - 1)
}
