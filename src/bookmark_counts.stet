// The sweep doesn't read bookmarks. So what it needs of those values is counted as they come and
// go.
import ./field_masks { Field }
import ./whole_numbers { Numbers }

// One field's values that are known only by their bookmarks, and the whole numbers among them.
pub data Bookmarked { count: Size = 0, numbers: Numbers = Numbers {} }

// `by_field` ends with the last field that has had a bookmark.
pub type BookmarkCounts { pub readonly by_field: List<Bookmarked> = [] }

pub fn BookmarkCounts.new() -> BookmarkCounts { BookmarkCounts {} }

pub inline fn BookmarkCounts.add(edit self, field: Field, value: [u8]) {
  if field >= @by_field.size { @by_field.grow_to(field + 1, Bookmarked {}) }
  edit own = @by_field[field]
  own.count += 1
  if whole_numbers.parse(value) is some(number) { own.numbers.add(number) }
}

// This is for a value that has been read back and stored, which the sweep will count. It's still in
// its field, so the range of the numbers stays right.
pub inline fn BookmarkCounts.remove(edit self, field: Field, value: [u8]) {
  edit own = @by_field[field]
  own.count -= 1
  if whole_numbers.parse(value) is not none { own.numbers.count -= 1 }
}

pub fn BookmarkCounts.has_any(self, field: Field) -> Bool {
  @by_field.get(field) is some(own) and own.count > 0
}
