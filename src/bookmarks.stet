// A long value that has been seen only once is left in its file, and the table has just a bookmark
// to its cell. Most ids and titles are never seen again, and so are never copied or compared.
import io
import ./field_masks { Field }
import ./long_values { Place, bookmark_places, no_place }
import ./piles { Pile }
import ./values { LeadingZeros }

pub const place_count = bookmark_places.1 - bookmark_places.0

pub type PlaceCount = Int where 0 <= it <= place_count

// Each field has a place for each byte of its file, and `starts` has its first.
pub type Bookmarks { starts: List<Int>, files: List<Int> }

// It uses the last `count` places.
pub fn Bookmarks.new(pile: Pile, count: PlaceCount) -> Bookmarks {
  var end = bookmark_places.1 - count
  var starts: List<Int> = [end], files = List<Int>()
  for at, file in pile.files {
    for _ in file.field_names {
      end = min(end + file.stat.size, bookmark_places.1)
      starts.push(end)
      files.push(at)
    }
  }

  Bookmarks { starts, files }
}

// Returns the place of a field's cell. In a huge pile, the later fields have none.
pub inline fn Bookmarks.place_of(self, field: Field, offset: Int) -> Place {
  place = @starts[field] + offset
  if place < bookmark_places.1 { place } else { no_place }
}

// Returns the first of a field's places, and the one after its last.
pub fn Bookmarks.span(self, field: Field) -> (Int, Int) { (@starts[field], @starts[field + 1]) }

pub fn Bookmarks.field_at(self, place: Place) -> Field {
  @starts.partition_point(start => start <= place) - 1
}

// Calls visit with the value and the field at each place. They have to be in order.
pub fn Bookmarks.each_value<E>(
  self,
  pile: Pile,
  zeros: LeadingZeros,
  places: [Place],
  visit: fn([u8], Field) fails E | io.Error,
) {
  var rest = places, scratch = List<u8>()
  while rest.first() is some(first) {
    field = @field_at(first)
    (start, end) = @span(field)
    count = rest.partition_point(place => place < end)
    pile.files[@files[field]].each_cell_at(rest[..count].map(place => place - start), cell => {
      values.with_value(cell, zeros, edit scratch, value => visit(value, field))
    })

    rest = rest[count..]
  }
}
