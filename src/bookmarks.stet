// A long value that has been seen only once is left in its file, and the table has just a bookmark
// to its cell. Most ids and titles are never seen again, and so are never copied or compared.
import io
import ./data_files
import ./field_masks { Field }
import ./long_values { Place, bookmark_places, no_place }
import ./piles { Pile }
import ./values { LeadingZeros }

pub const place_count = bookmark_places.1 - bookmark_places.0

pub type PlaceCount = Int where 0 <= it <= place_count

// Each field has a place for each byte of its file, and `starts` has its first.
pub type Bookmarks { starts: List<Int>, files: List<Int> }
  claim @starts.size == @files.size + 1 and are_in_order(@starts)

spec fn are_in_order(starts: [Int]) -> Bool {
  every later in 0..starts.size {
    bookmark_places.0 <= starts[later] <= bookmark_places.1
      and every earlier in 0..later { starts[earlier] <= starts[later] }
  }
}

// Says whether the field has a place for each byte of this file, as far as the places go.
spec fn is_laid_out(starts: [Int], files: [Int], pile: Pile, file: Int, field: Int) -> Bool {
  0 <= file < pile.files.size
    and 0 <= field < min(files.size, starts.size - 1)
    and files[field] == file
    and starts[field + 1] == min(starts[field] + pile.files[file].stat.size, bookmark_places.1)
}

spec fn are_laid_out(starts: [Int], files: [Int], pile: Pile, file_count: Int) -> Bool {
  every file in 0..file_count {
    every field: Field {
      if pile.is_field_of(file, field) { is_laid_out(starts, files, pile, file, field) }
    }
  }
}

// A cell's bookmark leads back to its own field, file and offset.
pub proof fn leads_back(pile: Pile, count: PlaceCount, file: Int, field: Field, offset: Int) {
  require pile.is_field_of(file, field), 0 <= offset < pile.files[file].stat.size
  claim if Bookmarks.new(pile, count) returns marks {
    place = marks.place_of(field, offset)
    place == no_place
      or (place >= bookmark_places.0
        and marks.field_at(place) == field
        and marks.files[field] == file
        and place - marks.span(field).0 == offset)
  }
}

// It uses the last `count` places.
pub fn Bookmarks.new(pile: Pile, count: PlaceCount) -> Bookmarks {
  claim are_laid_out(result.starts, result.files, pile, pile.files.size)

  var end = bookmark_places.1 - count
  var starts: List<Int> = [end], files = List<Int>()
  for at, file in pile.files {
    invariant files.size == piles.fields_in(pile.files[..at])
    invariant starts.size == files.size + 1 and are_in_order(starts) and end == starts[files.size]

    for column in 0..file.field_names.size {
      invariant files.size == pile.first_fields[at] + column
      invariant starts.size == files.size + 1 and are_in_order(starts) and end == starts[files.size]
      invariant every field in pile.first_fields[at]..files.size {
        is_laid_out(starts, files, pile, at, field)
      }

      end = min(end + Size(file.stat.size), bookmark_places.1)
      starts.push(end)
      files.push(at)
    }
  }

  Bookmarks { starts, files }
}

// Returns the place of a field's cell. In a huge pile, the later fields have none.
pub inline fn Bookmarks.place_of(self, field: Field, offset: Int) -> Place {
  place = @starts[field] + offset
  if place < bookmark_places.1 { place } else { no_place }
}

// Returns the first of a field's places, and the one after its last.
pub fn Bookmarks.span(self, field: Field) -> (Int, Int) { (@starts[field], @starts[field + 1]) }

pub fn Bookmarks.field_at(self, place: Place) -> Field {
  @starts.partition_point(start => start <= place) - 1
}

pub fn Bookmarks.file_at(self, place: Place) -> Int { @files[@field_at(place)] }

// Calls visit with the value and the field at each place. They have to be in order.
pub fn Bookmarks.each_value<E>(
  self,
  pile: Pile,
  zeros: LeadingZeros,
  places: [Place],
  visit: fn([u8], Field) fails E | io.Error,
) {
  // It reads a field's own file, and only at the offsets that the places stand for.
  claim before data_files.DataFile.each_cell_at(file, offsets, _) {
    last Bookmarks.field_at returned field
      and identical(file, pile.files[@files[field]])
      and every offset in offsets {
        any place in places { place == @starts[field] + offset }
      }
  } except [visit]

  var rest = places, scratch = List<u8>()
  while rest.first() is some(first) {
    field = @field_at(first)
    (start, end) = @span(field)
    count = rest.partition_point(place => place < end)
    pile.files[@files[field]].each_cell_at(rest[..count].map(place => place - start), cell => {
      values.with_value(cell, zeros, edit scratch, value => visit(value, field))
    })

    rest = rest[count..]
  }
}
