// A long value that has been seen only once is left in its file, and the table has just a bookmark
// to its cell. Most ids and titles are never seen again, and so are never copied or compared.
import io
import ./data_files
import ./field_masks { Field }
import ./long_values { Place, PlaceRange, bookmark_places, no_place }
import ./piles { ColumnNumber, Pile }
import ./values { ZeroRules }

pub const place_count = bookmark_places.end - bookmark_places.start

pub type PlaceCount = Int where 0 <= it <= place_count

// Each column has a place for each byte of its file, and `starts` has its first.
pub type Bookmarks { starts: List<Int>, files: List<Int> }
  claim @starts.size == @files.size + 1 and are_in_order(@starts)

spec fn are_in_order(starts: [Int]) -> Bool {
  every later in 0..starts.size {
    bookmark_places.start <= starts[later] <= bookmark_places.end
      and every earlier in 0..later { starts[earlier] <= starts[later] }
  }
}

// Says whether the column has a place for each byte of this file, as far as the places go.
spec fn is_laid_out(starts: [Int], files: [Int], pile: Pile, file: Int, column: Int) -> Bool {
  0 <= file < pile.files.size
    and 0 <= column < min(files.size, starts.size - 1)
    and files[column] == file
    and starts[column + 1] == min(starts[column] + pile.files[file].stat.size, bookmark_places.end)
}

spec fn are_laid_out(starts: [Int], files: [Int], pile: Pile, file_count: Int) -> Bool {
  every file in 0..file_count {
    every column: ColumnNumber {
      if pile.is_column_of(file, column) { is_laid_out(starts, files, pile, file, column) }
    }
  }
}

// A cell's bookmark leads back to its own column, file and offset.
pub proof fn leads_back(
  pile: Pile,
  count: PlaceCount,
  file: Int,
  column: ColumnNumber,
  offset: Int,
) {
  require pile.is_column_of(file, column), 0 <= offset < pile.files[file].stat.size
  claim if Bookmarks.new(pile, count) returns marks {
    place = marks.place_of(column, offset)
    place == no_place
      or (place >= bookmark_places.start
        and marks.column_at(place) == column
        and marks.files[column] == file
        and place - marks.places_of(column).start == offset)
  }
}

// It uses the last `count` places.
pub fn Bookmarks.new(pile: Pile, count: PlaceCount) -> Bookmarks {
  claim are_laid_out(result.starts, result.files, pile, pile.files.size)

  var end = bookmark_places.end - count
  var starts: List<Int> = [end], files = List<Int>()
  for at, file in pile.files {
    invariant files.size == piles.columns_in(pile.files[..at])
    invariant starts.size == files.size + 1 and are_in_order(starts) and end == starts[files.size]

    for done in 0..file.field_names.size {
      invariant files.size == pile.first_columns[at] + done
      invariant starts.size == files.size + 1 and are_in_order(starts) and end == starts[files.size]
      invariant every column in pile.first_columns[at]..files.size {
        is_laid_out(starts, files, pile, at, column)
      }

      end = min(end + Size(file.stat.size), bookmark_places.end)
      starts.push(end)
      files.push(at)
    }
  }

  Bookmarks { starts, files }
}

// Returns the place of a column's cell. In a huge pile, the later columns have none.
pub inline fn Bookmarks.place_of(self, column: ColumnNumber, offset: Int) -> Place {
  place = @starts[column] + offset
  if place < bookmark_places.end { place } else { no_place }
}

pub fn Bookmarks.places_of(self, column: ColumnNumber) -> PlaceRange {
  PlaceRange { start: @starts[column], end: @starts[column + 1] }
}

pub fn Bookmarks.column_at(self, place: Place) -> ColumnNumber {
  @starts.partition_point(start => start <= place) - 1
}

pub fn Bookmarks.file_at(self, place: Place) -> Int { @files[@column_at(place)] }

// Calls visit with the value and the field at each place. They have to be in order.
pub fn Bookmarks.each_value<E>(
  self,
  pile: Pile,
  zeros: ZeroRules,
  places: [Place],
  visit: fn([u8], Field) fails E | io.Error,
) {
  // It reads a column's own file, and only at the offsets that the places stand for.
  claim before data_files.DataFile.each_cell_at(file, offsets, _) {
    last Bookmarks.column_at returned column
      and identical(file, pile.files[@files[column]])
      and every offset in offsets {
        any place in places { place == @starts[column] + offset }
      }
  } except [visit]

  var rest = places, scratch = List<u8>()
  while rest.first() is some(first) {
    column = @column_at(first)
    PlaceRange { start, end } = @places_of(column)
    count = rest.partition_point(place => place < end)
    pile.files[@files[column]].each_cell_at(rest[..count].map(place => place - start), cell => {
      values.with_value(cell, zeros, edit scratch, value => visit(value, pile.fields[column]))
    })

    rest = rest[count..]
  }
}
