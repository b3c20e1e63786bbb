// Goes through a finished table, a region to a core. A value with a full bitmask is only noted as
// its bucket goes by, and is then dealt with among a block of such rows.
import cores
import parallel
import ./batches { region_count }
import ./bookmarks { Bookmarks }
import ./field_masks { Field, block_rows }
import ./links { Link }
import ./long_values { Place, PlaceRange }
import ./mismatches { Mismatches }
import ./overlaps { Overlaps }
import ./passes { Settings }
import ./piles { Pile }
import ./regions { Address, Region }
import ./value_table { ValueTable }

// The most cores that sweep. Each needs a total of its own, which may be large.
const sweepers = 4
const values_per_sweeper = 10_000

// A place that's to be read back takes this much, in a list that doubles, is sorted and is turned
// into offsets. A core takes as many at once as the table has left room for, or else a few.
const bytes_per_place = 4 * 8
const min_places_at_once = 1 << 18

pub fn overlaps_in(found: ValueTable, field_count: Size) -> Overlaps {
  parallel.fold(
    region_count,
    sweepers,
    Overlaps.new(field_count),
    (edit counts, number) => count_region(found.region(number), edit counts),
    (edit counts, take more) => counts.join(more),
  )
}

// The settings have to be those that the table was filled with.
pub fn mismatches_in(
  found: ValueTable,
  pile: Pile,
  settings: Settings,
  wanted: [Link],
) -> Mismatches {
  empty = Mismatches.new(pile.field_count(), wanted)
  marks = Bookmarks.new(pile, settings.max_bookmarks)
  count = min(sweepers, 1 + found.size() / values_per_sweeper)
  affordable = found.bytes_left() / (count * bytes_per_place)
  max_places = settings.max_places_at_once else max(affordable, min_places_at_once)
  parts = cores.map(List.filled_by(count, first => first), first => {
    var examples = copy empty
    for number in first..region_count by count {
      region = found.region(number)
      search_region(region, edit examples)

      // A value with a bookmark is in no other field.
      var unread = source_places(region, pile, marks, empty)
      while not unread.is_empty() {
        places = next_bookmarks(region, edit unread, max_places, place => {
          empty.is_source(pile.fields[marks.column_at(place)])
        })

        marks.each_value(pile, settings.zeros, places, (value, field) => {
          examples.consider([field], (edit into) => { into = value })
        })
      }
    }

    examples
  })

  var all = copy empty
  for examples in parts { all.join(examples) }
  all
}

// Returns a range of places that has all of the region's bookmarks in links' sources.
fn source_places(region: Region, pile: Pile, marks: Bookmarks, examples: Mismatches) -> PlaceRange {
  var range = PlaceRange { start: Int.max_value(), end: 0 }
  for column, field in pile.fields {
    if not region.bookmarked.has_any(field) or not examples.is_source(field) { continue }
    own = marks.places_of(column)
    range = PlaceRange { start: min(range.start, own.start), end: own.end }
  }

  range
}

// Takes a stretch off the front of the range, and returns its wanted bookmarks in order. The
// stretch is halved for as long as it has too many.
simd fn next_bookmarks(
  region: Region,
  edit unread: PlaceRange,
  max_places: Int,
  is_wanted: fn(Place) -> Bool,
) -> List<Place> {
  require max_places > 0

  var places = List<Place>(), end = unread.end
  region.each_bookmark(unread, place => {
    if place >= end or not is_wanted(place) { return }
    places.push(place)
    while places.size > max_places {
      end = (unread.start + end) / 2
      places.retain(kept => kept < end)
    }
  })

  unread.start = end
  places.sorted()
}

simd fn count_region(region: Region, edit counts: Overlaps) {
  for field, values in region.bookmarked.by_field { counts.count_bookmarked(field, values) }

  // Each row's number, or -1. There may be millions, and an optional would take half as much again.
  var numbers = region.pools.map(pool => List<i128>.filled(pool.rows, -1))
  var holders = List<Field>(), scratch = List<u8>()
  region.each_value(
    edit counts,
    (edit total, _, field) => total.count_lone(field),
    (edit total, address, mask) => {
      pool = region.pools[address.pool]
      number = region.number(address, edit scratch)
      if pool.row_of(mask) is some(row) {
        if number is some(whole) { numbers[address.pool][row] = whole }
      } else {
        pool.list(mask, edit holders)
        total.count_value(number, holders)
      }
    },
  )

  for at, pool in region.pools {
    pool.each_block((start, by_field) => {
      block = numbers[at][start..].first_items(block_rows)
      counts.count_block(block.map(whole => if whole < 0 { none } else { some(whole) }), by_field)
    })
  }
}

simd fn search_region(region: Region, edit examples: Mismatches) {
  var positions = region.pools.map(pool => List.filled(pool.rows, Size(0)))
  var holders = List<Field>()
  region.each_value(
    edit examples,
    (edit found, address, field) => {
      found.consider([field], (edit value) => region.read_value(address, edit value))
    },
    (edit found, address, mask) => {
      pool = region.pools[address.pool]
      if pool.row_of(mask) is some(row) {
        positions[address.pool][row] = address.position
      } else {
        pool.list(mask, edit holders)
        found.consider(holders, (edit value) => region.read_value(address, edit value))
      }
    },
  )

  for at, pool in region.pools {
    pool.each_block((start, by_field) => {
      examples.consider_block(by_field, (row, edit into) => {
        region.read_value(Address { pool: at, position: positions[at][start + row] }, edit into)
      })
    })
  }
}
