// Goes through a finished table, a region to a core. A value with a full bitmask is only noted as
// its bucket goes by, and is then dealt with among a block of such rows.
import parallel
import ./batches { region_count }
import ./field_masks { Field }
import ./links { Link }
import ./mismatches { Mismatches }
import ./overlaps { Overlaps }
import ./regions { Region }
import ./value_table { Table }

// The most cores that sweep. Each needs a total of its own, which may be large.
const sweepers = 4

pub fn overlaps_in(found: Table, field_count: Size) -> Overlaps {
  parallel.fold(
    region_count,
    sweepers,
    Overlaps.new(field_count),
    (edit counts, number) => count_region(found.region(number), edit counts),
    (edit counts, take more) => counts.join(more),
  )
}

pub fn mismatches_in(found: Table, field_count: Size, wanted: [Link]) -> Mismatches {
  parallel.fold(
    region_count,
    sweepers,
    Mismatches.new(field_count, wanted),
    (edit examples, number) => search_region(found.region(number), edit examples),
    (edit examples, take more) => examples.join(more),
  )
}

simd fn count_region(region: Region, edit counts: Overlaps) {
  var numbers = region.pools.map(pool => List<Int?>.filled(pool.rows, none))
  var holders = List<Field>(), scratch = List<u8>()
  region.each_value(found => {
    pool = region.pools[found.pool]
    number = region.number(found.place, edit scratch)
    if pool.row_of(found.mask) is some(row) {
      if number is not none { numbers[found.pool][row] = number }
    } else {
      pool.list(found.mask, edit holders)
      counts.count_value(number, holders)
    }
  })

  for at, pool in region.pools {
    pool.each_block((start, columns) => counts.count_block(numbers[at][start..], columns))
  }
}

simd fn search_region(region: Region, edit examples: Mismatches) {
  var places = region.pools.map(pool => List.filled(pool.rows, Size(0)))
  var holders = List<Field>(), value = List<u8>()
  region.each_value(found => {
    pool = region.pools[found.pool]
    if pool.row_of(found.mask) is some(row) {
      places[found.pool][row] = found.place
    } else {
      pool.list(found.mask, edit holders)
      if not holders.any(field => examples.is_source(field)) { return }
      region.read_value(found.place, edit value)
      examples.consider(value, holders)
    }
  })

  for at, pool in region.pools {
    pool.each_block((start, columns) => {
      examples.consider_block(columns, (row, edit into) => {
        region.read_value(places[at][start + row], edit into)
      })
    })
  }
}
