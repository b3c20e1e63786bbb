// Goes through a finished table, a region to a core. A value with a full bitmask is only noted as
// its slot goes by, and is then dealt with among a block of such rows.
import parallel
import ./field_masks { Field }
import ./links { Link }
import ./mismatches { Mismatches }
import ./overlaps { Overlaps }
import ./value_table { Region, Table }

// The most cores that sweep. Each needs a total of its own, which may be large.
const sweepers = 4

pub fn overlaps_in(found: Table, field_count: Size) -> Overlaps {
  parallel.fold(
    found.region_count(),
    sweepers,
    Overlaps.new(field_count),
    (edit counts, number) => count_region(found.region(number), edit counts),
    (edit counts, take more) => counts.join(more),
  )
}

pub fn mismatches_in(found: Table, field_count: Size, wanted: [Link]) -> Mismatches {
  parallel.fold(
    found.region_count(),
    sweepers,
    Mismatches.new(field_count, wanted),
    (edit examples, number) => search_region(found.region(number), edit examples),
    (edit examples, take more) => examples.join(more),
  )
}

simd fn count_region(region: Region, edit counts: Overlaps) {
  pool = region.pool
  var numbers = List<Int?>.filled(pool.rows, none), holders = List<Field>()
  region.each_value((at, mask) => {
    if pool.row_of(mask) is some(row) {
      numbers[row] = region.number_at(at)
    } else {
      pool.list(mask, edit holders)
      counts.count_value(region.number_at(at), holders)
    }
  })

  pool.each_block((start, columns) => counts.count_block(numbers[start..], columns))
}

simd fn search_region(region: Region, edit examples: Mismatches) {
  pool = region.pool
  var places = List.filled(pool.rows, 0), holders = List<Field>(), value = List<u8>()
  region.each_value((at, mask) => {
    if pool.row_of(mask) is some(row) {
      places[row] = at
    } else {
      pool.list(mask, edit holders)
      if not holders.any(field => examples.is_source(field)) { return }
      region.read_value(at, edit value)
      examples.consider(value, holders)
    }
  })

  pool.each_block((start, columns) => {
    examples.consider_block(columns, (row, edit into) => {
      region.read_value(places[start + row], edit into)
    })
  })
}
