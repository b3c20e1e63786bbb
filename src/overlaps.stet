// Counts each field's values, and those that each pair of fields has in common.
import ./bookmark_counts { Bookmarked }
import ./field_masks { FieldRows, Field, block_rows }
import ./whole_numbers { Numbers }

// With fewer than this of a block's values in its average field, it's quicker to count row by row.
const sparse_values = 12

// `filled` counts a field's cells that aren't blank, and `distinct` counts its different values.
// `numbers` has those that are whole numbers.
pub data FieldCounts { filled: Size = 0, distinct: Size = 0, numbers: Numbers = Numbers {} }

inline fn FieldCounts.join(edit self, other: FieldCounts) {
  @filled += other.filled
  @distinct += other.distinct
  @numbers.join(other.numbers)
}

// A pair's count is at pairs[higher][lower]. A row is empty until its field shares a value.
pub type Overlaps { pub readonly fields: List<FieldCounts>, pairs: List<List<Size>> }

spec fn pair_count(pairs: [List<Size>], higher: Int, lower: Int) -> Int {
  pairs.get(higher)?.get(lower) else 0
}

spec fn has_no_repeats(fields: [Field]) -> Bool {
  every at in 0..fields.size { not fields[..at].has(fields[at]) }
}

pub fn Overlaps.new(field_count: Size) -> Overlaps {
  Overlaps {
    fields: List.filled(field_count, FieldCounts {}),
    pairs: List.filled(field_count, List<Size>()),
  }
}

pub fn Overlaps.count_cells(edit self, field: Field, filled: Size) {
  @fields[field].filled += filled
}

// Counts a value that's in no other field, and isn't a whole number.
pub inline fn Overlaps.count_lone(edit self, field: Field) { @fields[field].distinct += 1 }

// A value with a bookmark is in no other field.
pub inline fn Overlaps.count_bookmarked(edit self, field: Field, values: Bookmarked) {
  @fields[field].join(FieldCounts { distinct: values.count, numbers: values.numbers })
}

// Counts a value, given the fields that hold it and, if it's a whole number, which. Each different
// value has to be counted once, by just one of these methods.
pub inline fn Overlaps.count_value(edit self, number: i128?, holders: [Field]) {
  // The value counts once for each field that has it, and once for each pair of those.
  claim if has_no_repeats(holders) { adds_distinct(old @fields, @fields, holders) }
  claim if has_no_repeats(holders) { adds_pairs(old @pairs, @pairs, holders) }

  for at, field in holders {
    // The pairs among the earlier holders are done, and the inner loop adds this one's.
    invariant if has_no_repeats(holders) { adds_pairs(old @pairs, @pairs, holders[..at]) }

    @fields[field].distinct += 1
    if number is some(whole) { @fields[field].numbers.add(whole) }
    spec before = @pairs
    for done, other in holders[..at] {
      invariant if has_no_repeats(holders) {
        every higher in 0..@pairs.size {
          every lower in 0..higher {
            is_done = (higher == field and holders[..done].has(lower))
              or (lower == field and holders[..done].has(higher))
            pair_count(@pairs, higher, lower) == pair_count(before, higher, lower) + Int(is_done)
          }
        }
      }

      @pairs_below(max(field, other))[min(field, other)] += 1
    }
  }
}

spec fn adds_distinct(before: [FieldCounts], after: [FieldCounts], holders: [Field]) -> Bool {
  after.size == before.size and every field in 0..after.size {
    after[field].distinct == before[field].distinct + Int(holders.has(field))
  }
}

spec fn adds_pairs(before: [List<Size>], after: [List<Size>], holders: [Field]) -> Bool {
  every higher in 0..after.size {
    every lower in 0..higher {
      pair_count(after, higher, lower)
        == pair_count(before, higher, lower) + Int(holders.has(higher) and holders.has(lower))
    }
  }
}

// Counts a block of values. `numbers` has an item for each row.
pub simd fn Overlaps.count_block(edit self, numbers: [i128?], by_field: [FieldRows]) {
  bits = by_field.sum(own => field_masks.count_in_both(own.rows, own.rows))
  if bits < sparse_values * by_field.size { return @count_by_rows(numbers, by_field) }

  has_numbers = numbers.first_items(block_rows).any(number => number is not none)
  for at, own in by_field {
    var counts = @fields[own.field]
    counts.distinct += field_masks.count_in_both(own.rows, own.rows)
    if has_numbers {
      field_masks.each_row(own.rows, row => {
        if numbers[row] is some(whole) { counts.numbers.add(whole) }
      })
    }

    @fields[own.field] = counts
    edit pairs = @pairs_below(own.field)
    for lower in by_field[..at] {
      pairs[lower.field] += field_masks.count_in_both(own.rows, lower.rows)
    }
  }
}

fn Overlaps.count_by_rows(edit self, numbers: [i128?], by_field: [FieldRows]) {
  var holders = List.filled(min(numbers.size, block_rows), List<Field>())
  for own in by_field {
    field_masks.each_row(own.rows, row => holders[row].push(own.field))
  }

  for row, fields in holders { @count_value(numbers[row], fields) }
}

inline fn Overlaps.pairs_below(edit self, higher: Field) -> edit [Size] {
  if @pairs[higher].is_empty() { @pairs[higher].grow_to(higher, 0) }
  @pairs[higher][..]
}

// Adds in the counts of other values.
pub fn Overlaps.join(edit self, take other: Overlaps) {
  // The parts' counts add up, so it doesn't matter how the values were divided among them.
  claim every field, counts in (old other).fields {
    @fields[field].distinct == (old @fields)[field].distinct + counts.distinct
  }

  claim every higher in 0..(old other).pairs.size {
    every lower in 0..higher {
      pair_count(@pairs, higher, lower)
        == pair_count(old @pairs, higher, lower) + pair_count((old other).pairs, higher, lower)
    }
  }

  for field, counts in other.fields { @fields[field].join(counts) }
  for field, edit more in other.pairs { add_row(edit @pairs[field], edit more) }
}

// Thousands of fields have many pairs, so a row is moved if it can be.
inline fn add_row(edit row: List<Size>, edit more: List<Size>) {
  claim is_sum(row, old row, old more)

  if row.is_empty() { return swap(edit row, edit more) }
  for lower, count in more { row[lower] += count }
}

spec fn is_sum(total: [Size], a: [Size], b: [Size]) -> Bool {
  every at: Size {
    (total.get(at) else 0) == (a.get(at) else 0) + (b.get(at) else 0)
  }
}

// Returns how many different values are in both of two different fields.
pub fn Overlaps.in_both(self, a: Field, b: Field) -> Size {
  claim result == pair_count(@pairs, max(a, b), min(a, b))

  row = @pairs[max(a, b)]
  if row.is_empty() { 0 } else { row[min(a, b)] }
}
