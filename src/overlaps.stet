// Counts each field's values, and those that each pair of fields has in common.
import ./field_masks { Column, Field, block_rows }

// With fewer values than this in an average column, it's quicker to count a block row by row.
const sparse_column = 12

// `filled` counts a field's cells that aren't blank, and `distinct` counts its different values.
// `numbers` counts those that are whole numbers, which run from `lowest` to `highest`.
pub data FieldCounts {
  filled: Size = 0,
  distinct: Size = 0,
  numbers: Size = 0,
  lowest: Int = Int.max_value(),
  highest: Int = 0,
}

inline fn FieldCounts.count_number(edit self, number: Int) {
  @numbers += 1
  @lowest = min(@lowest, number)
  @highest = max(@highest, number)
}

inline fn FieldCounts.join(edit self, other: FieldCounts) {
  @filled += other.filled
  @distinct += other.distinct
  @numbers += other.numbers
  @lowest = min(@lowest, other.lowest)
  @highest = max(@highest, other.highest)
}

// A pair's count is at pairs[higher][lower]. A row is empty until its field shares a value.
pub type Overlaps { pub readonly fields: List<FieldCounts>, pairs: List<List<Size>> }

pub fn Overlaps.new(field_count: Size) -> Overlaps {
  Overlaps {
    fields: List.filled(field_count, FieldCounts {}),
    pairs: List.filled(field_count, List<Size>()),
  }
}

pub fn Overlaps.count_cells(edit self, field: Field, filled: Size) {
  @fields[field].filled += filled
}

// Counts values that are in no other field, and aren't numbers.
pub inline fn Overlaps.count_unshared(edit self, field: Field, count: Size) {
  @fields[field].distinct += count
}

// Counts a value, given the fields that hold it and, if it's a whole number, which. Each different
// value has to be counted once, by just one of these methods.
pub inline fn Overlaps.count_value(edit self, number: Int?, holders: [Field]) {
  for at, field in holders {
    @fields[field].distinct += 1
    if number is some(whole) { @fields[field].count_number(whole) }
    for other in holders[..at] { @pairs_below(max(field, other))[min(field, other)] += 1 }
  }
}

// Counts a block of values. `numbers` has an item for each row.
pub simd fn Overlaps.count_block(edit self, numbers: [Int?], columns: [Column]) {
  bits = columns.sum(column => field_masks.count_in_both(column.rows, column.rows))
  if bits < sparse_column * columns.size { return @count_by_rows(numbers, columns) }

  has_numbers = numbers.first_items(block_rows).any(number => number is not none)
  for at, column in columns {
    var counts = @fields[column.field]
    counts.distinct += field_masks.count_in_both(column.rows, column.rows)
    if has_numbers {
      field_masks.each_row(column.rows, row => {
        if numbers[row] is some(whole) { counts.count_number(whole) }
      })
    }

    @fields[column.field] = counts
    edit pairs = @pairs_below(column.field)
    for lower in columns[..at] {
      pairs[lower.field] += field_masks.count_in_both(column.rows, lower.rows)
    }
  }
}

fn Overlaps.count_by_rows(edit self, numbers: [Int?], columns: [Column]) {
  var holders = List.filled(min(numbers.size, block_rows), List<Field>())
  for column in columns {
    field_masks.each_row(column.rows, row => holders[row].push(column.field))
  }

  for row, fields in holders { @count_value(numbers[row], fields) }
}

inline fn Overlaps.pairs_below(edit self, higher: Field) -> edit [Size] {
  if @pairs[higher].is_empty() { @pairs[higher].grow_to(higher, 0) }
  @pairs[higher][..]
}

// Adds in the counts of other values.
pub fn Overlaps.join(edit self, take other: Overlaps) {
  for field, counts in other.fields { @fields[field].join(counts) }
  for field, edit more in other.pairs {
    // Thousands of fields have many pairs, so a row is moved if it can be.
    edit row = @pairs[field]
    if row.is_empty() { swap(edit row, edit more) }
    for lower, count in more { row[lower] += count }
  }
}

// Returns how many different values are in both of two different fields.
pub fn Overlaps.in_both(self, a: Field, b: Field) -> Size {
  row = @pairs[max(a, b)]
  if row.is_empty() { 0 } else { row[min(a, b)] }
}
