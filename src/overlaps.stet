// Counts each field's values, and those that each pair of fields has in common.
import ./field_masks { Field }

// `filled` counts a field's cells that aren't blank, and `distinct` counts its different values.
// `numbers` counts those that are whole numbers, which run from `lowest` to `highest`.
pub data FieldCounts {
  filled: Size = 0,
  distinct: Size = 0,
  numbers: Size = 0,
  lowest: Int = Int.max_value(),
  highest: Int = 0,
}

inline fn FieldCounts.join(edit self, other: FieldCounts) {
  @filled += other.filled
  @distinct += other.distinct
  @numbers += other.numbers
  @lowest = min(@lowest, other.lowest)
  @highest = max(@highest, other.highest)
}

// A pair's count is at pairs[higher][lower]. A row is empty until its field shares a value.
pub type Overlaps { pub readonly fields: List<FieldCounts>, pairs: List<List<Size>> }

pub fn Overlaps.new(field_count: Size) -> Overlaps {
  Overlaps {
    fields: List.filled(field_count, FieldCounts {}),
    pairs: List.filled(field_count, List<Size>()),
  }
}

pub fn Overlaps.count_cells(edit self, field: Field, filled: Size) {
  @fields[field].filled += filled
}

// Call this once for each different value, with the fields that hold it.
pub fn Overlaps.count_value(edit self, value: [u8], holders: [Field]) {
  one = if value.parse_digits(10) is some(number) {
    FieldCounts { distinct: 1, numbers: 1, lowest: number, highest: number }
  } else {
    FieldCounts { distinct: 1 }
  }

  for at, field in holders {
    @fields[field].join(one)
    for other in holders[..at] {
      higher = max(field, other)
      edit row = @pairs[higher]
      if row.is_empty() { row.grow_to(higher, 0) }
      row[min(field, other)] += 1
    }
  }
}

// Adds in the counts of other values.
pub fn Overlaps.join(edit self, take other: Overlaps) {
  for field, counts in other.fields { @fields[field].join(counts) }
  for field, edit more in other.pairs {
    // Thousands of fields have many pairs, so a row is moved if it can be.
    edit row = @pairs[field]
    if row.is_empty() { swap(edit row, edit more) }
    for lower, count in more { row[lower] += count }
  }
}

// Returns how many different values are in both of two different fields.
pub fn Overlaps.in_both(self, a: Field, b: Field) -> Size {
  row = @pairs[max(a, b)]
  if row.is_empty() { 0 } else { row[min(a, b)] }
}
