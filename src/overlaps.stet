// Counts each field's values, and those that each pair of fields has in common.
import ./field_masks { Field }

// `filled` counts a field's cells that aren't blank, and `distinct` counts its different values.
pub data FieldCounts { filled: Size = 0, distinct: Size = 0 }

// A pair's count is at pairs[higher][lower]. A row is empty until its field shares a value.
pub type Overlaps { pub readonly fields: List<FieldCounts>, pairs: List<List<Size>> }

pub fn Overlaps.new(field_count: Size) -> Overlaps {
  Overlaps {
    fields: List.filled(field_count, FieldCounts {}),
    pairs: List.filled(field_count, List<Size>()),
  }
}

pub fn Overlaps.count_cells(edit self, field: Field, filled: Size) {
  @fields[field].filled += filled
}

// Call this once for each different value, with the fields that hold it.
pub fn Overlaps.count_value(edit self, holders: [Field]) {
  for at, field in holders {
    @fields[field].distinct += 1
    for other in holders[..at] {
      higher = max(field, other)
      edit row = @pairs[higher]
      if row.is_empty() { row.grow_to(higher, 0) }
      row[min(field, other)] += 1
    }
  }
}

// Adds in the counts of other values.
pub fn Overlaps.join(edit self, other: Overlaps) {
  for field, counts in other.fields {
    @fields[field].filled += counts.filled
    @fields[field].distinct += counts.distinct
    edit row = @pairs[field]
    row.grow_to(other.pairs[field].size, 0)
    for lower, count in other.pairs[field] { row[lower] += count }
  }
}

// Returns how many different values are in both of two different fields.
pub fn Overlaps.in_both(self, a: Field, b: Field) -> Size {
  row = @pairs[max(a, b)]
  if row.is_empty() { 0 } else { row[min(a, b)] }
}
