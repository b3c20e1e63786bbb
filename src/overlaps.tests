import random

type SmallField = Int where 0 <= it < 5

test "it counts what a search of every value finds" (values: List<List<SmallField>>) {
  var counts = Overlaps.new(5)
  for holders in values {
    counts.count_value(none, Set.of(holders.map(field => Field(field))).keys())
  }

  for a in 0..5 {
    expect counts.fields[a].distinct == values.count(holders => holders.has(a))
    for b in 0..5 {
      if a == b { continue }
      expect counts.in_both(a, b) == values.count(holders => holders.has(a) and holders.has(b))
    }
  }
}

test "a block is counted as its values are one by one, however sparse it is" (seed: u32) {
  (rows, one_in) = (each(1, 70, block_rows), each(2, 60))
  var rng = random.new(seed), singly = Overlaps.new(9), together = Overlaps.new(9)
  var by_field = List.filled_by(5, at => FieldRows { field: 2 * at, rows: [0; 8] })
  numbers = List.filled_by(rows, _ => Size.of(rng.below(100) - 50).map(number => i128(number)))
  for row, number in numbers {
    var holders = List<Field>()
    for edit own in by_field {
      if rng.below(one_in) > 0 { continue }
      own.rows[row / 64] |= u64(1) << (row % 64)
      holders.push(own.field)
    }

    singly.count_value(number, holders)
  }

  together.count_block(numbers, by_field)
  expect together.fields == singly.fields
  for a in 0..9 {
    for b in 0..a { expect together.in_both(a, b) == singly.in_both(a, b) }
  }
}
