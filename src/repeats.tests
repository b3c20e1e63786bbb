fn written(cell: Str) -> Written { Written.of("{cell},{"x".repeat(16)}", cell.size) }

test "a cell is a repeat only of the same bytes in the same field" {
  (size, field_count) = (each(1, 7, 8, 9, max_cell_bytes), each(3, 5000))
  var repeats = Repeats.new(field_count, 1 << 18)
  cell = "\0".repeat(size)
  repeats.add(written(cell), 1)
  for field in 0..field_count {
    if repeats.is_watching(field) { expect repeats.has(written(cell), field) == (field == 1) }
  }

  for other in [
    cell[1..],
    "a{cell[1..]}",
    "{cell[1..]}a",
    "{cell[1..]}\u{1}",
    "{cell[1..]}\u{10}",
  ] {
    expect not repeats.has(written(other), 1)
  }
}

test "a field with few repeats is left alone for a while" {
  var repeats = Repeats.new(2, 1000)
  repeats.record(0, 4000, 6000)
  repeats.record(1, 1000, 9000)
  expect repeats.is_watching(0) and not repeats.is_watching(1)
  repeats.record(1, 0, rest_cells)
  expect repeats.is_watching(1)
}

test "codes that share a slot are each remembered" {
  var repeats = Repeats.new(1, 1000)
  for code in ["001", "004", "009"] { repeats.add(written(code), 0) }
  expect List.filled_by(10, n => n).filter(n => repeats.has(written("00{n}"), 0)) == [1, 4, 9]
}
