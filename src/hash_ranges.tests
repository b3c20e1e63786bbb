test "a table that fills early gets a narrower range than one that fills late" {
  expect every_hash.narrowed(1, 7).end == position_count / 8
  expect every_hash.narrowed(7, 7).end == position_count / 2
  expect not every_hash.narrowed(1, 1 << 50).can_narrow()
}

test "a range that left room is followed by a wider one" {
  first = HashRange { start: 0, end: 1000 }
  expect first.following(99, 799) == HashRange { start: 1000, end: 8000 }
  expect every_hash.following(5, 5) is none
}

test "empty ranges soon reach the end, even from the narrowest" {
  var range: HashRange? = HashRange { start: 0, end: 1 }
  for _ in 0..50 { range = range?.following(0, 1) }
  expect range is none
}
