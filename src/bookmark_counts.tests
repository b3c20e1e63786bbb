test "a value that's removed leaves its field's counts, but not the range of its numbers" {
  (low, high, text) = ("1".repeat(28), "2".repeat(28), "x".repeat(28))
  var counts = BookmarkCounts.new()
  for value in [low, high, text] { counts.add(1, value) }
  added = copy counts.by_field[1]
  expect added.count == 3 and added.numbers.count == 2
  expect [0, 1, 2].map(field => counts.has_any(field)) == [false, true, false]

  counts.remove(1, text)
  counts.remove(1, high)
  expect counts.by_field[1]
    == Bookmarked { count: 1, numbers: Numbers { ..added.numbers, count: 1 } }

  counts.remove(1, low)
  expect not counts.has_any(1)
}
