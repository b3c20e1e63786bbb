import ./helpers

// Each column is given as its cells, with spaces between them.
fn counts_of(columns: [Str]) -> Overlaps {
  var counts = Overlaps.new(columns.size), holders = Map<Text, List<Field>>()
  for field, column in columns {
    for value in column.words() {
      counts.count_cells(field, 1)
      holders.get_or_insert(value, []).push_unique(field)
    }
  }

  for value, fields in holders { counts.count_value(helpers.plain_number(value), fields) }
  counts
}

fn links_of(columns: [Str], min_match: Percent) -> List<(Int, Int)> {
  propose(counts_of(columns), min_match).map(link => (Int(link.source), Int(link.target)))
}

test "a source may repeat, but a target may not" {
  expect links_of(["a a b", "a b c"], 100) == [(0, 1)]
  expect links_of(["a a b", "a b c c"], 100).is_empty()
}

test "the share is of different values, and exactly enough is enough" {
  columns = ["a b c x x x x", "a b c d e"]
  expect links_of(columns, 75) == [(0, 1)]
  expect links_of(columns, 76).is_empty()
}

test "two unique fields with the same values link both ways" {
  expect links_of(["a b", "b a"], 100) == [(1, 0), (0, 1)]
}

test "empty fields link to nothing" {
  expect links_of(["", "", "a"], 1).is_empty()
  expect links_of([], 1).is_empty()
}

fn is_doubted(source: Str, target: Str) -> Bool {
  Link { source: 0, target: 1 }.may_be_chance(counts_of([source, target]))
}

test is_doubted {
  "a a", "a b"                         => true
  "a b", "a b c d e f"                 => false
  "1 2 2", "1 2 3 4 5"                 => true
  "1 2 2", "1 2 3 4 TOTAL"             => true
  "1 2 2", "1 2 3 4"                   => false
  "1 2 3", "1 2 3 4"                   => true
  "100 900 900", "100 300 500 700 900" => false
}

test "a target that's spoiled by a few repeats is pointed out" {
  expect spoiled_targets(counts_of(["a b", "a b c d d"]), 95) == [1]
  expect spoiled_targets(counts_of(["a b", each("a b c d", "a b c c", "w x y z z")]), 95).is_empty()
  expect spoiled_targets(counts_of(["a", "a b c d d"]), 95).is_empty()
}
