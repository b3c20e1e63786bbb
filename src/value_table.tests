import ./helpers { contents }

const plenty = 1 << 30

fn batch_of(cells: [(Text, Field)]) -> Batch {
  var batch = Batch.new()
  for (value, field) in cells { batch.add(value, field, _ => true) }
  batch
}

fn Table.add_all(edit self, take batches: List<Batch>) {
  with SharedTable = @hand_over() {
    for edit batch in batches { batch.flush() }
    self = SharedTable.hand_over()
  }
}

fn numbered(count: Int, width: Int) -> List<(Text, Field)> {
  List.filled_by(count, n => (n.zero_pad(width), Field(0)))
}

test "it holds what a Map of Sets does" (batches: List<List<(u8, u8)>>) {
  field_count = each(3, 200)
  var values = Table.new(plenty), model = Map<Text, Set<Field>>()
  var ready = List<Batch>()
  for draws in batches {
    cells = draws.map(((a, b)) => ("x".repeat(Int(a) % 30 + 1), Field(Int(b) % field_count)))
    ready.push(batch_of(cells))
    for (value, field) in cells { model.get_or_insert(value, Set()).add(field) }
  }

  values.add_all(ready)
  expect values.size() == model.size
  expect contents(values) == model.map((value, fields) => (value, fields.keys().sorted())).sorted()
}

test "values with one hash stay apart, and wrap around from the last slot" {
  cells = numbered(3, each(1, 30))
  var batch = Batch.new(), values = Table.new(plenty)
  for (value, field) in cells {
    edit queue = batch.by_region[0]
    key = ValueKey.of(value).stored(value, edit queue.long_values)
    queue.entries.push(Entry { key, hash: u64.max_value(), field })
  }

  values.add_all([batch])
  values.add_all([batch])
  expect contents(values).map(found => found.0) == cells.map(cell => cell.0)
}

test "slots, long values and full bitmasks all count against the limit" {
  limit = 100_000
  var few = Table.new(limit), many = Table.new(limit), long = Table.new(limit)
  expect few.add_all([batch_of(numbered(1000, 1))]) succeeds
  expect many.add_all([batch_of(numbered(3000, 1))]) fails Full { .. }
  expect long.add_all([batch_of(numbered(1000, 100))]) fails Full { .. }

  var wide = Table.new(limit)
  cells = List.filled_by(100 * 200, n => ("{n / 200}", Field(n)))
  expect wide.add_all([batch_of(cells)]) fails Full { .. }
}

test "one value may be larger than the limit" {
  var values = Table.new(3000)
  expect values.add_all([batch_of(numbered(1, 5000) + numbered(3, 1))]) succeeds
}
