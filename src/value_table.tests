import ./helpers { contents }
import ./field_masks { Field }
import ./hash_ranges

const plenty = 1 << 30

fn batch_of(cells: [(Text, Field)]) -> Batch {
  var batch = Batch.new(hash_ranges.every_hash)
  for (value, field) in cells { batch.add(value, field) }
  batch
}

fn ValueTable.add_all(edit self, take batches: List<Batch>) {
  with SharedTable = @hand_over() {
    for edit batch in batches { flush(edit batch) }
    self = SharedTable.hand_over()
  }
}

fn numbered(count: Int, width: Int) -> List<(Text, Field)> {
  List.filled_by(count, n => (n.zero_pad(width), Field(0)))
}

test "it holds what a Map of Sets does" (batches: List<List<(u8, u8)>>) {
  field_count = each(3, 200)
  var values = ValueTable.new(each(Format.all), plenty), model = Map<Text, Set<Field>>()
  var ready = List<Batch>()
  for draws in batches {
    cells = draws.map(((a, b)) => ("x".repeat(Int(a) % 30 + 1), Field(Int(b) % field_count)))
    ready.push(batch_of(cells))
    for (value, field) in cells { model.get_or_insert(value, Set()).add(field) }
  }

  values.add_all(ready)
  expect values.size() == model.size
  expect contents(values) == model.map((value, fields) => (value, fields.keys().sorted())).sorted()
}

test "buckets, long values and full bitmasks all count against the limit" {
  limit = 100_000
  var few = ValueTable.new(:narrow, limit)
  var many = ValueTable.new(:narrow, limit)
  var long = ValueTable.new(:narrow, limit)
  expect few.add_all([batch_of(numbered(1000, 1))]) succeeds
  expect many.add_all([batch_of(numbered(15_000, 1))]) fails Full { .. }
  expect long.add_all([batch_of(numbered(1000, 100))]) fails Full { .. }

  var wide = ValueTable.new(:wide, limit)
  cells = List.filled_by(100 * 200, n => ("{n / 200}", Field(n)))
  expect wide.add_all([batch_of(cells)]) fails Full { .. }
}

test "one value may be larger than the limit" {
  var values = ValueTable.new(:narrow, 3000)
  expect values.add_all([batch_of(numbered(1, 5000) + numbered(3, 1))]) succeeds
}

test "regions grow one at a time when there's no room for the old buckets of two" {
  room = each(1, 2)
  var values = ValueTable.new(:narrow, bucket_bytes * (2 * region_count + room))
  values.homes = 2
  first = values.exchange(none, 0b11, 0)
  second = values.exchange(none, 0b10, 0)
  expect first is not none and (second is not none) == (room == 2)
  if room == 1 { expect values.exchange(first, 0b10, 0)?.number == 1 }
}
