import ./batches { Batch }
import ./field_masks { Field }
import ./hash_ranges { every_hash }
import ./helpers

test "values with one hash stay apart, and spill past the last bucket" {
  size = each(1, 12, 19, 26, 30)
  values = List.filled_by(20, n => "{Char(u8('a' + n))}".repeat(size))
  var region = Region.new(each(Format.all))
  region.grow(30)
  for field in 0..2 {
    var batch = Batch.new(every_hash)
    for value in values { batch.add(value, field) }
    for edit queue in batch.queues {
      for edit entry in queue.one_word { entry.hash = u32.max_value() }
      for edit entry in queue.two_words { entry.hash = u32.max_value() }
      for edit entry in queue.three_words { entry.hash = u32.max_value() }
      for edit entry in queue.four_words { entry.hash = u32.max_value() }
      for edit entry in queue.long { entry.word = long_values.word_for(u64.max_value()) }
      region.fill(edit queue, 1 << 20)
    }
  }

  expect region.buckets.size > region.homes
  expected = values.map(value => (value, [Field(0), 1].list()))
  expect helpers.region_contents(region).sorted() == expected
  region.grow(31)
  expect helpers.region_contents(region).sorted() == expected
}
