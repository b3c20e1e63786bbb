import ./batches { Batch }
import ./field_masks { Field }
import ./hash_ranges { every_hash }
import ./helpers

test "values with one hash stay apart, and spill past the last bucket" {
  size = each(1, 12, 19, 26, 30)
  values = List.filled_by(20, n => "{Char(u8('a' + n))}".repeat(size))
  var region = Region.new(each(Format.all))
  region.grow(30)
  for field in 0..2 {
    var batch = Batch.new(every_hash)
    for value in values { batch.add(value, field) }
    for edit queue in batch.queues {
      for edit entry in queue.one_word { entry.hash = u32.max_value() }
      for edit entry in queue.two_words { entry.hash = u32.max_value() }
      for edit entry in queue.three_words { entry.hash = u32.max_value() }
      for edit entry in queue.four_words { entry.hash = u32.max_value() }
      for edit entry in queue.long { entry.word = long_values.word_for(u64.max_value(), 0) }
      region.fill(edit queue, 1 << 20)
    }
  }

  expect region.buckets.size > region.homes
  expected = values.map(value => (value, [Field(0), 1].list()))
  expect helpers.region_contents(region).sorted() == expected
  region.grow(31)
  expect helpers.region_contents(region).sorted() == expected
}

test "a bookmark is recalled once its hash turns up again, whether or not the value is the same" {
  (first, second) = ("a".repeat(30), each("a", "b").repeat(30))
  place = long_values.bookmark_places.start
  var region = Region.new(:narrow)
  region.add_colliding(first, 0, place)
  expect region.bookmarked.by_field.map(own => own.count) == [1] and region.store.bytes_used == 0

  region.add_colliding(second, 1, place + 1)
  region.add_colliding(first, 2, place + 2)
  expect region.take_words_to_recall() == [long_values.word_for(0, place)]
  region.add_colliding(first, 0, long_values.recalled)
  expect region.bookmarked.by_field.map(own => own.count) == [0]
  found = helpers.region_contents(region).sorted()
  if first == second {
    expect found == [(first, [0, 1, 2])]
  } else {
    expect found == [(first, [0, 2]), (second, [1])]
  }
}

fn Region.add_colliding(edit self, value: [u8], field: Field, place: Place) {
  entry = LongEntry { word: long_values.word_for(0, place), start: 0, end: value.size, field }
  var queue = Queue { long: [entry], long_bytes: value }
  @fill(edit queue, 1 << 20)
}
