fn store(value: [u8], edit bytes: List<u8>) -> ValueKey {
  ValueKey.of(value).stored(value, edit bytes)
}

test "a value of any size comes back from its key" {
  var bytes = List<u8>()
  for size in 1..300 {
    value = List.filled_by(size, at => u8.wrap(255 - at))
    key = store(value, edit bytes)
    key.with_value(bytes, found => { expect found == value })
    expect not key.is_empty() and key.is_long() == (size > 23)
  }
}

test "every byte of a value counts, and so does its size" {
  var bytes = List<u8>()
  for size in 1..50 {
    zeros = List.filled(size, u8(0))
    (key, again) = (store(zeros, edit bytes), store(zeros, edit bytes))
    expect key.matches(bytes, again, bytes) and key.hash() == again.hash()

    changed = List.filled_by(size, at => List.filled_by(size, k => u8(Int(k == at))))
    for value in changed + [zeros + [0]] {
      other = store(value, edit bytes)
      expect not key.matches(bytes, other, bytes) and key.hash() != other.hash()
    }
  }
}

test "long values with the same hash don't match" {
  var bytes = List<u8>()
  first = store("a".repeat(30), edit bytes)
  second = ValueKey { ..store("b".repeat(30), edit bytes), low: first.low }
  expect not first.matches(bytes, second, bytes)
}

test "serial numbers spread evenly over both halves of the hash" {
  (width, shift) = (each(1, 12, 20, 40), each(28, 60))
  var counts = [0; 16]
  for n in 0..4800 {
    counts[Int((ValueKey.of(n.zero_pad(width)).hash() >> shift) & 15)] += 1
  }

  expect counts.all(count => 225 < count < 375)
}
