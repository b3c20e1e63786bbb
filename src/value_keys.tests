import ./helpers { hash_of, key_of }

fn expect_round_trip(value: [u8]) {
  key = key_of(value)
  var found = List<u8>()
  unpack(key + [7], edit found)
  expect found == value
  expect is_head(key[0]) and width_of(key[0]) == key.size
  expect key[1..].all(tail => tail != 0 and not is_head(tail))
  expect number(key, edit found) == helpers.plain_number(value)
}

test "a value of any size comes back from its key" {
  for size in 1..=max_inline_bytes {
    expect_round_trip(List.filled_by(size, at => u8(0xf4 - at)))
    expect_round_trip(List.filled(size, u8(0)))
    expect_round_trip("0123456789,-./".repeat(2).bytes[..size])
    expect_round_trip("9".repeat(size))
  }
}

test "just the digits and four marks make a numeral, wherever they are" {
  for size in [1, 8, 10] {
    for at in 0..size {
      for byte in 0..0xf5 {
        var value = List.filled(size, u8('5'))
        value[at] = u8(byte)
        expect_round_trip(value)
        head = key_of(value)[0]
        expect (head >> kind_shift == numeral_kind) == "0123456789,-./".bytes.has(value[at])
      }
    }
  }
}

test "every byte of a value counts in its hash, and so does its size" {
  for size in 1..50 {
    zeros = List.filled(size, u8(0))
    changed = List.filled_by(size, at => List.filled_by(size, k => u8(Int(k == at))))
    for value in changed + [zeros + [0]] { expect hash_of(value) != hash_of(zeros) }
  }
}

test "serial numbers spread evenly over each part of the hash" {
  (width, shift) = (each(1, 12, 20, 40), each(24, 28, 60))
  var counts = [0; 16]
  for n in 0..4800 { counts[Int((hash_of(n.zero_pad(width)) >> shift) & 15)] += 1 }
  expect counts.all(count => 225 < count < 375)
}
