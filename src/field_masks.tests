import ./helpers { fields_of }

// These are on both sides of a lane's top bit, and of the last field that a lane can hold.
const edge_fields: List<Field> = [0, 1, 2, 63, 64, 255, 256, 510, 511, 16_382, 16_383, 65_536]

test "masks that share a pool hold the same fields as Sets" (steps: List<(Bool, u8)>) {
  field_count = each(1, 64, 511, 65_537)
  usable = edge_fields.filter(field => field < field_count)
  var pool = Pool.new(each(Format.all))
  var held = [no_fields; 2], expected = [Set<Field>(), Set<Field>()]
  for (is_second, choice) in steps {
    (which, field) = (Int(is_second), usable[Int(choice) % usable.size])
    held[which] = pool.add(held[which], field)
    pool.settle()
    expected[which].add(field)
    for at, mask in held { expect fields_of(pool, mask) == expected[at].keys().sorted() }
  }
}

test "a wide mask needs no room in the pool until it's in a fifth field" {
  var pool = Pool.new(:wide), mask = no_fields
  for field in [999, 0, 500, 0, 64, 999] { mask = pool.add(mask, field) }
  pool.settle()
  expect pool.bytes_used == 0

  mask = pool.add(mask, 7)
  pool.settle()
  expect fields_of(pool, mask) == [0, 7, 64, 500, 999] and pool.bytes_used == 5 * 8
}

test "rows in different words and blocks stay apart" {
  var pool = Pool.new(each(Format.all)), held = List.filled(block_rows + 70, no_fields)
  for step in 0..6 {
    for row, edit mask in held { mask = pool.add(mask, row % 7 + step) }
  }

  pool.settle()
  for row in 0..held.size by 9 {
    expect fields_of(pool, held[row]) == List.filled_by(6, step => Field(row % 7 + step))
  }
}

test "each format's lanes are ones that the claims on has_zero_lane cover" {
  pool = Pool.new(each(Format.all))
  expect (pool.each_lane, pool.lane_bits) is (0x201, 9) | (0x400_1000_4001, 14)
}
