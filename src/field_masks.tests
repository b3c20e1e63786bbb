// These are on both sides of the end of a word, and of the last field that a lane can hold.
const edge_fields: List<Field> = [0, 1, 2, 62, 63, 64, 127, 128, 32_766, 32_767, 65_535, 65_536]

test "masks that share a pool hold the same fields as Sets" (steps: List<(Bool, u8)>) {
  field_count = each(1, 64, 65, 129, 65_537)
  usable = edge_fields.filter(field => field < field_count)
  var pool = Pool.new(field_count), listed = List<Field>()
  var held = [no_fields; 2], expected = [Set<Field>(), Set<Field>()]
  for (is_second, choice) in steps {
    (which, field) = (Int(is_second), usable[Int(choice) % usable.size])
    held[which] = pool.add(held[which], field)
    expected[which].add(field)
    for at, mask in held {
      pool.list(mask, edit listed)
      expect listed.sorted() == expected[at].keys().sorted()
    }
  }
}

test "a value needs no room in the pool until it's in a fifth field" {
  var pool = Pool.new(1000), mask = no_fields, listed = List<Field>()
  for field in [999, 0, 500, 0, 64, 999] { mask = pool.add(mask, field) }
  expect pool.bytes_used() == 0

  mask = pool.add(mask, 7)
  pool.list(mask, edit listed)
  expect listed == [0, 7, 64, 500, 999] and pool.bytes_used() == 128
}
