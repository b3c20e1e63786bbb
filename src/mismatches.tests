test "the examples are the first three that only the source has" (a: List<u8>, b: List<u8>) {
  (forward, backward) = (Link { source: 0, target: 1 }, Link { source: 1, target: 0 })
  var found = Mismatches.new(2, [forward, backward])
  for byte in Set.of(a + b) {
    var holders = List<Field>()
    if a.has(byte) { holders.push(0) }
    if b.has(byte) { holders.push(1) }
    found.consider(holders, (edit value) => { value = [byte] })
  }

  expect found.examples(forward).flat_map(example => example.value) == first_missing(a, b)
  expect found.examples(backward).flat_map(example => example.value) == first_missing(b, a)
}

fn first_missing(source: [u8], target: [u8]) -> List<u8> {
  Set.of(source).difference(Set.of(target)).keys().sorted().first_items(3)
}
