import sim

table Bulk | bytes: Int {
  id       | 27
  title    | 200
  shape    | 30_000
  document | 140_000
  huge     | 600_000
}

// Returns a value of about this size, which starts with its number.
fn value_for(number: Int, bulk: Bulk) -> List<u8> {
  "{number}".pad_end(bulk.bytes + number % 7, 'x').into_bytes()
}

test "a store takes no more memory than it counts, whatever the sizes of its values" (
  drawn: [Bulk; 5],
  rounds: u8,
) {
  set_time_limit(120s)
  values = List.filled_by(drawn.size * (1 + Int(rounds) % 8), at => value_for(at, drawn[at % 5]))
  var store = Store.new(), words = List.filled(values.size, u64(0))
  allocated = sim.bytes_allocated(() => {
    for at, value in values { words[at] = store.add(word_for(0, no_place), value, u64(at)) }
  })

  // This includes what it has freed, since that may not go back to the system.
  expect allocated <= store.bytes_used + 300_000
  expect store.bytes_used <= 2 * values.sum(value => header_bytes + value.size)

  var places = List<u64>()
  store.each_place(place => places.push(place))
  expect places == words.map(word => u64(place_in(word)))
  for at, word in words {
    expect store.value(word) == values[at] and store.mask(word) == u64(at)
  }
}
