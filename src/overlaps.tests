type SmallField = Int where 0 <= it < 5

test "it counts what a search of every value finds" (values: List<List<SmallField>>) {
  var counts = Overlaps.new(5)
  for holders in values {
    counts.count_value("x", Set.of(holders.map(field => Field(field))).keys())
  }

  for a in 0..5 {
    expect counts.fields[a].distinct == values.count(holders => holders.has(a))
    for b in 0..5 {
      if a == b { continue }
      expect counts.in_both(a, b) == values.count(holders => holders.has(a) and holders.has(b))
    }
  }
}
