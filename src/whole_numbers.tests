import ./helpers

test "a value of any size is read as it is a digit at a time, whatever byte is in it" {
  for size in 1..40 {
    for zeros in 0..=size {
      var value = List.filled_by(size, at => u8(if at < zeros { '0' } else { '9' - at % 9 }))
      expect parse(value) == helpers.plain_number(value)
      for at in 0..size {
        kept = replace(edit value[at], "-+. x"[(at + zeros) % 5])
        expect parse(value) is none
        value[at] = kept
      }
    }
  }
}
