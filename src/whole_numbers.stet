// Reads the whole numbers that show whether a field is a run of serial numbers.

// Leading zeros aren't counted.
const max_digits = 30

// An Int holds this many digits, whatever they are.
const low_digits = 18
const low_limit = 1_000_000_000_000_000_000

// Some different numbers, which run from `lowest` to `highest`.
pub data Numbers { count: Size = 0, lowest: i128 = i128.max_value(), highest: i128 = 0 }

pub inline fn Numbers.add(edit self, number: i128) {
  @join(Numbers { count: 1, lowest: number, highest: number })
}

pub inline fn Numbers.join(edit self, other: Numbers) {
  @count += other.count
  @lowest = min(@lowest, other.lowest)
  @highest = max(@highest, other.highest)
}

// Returns none unless the value is a whole number of up to `max_digits`.
pub inline fn parse(value: [u8]) -> i128? {
  if value.size <= low_digits { return i128(try value.parse_digits(10)) }
  if value.size > max_digits and value.skip(0, "0") < value.size - max_digits { return none }
  high = try value[..value.size - low_digits].parse_digits(10)
  low = try value[value.size - low_digits..].parse_digits(10)
  i128(high) * low_limit + low
}
