// Decides what value a cell holds. Two cells match if their values have the same bytes.
import unicode

pub type LeadingZeros = matter | ignored

// `trim` would leave a vertical tab, which `unicode.trim` drops.
const ascii_spaces = ascii_set(" \t\n\u{b}\u{c}\r")

// The characters of the bytes 0x80 to 0x9f in Windows-1252. Every other byte is its own code point.
const windows_1252: List<Char> =
  "€\u{81}‚ƒ„…†‡ˆ‰Š‹Œ\u{8d}Ž\u{8f}\u{90}‘’“”•–—˜™š›œ\u{9d}žŸ".char_list()

// Calls visit with the cell's value, in UTF-8 and without the spaces around it, unless the cell is
// blank. The caller keeps `scratch` between calls, so that no cell needs an allocation.
pub inline fn with_value(cell: [u8], zeros: LeadingZeros, edit scratch: Text, visit: fn([u8])) {
  text = if cell.is_ascii() {
    cell.trim_chars(ascii_spaces)
  } else if cell.utf8() is some(valid) {
    unicode.trim(valid).bytes
  } else {
    decode_windows_1252(cell, edit scratch)
    unicode.trim(scratch).bytes
  }

  if not text.is_empty() { visit(text[zeros_to_drop(text, zeros)..]) }
}

// Returns the cell's value, or none if it's blank.
pub fn value_of(cell: [u8], zeros: LeadingZeros) -> Text? {
  var scratch = "", found: Text? = none
  with_value(cell, zeros, edit scratch, value => { found = value.utf8_lossy() })
  found
}

// A zero is dropped only if a digit follows it, so 000 is 0, and 0.5 stays as it is.
inline fn zeros_to_drop(text: [u8], zeros: LeadingZeros) -> Size {
  claim if zeros is :matter { result == 0 }
  claim every at in 0..result { text[at] == '0' and text[at + 1].is_digit() }
  claim if zeros is :ignored and result + 1 < text.size {
    not (text[result] == '0' and text[result + 1].is_digit())
  }

  // Dropping zeros never turns a value into a blank.
  claim if text.size > 0 { result < text.size }

  if zeros is :matter { return 0 }
  var count: Size = 0
  while count + 1 < text.size and text[count] == '0' and text[count + 1].is_digit() { count += 1 }
  count
}

fn decode_windows_1252(cell: [u8], edit text: Text) {
  text.clear()
  for byte in cell {
    text.push_char(if byte is 0x80..=0x9f { windows_1252[byte - 0x80] } else { Char(byte) })
  }
}
