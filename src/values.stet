// Decides what value a cell holds. Two cells match if their values have the same bytes.
import masks
import unicode

pub type Zeros = matter | ignored

// Which of a value's zeros tell it apart from another. Trailing ones end a number's decimals.
pub data ZeroRules { leading: Zeros = :matter, trailing: Zeros = :matter }

pub const all_matter = ZeroRules {}

// `trim` would leave a vertical tab, which `unicode.trim` drops.
const ascii_spaces = ascii_set(" \t\n\u{b}\u{c}\r")
const digits = ascii_set("0123456789")

// The characters of the bytes 0x80 to 0x9f in Windows-1252. Every other byte is its own code point.
const windows_1252: List<Char> =
  "€\u{81}‚ƒ„…†‡ˆ‰Š‹Œ\u{8d}Ž\u{8f}\u{90}‘’“”•–—˜™š›œ\u{9d}žŸ".char_list()

// The UTF-8 for each byte, with its size in the top byte.
const decoded_bytes: List<u32> = List.filled_by(256, byte => {
  text = "{if byte is 0x80..=0x9f { windows_1252[byte - 0x80] } else { Char(u8(byte)) }}"
  u32(text.bytes.load_le64_padded()) | (u32(text.size) << 24)
})

// What the table may be given. It isn't blank, and it lacks 0xff, as all UTF-8 does.
pub spec fn is_value(text: [u8]) -> Bool { starts_visibly(text) and lacks_ff(text) }

// A cell like this is its own value, as it's written. It has no quotes to take off, nothing to
// decode, no spaces to trim and no zeros to drop.
pub spec fn is_plain(cell: [u8], zeros: ZeroRules) -> Bool {
  cell.size > 0
    and (every byte in cell { byte < 0x80 })
    and cell[0] != '"'
    and cell[0] > ' '
    and cell[cell.size - 1] > ' '
    and (zeros.leading is :matter or cell[0] != '0')
    and (zeros.trailing is :matter or not has_trailing_zero(cell))
}

pub spec fn has_trailing_zero(text: [u8]) -> Bool { is_decimal(text) and text.last() == '0' }

spec fn is_whole(text: [u8]) -> Bool {
  text.size > 0 and every byte in text { byte.is_digit() }
}

spec fn is_decimal(text: [u8]) -> Bool {
  any point in 0..text.size { has_point_at(text, point) }
}

// Says whether the text is digits, this point and more digits.
spec fn has_point_at(text: [u8], point: Int) -> Bool {
  0 < point < text.size - 1
    and text[point] == '.'
    and every at in 0..text.size { at == point or text[at].is_digit() }
}

// A cell that has a printable ASCII character, other than a quote, isn't blank.
pub spec fn has_ink(cell: [u8]) -> Bool {
  any byte in cell { ' ' < byte < 0x7f and byte != '"' }
}

spec fn starts_visibly(text: [u8]) -> Bool {
  text.decode_char(0) is some((first, _)) and not first.is_space()
}

spec fn lacks_ff(text: [u8]) -> Bool {
  every byte in text { byte != 0xff }
}

// Calls visit with the cell's value, in UTF-8 and without the spaces around it, unless the cell is
// blank. The caller keeps `scratch` between calls, so that no cell needs an allocation.
pub inline fn with_value<E>(
  cell: [u8],
  zeros: ZeroRules,
  edit scratch: List<u8>,
  visit: fn([u8]) fails E,
) {
  text = trim(
    if cell.utf8() is not none {
      cell
    } else {
      size = decode_windows_1252(cell, edit scratch)
      scratch[..size]
    }
  )

  if not text.is_empty() { visit(without_zeros(text, zeros)) }
}

inline fn trim(utf8: [u8]) -> [u8] {
  claim result.is_empty() or starts_visibly(result)
  claim if lacks_ff(utf8) { lacks_ff(result) }
  claim if is_plain(utf8, all_matter) { result == utf8 }
  claim if has_ink(utf8) { not result.is_empty() }

  text = utf8.trim_chars(ascii_spaces)
  prove if has_ink(utf8) { has_ink(text) }
  if text.is_empty() or (text[0] | text[text.size - 1]) < 0x80 { return text }
  unicode.trim(text.utf8() else panic("it's UTF-8")).bytes
}

// Returns the cell's value, or none if it's blank.
pub fn value_of(cell: [u8], zeros: ZeroRules) -> Text? {
  claim if is_plain(cell, zeros) { result is some(value) and value.bytes == cell }

  var scratch = List<u8>(), found: Text? = none
  with_value(cell, zeros, edit scratch, value => { found = value.utf8_lossy() })
  found
}

pub fn is_blank(cell: [u8]) -> Bool {
  claim if has_ink(cell) { not result }

  var scratch = List<u8>(), has_value = false
  with_value(cell, all_matter, edit scratch, _ => { has_value = true })
  not has_value
}

// Adding .0 to a whole number, or a zero to a number's decimals, doesn't change its value.
pub proof fn another_zero_changes_nothing(number: [u8], longer: [u8], zeros: ZeroRules) {
  require zeros.trailing is :ignored
  require (is_whole(number) and longer == number + ['.', '0'])
    or (is_decimal(number) and longer == number + ['0'])
  claim without_zeros(longer, zeros) == without_zeros(number, zeros)

  point = number.skip(0, digits)
  prove has_point_at(longer, point)
}

inline fn without_zeros(text: [u8], zeros: ZeroRules) -> [u8] {
  text[start_of_value(text, zeros.leading)..end_of_value(text, zeros.trailing)]
}

// A leading zero is dropped only if a digit follows it, so 000 is 0, and 0.5 stays as it is.
inline fn start_of_value(text: [u8], zeros: Zeros) -> Size {
  claim if zeros is :matter { result == 0 }
  claim every at in 0..result { text[at] == '0' and text[at + 1].is_digit() }
  claim if zeros is :ignored and result + 1 < text.size {
    not (text[result] == '0' and text[result + 1].is_digit())
  }

  // Dropping zeros never turns a value into a blank.
  claim if text.size > 0 { result < text.size }

  if zeros is :matter { return 0 }
  var count: Size = 0
  while count + 1 < text.size and text[count] == '0' and text[count + 1].is_digit() { count += 1 }
  count
}

// A number loses the zeros that end its decimals, and its point if no decimal is left. So 2.50 is
// 2.5 and 10.0 is 10, while 10 and -7.0 stay as they are.
pub inline fn end_of_value(text: [u8], zeros: Zeros) -> Size {
  claim result <= text.size and (result > 0 or text.is_empty())
  claim if zeros is :matter or not has_trailing_zero(text) { result == text.size }
  claim if zeros is :ignored { not has_trailing_zero(text[..result]) }

  // Nothing is rounded. Every digit before the point is kept, and every other that isn't a zero.
  claim every point in 0..text.size {
    if has_point_at(text, point) {
      result >= point and every at in result..text.size { at == point or text[at] == '0' }
    }
  }

  // What's left is a whole number, or its last decimal isn't a zero.
  claim every point in 0..text.size {
    if zeros is :ignored and has_point_at(text, point) {
      result == point or text[result - 1] is '1'..='9'
    }
  }

  if zeros is :matter or text.last() != '0' { return text.size }
  point = decimal_point(text) else return text.size
  var end = text.size
  while text[end - 1] == '0' { end -= 1 }
  if end == point + 1 { point } else { end }
}

inline fn decimal_point(text: [u8]) -> Size? {
  claim if result is some(at) { has_point_at(text, at) } else { not is_decimal(text) }

  point = text.skip(0, digits)
  if not (0 < point < text.size - 1) or text[point] != '.' { return none }
  if text.skip(point + 1, digits) == text.size { point } else { none }
}

const block_bytes = 32

// Writes the cell as UTF-8 at the start of `buffer`, and returns its size. Each run of ASCII is
// copied as a whole block, whose excess is then written over.
simd fn decode_windows_1252(cell: [u8], edit buffer: List<u8>) -> Size {
  claim result <= buffer.size and lacks_ff(buffer[..result])
  claim if has_ink(cell) { has_ink(buffer[..result]) }

  buffer.grow_to(3 * cell.size + block_bytes, 0)
  var size: Size = 0, at: Size = 0
  while at + block_bytes <= cell.size {
    invariant if has_ink(cell[..at]) { has_ink(buffer[..size]) }

    block = cell[at..][..block_bytes]
    buffer[size..][..block_bytes].copy_from(block)
    step = min(masks.bitmask_x32(k => block[k] >= 0x80).trailing_zeros(), block_bytes - 1)
    prove every k in size..size + step { buffer[k] == block[k - size] }
    size += step + put_decoded(block[step], edit buffer[size + step..])
    at += step + 1
  }

  for byte in cell[at..] { size += put_decoded(byte, edit buffer[size..]) }

  size
}

inline fn put_decoded(byte: u8, edit to: [u8]) -> Size {
  claim result <= to.size and lacks_ff(to[..result])
  claim if byte < 0x80 { result == 1 and to[0] == byte }

  proof table_is_sound(byte)
  to.store_le32(0, decoded_bytes[byte])
  Size(decoded_bytes[byte] >> 24)
}

// ASCII is left as it is, and nothing is decoded to a 0xff.
fn is_sound(byte: Int, decoded: u32) -> Bool {
  (byte >= 0x80 or decoded == (1 << 24) + byte)
    and decoded >> 24 <= 3
    and decoded.le_bytes().all(part => part != 0xff)
}

const is_table_sound: Bool = every byte in 0..256 { is_sound(byte, decoded_bytes[byte]) }

proof fn table_is_sound(byte: u8) {
  claim is_sound(byte, decoded_bytes[byte])

  prove is_table_sound
}
