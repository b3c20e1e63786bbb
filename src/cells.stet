// Finds the rows and cells of delimited text, 64 bytes at a time.
//
// A row ends at a CR or an LF, and an empty line is no row. A quote starts quoted text only at the
// start of a cell, after any plain spaces there, or straight after a closing quote. Any other is
// ordinary, as in TUBO 1/2" PVC.
import masks
import ./values { has_ink }

pub const block_bytes = 64

pub table Separator | byte: u8 | label: Str {
  comma             | ','      | "comma"
  semicolon         | ';'      | "semicolon"
  tab               | '\t'     | "tab"
  bar               | '|'      | "bar"
  whole_lines       | '\n'     | "none"
}

// Its text has no quotes around it, and `row_start` is the offset of its row.
pub data Cell { text: [u8], column: Int, row_start: Int, ends_row: Bool }

// The cell that starts at this offset opens a quote, and swallows the rows after it.
pub data UnclosedQuote { offset: Int }

// What a block has to know of the text before it. `at_start` is 1 if only spaces have followed the
// last separator or line ending. `may_open` is 1 if a quote in the block's first byte would start
// quoted text, and `quoted` is all ones if that byte is inside some.
pub type Scanner { separator: u8, at_start: u64, may_open: u64, quoted: u64 }
  claim @separator != 0

// Starts at the beginning of a row.
pub fn Scanner.new(separator: Separator) -> Scanner {
  Scanner { separator: separator.byte, at_start: 1, may_open: 1, quoted: 0 }
}

// Scans the next piece of the text, and returns the offset in it just past its last row ending.
// Every piece but the last has to be a whole number of blocks.
pub simd fn Scanner.last_row_end(edit self, piece: [u8]) -> Int? {
  var found: Int? = none
  for at in 0..piece.size by block_bytes {
    (_, row_ends) = @scan_block(piece[at..])
    if row_ends != 0 { found = at + row_ends.bit_width() }
  }

  found
}

pub fn Scanner.is_in_quotes(self) -> Bool { @quoted != 0 }

// Calls visit with each cell of some whole rows, in order.
pub inline fn each_cell(rows: [u8], separator: Separator, visit: fn(Cell)) {
  var scratch = List<u8>(), start = 0, row_start = 0, column = 0
  for end in cell_ends(rows, separator) {
    ends_row = end == rows.size or rows[end] is '\n' | '\r'
    is_closed = with_text(rows[start..end], edit scratch, text => {
      if not ends_row or end > row_start { visit(Cell { text, column, row_start, ends_row }) }
    })

    if not is_closed { fail UnclosedQuote { offset: start } }
    start = end + 1
    if ends_row { (row_start, column) = (start, 0) } else { column += 1 }
  }
}

// Calls visit with a cell's text, given the cell as it's written. Returns false, and doesn't call
// it, if the cell has an unclosed quote.
pub inline fn with_text<E>(written: [u8], edit scratch: List<u8>, visit: fn([u8]) fails E) -> Bool {
  cell = written[indent_size(written)..]
  text = if cell.first() != '"' {
    written
  } else if is_simply_quoted(cell) {
    cell[1..cell.size - 1]
  } else {
    if not unquote(cell, edit scratch) { return false }
    scratch[..]
  }

  visit(text)
  true
}

// Returns the number of plain spaces that start a cell. A quote can open it after those.
pub inline fn indent_size(written: [u8]) -> Size { written.skip(0, " ") }

// Returns the size of the cell that starts the text, if a separator or a row ending follows it.
pub simd fn first_cell_size(text: [u8], separator: Separator) -> Size? {
  var scanner = Scanner.new(separator)
  for at in 0..text.size by block_bytes {
    ends = scanner.scan_block(text[at..]).0
    if ends != 0 { return at + masks.first_set_bit(ends) }
  }

  none
}

// Returns the offsets of the separators and row endings outside quotes, and then the text's size.
simd fn cell_ends(text: [u8], separator: Separator) -> List<Int> {
  var scanner = Scanner.new(separator), offsets = List<Int>()
  for at in 0..text.size by block_bytes {
    var ends = scanner.scan_block(text[at..]).0
    while ends != 0 {
      offsets.push(at + masks.first_set_bit(ends))
      ends = masks.clear_first_set_bit(ends)
    }
  }

  offsets.push(text.size)
  offsets
}

// Returns masks of the bytes that end a cell, and that end a row, in the first block of `rest`.
pub inline fn Scanner.scan_block(edit self, rest: [u8]) -> (u64, u64) {
  claim every k in 0..block_bytes {
    if has_bit(result.0, k) { k < rest.size and rest[k] != 0 }
  }

  var block = [u8(0); block_bytes]
  if rest.size >= block_bytes {
    block.copy_from(rest[..block_bytes])
  } else {
    block[..rest.size].copy_from(rest)
  }

  line_ends = masks.bitmask_x64(k => (block[k] == '\n') | (block[k] == '\r'))
  ends = line_ends | masks.bitmask_x64(k => block[k] == @separator)
  var quotes = masks.bitmask_x64(k => block[k] == '"')

  // Adding a bit at the start of each cell carries through the spaces there, and clears them.
  spaces = masks.bitmask_x64(k => block[k] == ' ')
  before_text = ends | (spaces & ~(spaces +% ((ends <<% 1) | @at_start)))
  @at_start = before_text >> 63
  if quotes | @quoted == 0 {
    @may_open = @at_start
    return (ends, line_ends)
  }

  // Suppose that the quotes open and close in turn. That's right up to the first one that would
  // open in the middle of a cell, so strike that one out and try again.
  loop {
    quoted = running_parity(quotes) ^ @quoted
    before_openings = before_text | (quotes & ~quoted)
    ordinary = quotes & quoted & ~((before_openings <<% 1) | @may_open)
    if ordinary == 0 {
      @may_open = before_openings >> 63
      @quoted = u64(0) -% (quoted >> 63)
      return (ends & ~quoted, line_ends & ~quoted)
    }

    quotes ^= ordinary ^ masks.clear_first_set_bit(ordinary)
  }
}

// Sets each bit that has an odd number of set bits at or below it.
inline fn running_parity(bits: u64) -> u64 {
  claim result ^ (result <<% 1) == bits by bits

  var parity = bits
  for step in 0..6 { parity ^= parity <<% (1 << step) }
  parity
}

inline fn is_simply_quoted(written: [u8]) -> Bool { written[1..].find('"') == written.size - 2 }

// Copies out the text of a cell that starts with a quote. One with more after its closing quote,
// such as "EL SOL" SA, is taken as it's written. Returns false if the quote isn't closed, or if
// such a cell spans lines, since two stray quotes have then run several rows together.
fn unquote(written: [u8], edit text: List<u8>) -> Bool {
  claim if result and written[0] == '"' and has_ink(written) { has_ink(text) }

  text.clear()
  var rest = written[1..]
  loop {
    invariant if has_ink(written[1..]) { has_ink(text) or has_ink(rest) }

    (before, some(after)) = rest.cut('"') else return false
    text.extend(before)
    if after.first() != '"' {
      if values.is_blank(after) { return true }
      break
    }

    text.push('"')
    rest = after[1..]
  }

  text.clear()
  text.extend(written)
  not written.has('\n') and not written.has('\r')
}
