// Some whole rows of a file, with the ends of their cells marked, so that they can be read in any
// order.
import masks
import ./cells { Scanner, Separator, block_bytes }

// This many bytes can be loaded from the start of any cell.
pub const padding = block_bytes

// It starts at this offset in its chunk, and has this many cells.
pub data Row { start: Size, cells: Size }

// The rows are the first `size` bytes of `text`. `ends` has a bit for each byte, which is set if it
// ends a cell, and for the byte after the last.
pub type Chunk {
  pub readonly text: List<u8>,
  pub readonly size: Size,
  pub readonly ends: List<u8>,
  pub readonly rows: List<Row>,
}
  // No cell is ended by a zero byte. Repeats relies on that to tell cells of different sizes apart.
  claim marks_no_zero(@ends, @text)

pub spec fn marks_no_zero(ends: [u8], text: [u8]) -> Bool {
  every at in 0..8 * ends.size {
    if is_end(ends, at) { at < text.size and text[at] != 0 }
  }
}

pub spec fn is_end(ends: [u8], at: Int) -> Bool {
  0 <= at < 8 * ends.size and has_bit(u64(ends[at / 8]), at % 8)
}

// Takes the rows that end within the first `size` bytes, which may be none. If `is_whole`, the last
// needs no row ending.
pub simd fn Chunk.of(
  take bytes: List<u8>,
  size: Size,
  separator: Separator,
  is_whole: Bool,
) -> Chunk {
  require size <= bytes.size

  var text = take bytes
  text.grow_to(size + padding, 0)
  var scanner = Scanner.new(separator), ends = List.filled(size / 8 + 16, u8(0))
  var rows = List<Row>(), row_start: Size = 0, cells_before: Size = 0, cell_count: Size = 0
  rows.reserve(size / block_bytes)
  for at in 0..size by block_bytes {
    (cell_ends, row_ends) = scanner.scan_block(text[at..size])
    spec before = ends
    ends.store_le64(at / 8, cell_ends)
    prove ends.load_le64(at / 8) == cell_ends
    prove every k in 0..8 * ends.size {
      is_end(ends, k)
        == if at <= k < at + 64 { has_bit(cell_ends, k - at) } else { is_end(before, k) }
    }

    var rest = row_ends
    while rest != 0 {
      end = at + masks.first_set_bit(rest)
      cells_through = cell_count + (cell_ends & (rest ^ (rest - 1))).count_ones()
      if end > row_start {
        rows.push(Row { start: row_start, cells: cells_through - cells_before })
      }

      (row_start, cells_before) = (end + 1, cells_through)
      rest = masks.clear_first_set_bit(rest)
    }

    cell_count += cell_ends.count_ones()
  }

  if is_whole and row_start < size {
    rows.push(Row { start: row_start, cells: cell_count - cells_before + 1 })
    spec before = ends
    ends[size / 8] |= u8(1) << (size % 8)
    prove every k in 0..8 * ends.size {
      if is_end(ends, k) { k == size or is_end(before, k) }
    }

    text[size] = '\n'
  }

  Chunk { text, size: if is_whole { size } else { row_start }, ends, rows }
}

pub fn Chunk.into_buffer(take self) -> List<u8> { take @text }

// Returns the size of the cell at this offset, as it's written. `ends` is its chunk's.
pub inline fn cell_size(ends: [u8], start: Size) -> Size {
  claim is_end(ends, start + result)

  proof word_has_ends(ends, start / 8)
  bits = ends.load_le64(start / 8) >> (start % 8)
  if bits != 0 { return masks.first_set_bit(bits) }

  var at = start / 8 + 8
  while ends.load_le64(at) == 0 { at += 8 }
  proof word_has_ends(ends, at)
  8 * at + masks.first_set_bit(ends.load_le64(at)) - start
}

proof fn word_has_ends(ends: [u8], at: Int) {
  require 0 <= at
  claim if at + 8 <= ends.size {
    every k in 8 * at..8 * at + 64 { is_end(ends, k) == has_bit(ends.load_le64(at), k - 8 * at) }
  }

  if at + 8 <= ends.size {
    loaded_word_has_bytes(ends, at)
    word = ends.load_le64(at)
    prove every k in 0..64 {
      has_bit(word, k) == has_bit(u64(byte_of(word, k / 8)), k % 8)
    } by bits
  }
}
