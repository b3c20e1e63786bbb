// Some whole rows of a file, with the ends of their cells marked, so that they can be read in any
// order.
import masks
import ./cells { Scanner, Separator, block_bytes }

// This many bytes can be loaded from the start of any cell.
pub const padding = block_bytes

// It starts at this offset in its chunk, and has this many cells.
pub data Row { start: Size, cells: Size }

// The rows are the first `size` bytes of `text`. `ends` has a bit for each byte, which is set if it
// ends a cell, and for the byte after the last.
pub type Chunk {
  pub readonly text: List<u8>,
  pub readonly size: Size,
  pub readonly ends: List<u8>,
  pub readonly rows: List<Row>,
}

// Takes the rows that end within the first `size` bytes, which may be none. If `is_whole`, the last
// needs no row ending.
pub simd fn Chunk.of(
  take bytes: List<u8>,
  size: Size,
  separator: Separator,
  is_whole: Bool,
) -> Chunk {
  require size <= bytes.size

  var text = take bytes
  text.grow_to(size + padding, 0)
  var scanner = Scanner.new(separator), ends = List.filled(size / 8 + 16, u8(0))
  var rows = List<Row>(), row_start: Size = 0, cells_before: Size = 0, cell_count: Size = 0
  rows.reserve(size / block_bytes)
  for at in 0..size by block_bytes {
    (cell_ends, row_ends) = scanner.scan_block(text[at..size])
    ends.store_le64(at / 8, cell_ends)
    var rest = row_ends
    while rest != 0 {
      end = at + masks.first_set_bit(rest)
      cells_through = cell_count + (cell_ends & (rest ^ (rest - 1))).count_ones()
      if end > row_start {
        rows.push(Row { start: row_start, cells: cells_through - cells_before })
      }

      (row_start, cells_before) = (end + 1, cells_through)
      rest = masks.clear_first_set_bit(rest)
    }

    cell_count += cell_ends.count_ones()
  }

  if is_whole and row_start < size {
    rows.push(Row { start: row_start, cells: cell_count - cells_before + 1 })
    ends[size / 8] |= u8(1) << (size % 8)
    text[size] = '\n'
  }

  Chunk { text, size: if is_whole { size } else { row_start }, ends, rows }
}

pub fn Chunk.into_buffer(take self) -> List<u8> { take @text }

// Returns the size of the cell at this offset, as it's written. `ends` is its chunk's.
pub inline fn cell_size(ends: [u8], start: Size) -> Size {
  bits = ends.load_le64(start / 8) >> (start % 8)
  if bits != 0 { return masks.first_set_bit(bits) }

  var at = start / 8 + 8
  while ends.load_le64(at) == 0 { at += 8 }
  8 * at + masks.first_set_bit(ends.load_le64(at)) - start
}
