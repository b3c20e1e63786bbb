// One pass over the pile, which reads its values into a table. Chunks of rows are parsed and hashed
// on all cores, and their batches go into the table one at a time, so it needs no lock.
import cores
import ./cells
import ./data_files { ChunkBytes }
import ./hash_ranges { HashRange }
import ./piles { Pile }
import ./value_table { Batch, Table }
import ./values { LeadingZeros }

pub data Settings { zeros: LeadingZeros, max_bytes: Int, chunk_bytes: ChunkBytes = 1 << 17 }

// The values that a pass takes. `fields` says whether each field is wanted.
pub data Part { hashes: HashRange, fields: List<Bool> }

// The table was full, with `size` values, when this much of the pile had been read.
pub data Overflow { size: Size, bytes_read: Size }

// A ragged row has fewer cells than its file has fields, or a value beyond the last of them.
pub data RowCounts { total: Size = 0, ragged: Size = 0, first_ragged_offset: Int? = none }

// `filled` counts each field's cells that aren't blank, whatever their hashes, and `rows` has an
// item for each file.
pub data Pass { found: Table, filled: List<Size>, rows: List<RowCounts> }

// `done` counts bytes from the start of the file's data.
type Cursor { file: Int, done: Int }

type Chunk { file: Int, start: Int, text: List<u8> }

type ParsedChunk { file: Int, end: Int, batch: Batch, filled: List<Size>, rows: RowCounts }

pub fn Pass.run(pile: Pile, settings: Settings, part: Part) -> Pass {
  // The few values of a range that can't be split have to be held, whatever they take.
  max_bytes = if part.hashes.can_narrow() { settings.max_bytes } else { Int.max_value() }
  empty = Pass {
    found: Table.new(pile.field_count(), max_bytes),
    filled: List.filled(pile.field_count(), Size(0)),
    rows: List.filled(pile.files.size, RowCounts {}),
  }

  (finished, _) = cores.fold_stream(
    Cursor { file: 0, done: 0 },
    (edit cursor) => cursor.next(pile, part, settings.chunk_bytes),
    :in_order,
    empty,
    chunk => chunk.parse(pile, part, settings.zeros) catch quote {
      fail pile.files[chunk.file].locate(chunk.start, quote)
    },
    (edit pass, take parsed) => pass.add(pile, parsed),
  )

  finished
}

fn Cursor.next(edit self, pile: Pile, part: Part, chunk_bytes: ChunkBytes) -> Chunk? {
  loop {
    file = try pile.files.get(@file)
    start = file.data_start + @done
    is_wanted = part.fields[pile.first_fields[@file]..][..file.field_names.size].has(true)
    if is_wanted and start < file.stat.size {
      text = file.read_rows(start, chunk_bytes)
      @done += text.size
      return Chunk { file: @file, start, text }
    }

    self = Cursor { file: @file + 1, done: 0 }
  }
}

fn Chunk.parse(self, pile: Pile, part: Part, zeros: LeadingZeros) -> ParsedChunk {
  (file, first_field) = (pile.files[@file], pile.first_fields[@file])
  width = file.field_names.size
  var batch = Batch.new(), filled = List.filled(width, Size(0)), rows = RowCounts {}
  var scratch = "", has_extra_value = false
  cells.each_cell(@text, file.layout.separator, cell => {
    values.with_value(cell.text, zeros, edit scratch, value => {
      if cell.column < width {
        filled[cell.column] += 1
        field = first_field + cell.column
        if part.fields[field] { batch.add(value, field, hash => part.hashes.has(hash)) }
      } else {
        has_extra_value = true
      }
    })

    if cell.ends_row {
      rows.total += 1
      if replace(edit has_extra_value, false) or cell.column + 1 < width {
        rows.add(RowCounts { ragged: 1, first_ragged_offset: @start + cell.row_start })
      }
    }
  })

  ParsedChunk { file: @file, end: @start + @text.size, batch, filled, rows }
}

fn Pass.add(edit self, pile: Pile, parsed: ParsedChunk) {
  @found.add_all(parsed.batch) catch full {
    bytes_read = pile.files[..parsed.file].sum(file => file.stat.size) + parsed.end
    fail Overflow { size: full.size, bytes_read }
  }

  for column, count in parsed.filled { @filled[pile.first_fields[parsed.file] + column] += count }
  @rows[parsed.file].add(parsed.rows)
}

fn RowCounts.add(edit self, later: RowCounts) {
  @total += later.total
  @ragged += later.ragged
  @first_ragged_offset = @first_ragged_offset else later.first_ragged_offset
}
