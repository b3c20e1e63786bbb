// One pass over the pile, which reads its values into a table. It goes in rounds: all cores parse
// and hash some chunks of rows, and then all cores put their values in the table.
import parallel
import ./cells { UnclosedQuote }
import ./data_files { ChunkBytes }
import ./hash_ranges { HashRange }
import ./piles { Pile }
import ./value_table { Batch, Table }
import ./values { LeadingZeros }

const chunks_per_round = 32

pub data Settings { zeros: LeadingZeros, max_bytes: Int, chunk_bytes: ChunkBytes = 1 << 17 }

// The values that a pass takes. `fields` says whether each field is wanted.
pub data Part { hashes: HashRange, fields: List<Bool> }

// The table was full, with `size` values, when this much of the pile had been read.
pub data Overflow { size: Size, bytes_read: Size }

// A ragged row has fewer cells than its file has fields, or a value beyond the last of them.
pub data RowCounts { total: Size = 0, ragged: Size = 0, first_ragged_offset: Int? = none }

// `filled` counts each field's cells that aren't blank, whatever their hashes, and `rows` has an
// item for each file.
pub data Pass { found: Table, filled: List<Size>, rows: List<RowCounts> }

// `done` counts bytes from the start of the file's data.
type Cursor { file: Int, done: Int }

type Chunk { file: Int, start: Int, text: List<u8> }

// `filled` has an item for each of the file's fields.
type ChunkCounts { filled: List<Size> = [], rows: RowCounts = RowCounts {} }

type BadChunk { number: Int, quote: UnclosedQuote }

pub fn Pass.run(pile: Pile, settings: Settings, part: Part) -> Pass {
  // The few values of a range that can't be split have to be held, whatever they take.
  max_bytes = if part.hashes.can_narrow() { settings.max_bytes } else { Int.max_value() }
  var pass = Pass {
    found: Table.new(pile.field_count(), max_bytes),
    filled: List.filled(pile.field_count(), Size(0)),
    rows: List.filled(pile.files.size, RowCounts {}),
  }

  var cursor = Cursor { file: 0, done: 0 }, batches = List<Batch>()
  loop {
    var chunks = List<Chunk>()
    while chunks.size < chunks_per_round {
      chunks.push(cursor.next(pile, part, settings.chunk_bytes) else break)
    }

    last = chunks.last() else return pass
    batches.grow_to(chunks.size, Batch.new())
    counted = parse_all(chunks, pile, part, settings.zeros, edit batches)
    for at, chunk in chunks { pass.count(pile, chunk.file, counted[at]) }
    pass.found.add_all(batches[..chunks.size]) catch full {
      bytes_before = pile.files[..last.file].sum(file => file.stat.size)
      fail Overflow { size: full.size, bytes_read: bytes_before + last.start + last.text.size }
    }
  }
}

fn Cursor.next(edit self, pile: Pile, part: Part, chunk_bytes: ChunkBytes) -> Chunk? {
  loop {
    file = try pile.files.get(@file)
    start = file.data_start + @done
    is_wanted = part.fields[pile.first_fields[@file]..][..file.field_names.size].has(true)
    if is_wanted and start < file.stat.size {
      text = file.read_rows(start, chunk_bytes)
      @done += text.size
      return Chunk { file: @file, start, text }
    }

    self = Cursor { file: @file + 1, done: 0 }
  }
}

// Refills a batch from each chunk.
fn parse_all(
  chunks: [Chunk],
  pile: Pile,
  part: Part,
  zeros: LeadingZeros,
  edit batches: [Batch],
) -> List<ChunkCounts> {
  var counted = List.filled(chunks.size, ChunkCounts {})
  parallel.each_index(chunks.size, number => {
    counted[number] = chunks[number].parse(pile, part, zeros, edit batches[number]) catch quote {
      fail BadChunk { number, quote }
    }
  }) catch bad {
    chunk = chunks[bad.number]
    fail pile.files[chunk.file].locate(chunk.start, bad.quote)
  }

  counted
}

fn Chunk.parse(
  self,
  pile: Pile,
  part: Part,
  zeros: LeadingZeros,
  edit batch: Batch,
) -> ChunkCounts {
  batch.clear()
  (file, first_field) = (pile.files[@file], pile.first_fields[@file])
  width = file.field_names.size
  var filled = List.filled(width, Size(0)), rows = RowCounts {}
  var scratch = "", has_extra_value = false
  cells.each_cell(@text, file.layout.separator, cell => {
    values.with_value(cell.text, zeros, edit scratch, value => {
      if cell.column < width {
        filled[cell.column] += 1
        field = first_field + cell.column
        if part.fields[field] { batch.add(value, field, hash => part.hashes.has(hash)) }
      } else {
        has_extra_value = true
      }
    })

    if cell.ends_row {
      rows.total += 1
      if replace(edit has_extra_value, false) or cell.column + 1 < width {
        rows.add(RowCounts { ragged: 1, first_ragged_offset: @start + cell.row_start })
      }
    }
  })

  ChunkCounts { filled, rows }
}

fn Pass.count(edit self, pile: Pile, file: Int, counts: ChunkCounts) {
  for column, count in counts.filled { @filled[pile.first_fields[file] + column] += count }
  @rows[file].add(counts.rows)
}

fn RowCounts.add(edit self, later: RowCounts) {
  @total += later.total
  @ragged += later.ragged
  @first_ragged_offset = @first_ragged_offset else later.first_ragged_offset
}
