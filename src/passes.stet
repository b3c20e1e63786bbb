// One pass over the pile, which reads its values into a table. Each core reads a chunk of rows,
// parses it and puts its values in the table, so that the chunk never leaves that core's cache.
import cores
import parallel
import ./batches { Batch }
import ./bookmarks { Bookmarks }
import ./data_files { ChunkBytes, Unreadable }
import ./hash_ranges { HashRange }
import ./piles { Pile }
import ./schedules { Schedule, SharedSchedule, Turn }
import ./value_table { Full, SharedTable, Table }
import ./values { LeadingZeros }
import ./waits { Wait }
import ./cells
import ./field_masks
import ./long_values

const places_per_job = 1 << 13

pub data Settings {
  zeros: LeadingZeros,
  max_bytes: Int,
  chunk_bytes: ChunkBytes = 1 << 18,
  max_workers: Size = 4,
}

// The values that a pass takes. `fields` says whether each field is wanted.
pub data Part { hashes: HashRange, fields: List<Bool> }

// The table was full, with `size` values, when `bytes_read` of the pass's `total_bytes` were read.
pub data Overflow { size: Size, bytes_read: Size, total_bytes: Size }

// A ragged row has fewer cells than its file has fields, or a value beyond the last of them.
pub data RowCounts { total: Size = 0, ragged: Size = 0, first_ragged_offset: Int? = none }

// `filled` counts each field's cells that aren't blank, whatever their hashes, and `rows` has an
// item for each file.
pub data Pass { found: Table, filled: List<Size>, rows: List<RowCounts> }

type Chunk { file: Int, start: Int, text: List<u8> }

// What one core counted, as in a Pass.
type Tally { filled: List<Size>, rows: List<RowCounts> }

pub fn Pass.run(pile: Pile, settings: Settings, part: Part) -> Pass {
  // The few values of a range that can't be split have to be held, whatever they take.
  max_bytes = if part.hashes.can_narrow() { settings.max_bytes } else { Int.max_value() }
  format = field_masks.Format.for_pile(pile.field_count(), pile.size())
  marks = Bookmarks.new(pile)
  schedule = part.schedule(pile)
  total_bytes = schedule.total_bytes
  workers = List.filled(min(settings.max_workers, 1 + total_bytes / settings.chunk_bytes), settings)
  with SharedTable = Table.new(format, max_bytes), SharedSchedule = take schedule {
    tallies = cores.map(workers, _ => work(pile, marks, settings, part) catch problem {
      SharedSchedule.stop()
      fail problem
    }) catch Full(full) {
      fail Overflow { size: full.size, bytes_read: SharedSchedule.progress(), total_bytes }
    }

    if SharedSchedule.first_problem() is some(problem) { fail problem }
    recall(pile, marks, settings.zeros) catch Full(full) {
      fail Overflow { size: full.size, bytes_read: total_bytes, total_bytes }
    }

    Pass.of(pile, SharedTable.hand_over(), tallies)
  }
}

fn Pass.of(pile: Pile, take found: Table, tallies: [Tally]) -> Pass {
  var total = Tally.new(pile)
  for tally in tallies {
    for field, count in tally.filled { total.filled[field] += count }
    for file, counts in tally.rows { total.rows[file].add(counts) }
  }

  Pass { found, filled: total.filled, rows: total.rows }
}

fn Part.schedule(self, pile: Pile) -> Schedule {
  Schedule.new(List.filled_by(pile.files.size, at => {
    file = pile.files[at]
    is_wanted = @fields[pile.first_fields[at]..][..file.field_names.size].has(true)
    (file.data_start, if is_wanted { file.stat.size } else { file.data_start })
  }))
}

fn Tally.new(pile: Pile) -> Tally {
  Tally {
    filled: List.filled(pile.field_count(), Size(0)),
    rows: List.filled(pile.files.size, RowCounts {}),
  }
}

// Reads chunks into the table until there are none left.
fn work(pile: Pile, marks: Bookmarks, settings: Settings, part: Part) -> Tally {
  var tally = Tally.new(pile), batch = Batch.new(part.hashes), previous: Turn? = none
  while wait_for_turn(previous) is some(turn) {
    previous = turn
    file = pile.files[turn.file]
    text = file.read_rows(turn.start, settings.chunk_bytes) catch Unreadable(problem) {
      SharedSchedule.reject(turn, problem)
      continue
    }

    SharedSchedule.finish(turn, text.size)
    chunk = Chunk { file: turn.file, start: turn.start, text }
    chunk.parse(pile, marks, part, settings.zeros, edit batch, edit tally) catch quote {
      SharedSchedule.reject(turn, file.locate(turn.start, quote))
    }

    value_table.flush(edit batch)
  }

  tally
}

// Reads back the long values whose hashes turned up again, so that their bytes can be compared.
fn recall(pile: Pile, marks: Bookmarks, zeros: LeadingZeros) {
  var places = SharedTable.take_places_to_recall()
  parallel.sort_by_int(edit places, place => place)
  _ = cores.map(places.chunks(places_per_job).list(), job => {
    var batch = Batch.new(hash_ranges.every_hash)
    marks.each_value(
      pile,
      zeros,
      job,
      (value, field) => batch.add(value, field, long_values.recalled),
    )
    value_table.flush(edit batch)
  })
}

fn wait_for_turn(previous: Turn?) -> Turn? {
  var wait = Wait {}
  loop {
    match SharedSchedule.next(previous) {
      :read(turn) => return turn
      :busy => wait.pause()
      :done => return none
    }
  }
}

fn Chunk.parse(
  self,
  pile: Pile,
  marks: Bookmarks,
  part: Part,
  zeros: LeadingZeros,
  edit batch: Batch,
  edit tally: Tally,
) {
  (file, first_field) = (pile.files[@file], pile.first_fields[@file])
  width = file.field_names.size
  edit filled = tally.filled[first_field..]
  edit rows = tally.rows[@file]
  var scratch = "", has_extra_value = false
  cells.each_cell(@text, file.layout.separator, cell => {
    values.with_value(cell.text, zeros, edit scratch, value => {
      if cell.column < width {
        filled[cell.column] += 1
        field = first_field + cell.column
        if part.fields[field] {
          batch.add(value, field, marks.place_of(field, @start + cell.start))
        }
      } else {
        has_extra_value = true
      }
    })

    if cell.ends_row {
      rows.total += 1
      if replace(edit has_extra_value, false) or cell.column + 1 < width {
        rows.add(RowCounts { ragged: 1, first_ragged_offset: @start + cell.row_start })
      }
    }
  })
}

fn RowCounts.add(edit self, other: RowCounts) {
  @total += other.total
  @ragged += other.ragged
  if other.first_ragged_offset is some(offset) {
    @first_ragged_offset = min(offset, @first_ragged_offset else offset)
  }
}
