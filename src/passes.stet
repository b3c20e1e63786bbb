// One pass over the pile, which reads its values into a table. Each core reads a chunk of rows,
// parses it and puts its values in the table, without waiting for the others.
import cores
import io
import parallel
import ./batches { Batch, region_count }
import ./bookmarks { Bookmarks, PlaceCount }
import ./data_files { ChunkBytes, Unreadable }
import ./field_masks { Format }
import ./hash_ranges { HashRange }
import ./long_values { place_in }
import ./piles { Pile }
import ./readers { Reader, RowCounts, Tally }
import ./repeats { Repeats }
import ./schedules { Schedule, SharedSchedule, Turn }
import ./value_table { Full, SharedTable, ValueTable }
import ./values { ZeroRules }
import ./waits { Wait }

// A core gathers `max_batch_bytes` before it goes around the regions, or less if memory is short.
// Tests lower the defaults, so that a small pile goes the ways that a huge one does.
pub data Settings {
  zeros: ZeroRules,
  max_bytes: Int,
  chunk_bytes: ChunkBytes = 1 << 18,
  max_workers: Size = 4,
  max_batch_bytes: Size = 1_700_000,
  places_per_job: Size = 1 << 13,
  max_narrow_rows: Size? = none,
  max_places_at_once: Size? = none,
  max_bookmarks: PlaceCount = bookmarks.place_count,
}

// The values that a pass takes, and how it keeps their masks. `fields` says whether each field is
// wanted.
pub data Part { hashes: HashRange, fields: List<Bool>, format: Format = :narrow }

// The table was full, at about `size` values, when `bytes_read` of the pass's `total_bytes` were
// read.
pub data Overflow { size: Size, bytes_read: Size, total_bytes: Size }

// `filled` and `rows` are as in a Tally.
pub data Pass { found: ValueTable, filled: List<Size>, rows: List<RowCounts> }

pub fn Pass.run(pile: Pile, settings: Settings, part: Part) -> Pass {
  // The few values of a range that can't be split have to be held, whatever they take.
  max_bytes = if part.hashes.can_narrow() { settings.max_bytes } else { Int.max_value() }
  marks = Bookmarks.new(pile, settings.max_bookmarks)
  schedule = part.schedule(pile)
  total_bytes = schedule.total_bytes
  worker_count =
    min(min(settings.max_workers, region_count), 1 + total_bytes / settings.chunk_bytes)
  max_rows = if part.format is :narrow { settings.max_narrow_rows } else { none }
  with SharedTable = ValueTable.new(part.format, max_bytes, max_rows),
      SharedSchedule = take schedule {
    tallies = cores.map(
      List.filled(worker_count, settings),
      own => work(pile, marks, own, part, total_bytes) catch problem {
        SharedSchedule.stop()
        fail problem
      },
    ) catch Full(full) {
      fail Overflow { size: full.size, bytes_read: SharedSchedule.progress(), total_bytes }
    }

    if SharedSchedule.first_problem() is some(problem) { fail problem }
    recall(pile, marks, settings) catch Full(full) {
      fail Overflow { size: full.size, bytes_read: total_bytes, total_bytes }
    }

    Pass.of(pile, SharedTable.hand_over(), tallies)
  }
}

fn Pass.of(pile: Pile, take found: ValueTable, tallies: [Tally]) -> Pass {
  var total = Tally.new(pile)
  for tally in tallies { total.add(tally) }
  Pass { found, filled: total.filled, rows: total.rows }
}

fn Part.schedule(self, pile: Pile) -> Schedule {
  Schedule.new(List.filled_by(pile.files.size, at => {
    file = pile.files[at]
    is_wanted = pile.fields_of(at).any(field => @fields[field])
    (file.data_start, if is_wanted { file.stat.size } else { file.data_start })
  }))
}

// Reads chunks into the table until there are none left.
fn work(pile: Pile, marks: Bookmarks, settings: Settings, part: Part, total_bytes: Size) -> Tally {
  // Its last flush is one that leaves nothing behind.
  claim if succeeds { last value_table.flush(max_left: 0) returned _ }

  var reader = Reader {
    pile,
    marks,
    wanted: part.fields,
    zeros: settings.zeros,
    batch: Batch.new(part.hashes),
    tally: Tally.new(pile),
    repeats: Repeats.new(pile.field_count(), pile.size()),
  }

  batch_bytes = (settings.max_bytes / 128).clamp(1, settings.max_batch_bytes)
  var previous: Turn? = none, buffer = List<u8>(), pace = Pace { total_bytes }
  while wait_for_turn(previous) is some(turn) {
    previous = turn
    file = pile.files[turn.file]
    chunk = file.read_chunk(
      turn.start,
      settings.chunk_bytes,
      buffer.take(),
    ) catch Unreadable(problem) {
      SharedSchedule.reject(turn, problem)
      continue
    }

    SharedSchedule.finish(turn, chunk.size)
    reader.read(chunk, turn.file, turn.start) catch _ {
      SharedSchedule.reject(turn, file.locate_quote(turn.start, chunk.text[..chunk.size]))

      // The bad cell mustn't be dropped as a repeat if it's also in an earlier file of its table.
      reader.repeats = Repeats.new(pile.field_count(), pile.size())
    }

    pace.bytes += chunk.size
    buffer = chunk.into_buffer()
    if reader.batch.bytes() >= batch_bytes { pace.flush(edit reader.batch, batch_bytes / 8) }
  }

  pace.flush(edit reader.batch, 0)
  reader.tally
}

// One core has read `bytes` of the pass's `total_bytes`, and made `entries` of them. `left` were
// still in its batch after the last flush.
type Pace { total_bytes: Size, bytes: Size = 0, entries: Size = 0, left: Size = 0 }

fn Pace.flush(edit self, edit batch: Batch, max_left: Size) {
  @entries += batch.size() - @left
  expected = i128(@entries) * i128(@total_bytes) / i128(max(@bytes, 1))
  value_table.flush(edit batch, Size(expected), max_left)
  @left = batch.size()
}

// Reads back the long values whose hashes turned up again, so that their bytes can be compared.
fn recall(pile: Pile, marks: Bookmarks, settings: Settings) {
  var words = SharedTable.take_words_to_recall()
  parallel.sort_by_int(edit words, word => place_in(word))
  _ = cores.map(words.chunks(settings.places_per_job).list(), job => {
    var batch = Batch.new(hash_ranges.every_hash), bytes = 0, done = 0
    marks.each_value(pile, settings.zeros, job.map(place_in), (value, field) => {
      // A file can change and keep its size and time.
      if not long_values.could_stand_for(job[done], value) { fail changed(pile, marks, job[done]) }
      done += 1
      batch.add(value, field, long_values.recalled)
      bytes += value.size
      if bytes >= settings.max_batch_bytes {
        value_table.flush(edit batch)
        bytes = 0
      }
    })

    if done < job.size { fail changed(pile, marks, job[done]) }
    value_table.flush(edit batch)
  })
}

fn changed(pile: Pile, marks: Bookmarks, word: u64) -> io.Error {
  pile.files[marks.file_at(place_in(word))].changed_error()
}

fn wait_for_turn(previous: Turn?) -> Turn? {
  var wait = Wait {}
  loop {
    match SharedSchedule.next(previous) {
      :read(turn) => return turn
      :busy => wait.pause()
      :done => return none
    }
  }
}
