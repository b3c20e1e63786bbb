// Reads a data file in chunks of whole rows, as many times as the work needs.
import io
import ./cells { Scanner, Separator, UnclosedQuote }
import ./chunks { Chunk }
import ./corrections { Correction, LineNumber }
import ./layouts { Layout }

const byte_order_mark = "\u{feff}"

// A sample starts at this size, and doubles until it has enough lines to guess a layout from.
const first_sample_bytes = 1 << 14

// The header is read along with the rows that end within this many bytes, and an unclosed quote in
// any of those is refused then.
pub const header_chunk_bytes = 1 << 14

// The sample goes on this far past its lines, since the last of them may be inside a quoted cell.
const sample_margin_bytes = 1 << 20

// A given header line is searched for in pieces of this size.
const line_search_bytes = 1 << 14

// Cells that are this close together are read back by one call, up to a limit.
const max_gap_bytes = 1 << 12
const max_window_bytes = 1 << 17
const usual_cell_bytes = 256

// Workbooks, archives and UTF-16 all have a zero byte this near their start.
const signature_bytes = 256

pub type ChunkBytes = Size where it > 0 and it % cells.block_bytes == 0

// Each holds the file's name.
pub type Unreadable =
  | not_file(Text)
  | not_text(Text)
  | unclosed_quote(Text, line: Int)
  | no_header_line(Text, line: Int)

pub fn Unreadable.message(self) -> Text {
  match self {
    :not_file(name) => "{name}: it can't be read twice. Save it as a file first"
    :not_text(name) => "{name}: it's binary or UTF-16. Save it as CSV first"
    :unclosed_quote(name, line) => "{name}: line {line}: a quote isn't closed where its cell ends"
    :no_header_line(name, line) =>
      "{name}: line {line} can't be the header, since it's empty or past the end of the file"
  }
}

// `stat` is from when it was first opened, and its rows of data begin at offset `data_start`.
pub type DataFile {
  path: Path,
  pub readonly name: Text,
  pub readonly stat: io.Stat,
  pub readonly layout: Layout,
  pub readonly field_names: List<Text>,
  pub readonly data_start: Int,
}

// Where a file's header is. One that's `guessed` is the first row below any titles.
type Header = guessed | on_line(Int) | absent

fn Header.of(given_line: LineNumber?, has_by_default: Bool) -> Header {
  match given_line {
    none => if has_by_default { :guessed } else { :absent }
    some(0) => :absent
    some(line) => :on_line(line)
  }
}

// Reads just enough of the file to find its fields. A given header line overrides
// `header_by_default`.
pub fn DataFile.inspect(
  path: Path,
  header_by_default: Bool,
  given: Correction = Correction {},
) -> DataFile {
  // Whatever the file holds, no guess overrides what the user says of it.
  claim if succeeds and given.separator is some(separator) { result.layout.separator == separator }
  claim if succeeds and given.header_line is not none {
    result.layout.start == 0 and result.layout.title_rows == 0
  }

  stat = stat_of_file(path)
  header = Header.of(given.header_line, header_by_default)
  sample = LayoutSample.read(path, stat.size, header)
  layout = sample.layout(given.separator, header)
  data_start = sample.text_start() + layout.start
  var file = DataFile { path, name: path.display(), stat, layout, field_names: [], data_start }
  while file.field_names.is_empty() and file.data_start < stat.size {
    file.read_header(has_header: header is not :absent)
  }

  file
}

// Refuses what's missing, or isn't a regular file.
fn stat_of_file(path: Path) -> io.Stat {
  stat = io.stat(path) else fail io.error(path, :missing)
  if stat.kind is not :file { fail Unreadable.not_file(path.display()) }
  stat
}

// The lines that a layout is guessed from, which were read at offset `start`.
type LayoutSample { start: Int, bytes: List<u8> }

fn LayoutSample.text(self) -> [u8] { @bytes.strip_prefix(byte_order_mark) else @bytes[..] }

fn LayoutSample.text_start(self) -> Int { @start + @bytes.size - @text().size }

// If the header is on a given line, the file is read as if it began there.
fn LayoutSample.read(path: Path, file_size: Int, header: Header) -> LayoutSample {
  (opened, name) = (io.open(path), path.display())
  :on_line(line) = header else return LayoutSample.at(opened, name, 0, file_size)
  start = find_line(opened, file_size, line) else fail Unreadable.no_header_line(name, line)
  sample = LayoutSample.at(opened, name, start, file_size)
  if sample.text().first() is none | some('\r' | '\n') {
    fail Unreadable.no_header_line(name, line)
  }

  sample
}

fn LayoutSample.at(opened: io.File, name: Text, start: Int, file_size: Int) -> LayoutSample {
  bytes = read_sample_lines(opened, start, file_size - start)
  if bytes.first_items(signature_bytes).has(0) { fail Unreadable.not_text(name) }
  LayoutSample { start, bytes }
}

// Returns the offset of the first byte of this line, unless the file ends before it.
fn find_line(opened: io.File, file_size: Int, wanted: Int) -> Int? {
  var line = 1, previous = u8(0)
  for start in 0..file_size by line_search_bytes {
    for at, byte in read_bytes(opened, start, min(line_search_bytes, file_size - start)) {
      if line == wanted and not (previous == '\r' and byte == '\n') { return start + at }
      if ends_line(byte, previous) { line += 1 }
      previous = byte
    }
  }

  none
}

// Returns enough lines to guess a layout from, out of the `left` bytes that begin at offset
// `start`.
fn read_sample_lines(opened: io.File, start: Int, left: Int) -> List<u8> {
  var size = first_sample_bytes
  loop {
    sample = read_bytes(opened, start, min(size, left))
    lines = max(sample.count(byte => byte == '\n'), sample.count(byte => byte == '\r'))
    if size >= left { return sample }
    if lines >= layouts.sample_lines {
      return read_bytes(opened, start, min(size + sample_margin_bytes, left))
    }

    size *= 2
  }
}

// Titles are only skipped above a header that's guessed. With no header, a sparse first row is
// data.
fn LayoutSample.layout(self, separator: Separator?, header: Header) -> Layout {
  guessed = layouts.guess(@text(), separator)
  if header is :guessed { guessed } else { Layout { ..guessed, start: 0, title_rows: 0 } }
}

// If the next chunk has only empty lines, this just moves past them.
fn DataFile.read_header(edit self, has_header: Bool) {
  rows = @read_rows(@data_start, header_chunk_bytes)
  (headings, size) = layouts.first_row(rows, @layout.separator) catch UnclosedQuote(_) {
    fail @locate_quote(@data_start, rows)
  }

  if has_header or headings.is_empty() {
    @field_names = layouts.field_names(headings)
    @data_start += size
  } else {
    @field_names =
      layouts.field_names(List<Text>.filled(max(headings.size, @layout.usual_width), ""))
  }
}

// Returns the whole rows that end within `size` bytes of offset `start`, where a row begins. If
// none does, it returns as much more as the first one needs. It reuses the memory of `buffer`.
pub fn DataFile.read_chunk(
  self,
  start: Int,
  size: ChunkBytes,
  take buffer: List<u8> = [],
) -> Chunk {
  require start < @stat.size

  (opened, left) = (io.open(@path), @stat.size - start)
  var piece = take buffer
  count = min(size, left)
  piece.grow_to(count + chunks.padding, 0)

  // Unlike `read_exact`, this gives up on a slow disk.
  found = opened.read_at(start, edit piece[..count]) catch io.Error { reason: :busy, .. } {
    piece[..count].copy_from(read_bytes(opened, start, count))
    count
  }

  if found != count or opened.stat() != @stat { fail opened.error(:changed) }
  chunk = Chunk.of(piece, count, @layout.separator, is_whole: size >= left)
  if chunk.size > 0 { return chunk }

  rows = @read_rows(start, size)
  size_read = rows.size
  Chunk.of(rows, size_read, @layout.separator, is_whole: true)
}

// Returns the text of the same rows. It holds none of a long row until it has found its end.
fn DataFile.read_rows(self, start: Int, size: ChunkBytes) -> List<u8> {
  require start < @stat.size

  // It's opened each time, since a pile may have more files than a program can keep open.
  opened = io.open(@path)
  var scanner = Scanner.new(@layout.separator), at = start
  loop {
    var piece = read_bytes(opened, at, min(size, @stat.size - at))
    row_end = scanner.last_row_end(piece)
    is_last = at + piece.size == @stat.size
    end = (if is_last { piece.size } else { row_end }) else {
      at += size
      continue
    }

    if at == start {
      piece.truncate(end)
    } else if is_last and row_end is none and scanner.is_in_quotes() {
      // This row is all the rest of the file, which may not fit in memory.
      fail Unreadable.unclosed_quote(@name, @line_at(start))
    } else {
      piece = read_bytes(opened, start, at + end - start)
    }

    // Counts from two versions of a file wouldn't be exact for either.
    if opened.stat() != @stat { fail opened.error(:changed) }
    return piece
  }
}

// Calls visit with the text of the cell at each offset. They have to be in order, and to have been
// read before.
pub fn DataFile.each_cell_at<E>(self, offsets: [Int], visit: fn([u8]) fails E | io.Error) {
  opened = io.open(@path)
  var window = List<u8>(), start = 0, scratch = List<u8>()
  for at, offset in offsets {
    var margin = usual_cell_bytes
    loop {
      rest = window[min(offset - start, window.size)..]
      size = cells.first_cell_size(rest, @layout.separator)
      if size is not none or start + window.size == @stat.size {
        if not cells.with_text(rest[..size else rest.size], edit scratch, visit) {
          fail opened.error(:changed)
        }

        break
      }

      end = min(last_nearby(offsets[at..]) + margin, @stat.size)
      (window, start) = (read_bytes(opened, offset, end - offset), offset)

      // The table mustn't be given a value that isn't the one which it bookmarked.
      if opened.stat() != @stat { fail opened.error(:changed) }
      margin *= 2
    }
  }
}

pub fn DataFile.changed_error(self) -> io.Error { io.error(@path, :changed) }

// Returns the last offset that's worth reading along with the first.
fn last_nearby(offsets: [Int]) -> Int {
  var last = offsets[0]
  for offset in offsets {
    if offset - last > max_gap_bytes or offset - offsets[0] > max_window_bytes { break }
    last = offset
  }

  last
}

// Returns the number of the line that has this offset, as an editor would show it.
pub fn DataFile.line_at(self, offset: Int) -> Int {
  var line = 1, previous = u8(0)
  io.open(@path).read_with(max_bytes: offset, piece => {
    for byte in piece {
      if ends_line(byte, previous) { line += 1 }
      previous = byte
    }
  })

  line
}

// A CR LF counts once, at its CR.
fn ends_line(byte: u8, previous: u8) -> Bool { byte == '\r' or (byte == '\n' and previous != '\r') }

// Describes the first unclosed quote in some rows, which were read from offset `start`.
pub fn DataFile.locate_quote(self, start: Int, rows: [u8]) -> Unreadable {
  cells.each_cell(rows, @layout.separator, _ => {}) catch quote {
    return :unclosed_quote(@name, @line_at(start + quote.offset))
  }

  panic("the rows have an unclosed quote")
}

fn read_bytes(opened: io.File, at: Int, size: Int) -> List<u8> {
  opened.read_exact(at, size) else fail opened.error(:changed)
}
