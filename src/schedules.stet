// Deals out the pile to the cores, a chunk at a time.
//
// Only reading a chunk shows where its last row ends, so one core at a time has a turn at a file.
// The files advance together, in stretches, so that they all end at about the same time.
import ./data_files { Unreadable }

const stretches_per_file = 32
const min_stretch_bytes = 1 << 20

// A turn to read the chunk at offset `start`. The core keeps to this file up to `stretch_end`.
pub data Turn { file: Int, start: Int, stretch_end: Int }

// `busy` means that other cores have turns at all of the files that are left.
pub type Next = read(Turn) | busy | done

type Cursor { at: Int, end: Int, is_taken: Bool = false }

// `queue` has at least the files that aren't finished, in the order of their next stretches.
pub type Schedule {
  cursors: List<Cursor>,
  queue: Deque<Int>,
  problem: (Turn, Unreadable)? = none,
  pub readonly total_bytes: Size,
  bytes_read: Size = 0,
}

pub locked port SharedSchedule = Schedule { next, finish, reject, stop, progress, first_problem }

// Each file is given as the offsets to read from and to.
pub fn Schedule.new(spans: [(Int, Int)]) -> Schedule {
  var queue = Deque<Int>()
  for file in 0..spans.size { queue.push_back(file) }
  cursors = spans.map(((at, end)) => Cursor { at, end })
  Schedule { cursors, queue, total_bytes: cursors.sum(cursor => cursor.end - cursor.at) }
}

// `previous` is the core's last turn. Each turn has to be ended by `finish`, `reject` or `stop`.
pub fn Schedule.next(edit self, previous: Turn?) -> Next {
  if previous is some(last) {
    edit cursor = @cursors[last.file]
    if not cursor.is_taken and cursor.at < min(last.stretch_end, cursor.end) {
      cursor.is_taken = true
      return :read(Turn { ..last, start: cursor.at })
    }
  }

  for _ in 0..@queue.size {
    file = @queue.pop_front() else break
    edit cursor = @cursors[file]
    if cursor.at >= cursor.end { continue }
    @queue.push_back(file)
    if not replace(edit cursor.is_taken, true) {
      stretch = max(cursor.end / stretches_per_file, min_stretch_bytes)
      return :read(Turn { file, start: cursor.at, stretch_end: cursor.at + stretch })
    }
  }

  if @queue.is_empty() { :done } else { :busy }
}

// The turn's chunk had this many bytes.
pub fn Schedule.finish(edit self, turn: Turn, size: Size) {
  @cursors[turn.file].at = turn.start + size
  @cursors[turn.file].is_taken = false
  @bytes_read += size
}

// The turn's chunk is unreadable. The files before it are still read, so that the problem that's
// reported is the first in the pile, whichever core found it.
pub fn Schedule.reject(edit self, turn: Turn, take problem: Unreadable) {
  for edit cursor in @cursors[turn.file..] { cursor.end = 0 }
  if @problem is some((first, _)) and (first.file, first.start) < (turn.file, turn.start) { return }
  @problem = (turn, problem)
}

pub fn Schedule.stop(edit self) {
  for edit cursor in @cursors { cursor.end = 0 }
}

// Returns the number of bytes that have been read.
pub fn Schedule.progress(self) -> Size { @bytes_read }

pub fn Schedule.first_problem(self) -> Unreadable? { @problem.map(found => found.1) }
