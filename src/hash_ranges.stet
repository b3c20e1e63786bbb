// Splits the work by hash. Every copy of a value has the same hash, so each range of hashes can be
// counted by itself, and the counts added up.

// Ranges go by the high half of a hash.
const position_count = 1 << 32

type Position = Int where 0 <= it <= position_count

pub type HashRange { start: Position, end: Position } where start < end

pub const every_hash = HashRange { start: 0, end: position_count }

claim every hash: u64 { every_hash.has(hash) and not every_hash.is_past(hash) }

pub inline fn HashRange.has(self, hash: u64) -> Bool { @start <= Int(hash >> 32) < @end }

// The ranges are counted in order, so this says whether an earlier one had the hash.
pub spec fn HashRange.is_past(self, hash: u64) -> Bool { Int(hash >> 32) < @start }

pub spec fn HashRange.width(self) -> Int { @end - @start }

// Counts the positions in this range and in those after it.
pub spec fn HashRange.positions_left(self) -> Int { position_count - @start }

pub fn HashRange.can_narrow(self) -> Bool { @end - @start > 1 }

// Returns the range to try in place of this one, which filled the table after `done` of the pile's
// `total` bytes.
pub fn HashRange.narrowed(self, done: Size, total: Size) -> HashRange {
  require @can_narrow(), 0 < done <= total

  // The same hashes are left to count, and the retries can't go on forever.
  claim every hash: u64 { result.is_past(hash) == @is_past(hash) }
  claim result.positions_left() == @positions_left() and result.width() < @width()

  HashRange { start: @start, end: @start + min(@scaled_width(done, total), (@end - @start) / 2) }
}

// Returns the range to count after this one, which had `size` values, for a table with room for
// about `room`.
pub fn HashRange.following(self, size: Size, room: Int) -> HashRange? {
  // No hash is skipped or counted twice, and the work ends only when all have been counted.
  claim if result is some(next) {
    every hash: u64 {
      next.is_past(hash) == (@is_past(hash) or @has(hash))
        and not (next.is_past(hash) and next.has(hash))
    }
  }

  claim if result is none {
    every hash: u64 { @is_past(hash) or @has(hash) }
  }

  // A range that left half of the room is followed by a wider one, unless that's the last.
  claim if result is some(next) and room > 2 * size {
    next.end == position_count or next.width() > @width()
  }

  claim if result is some(next) { next.positions_left() < @positions_left() }

  if @end == position_count { return none }
  HashRange { start: @end, end: min(@end + @scaled_width(room + 1, size + 1), position_count) }
}

// It aims an eighth low, since a range that's too wide wastes most of a pass. It rounds up, so that
// the narrowest range can grow again.
fn HashRange.scaled_width(self, times: Int, over: Int) -> Position {
  require times > 0, over > 0
  claim result >= 1
  claim if times >= 2 * over { result == position_count or result > @width() }

  scaled = 1 + (7 * i128(@end - @start) * i128(times) - 1) / (8 * i128(over))
  Int(min(scaled, position_count))
}
