// The flat hash table from each value to the fields that hold it, with linear probing.
//
// Its one array of slots is divided into equal regions. A value's hash picks its region, and a
// search wraps around within that. So each core can fill a region of its own, with no lock.
import parallel
import ./field_masks { Field, Mask, Pool, no_fields }
import ./value_keys { ValueKey, no_key }

const slot_bytes = 32
const region_count = 16
const initial_region_slots = 4
const prefetch_distance = 12

// The most cores that sweep. Each needs a total of its own, which may be large.
const sweepers = 4

type Slot { key: ValueKey, mask: Mask }

const free_slot = Slot { key: no_key, mask: no_fields }

type Entry { key: ValueKey, hash: u64, field: Field }

// Values that are ready to go into the table.
pub type Batch { by_region: List<List<Entry>>, long_values: List<u8> }

pub fn Batch.new() -> Batch {
  Batch { by_region: List.filled(region_count, List<Entry>()), long_values: [] }
}

// Adds the value if its hash is wanted.
pub inline fn Batch.add(edit self, value: [u8], field: Field, is_wanted: fn(u64) -> Bool) {
  key = ValueKey.of(value)
  hash = key.hash()
  if not is_wanted(hash) { return }
  entry = Entry { key: key.stored(value, edit @long_values), hash, field }
  @by_region[Int(hash % region_count)].push(entry)
}

// Empties the batch, and keeps its memory.
pub fn Batch.clear(edit self) {
  for edit entries in @by_region { entries.clear() }
  @long_values.clear()
}

// The table has reached its limit on memory, with this many values.
pub data Full { size: Size }

// What a region's slots point to. `size` counts its values, and `longest` is the largest's size.
type Region { pool: Pool, long_values: List<u8> = [], longest: Size = 0, size: Size = 0 }

// The next entry that a region has to add, from a list of batches.
type Progress { batch: Size = 0, entry: Size = 0 }

pub type Table { slots: List<Slot>, regions: List<Region>, max_bytes: Int }

pub fn Table.new(field_count: Size, max_bytes: Int) -> Table {
  Table {
    slots: List.filled(region_count * initial_region_slots, free_slot),
    regions: List.filled(region_count, Region { pool: Pool.new(field_count) }),
    max_bytes,
  }
}

pub fn Table.size(self) -> Size { @regions.sum(region => region.size) }

// Marks each value as being in its field. After it fails with Full, the table can't be used.
pub fn Table.add_all(edit self, batches: [Batch]) {
  var progress = List.filled(region_count, Progress {})
  while progress.any(next => next.batch < batches.size) {
    (width, allowance) = (@region_slots(), @bytes_left() / region_count)
    edit slots = @slots
    edit regions = @regions
    parallel.each_index(region_count, k => {
      edit own = slots.chunk(k, width)
      progress[k] = regions[k].fill(edit own, k, batches, progress[k], allowance)
    })

    // There's always room for one value, or splitting the work would get nowhere.
    if @bytes_left() < 0 and @size() > 1 { fail Full { size: @size() } }
    if @regions.any(region => region.is_crowded(width)) { @grow() }
  }
}

// Calls `add` once for each value, with the fields that hold it. Several cores each add to a copy
// of `empty`, and `join` puts their totals together.
pub fn Table.sweep<T: Owned + Copy>(
  self,
  empty: T,
  add: pure fn(edit T, [u8], [Field]),
  join: pure fn(edit T, take T),
) -> T {
  parallel.fold(region_count, sweepers, empty, (edit total, k) => {
    slots = @slots.chunk(k, @region_slots())
    @regions[k].each_value(slots, (value, fields) => add(edit total, value, fields))
  }, join)
}

fn Table.region_slots(self) -> Size { @slots.size / region_count }

// The longest value isn't counted, since no split of the work could make it any smaller.
fn Table.bytes_left(self) -> Int {
  var left = @max_bytes - slot_bytes * @slots.size, longest = 0
  for region in @regions {
    left -= region.bytes_used()
    longest = max(longest, region.longest)
  }

  left + longest
}

// The new slots have to fit beside the old ones, so the last growth may be less than double.
fn Table.grow(edit self) {
  width = @region_slots()
  new_width = min(2 * width, @bytes_left() / (slot_bytes * region_count))
  if 2 * new_width < 3 * width { fail Full { size: @size() } }

  var larger = List.filled(region_count * new_width, free_slot)
  larger.parallel_chunks(new_width, (start, edit own) => {
    for slot in @slots.chunk(start / new_width, width) {
      if slot.key.is_empty() { continue }
      var at = home_slot(slot.key.hash(), own.size)
      while not own[at].key.is_empty() { at = next_slot(at, own.size) }
      own[at] = slot
    }
  })

  @slots = larger
}

// Adds the entries for region `number`, and returns how far it got. It stops early once its slots
// are crowded, or it has taken more than `allowance` new bytes.
fn Region.fill(
  edit self,
  edit slots: [Slot],
  number: Int,
  batches: [Batch],
  from: Progress,
  allowance: Int,
) -> Progress {
  max_bytes = @bytes_used() + allowance
  for batch in from.batch..batches.size {
    entries = batches[batch].by_region[number]
    first = if batch == from.batch { from.entry } else { 0 }

    // A large table isn't in the cache. So an entry's slot is fetched well before its turn, and
    // once that has arrived, so is whatever it points to.
    for at in first - 2 * prefetch_distance..entries.size {
      if entries.get(at + 2 * prefetch_distance) is some(later) { prefetch_home(slots, later.hash) }
      if entries.get(at + prefetch_distance) is some(nearer) { @prefetch_beyond(slots, nearer) }
      if at < first { continue }

      @add(edit slots, entries[at], batches[batch].long_values)
      if @is_crowded(slots.size) or @bytes_used() > max_bytes {
        return Progress { batch, entry: at + 1 }
      }
    }
  }

  Progress { batch: batches.size }
}

inline fn Region.add(edit self, edit slots: [Slot], entry: Entry, entry_bytes: [u8]) {
  var at = home_slot(entry.hash, slots.size)
  while not slots[at].key.matches(@long_values, entry.key, entry_bytes) {
    if slots[at].key.is_empty() {
      long_part = entry.key.long_part(entry_bytes)
      slots[at].key = entry.key.stored(long_part, edit @long_values)
      @longest = max(@longest, long_part.size)
      @size += 1
      break
    }

    at = next_slot(at, slots.size)
  }

  slots[at].mask = @pool.add(slots[at].mask, entry.field)
}

inline fn Region.each_value(self, slots: [Slot], visit: fn([u8], [Field])) {
  var fields = List<Field>()
  for at, slot in slots {
    if slots.get(at + 2 * prefetch_distance) is some(later) { @pool.prefetch_all(later.mask) }
    if slot.key.is_empty() { continue }
    @pool.list(slot.mask, edit fields)
    slot.key.with_value(@long_values, value => visit(value, fields))
  }
}

// A quarter of the slots are kept free, so that a search soon reaches one.
inline fn Region.is_crowded(self, slot_count: Size) -> Bool { 4 * @size > 3 * slot_count }

inline fn Region.bytes_used(self) -> Int { @long_values.size + @pool.bytes_used() }

// Most values are in their home slot or just after it, so these two look no further.
inline fn prefetch_home(slots: [Slot], hash: u64) {
  home = home_slot(hash, slots.size)
  slots.prefetch(home)
  slots.prefetch(home + 2)
}

inline fn Region.prefetch_beyond(self, slots: [Slot], entry: Entry) {
  for slot in slots[home_slot(entry.hash, slots.size)..].first_items(3) {
    if slot.key.is_empty() { return }
    if slot.key.may_match(entry.key) {
      @pool.prefetch(slot.mask, entry.field)
      long_part = slot.key.long_part(@long_values)
      long_part.prefetch(0)
      long_part.prefetch(long_part.size - 1)
      return
    }
  }
}

// It goes by the middle of the hash. The high half splits the work, and the lowest bits pick the
// region.
inline fn home_slot(hash: u64, slot_count: Size) -> Int {
  Int(hash.rotate_left(32).mul_high(u64(slot_count)))
}

inline fn next_slot(at: Int, slot_count: Size) -> Int {
  if at + 1 < slot_count { at + 1 } else { 0 }
}
