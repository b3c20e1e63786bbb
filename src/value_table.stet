// The flat hash table from each value to the fields that hold it, with linear probing.
import ./field_masks { Field, Mask, Pool, no_fields }
import ./value_keys { ValueKey, no_key }

const slot_bytes = 32
const initial_slots = 8
const prefetch_distance = 16
const recent_buckets = 4096

type Slot { key: ValueKey, mask: Mask }

const free_slot = Slot { key: no_key, mask: no_fields }

type Entry { key: ValueKey, hash: u64, field: Field }

// Values that are ready to go into the table. Other cores fill batches while one inserts them.
// `recent` has, for each of a few buckets of hashes and fields, the position of its last entry.
pub type Batch { entries: List<Entry>, long_values: List<u8>, recent: List<Size> }

pub fn Batch.new() -> Batch {
  Batch { entries: [], long_values: [], recent: List.filled(recent_buckets, Size(0)) }
}

// Adds the value if its hash is wanted. Most columns repeat a few values, and dropping the repeats
// here takes that work from the one core that inserts.
pub inline fn Batch.add(edit self, value: [u8], field: Field, is_wanted: fn(u64) -> Bool) {
  key = ValueKey.of(value)
  hash = key.hash()
  if not is_wanted(hash) { return }

  bucket = Int((hash +% u64(field)) % recent_buckets)
  if @entries.get(@recent[bucket]) is some(earlier) {
    if earlier.field == field and earlier.key.matches(@long_values, key, value) { return }
  }

  @recent[bucket] = @entries.size
  @entries.push(Entry { key: key.stored(value, edit @long_values), hash, field })
}

// The table has reached its limit on memory, with this many values.
pub data Full { size: Size }

// At least a quarter of the slots are free, so a search soon reaches one.
pub type Table {
  slots: List<Slot>,
  long_values: List<u8>,
  longest: Size,
  pool: Pool,
  max_bytes: Int,
  pub readonly size: Size,
}

pub fn Table.new(field_count: Size, max_bytes: Int) -> Table {
  slots = List.filled(initial_slots, free_slot)
  Table { slots, long_values: [], longest: 0, pool: Pool.new(field_count), max_bytes, size: 0 }
}

// Marks each value as being in its field. After failing with Full, the table has only some of them.
pub fn Table.add_all(edit self, batch: Batch) {
  for at, entry in batch.entries {
    // A large table isn't in the cache, so start fetching a later value's slot now.
    if batch.entries.get(at + 2 * prefetch_distance) is some(later) {
      home = home_slot(later.hash, @slots.size)
      @slots.prefetch(home)
      @slots.prefetch(home + 2)
    }

    // A nearer one's slot has arrived, so start on what that points to.
    if batch.entries.get(at + prefetch_distance) is some(nearer) { @prefetch_beyond_slot(nearer) }

    @add(entry, batch.long_values)
    if 4 * @size > 3 * @slots.size { @grow() }
    if @bytes_left() < 0 { fail Full { size: @size } }
  }
}

// Calls visit once for each value, with the fields that hold it.
pub inline fn Table.sweep(self, visit: fn([u8], [Field])) {
  var fields = List<Field>()
  for at, slot in @slots {
    if @slots.get(at + 2 * prefetch_distance) is some(later) { @pool.prefetch_all(later.mask) }
    if slot.key.is_empty() { continue }
    @pool.list(slot.mask, edit fields)
    slot.key.with_value(@long_values, value => visit(value, fields))
  }
}

// Most values are in their home slot or just after it, so it looks no further.
inline fn Table.prefetch_beyond_slot(self, entry: Entry) {
  for slot in @slots[home_slot(entry.hash, @slots.size)..].first_items(4) {
    if slot.key.is_empty() { return }
    if slot.key.may_match(entry.key) {
      @pool.prefetch(slot.mask, entry.field)
      long_part = slot.key.long_part(@long_values)
      long_part.prefetch(0)
      long_part.prefetch(long_part.size - 1)
      return
    }
  }
}

inline fn Table.add(edit self, entry: Entry, entry_bytes: [u8]) {
  var at = home_slot(entry.hash, @slots.size)
  while not @slots[at].key.matches(@long_values, entry.key, entry_bytes) {
    if @slots[at].key.is_empty() {
      long_part = entry.key.long_part(entry_bytes)
      @slots[at].key = entry.key.stored(long_part, edit @long_values)
      @longest = max(@longest, long_part.size)
      @size += 1
      break
    }

    at = next_slot(at, @slots.size)
  }

  @slots[at].mask = @pool.add(@slots[at].mask, entry.field)
}

// The longest value isn't counted, since no split of the work could make it any smaller.
inline fn Table.bytes_left(self) -> Int {
  @max_bytes - slot_bytes * @slots.size - (@long_values.size - @longest) - @pool.bytes_used()
}

// The new slots have to fit beside the old ones, so the last growth may be less than double.
fn Table.grow(edit self) {
  count = min(2 * @slots.size, @bytes_left() / slot_bytes)
  if 4 * count < 5 * @slots.size { fail Full { size: @size } }

  var larger = List.filled(count, free_slot)
  for slot in @slots {
    if slot.key.is_empty() { continue }
    var at = home_slot(slot.key.hash(), count)
    while not larger[at].key.is_empty() { at = next_slot(at, count) }
    larger[at] = slot
  }

  @slots = larger
}

// It goes by the low half of the hash, because the work is split by the high half.
inline fn home_slot(hash: u64, slot_count: Size) -> Int {
  Int(hash.rotate_left(32).mul_high(u64(slot_count)))
}

inline fn next_slot(at: Int, slot_count: Size) -> Int {
  if at + 1 < slot_count { at + 1 } else { 0 }
}
