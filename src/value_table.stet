// The flat hash table from each value to the fields that hold it, with linear probing.
//
// Its slots are divided into equal regions. A value's hash picks its region, and a search wraps
// around within that. A core borrows a region to fill it, so that the others can fill the rest.
import masks
import ./field_masks { Field, Mask, Pool, no_fields }
import ./value_keys { ValueKey, no_key }
import ./waits

const slot_bytes = 32
const region_count = 16
const initial_region_slots = 4
const prefetch_distance = 12

type Slot { key: ValueKey, mask: Mask }

const free_slot = Slot { key: no_key, mask: no_fields }

type Entry { key: ValueKey, hash: u64, field: Field }

type Queue { entries: List<Entry> = [], long_values: List<u8> = [] }

// Values that are ready to go into the table.
pub type Batch { by_region: List<Queue> }

pub fn Batch.new() -> Batch { Batch { by_region: List.filled(region_count, Queue {}) } }

// Adds the value if its hash is wanted.
pub inline fn Batch.add(edit self, value: [u8], field: Field, is_wanted: fn(u64) -> Bool) {
  key = ValueKey.of(value)
  hash = key.hash()
  if not is_wanted(hash) { return }
  edit queue = @by_region[Int(hash % region_count)]
  queue.entries.push(Entry { key: key.stored(value, edit queue.long_values), hash, field })
}

// The table has reached its limit on memory, with this many values.
pub data Full { size: Size }

// `size` counts its values, and `longest` is the largest's size.
pub type Region {
  slots: List<Slot>,
  pub readonly pool: Pool,
  long_values: List<u8> = [],
  longest: Size = 0,
  size: Size = 0,
}

// What a region had when it was last given back.
type Usage { size: Size = 0, extra_bytes: Int = 0 }

// The borrower first grows the region to `slots`, and then may add `allowance` bytes beside them.
pub type Loan { number: Size, region: Region, slots: Size, allowance: Int }

// A region is none while it's on loan. Each will have `region_slots` once it has next been lent.
pub type Table {
  regions: List<Region?>,
  usage: List<Usage>,
  region_slots: Size = initial_region_slots,
  longest: Size = 0,
  max_bytes: Int,
  is_full: Bool = false,
}

pub locked port SharedTable = Table { exchange, hand_over }

pub fn Table.new(max_bytes: Int) -> Table {
  empty = Region { slots: List.filled(initial_region_slots, free_slot), pool: Pool.new() }

  Table {
    regions: List.filled(region_count, some(empty)),
    usage: List.filled(region_count, Usage {}),
    max_bytes,
  }
}

pub fn Table.size(self) -> Size { @usage.sum(usage => usage.size) }

// Moves the table out of its port.
pub fn Table.hand_over(edit self) -> Table { replace(edit self, Table.new(0)) }

// Marks each value as being in its field, and empties the batch. After this fails with Full, the
// table can't be used.
pub fn Batch.flush(edit self) {
  var wanted: u64 = 0, finished: Loan? = none, wait = waits.Wait {}
  for number, queue in @by_region {
    if not queue.entries.is_empty() { wanted |= u64(1) << number }
  }

  while wanted != 0 or finished is not none {
    var loan = SharedTable.exchange(finished.take(), wanted) else {
      if wanted != 0 { wait.pause() }
      continue
    }

    edit queue = @by_region[loan.number]
    if loan.region.slots.size < loan.slots { loan.region.grow(loan.slots) }
    loan.region.fill(edit queue, loan.allowance)
    if queue.entries.is_empty() { wanted ^= u64(1) << loan.number }
    finished = loan
  }
}

// Takes one region back, and lends one whose bit is set in `wanted`, unless they're all on loan.
pub fn Table.exchange(edit self, take finished: Loan?, wanted: u64) -> Loan? fails Full {
  if take finished is some(loan) { @take_back(loan.number, take loan.region) }
  if @is_full { fail Full { size: @size() } }

  var rest = wanted
  while rest != 0 {
    number = masks.first_set_bit(rest)
    if @regions[number].take() is some(region) {
      return Loan { number, region, slots: @region_slots, allowance: @bytes_left() / region_count }
    }

    rest = masks.clear_first_set_bit(rest)
  }

  none
}

fn Table.take_back(edit self, number: Size, take region: Region) {
  @usage[number] = Usage { size: region.size, extra_bytes: region.extra_bytes() }
  @longest = max(@longest, region.longest)

  // There's always room for one value, or splitting the work would get nowhere.
  if @bytes_left() < 0 and @size() > 1 { @is_full = true }
  if region.is_crowded() and region.slots.size == @region_slots { @plan_growth() }
  @regions[number] = region
}

// The new slots have to fit beside the old ones, so the last growth may be less than double.
fn Table.plan_growth(edit self) {
  slots = min(2 * @region_slots, @bytes_left() / (slot_bytes * region_count))
  if 2 * slots < 3 * @region_slots { @is_full = true } else { @region_slots = slots }
}

// The longest value isn't counted, since no split of the work could make it any smaller.
fn Table.bytes_left(self) -> Int {
  slots = slot_bytes * region_count * @region_slots
  @max_bytes - slots - @usage.sum(usage => usage.extra_bytes) + @longest
}

pub fn Table.region_count(self) -> Size { @regions.size }

pub fn Table.region(self, number: Int) -> read Region {
  @regions[number] else panic("every region has been given back")
}

fn Region.grow(edit self, size: Size) {
  var larger = List.filled(size, free_slot)
  for slot in @slots {
    if slot.key.is_empty() { continue }
    var at = home_slot(slot.key.hash(), size)
    while not larger[at].key.is_empty() { at = next_slot(at, size) }
    larger[at] = slot
  }

  @slots = larger
}

// Moves entries from the queue into the region. It stops early once its slots are crowded, or it
// has taken more than `allowance` new bytes.
fn Region.fill(edit self, edit queue: Queue, allowance: Int) {
  max_bytes = @extra_bytes() + allowance
  entries = queue.entries[..]

  // A large table isn't in the cache. So an entry's slot is fetched well before its turn, and once
  // that has arrived, so is whatever it points to.
  for at in -2 * prefetch_distance..entries.size {
    if entries.get(at + 2 * prefetch_distance) is some(later) { prefetch_home(@slots, later.hash) }
    if entries.get(at + prefetch_distance) is some(nearer) { @prefetch_beyond(@slots, nearer) }
    if at < 0 { continue }

    @add(entries[at], queue.long_values)
    if @is_crowded() or @extra_bytes() > max_bytes { return queue.entries.remove_range(0, at + 1) }
  }

  queue.entries.clear()
  queue.long_values.clear()
}

inline fn Region.add(edit self, entry: Entry, entry_bytes: [u8]) {
  var at = home_slot(entry.hash, @slots.size)
  while not @slots[at].key.matches(@long_values, entry.key, entry_bytes) {
    if @slots[at].key.is_empty() {
      long_part = entry.key.long_part(entry_bytes)
      @slots[at].key = entry.key.stored(long_part, edit @long_values)
      @longest = max(@longest, long_part.size)
      @size += 1
      break
    }

    at = next_slot(at, @slots.size)
  }

  @slots[at].mask = @pool.add(@slots[at].mask, entry.field)
}

// Calls visit with the place and the mask of each value.
pub inline fn Region.each_value(self, visit: fn(Size, Mask)) {
  for at, slot in @slots {
    if not slot.key.is_empty() { visit(at, slot.mask) }
  }
}

// Returns the value at this place, if it's a whole number.
pub fn Region.number_at(self, at: Int) -> Int? {
  var number: Int? = none
  @slots[at].key.with_value(@long_values, value => { number = value.parse_digits(10) })
  number
}

// Replaces the contents of `value` with the value at this place.
pub fn Region.read_value(self, at: Int, edit value: List<u8>) {
  value.clear()
  @slots[at].key.with_value(@long_values, bytes => value.extend(bytes))
}

// A quarter of the slots are kept free, so that a search soon reaches one.
inline fn Region.is_crowded(self) -> Bool { 4 * @size > 3 * @slots.size }

inline fn Region.extra_bytes(self) -> Int { @long_values.size + @pool.bytes_used }

// Most values are in their home slot or just after it, so these two look no further.
inline fn prefetch_home(slots: [Slot], hash: u64) {
  home = home_slot(hash, slots.size)
  slots.prefetch(home)
  slots.prefetch(home + 2)
}

inline fn Region.prefetch_beyond(self, slots: [Slot], entry: Entry) {
  for slot in slots[home_slot(entry.hash, slots.size)..].first_items(3) {
    if slot.key.is_empty() { return }
    if slot.key.may_match(entry.key) {
      long_part = slot.key.long_part(@long_values)
      long_part.prefetch(0)
      long_part.prefetch(long_part.size - 1)
      return
    }
  }
}

// It goes by the middle of the hash. The high half splits the work, and the lowest bits pick the
// region.
inline fn home_slot(hash: u64, slot_count: Size) -> Int {
  Int(hash.rotate_left(32).mul_high(u64(slot_count)))
}

inline fn next_slot(at: Int, slot_count: Size) -> Int {
  if at + 1 < slot_count { at + 1 } else { 0 }
}
