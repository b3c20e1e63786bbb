// The flat hash table from each value to the fields that hold it.
//
// It's divided into equal regions, and a value's hash picks its region. A core borrows a region to
// fill it, so that the others can fill the rest.
import masks
import ./batches { Batch, region_count }
import ./buckets { bucket_bytes }
import ./field_masks { Format }
import ./growth { Budget, Sample }
import ./regions { Region }
import ./waits

// The table has reached its limit on memory, and has room for about this many values.
pub data Full { size: Size }

// More values have full bitmasks than narrow masks can point to.
pub data OutOfRows {}

// What a region had when it was last given back. `earlier` is from the last time that it was less
// than two thirds of the way to being crowded.
type Usage { size: Size = 0, extra_bytes: Int = 0, earlier: Sample = Sample {} }

// The borrower first grows the region to `homes`, and then may add `allowance` bytes beside them.
pub type Loan { number: Size, region: Region, homes: Size, allowance: Int, old_bytes: Int }

// A region is none while it's on loan. Each will have `homes` once it has next been lent.
// `growing_bytes` counts the old buckets of those that are on loan to grow.
pub type ValueTable {
  regions: List<Region?>,
  usage: List<Usage>,
  homes: Size = 1,
  longest: Size = 0,
  max_bytes: Int,
  growing_bytes: Int = 0,
  is_full: Bool = false,
  is_out_of_rows: Bool = false,
}

pub locked port SharedTable = ValueTable { exchange, take_words_to_recall, hand_over }

// `max_rows` is for each pool of full bitmasks.
pub fn ValueTable.new(format: Format, max_bytes: Int, max_rows: Size? = none) -> ValueTable {
  ValueTable {
    regions: List.filled(region_count, some(Region.new(format, max_rows))),
    usage: List.filled(region_count, Usage {}),
    max_bytes,
  }
}

pub fn ValueTable.size(self) -> Size { @usage.sum(usage => usage.size) }

// Returns how many values like its own would fit in this much memory.
pub fn ValueTable.values_in(self, bytes: Int) -> Int {
  Int(i128(@size()) * i128(bytes) / i128(@bytes_used()))
}

// Moves the table out of its port.
pub fn ValueTable.hand_over(edit self) -> ValueTable {
  replace(edit self, ValueTable.new(:narrow, 0))
}

// Returns the words of the values that have to be read back and added again, in no order.
pub fn ValueTable.take_words_to_recall(edit self) -> List<u64> {
  var by_region = List<List<u64>>()
  for number, edit slot in @regions {
    edit region = slot else panic("every region has been given back")
    by_region.push(region.take_words_to_recall())
    @usage[number].extra_bytes = region.extra_bytes()
  }

  var words = List<u64>()
  words.reserve_exact(by_region.sum(own => own.size))
  for own in take by_region { words.append(own) }
  words
}

// Marks each of the batch's values as being in its field. `expected` is about how many entries the
// whole pass will have. If another core has a region, up to `max_left` bytes for it are left in
// the batch. After this fails, the table can't be used.
pub fn flush(edit batch: Batch, expected: Size = 0, max_left: Size = 0) {
  claim if succeeds and max_left == 0 {
    every queue in batch.queues { queue.size() == 0 }
  }

  for edit queue in batch.queues { queue.free_spare_room() }
  var wanted = regions_with_over(batch, 0), finished: Loan? = none, wait = waits.Wait {}
  loop {
    // If nothing may be left, it goes on wanting each region that has entries waiting.
    invariant max_left > 0 or marks_waiting(wanted, batch)

    var loan = SharedTable.exchange(finished.take(), wanted, expected) else {
      wanted = regions_with_over(batch, max_left)
      if wanted == 0 { return }
      wait.pause()
      continue
    }

    edit queue = batch.queues[loan.number]
    if loan.region.homes < loan.homes { loan.region.grow(loan.homes) }
    loan.region.fill(edit queue, loan.allowance)
    if queue.size() == 0 { wanted ^= u64(1) << loan.number }
    finished = loan
  }
}

spec fn marks_waiting(wanted: u64, batch: Batch) -> Bool {
  every number in 0..region_count { batch.queues[number].size() == 0 or has_bit(wanted, number) }
}

fn regions_with_over(batch: Batch, bytes: Size) -> u64 {
  claim if bytes == 0 { marks_waiting(result, batch) }

  var found: u64 = 0
  for number, queue in batch.queues {
    if queue.bytes() > bytes { found |= u64(1) << number }
  }

  found
}

// Takes one region back, and lends one whose bit is set in `wanted`, if it can.
pub fn ValueTable.exchange(edit self, take finished: Loan?, wanted: u64, expected: Size) -> Loan?
    fails Full | OutOfRows {
  if take finished is some(loan) {
    @growing_bytes -= loan.old_bytes
    @take_back(loan.number, take loan.region, expected)
  }

  if @is_out_of_rows { fail OutOfRows {} }
  if @is_full { fail Full { size: @room() } }
  var rest = wanted
  while rest != 0 {
    loan = @lend(masks.first_set_bit(rest))
    if loan is not none { return loan }
    rest = masks.clear_first_set_bit(rest)
  }

  none
}

// A batch goes in a region at a time, so a small table can be full while some are still empty.
fn ValueTable.room(self) -> Size {
  largest = @usage.map(usage => usage.size).max() else 0
  max(@size(), largest * region_count * 3 / 4)
}

// When memory is tight, fewer regions grow at once.
fn ValueTable.lend(edit self, number: Size) -> Loan? {
  old_homes = try @regions[number]?.homes
  old_bytes = if old_homes < @homes { bucket_bytes * old_homes } else { 0 }
  if old_bytes > 0 and 0 < @growing_bytes and @growing_bytes + old_bytes > @bytes_left() {
    return none
  }

  @growing_bytes += old_bytes
  region = try @regions[number].take()
  Loan { number, region, homes: @homes, allowance: @bytes_left() / region_count, old_bytes }
}

fn ValueTable.take_back(edit self, number: Size, take region: Region, expected: Size) {
  now = Sample { load: region.load, entries: region.entries_added }
  is_early = 3 * region.load < 2 * regions.max_load(region.homes)
  earlier = if is_early { now } else { @usage[number].earlier }
  @usage[number] = Usage { size: region.size, extra_bytes: region.extra_bytes(), earlier }
  @longest = max(@longest, region.store.longest)

  // There's always room for one value, or splitting the work would get nowhere.
  if (@bytes_left() < 0 or region.store.is_nearly_full()) and @size() > 1 { @is_full = true }
  if region.is_out_of_rows() { @is_out_of_rows = true }
  if region.is_crowded() and region.homes == @homes {
    @plan_growth(growth.forecast(earlier, now, expected / region_count))
  }

  @regions[number] = region
}

fn ValueTable.plan_growth(edit self, final_load: F64) {
  extra_bytes = @usage.sum(usage => usage.extra_bytes) - @longest
  budget = Budget { max_bytes: @max_bytes, extra_bytes }
  if growth.next_homes(@homes, final_load, budget) is some(homes) {
    @homes = homes
  } else if @size() <= 1 {
    @homes += 1
  } else {
    @is_full = true
  }
}

// The longest value isn't counted, since no split of the work could make it any smaller.
pub fn ValueTable.bytes_left(self) -> Int { @max_bytes - @bytes_used() + @longest }

fn ValueTable.bytes_used(self) -> Int {
  bucket_bytes * region_count * @homes + @usage.sum(usage => usage.extra_bytes)
}

pub fn ValueTable.region(self, number: Int) -> read Region {
  @regions[number] else panic("every region has been given back")
}
