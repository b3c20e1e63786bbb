// The flat hash table from each value to the fields that hold it.
//
// It's divided into equal regions, and a value's hash picks its region. A core borrows a region to
// fill it, so that the others can fill the rest.
import masks
import ./batches { Batch, region_count }
import ./field_masks { Format }
import ./long_values { Place }
import ./regions { Region, bucket_bytes }
import ./waits

// The table has reached its limit on memory, with this many values.
pub data Full { size: Size }

// What a region had when it was last given back.
type Usage { size: Size = 0, extra_bytes: Int = 0 }

// The borrower first grows the region to `homes`, and then may add `allowance` bytes beside them.
pub type Loan { number: Size, region: Region, homes: Size, allowance: Int }

// A region is none while it's on loan. Each will have `homes` once it has next been lent.
pub type Table {
  regions: List<Region?>,
  usage: List<Usage>,
  homes: Size = 1,
  longest: Size = 0,
  max_bytes: Int,
  is_full: Bool = false,
}

pub locked port SharedTable = Table { exchange, take_places_to_recall, hand_over }

pub fn Table.new(format: Format, max_bytes: Int) -> Table {
  Table {
    regions: List.filled(region_count, some(Region.new(format))),
    usage: List.filled(region_count, Usage {}),
    max_bytes,
  }
}

pub fn Table.size(self) -> Size { @usage.sum(usage => usage.size) }

// Moves the table out of its port.
pub fn Table.hand_over(edit self) -> Table { replace(edit self, Table.new(:narrow, 0)) }

// Returns the places of the values that have to be read back and added again, in no order.
pub fn Table.take_places_to_recall(edit self) -> List<Place> {
  var places = List<Place>()
  for number, edit slot in @regions {
    edit region = slot else panic("every region has been given back")
    places.append(region.take_places_to_recall())
    @usage[number].extra_bytes = region.extra_bytes()
  }

  places
}

// Marks each value as being in its field, and empties the batch. After this fails with Full, the
// table can't be used.
pub fn flush(edit batch: Batch) {
  var wanted: u64 = 0, finished: Loan? = none, wait = waits.Wait {}
  for number, queue in batch.queues {
    if queue.size() > 0 { wanted |= u64(1) << number }
  }

  while wanted != 0 or finished is not none {
    var loan = SharedTable.exchange(finished.take(), wanted) else {
      if wanted != 0 { wait.pause() }
      continue
    }

    edit queue = batch.queues[loan.number]
    if loan.region.homes < loan.homes { loan.region.grow(loan.homes) }
    loan.region.fill(edit queue, loan.allowance)
    if queue.size() == 0 { wanted ^= u64(1) << loan.number }
    finished = loan
  }
}

// Takes one region back, and lends one whose bit is set in `wanted`, unless they're all on loan.
pub fn Table.exchange(edit self, take finished: Loan?, wanted: u64) -> Loan? fails Full {
  if take finished is some(loan) { @take_back(loan.number, take loan.region) }
  if @is_full { fail Full { size: @size() } }

  var rest = wanted
  while rest != 0 {
    number = masks.first_set_bit(rest)
    if @regions[number].take() is some(region) {
      return Loan { number, region, homes: @homes, allowance: @bytes_left() / region_count }
    }

    rest = masks.clear_first_set_bit(rest)
  }

  none
}

fn Table.take_back(edit self, number: Size, take region: Region) {
  @usage[number] = Usage { size: region.size, extra_bytes: region.extra_bytes() }
  @longest = max(@longest, region.store.longest)

  // There's always room for one value, or splitting the work would get nowhere.
  if (@bytes_left() < 0 or region.is_exhausted()) and @size() > 1 { @is_full = true }
  if region.is_crowded() and region.homes == @homes { @plan_growth() }
  @regions[number] = region
}

// The new buckets have to fit beside the old ones, so the last growth may be less than double.
fn Table.plan_growth(edit self) {
  homes = min(2 * @homes, @bytes_left() / (bucket_bytes * region_count))
  if @size() <= 1 {
    @homes *= 2
  } else if 2 * homes < 3 * @homes {
    @is_full = true
  } else {
    @homes = homes
  }
}

// The longest value isn't counted, since no split of the work could make it any smaller.
fn Table.bytes_left(self) -> Int {
  home_bytes = bucket_bytes * region_count * @homes
  @max_bytes - home_bytes - @usage.sum(usage => usage.extra_bytes) + @longest
}

pub fn Table.region(self, number: Int) -> read Region {
  @regions[number] else panic("every region has been given back")
}
