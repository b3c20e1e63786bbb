// One region of the table: its buckets, and the bitmasks and long values that they point to.
import ./batches { Entry, LongEntry, Queue }
import ./bookmark_counts { BookmarkCounts }
import ./buckets {
  Bucket, bits_where, bucket_at, bucket_bytes, bucket_words, each_group, each_word, empty_bucket,
  home_of, probe, with_same_hash, with_same_key, words_from, words_used,
}
import ./field_masks { Field, Format, Mask, Pool }
import ./long_values { Place, PlaceRange, Store, is_bookmark, is_long, place_in }
import ./value_keys
import ./whole_numbers

// A region is crowded when this share of its words are taken.
pub const crowded_percent = 85

// Values of one width tend to be in the same fields, so each width has a pool, as have long values.
const long_pool = 0
const pool_count = 1 + value_keys.max_width

// Returns the pool for the values whose keys have this many words.
inline fn short_pool(key_width: Int) -> Int { long_pool + key_width }

// A word that's to be recalled is in its region's list, then in one for the whole table, and then
// in another while that's sorted.
const bytes_per_recall = 3 * 8

// A hash picks one of the first `homes` buckets, and the rest are for what spills past them.
// `load` counts the words that are taken, or that are likely to be too few to use. `to_recall` has
// the bookmarks that have been replaced by a value with the same hash, and have yet to be read
// back.
pub type Region {
  format: Format,
  buckets: List<Bucket>,
  pub readonly homes: Size,
  pub readonly pools: List<Pool>,
  pub readonly store: Store,
  pub readonly size: Size,
  pub readonly load: Size,
  pub readonly entries_added: Size = 0,
  pub readonly bookmarked: BookmarkCounts = BookmarkCounts.new(),
  to_recall: List<u64> = [],
}

pub fn Region.new(format: Format, max_rows: Size? = none) -> Region {
  pools = List.filled(pool_count, Pool.new(format, max_rows))
  Region { format, buckets: [empty_bucket], homes: 1, pools, store: Store.new(), size: 0, load: 0 }
}

pub fn Region.is_crowded(self) -> Bool { @load > max_load(@homes) }

pub fn max_load(homes: Size) -> Size { homes * bucket_words * crowded_percent / 100 }

// Returns the memory that it takes beyond its home buckets.
pub fn Region.extra_bytes(self) -> Size {
  spilled = bucket_bytes * (@buckets.size - @homes)
  recalling = bytes_per_recall * @to_recall.size
  spilled + recalling + @store.bytes_used + @pools.sum(pool => pool.bytes_used)
}

pub fn Region.take_words_to_recall(edit self) -> List<u64> { @to_recall.take() }

pub fn Region.is_out_of_rows(self) -> Bool { @pools.any(pool => pool.rows_left() == 0) }

// Moves entries from the queue into the region. It stops early once it's crowded or out of rows, or
// has taken more than `allowance` extra bytes.
pub simd fn Region.fill(edit self, edit queue: Queue, allowance: Int) {
  max_bytes = @extra_bytes() + max(allowance, 0)
  while queue.size() > 0 and not @is_crowded() and not @is_out_of_rows() {
    bytes_left = max_bytes - @extra_bytes()
    if bytes_left < 0 { return }

    // This is how many can go in before the limits have to be looked at again.
    var count = max((max_load(@homes) - @load) / bucket_words, @homes / 64)
    for pool in @pools { count = min(count, pool.rows_left()) }
    count = max(min(count, bytes_left / bucket_bytes), 1)
    if not queue.one_word.is_empty() {
      @add_short(edit queue.one_word, count)
    } else if not queue.two_words.is_empty() {
      @add_short(edit queue.two_words, count)
    } else if not queue.three_words.is_empty() {
      @add_short(edit queue.three_words, count)
    } else if not queue.four_words.is_empty() {
      @add_short(edit queue.four_words, count)
    } else {
      too_many =
        queue.long.partition_point(entry => queue.long_bytes.size - entry.start > bytes_left)
      @add_long(
        edit queue.long,
        edit queue.long_bytes,
        (queue.long.size - too_many).clamp(1, count),
      )
    }
  }
}

// Moves the last `count` entries into the region.
simd fn Region.add_short<n>(edit self, edit entries: List<Entry<n>>, count: Size) {
  (extra_words, mask_limit) = (@format.extra_words, @format.mask_limit())
  width = n + extra_words
  var added: Size = 0
  edit pool = @pools[short_pool(n)]
  taken = entries.last_items(count)
  probe(
    edit @buckets,
    @homes,
    taken,
    entry => u64(entry.hash),
    (edit bucket, entry) => {
      found = with_same_key(bucket, entry.key)
      if found != 0 {
        edit word = bucket[found.trailing_zeros() + n * extra_words]
        word = (word & ~mask_limit) | pool.add(word & mask_limit, entry.field)
        return true
      }

      used = words_used(bucket)
      if used + width > bucket_words { return false }
      for at in 0..n { bucket[used + at] = entry.key[at] }
      bucket[used + n * extra_words] |= pool.first(entry.field)
      added += 1
      true
    },
  )

  pool.settle()
  @entries_added += taken.size
  entries.truncate(entries.size - taken.size)
  @size += added
  @load += added * (bucket_words / (bucket_words / width))
}

simd fn Region.add_long(
  edit self,
  edit entries: List<LongEntry>,
  edit bytes: List<u8>,
  count: Size,
) {
  // Comparing with a stored value takes a second fetch, so those that need one are put off.
  var doubtful = List<LongEntry>(), added: Size = 0
  edit store = @store
  edit bookmarked = @bookmarked
  edit pool = @pools[long_pool]
  taken = entries.last_items(count)
  probe(
    edit @buckets,
    @homes,
    taken,
    entry => long_values.hash_in(entry.word),
    (edit bucket, entry) => {
      found = with_same_hash(bucket, entry.word)
      if found != 0 {
        store.prefetch(bucket[found.trailing_zeros()], entry.end - entry.start)
        doubtful.push(entry)
        return true
      }

      used = words_used(bucket)
      if used == bucket_words { return false }
      if is_bookmark(entry.word) {
        bucket[used] = entry.word
        bookmarked.add(entry.field, bytes[entry.start..entry.end])
      } else {
        bucket[used] = store.add(entry.word, bytes[entry.start..entry.end], pool.first(entry.field))
      }

      added += 1
      true
    },
  )

  @size += added
  @load += added
  for entry in doubtful { @add_doubtful(entry, bytes[entry.start..entry.end]) }
  @pools[long_pool].settle()
  @entries_added += taken.size
  bytes.truncate(taken[0].start)
  entries.truncate(entries.size - taken.size)
}

// Adds a long value whose hash is already in the table.
inline fn Region.add_doubtful(edit self, entry: LongEntry, value: [u8]) {
  // A field is added to a stored value's mask only if every byte is the same.
  claim before Store.set_mask(store, word, _) { store.value(word) == value }

  if place_in(entry.word) == long_values.recalled { @bookmarked.remove(entry.field, value) }

  edit pool = @pools[long_pool]
  var at = home_of(long_values.hash_in(entry.word), @homes)
  loop {
    edit bucket = bucket_at(edit @buckets, at)
    var found = with_same_hash(bucket, entry.word)
    while found != 0 {
      edit word = bucket[found.trailing_zeros()]
      if is_bookmark(word) {
        @to_recall.push(word)
        word = @store.add(entry.word, value, pool.first(entry.field))
        return
      }

      if @store.value(word) == value {
        return @store.set_mask(word, pool.add(@store.mask(word), entry.field))
      }

      found &= found - 1
    }

    used = words_used(bucket)
    if used < bucket_words {
      bucket[used] = @store.add(entry.word, value, pool.first(entry.field))
      @size += 1
      @load += 1
      return
    }

    at += 1
  }
}

pub fn Region.grow(edit self, homes: Size) {
  buckets.grow(edit @buckets, homes, @format.extra_words)
  @homes = homes
}

// Where a value is. `pool` is the number of the pool for its mask. `position` is a count of the
// buckets' words, or for a value in the long pool, its place in the store.
pub data Address { pool: Int, position: Size }

// Visits each value that has more than a bookmark. Most are amounts or dates that are in one field.
// Those are never whole numbers, and go to `visit_lone` with that field.
pub inline fn Region.each_value<T: Any>(
  self,
  edit total: T,
  visit_lone: fn(edit T, Address, Field),
  visit: fn(edit T, Address, Mask),
) {
  (extra_words, mask_limit) = (@format.extra_words, @format.mask_limit())
  each_group(@buckets, (group, start) => {
    each_word(group, is_lone_numeral, (words, at) => {
      visit_lone(
        edit total,
        Address { pool: short_pool(value_keys.numeral_width), position: start + at },
        field_masks.lone_field(words[0]),
      )
    })

    each_word(
      group,
      word => value_keys.is_head(word) & (not is_lone_numeral(word)),
      (words, at) => {
        width = value_keys.width_of(words[0])
        visit(
          edit total,
          Address { pool: short_pool(width), position: start + at },
          words[width * extra_words] & mask_limit,
        )
      },
    )
  })

  @store.each_place(
    word => visit(edit total, Address { pool: long_pool, position: Size(word) }, @store.mask(word))
  )
}

inline fn is_lone_numeral(word: u64) -> Bool {
  value_keys.is_numeral_with_marks(word) & field_masks.is_lone(word)
}

// Calls visit with each bookmark's place, if it's in the range.
pub inline fn Region.each_bookmark(self, range: PlaceRange, visit: fn(Place)) {
  each_group(
    @buckets,
    (group, _) => each_word(
      group,
      word => is_bookmark(word) & range.has(place_in(word)),
      (words, _) => visit(place_in(words[0])),
    ),
  )
}

// Replaces the contents of `value` with the value at this address.
pub fn Region.read_value(self, address: Address, edit value: List<u8>) {
  value.clear()
  if address.pool == long_pool {
    value.extend(@store.value(u64(address.position)))
  } else {
    value_keys.unpack(words_from(@buckets, address.position), edit value)
  }
}

// Returns the value at this address, if it's a whole number.
pub inline fn Region.number(self, address: Address, edit scratch: List<u8>) -> i128? {
  if address.pool == long_pool {
    return whole_numbers.parse(@store.value(u64(address.position)))
  }

  value_keys.number(words_from(@buckets, address.position), edit scratch)
}
