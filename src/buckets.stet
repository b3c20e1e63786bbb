// A flat array of buckets, each of which is a cache line of eight words.
//
// A bucket fills from its start with keys of any width. A value goes in the first bucket with room
// for it, from the home that its hash picks. So most searches read one line, and test it at once.
import masks
import ./batches { home_bits }
import ./long_values { is_long }
import ./value_keys { mask_bits }

pub const bucket_words = 8
pub const bucket_bytes = 8 * bucket_words

// This many have a bit for each word in one u64.
const group_buckets = 8

// A large table isn't in the cache, so a bucket is fetched this many entries before its turn.
const prefetch_distance = 32

pub type Bucket = [u64; bucket_words]

pub const empty_bucket: Bucket = [0; bucket_words]

type Retry { entry: Size, bucket: Size }

// Tries each entry in the buckets from its home on, until `offer` returns true. One that has to go
// further waits until the others have had their turns, by when its next bucket has been fetched.
pub inline fn probe<T: Plain>(
  edit buckets: List<Bucket>,
  homes: Size,
  entries: [T],
  hash_of: fn(T) -> u64,
  offer: fn(edit Bucket, T) -> Bool,
) {
  var retries = List<Retry>(), done = 0
  retries.reserve(entries.size / 2)
  for entry in entries.first_items(prefetch_distance) {
    buckets.prefetch(home_of(hash_of(entry), homes))
  }

  for at, entry in entries {
    if entries.get(at + prefetch_distance) is some(later) {
      buckets.prefetch(home_of(hash_of(later), homes))
    }

    home = home_of(hash_of(entry), homes)
    if not offer(edit buckets[home], entry) {
      buckets.prefetch(home + 1)
      retries.push(Retry { entry: at, bucket: home + 1 })
    }
  }

  while done < retries.size {
    retry = retries[done]
    done += 1
    if not offer(edit bucket_at(edit buckets, retry.bucket), entries[retry.entry]) {
      buckets.prefetch(retry.bucket + 1)
      buckets.prefetch(retry.bucket + 2)
      retries.push(Retry { entry: retry.entry, bucket: retry.bucket + 1 })
    }
  }
}

// Lengthens the array, and moves the values up within it, from the last to the first. Homes keep
// their order, so a value nearly always goes to where the old ones have already left.
pub simd fn grow(edit buckets: List<Bucket>, homes: Size, extra_words: Size) {
  old_size = buckets.size
  size = max(homes + homes / 1024, old_size)
  buckets.reserve_exact(size - old_size)
  buckets.grow_to(size, empty_bucket)

  var mover = Mover { homes, used: List.filled(size, u8(0)) }, group = [empty_bucket; group_buckets]
  for number in reverse 0..old_size.ceil_div(group_buckets) {
    mover.first_free = number * group_buckets
    for at, edit bucket in group {
      is_old = mover.first_free + at < old_size
      bucket = if is_old {
        replace(edit buckets[mover.first_free + at], empty_bucket)
      } else {
        empty_bucket
      }

      buckets.prefetch(mover.first_free + at - 4 * group_buckets)
    }

    // The widest go first, since they're the hardest to find room for.
    each_word(
      group,
      word => value_keys.is_head(word) & is_wide(word, extra_words),
      (words, _) => {
        key = words[..value_keys.width_of(words[0])]
        mover.place(words[..key.size + extra_words], value_keys.hash_short(key), edit buckets)
      },
    )

    each_word(
      group,
      word => value_keys.is_head(word) & (not is_wide(word, extra_words)),
      (words, _) => {
        mover.place(words[..1], value_keys.hash_short(words[..1]), edit buckets)
      },
    )

    each_word(group, is_long, (words, _) => {
      mover.place(words[..1], long_values.hash_in(words[0]), edit buckets)
    })
  }

  for (words, hash) in mover.put_off.take() { mover.place(words, hash, edit buckets) }
}

inline fn is_wide(head: u64, extra_words: Size) -> Bool {
  value_keys.has_tails(head) | (extra_words > 0)
}

// Buckets before `first_free` still have their old contents, so a value whose home is there is put
// off. `used` counts the others' words, since reading a bucket just after a write would stall.
type Mover {
  homes: Size,
  used: List<u8>,
  first_free: Size = 0,
  put_off: List<(List<u64>, u64)> = [],
}

inline fn Mover.place(edit self, words: [u64], hash: u64, edit buckets: List<Bucket>) {
  var at = home_of(hash, @homes)
  if at < @first_free { return @put_off.push((words, hash)) }

  while Int(@used[at]) + words.size > bucket_words {
    at += 1
    if at == @used.size {
      @used.push(0)
      buckets.push(empty_bucket)
    }
  }

  start = Int(@used[at])
  @used[at] = u8(start + words.size)
  for k, word in words { buckets[at][start + k] = word }
}

// Calls visit with each group of buckets, and the position of its first word.
pub inline fn each_group(buckets: [Bucket], visit: fn([Bucket], Size)) {
  for first in 0..buckets.size by group_buckets {
    for ahead in 0..group_buckets { buckets.prefetch(first + 4 * group_buckets + ahead) }
    visit(buckets[first..].first_items(group_buckets), bucket_words * first)
  }
}

// Calls visit for each of a group's words that passes the test, with the rest of its bucket and its
// position in the group. Which kind of word comes next can't be predicted, so it pays to pick out
// each kind by itself.
pub inline fn each_word(group: [Bucket], is_wanted: fn(u64) -> Bool, visit: fn([u64], Size)) {
  var wanted: u64 = 0
  for at, bucket in group {
    wanted |= u64(bits_where(bucket, is_wanted)) <<% (bucket_words * at)
  }

  while wanted != 0 {
    at = masks.first_set_bit(wanted)
    visit(words_from(group, at), at)
    wanted = masks.clear_first_set_bit(wanted)
  }
}

pub inline fn words_from(buckets: [Bucket], position: Size) -> [u64] {
  buckets[position / bucket_words][position % bucket_words..]
}

// Returns a bit for each word that passes the test.
pub inline fn bits_where(bucket: Bucket, test: fn(u64) -> Bool) -> u32 {
  var found: u32 = 0
  for at in 0..bucket_words {
    found |= if test(bucket[at]) { u32(1) << at } else { 0 }
  }

  found
}

pub inline fn words_used(bucket: Bucket) -> Int {
  bits_where(bucket, word => word != 0).count_ones()
}

// Returns a bit for each word at which the whole key starts, whatever mask its head has.
pub inline fn with_same_key<n>(bucket: Bucket, key: [u64; n]) -> u32 {
  claim every start in 0..32 {
    has_bit(u64(result), start)
      == (start + n <= bucket_words
        and bucket[start] >> mask_bits == key[0] >> mask_bits
        and every at in 1..n { bucket[start + at] == key[at] })
  }

  var found = bits_where(bucket, word => word >> mask_bits == key[0] >> mask_bits)
  for at in 1..n { found &= bits_where(bucket, word => word == key[at]) >> at }

  found
}

pub inline fn with_same_hash(bucket: Bucket, long_word: u64) -> u32 {
  bits_where(bucket, word => long_values.hash_in(word) == long_values.hash_in(long_word))
}

pub inline fn home_of(hash: u64, homes: Size) -> Size {
  Size((hash <<% (64 - home_bits)).mul_high(u64(homes)))
}

// A search never wraps around. If it runs off the end, there's one more bucket.
pub inline fn bucket_at(edit buckets: List<Bucket>, at: Size) -> edit Bucket {
  if at == buckets.size { buckets.push(empty_bucket) }

  buckets[at]
}
