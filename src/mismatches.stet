// Collects examples of the values that a link's source has and its target lacks. It keeps the
// first few in byte order, so the order in which it's shown the values makes no difference.
import ./field_masks { FieldRows, Field }
import ./links { Link }

const examples_per_link = 3

// The report shows this much of an example.
pub const max_shown_bytes = 120

// A character of four bytes may be shown as one of three. So this many characters, of any sizes,
// are enough to show whether the value goes on.
const max_excerpt_bytes = 4 * (max_shown_bytes / 3 + 1)

// The start of a value. Examples aren't counted against the limit on memory, so they have to be
// small.
pub type Excerpt = List<u8> where it.size <= max_excerpt_bytes

// One value can be an example for thousands of links, so they share it. Values that start alike
// give equal excerpts, and each of those is kept.
pub type Examples = List<Frozen<Excerpt>>

type Search { target: Field, examples: Examples }

// `value` is scratch space.
pub type Mismatches { by_source: List<List<Search>>, value: List<u8> }

pub fn Mismatches.new(field_count: Size, wanted: [Link]) -> Mismatches {
  var by_source = List.filled(field_count, List<Search>())
  for link in wanted {
    by_source[link.source].push(Search { target: link.target, examples: [] })
  }

  Mismatches { by_source, value: [] }
}

pub inline fn Mismatches.is_source(self, field: Field) -> Bool { not @by_source[field].is_empty() }

// Says whether the only searches that changed are from a holder to a field that isn't one.
spec fn changes_only_mismatches(
  before: [List<Search>],
  after: [List<Search>],
  holders: [Field],
) -> Bool {
  after.size == before.size and every source in 0..before.size {
    if holders.has(source) {
      keeps_matches(before[source], after[source], holders)
    } else {
      after[source] == before[source]
    }
  }
}

spec fn keeps_matches(before: [Search], after: [Search], holders: [Field]) -> Bool {
  after.size == before.size and every at, search in before {
    after[at].target == search.target and (not holders.has(search.target) or after[at] == search)
  }
}

// Each different value has to be considered once, either here or in a block. `read_value` replaces
// a list's contents with the value, and is called only if it may be an example.
pub inline fn Mismatches.consider(edit self, holders: [Field], read_value: fn(edit List<u8>)) {
  claim changes_only_mismatches(old @by_source, @by_source, holders)

  var kept: Frozen<Excerpt>? = none
  for source in holders {
    for edit search in @by_source[source] {
      if holders.has(search.target) { continue }
      read_value(edit @value)
      keep_if_early(edit search.examples, @value, edit kept)
    }
  }
}

// Here `read_value` is also given one of the block's rows.
pub fn Mismatches.consider_block(
  edit self,
  by_field: [FieldRows],
  read_value: fn(Size, edit List<u8>),
) {
  var kept = List<Frozen<Excerpt>?>.filled(field_masks.block_rows, none)
  for source in by_field {
    for edit search in @by_source[source.field] {
      at = by_field.partition_point(own => own.field < search.target)
      missing = match by_field.get(at) {
        some(target) if target.field == search.target =>
          field_masks.without(source.rows, target.rows)
        else => source.rows
      }

      field_masks.each_row(missing, row => {
        read_value(row, edit @value)
        keep_if_early(edit search.examples, @value, edit kept[row])
      })
    }
  }
}

// Adds in what a search for the same links found among other values.
pub fn Mismatches.join(edit self, other: Mismatches) {
  for source, searches in other.by_source {
    for at, search in searches {
      for example in search.examples {
        var kept = some(example)
        keep_if_early(edit @by_source[source][at].examples, example.value, edit kept)
      }
    }
  }
}

// A link that wasn't wanted has none.
pub fn Mismatches.examples(self, link: Link) -> Examples {
  search = @by_source[link.source].first_where(other => other.target == link.target) else return []
  search.examples
}

// `kept` is the value's excerpt, once any link has kept it. Cutting values never reverses their
// order.
fn keep_if_early(edit examples: Examples, value: [u8], edit kept: Frozen<Excerpt>?) {
  claim every example in examples { example == kept or (old examples).has(example) }
  claim kept == old kept or kept?.value == value.first_items(max_excerpt_bytes)
  claim examples.size > 0

  start = value.first_items(max_excerpt_bytes)
  at = examples.partition_point(example => not start.less(example.value))
  if at == examples_per_link { return }
  excerpt = kept else Frozen.of(Excerpt(start))
  kept = excerpt
  examples.insert(at, excerpt)
  examples.truncate(examples_per_link)
}
