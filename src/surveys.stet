// Finds a pile's links: reads its values, sweeps the table, and applies the rule to the counts.
import ./field_masks { Field, Format }
import ./hash_ranges { every_hash }
import ./links { Link, Percent }
import ./mismatches { Mismatches }
import ./overlaps { Overlaps }
import ./passes { Overflow, Part, Pass, Settings }
import ./piles { Pile }
import ./readers { RowCounts }
import ./sweeps
import ./value_table { OutOfRows, ValueTable }

// `parts` says how many ranges of hashes the counting was split into.
pub data Survey {
  rows: List<RowCounts>,
  counts: Overlaps,
  links: List<Link>,
  spoiled_targets: List<Field>,
  mismatches: Mismatches,
  parts: Int,
}

pub fn Survey.of(pile: Pile, settings: Settings, min_match: Percent) -> Survey {
  // The links come from the counts that are reported.
  claim if succeeds { result.links == links.propose(result.counts, min_match) }

  var counts = Overlaps.new(pile.field_count()), parts = 0
  last = each_part(pile, settings, List.filled(pile.field_count(), true), found => {
    counts.join(sweeps.overlaps_in(found, pile.field_count()))
    parts += 1
  })

  Pass { found, filled, rows } = take last
  for field, count in filled { counts.count_cells(field, count) }
  proposed = links.propose(counts, min_match)
  imperfect = proposed.filter(link => link.missing(counts) > 0)
  examples = find_mismatches(pile, settings, imperfect, keep_if_whole(found, parts))
  spoiled_targets = links.spoiled_targets(counts, min_match)
  Survey { rows, counts, links: proposed, spoiled_targets, mismatches: examples, parts }
}

// Frees a table that has only a part of the values, to make room for the next.
fn keep_if_whole(take found: ValueTable, parts: Int) -> ValueTable? {
  if parts == 1 { found } else { none }
}

// The links aren't known until every part has been counted. So unless one table had everything, the
// linked fields are read again.
fn find_mismatches(
  pile: Pile,
  settings: Settings,
  wanted: [Link],
  whole: ValueTable?,
) -> Mismatches {
  var examples = Mismatches.new(pile.field_count(), wanted)
  if wanted.is_empty() { return examples }
  if whole is some(found) { return sweeps.mismatches_in(found, pile, settings, wanted) }

  var fields = List.filled(pile.field_count(), false)
  for link in wanted { (fields[link.source], fields[link.target]) = (true, true) }
  _ = each_part(pile, settings, fields, found => {
    examples.join(sweeps.mismatches_in(found, pile, settings, wanted))
  })

  examples
}

// Calls visit with tables that have each of these fields' values exactly once between them, and
// returns the last pass. A pass that overflows is thrown away unseen.
fn each_part<E>(
  pile: Pile,
  settings: Settings,
  take fields: List<Bool>,
  visit: fn(ValueTable) fails E,
) -> Pass {
  // Every hash is in a pass that was finished, and none is in two.
  claim if succeeds {
    every hash: u64 { is_counted(hash) }
  }

  claim before Pass.run(_, _, next) {
    every hash: u64 { not (next.hashes.has(hash) and is_counted(hash)) }
  }

  // Each finished pass's table is visited once, and no other is.
  claim before show(found, _) { last Pass.run returned pass and identical(pass.found, found) }
  claim before show(_, _) {
    after show returned _ { Pass.run called }
  }

  claim before Pass.run(_, _, _) { is_each_pass_shown() }
  claim is_each_pass_shown()

  // A pass that ran out of rows isn't tried again as it was.
  claim before Pass.run(_, _, next) { next.format is :wide or Pass.run never failed OutOfRows }

  claim before Pass.run(_, _, next) { next.fields == fields }

  format = Format.for_pile(pile.field_count(), pile.size())
  var part = Part { hashes: every_hash, fields, format }, room = 0
  loop {
    invariant every hash: u64 { part.hashes.is_past(hash) == is_counted(hash) }
    decreases (part.hashes.positions_left(), part.hashes.width(), Int(part.format is :narrow))

    pass = (Pass.run(pile, settings, part) catch Overflow(overflow) {
      room = overflow.size
      part.hashes = part.hashes.narrowed(overflow.bytes_read, overflow.total_bytes)
      continue
    }) catch OutOfRows(_) {
      if part.format is :wide { panic("wide masks can point to more rows than memory holds") }
      part.format = :wide
      continue
    }

    show(pass.found, visit)

    // The table may have overflowed on a few bulky values, and have room for far more of the usual
    // ones. This counts on just half of the memory, since another overflow would waste a pass.
    room = max(room, pass.found.values_in(settings.max_bytes / 2))
    part.hashes = part.hashes.following(pass.found.size(), room) else return pass
  }
}

// A claim can name this function's calls, and not a callback's.
fn show<E>(found: ValueTable, visit: fn(ValueTable) fails E) { visit(found) }

spec fn is_counted(hash: u64) -> Bool {
  any Pass.run(_, _, part) returned _ { part.hashes.has(hash) }
}

spec fn is_each_pass_shown() -> Bool {
  after Pass.run returned _ { show called }
}
