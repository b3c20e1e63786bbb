// Finds a pile's links: reads its values, sweeps the table, and applies the rule to the counts.
import ./links { Link, Percent }
import ./mismatches { Mismatches }
import ./overlaps { Overlaps }
import ./passes { Pass, RowCounts, Settings }
import ./piles { Pile }

pub data Survey {
  rows: List<RowCounts>,
  counts: Overlaps,
  links: List<Link>,
  mismatches: Mismatches,
}

pub fn Survey.of(pile: Pile, settings: Settings, min_match: Percent) -> Survey {
  pass = Pass.run(pile, settings)
  var counts = Overlaps.new(pile.field_count())
  pass.found.sweep((_, holders) => counts.count_value(holders))
  for field, filled in pass.filled { counts.count_cells(field, filled) }
  proposed = links.propose(counts, min_match)
  imperfect = proposed.filter(link => link.missing(counts) > 0)
  var examples = Mismatches.new(pile.field_count(), imperfect)
  pass.found.sweep((value, holders) => examples.consider(value, holders))
  Survey { rows: pass.rows, counts, links: proposed, mismatches: examples }
}
