// Decides, from the counts, which fields refer to which.
import ./field_masks { Field }
import ./overlaps { FieldCounts, Overlaps }

pub type Percent = Int where 1 <= it <= 100

// Nearly all of the source's values are in the target.
pub data Link { source: Field, target: Field }

// Returns how many of the source's different values are in the target.
pub fn Link.found(self, counts: Overlaps) -> Size { counts.in_both(@source, @target) }

pub fn Link.missing(self, counts: Overlaps) -> Int {
  counts.fields[@source].distinct - @found(counts)
}

// Says whether unrelated fields could well match like this. Serial numbers contain any month, year
// or quantity, and the row numbers of any shorter file. And a single value shows very little.
pub fn Link.may_be_chance(self, counts: Overlaps) -> Bool {
  (source, target) = (counts.fields[@source], counts.fields[@target])
  is_row_number = is_serial(source) and source.distinct == source.filled
  uses_little_of_target = 2 * @found(counts) < target.distinct
  @found(counts) == 1 or (is_serial(target) and (is_row_number or uses_little_of_target))
}

// Most of its values are whole numbers, and they fill at least half of their range.
fn is_serial(field: FieldCounts) -> Bool {
  numbers = field.numbers
  2 * numbers.count > field.distinct and 2 * numbers.count > numbers.highest - numbers.lowest
}

pub fn propose(counts: Overlaps, min_match: Percent) -> List<Link> {
  // Exactly the pairs that meet the rule are proposed.
  claim every link in result { is_link(counts, link.source, link.target, min_match) }
  claim every target in 0..counts.fields.size { has_links_to(result, counts, target, min_match) }

  // No value of a target repeats.
  claim every link in result {
    counts.fields[link.target].distinct == counts.fields[link.target].filled
  }

  // No field is linked to itself, or to one with which it has nothing in common.
  claim every link in result {
    link.source != link.target and counts.in_both(link.source, link.target) > 0
  }

  sources = fields_with_values(counts)
  var found = List<Link>()
  for target, field in counts.fields {
    if field.distinct == field.filled { found.append(links_to(counts, sources, target, min_match)) }
  }

  found
}

// Returns the fields that would be a likely link's target, but for repeats in up to a fifth of
// their cells. A catalog with one row entered twice would otherwise vanish from the report.
pub fn spoiled_targets(counts: Overlaps, min_match: Percent) -> List<Field> {
  sources = fields_with_values(counts)
  var found = List<Field>()
  for target, field in counts.fields {
    repeats = field.filled - field.distinct
    if repeats == 0 or 5 * repeats > field.filled { continue }
    if links_to(counts, sources, target, min_match).any(link => not link.may_be_chance(counts)) {
      found.push(target)
    }
  }

  found
}

// A file that's one long line has too many empty fields to try each against every target.
fn fields_with_values(counts: Overlaps) -> List<Field> {
  claim are_sources(result, counts)

  var found = List<Field>()
  for at, field in counts.fields {
    if field.distinct > 0 { found.push(at) }
  }

  found
}

spec fn are_sources(fields: [Field], counts: Overlaps) -> Bool {
  every field: Field {
    fields.has(field) == (field < counts.fields.size and counts.fields[field].distinct > 0)
  }
}

// Returns a link from each source that's nearly all in the target, whether or not that's unique.
fn links_to(counts: Overlaps, sources: [Field], target: Field, min_match: Percent) -> List<Link> {
  proved require are_sources(sources, counts)
  claim every link in result {
    link.target == target and is_contained(counts, link.source, target, min_match)
  }

  claim every source in 0..counts.fields.size {
    if is_contained(counts, source, target, min_match) { result.has(Link { source, target }) }
  }

  var found = List<Link>()
  for source in sources {
    if source == target { continue }
    if 100 * counts.in_both(source, target) >= min_match * counts.fields[source].distinct {
      found.push(Link { source, target })
    }
  }

  found
}

spec fn is_contained(counts: Overlaps, source: Field, target: Field, min_match: Int) -> Bool {
  source < counts.fields.size
    and source != target
    and counts.fields[source].distinct > 0
    and 100 * counts.in_both(source, target) >= min_match * counts.fields[source].distinct
}

spec fn is_link(counts: Overlaps, source: Field, target: Field, min_match: Int) -> Bool {
  target < counts.fields.size
    and counts.fields[target].distinct == counts.fields[target].filled
    and is_contained(counts, source, target, min_match)
}

spec fn has_links_to(found: [Link], counts: Overlaps, target: Field, min_match: Int) -> Bool {
  every source in 0..counts.fields.size {
    if is_link(counts, source, target, min_match) { found.has(Link { source, target }) }
  }
}
