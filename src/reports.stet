// Words a survey for the terminal.
import unicode
import ./file_tables { FileTable }
import ./links { Link }
import ./mismatches { max_shown_bytes }
import ./piles { Pile }
import ./spellings
import ./surveys { Survey }

// The links that rest on the most values come first. There may be too many to hold the whole text,
// so it's passed to `add` in pieces.
pub fn write<E>(pile: Pile, survey: Survey, add: fn([u8]) fails E) {
  ranked = survey.links.sorted_by(link => (-link.found(survey.counts), link.source))
  likely = ranked.filter(link => not link.may_be_chance(survey.counts))
  add("{files_text(pile, survey)}\n")
  for joined in pile.tables { add("{table_text(pile, survey, joined)}\n") }
  add("Likely links: {likely.size.with_commas()}\n")
  for link in likely { add(link_text(pile, survey, link)) }

  weak = ranked.filter(link => link.may_be_chance(survey.counts))
  if not weak.is_empty() {
    add("\nWeaker links, which may be chance: {weak.size.with_commas()}\n")
    for link in weak { add(link_text(pile, survey, link)) }
  }

  add(spoiled_targets_text(pile, survey))
}

fn spoiled_targets_text(pile: Pile, survey: Survey) -> Text {
  if survey.spoiled_targets.is_empty() { return "" }
  var section = "\nNot proposed as targets, only because a few of their values repeat:\n"
  for field in survey.spoiled_targets {
    counts = survey.counts.fields[field]
    repeats = "{counts.distinct.with_commas()} values in {counts.filled.with_commas()} cells"
    section.add("  {spellings.of_text(pile.labels[field])} has {repeats}\n")
  }

  section
}

// Shows how each file was understood, so that a wrong guess can be noticed.
fn files_text(pile: Pile, survey: Survey) -> Text {
  var lines: List<List<Text>> = [["File", "Rows", "Fields", "Separator"]]
  for at, file in pile.files {
    (rows, fields) = (survey.rows[at].total, file.field_names.size)
    name = spellings.of_file(file.name)
    lines.push([name, rows.with_commas(), fields.with_commas(), file.layout.separator.label])
  }

  unicode.format_table(lines, [:left, :right, :right])
}

// Shows what each file lacks, so that a heading which has changed can be noticed.
fn table_text(pile: Pile, survey: Survey, joined: FileTable) -> Text {
  files = joined.members.size.with_noun("file")
  rows = joined.members.sum(member => survey.rows[member.file].total).with_noun("row")
  fields = joined.field_names.size.with_noun("field")
  var lines: List<Text> = ["Table {joined.name}: {files}, {rows}, {fields}"]
  for member in joined.members {
    (name, lacked) = (pile.files[member.file].name, joined.lacked_by(member))
    lines.push(if lacked.is_empty() { "  {name}" } else { "  {name} lacks {lacked.join(", ")}" })
  }

  lines.map(line => "{spellings.of_text(line)}\n").join("")
}

fn link_text(pile: Pile, survey: Survey, link: Link) -> Text {
  heading = spellings.of_text("{pile.labels[link.source]} -> {pile.labels[link.target]}")
  found = link.found(survey.counts)
  total = survey.counts.fields[link.source].distinct
  share = "{found.with_commas()} of {total.with_commas()} ({percent_text(found, total)})"
  in_target = survey.counts.fields[link.target].distinct
  summary = "\n{heading}\n  values found: {share}, among the target's {in_target.with_commas()}\n"
  missing = link.missing(survey.counts)
  if missing == 0 { return summary }

  var examples = survey.mismatches.examples(link).map(example => quoted(example.value))
  if missing > examples.size {
    examples.push("and {(missing - examples.size).with_commas()} more")
  }

  "{summary}  not found: {examples.join(", ")}\n"
}

// A cell may hold anything, including escapes that would take over the terminal.
fn quoted(value: [u8]) -> Text {
  shown = spellings.of_text(value.utf8_lossy())
  ellipsis = if shown.size > max_shown_bytes { "..." } else { "" }
  "\"{shown.first_bytes(max_shown_bytes).replace(`"`, `""`)}\"{ellipsis}"
}

// It rounds down, so that 100.0% means that nothing is missing.
fn percent_text(part: Size, whole: Size) -> Text {
  tenths = 1000 * part / whole
  "{tenths / 10}.{tenths % 10}%"
}

test percent_text {
  2, 3            => "66.6%"
  99_999, 100_000 => "99.9%"
  7, 7            => "100.0%"
}

test quoted {
  `1/2" PVC`           => `"1/2"" PVC"`
  "a\n\u{1b}[2J"       => "\"a\u{fffd}\u{fffd}[2J\""
  "a" + "ñ".repeat(60) => "\"a{"ñ".repeat(59)}\"..."
}
