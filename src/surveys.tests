// Compares a survey with a plain model, which holds each field's values in a list. The model is
// given the values that the cells were written from, so it shares no code with the program.
import io
import random
import system { FakeDisk }
import ./helpers { roomy, save_pile }
import ./values { ZeroRules, all_matter }

with Fs, Disk, FileInfo, FileControl = FakeDisk.new()

// The values in a field's filled cells. A table's field has those of all its files.
type Column = List<Text>

fn expect_as_modeled(survey: Survey, columns: [Column], min_match: Int) {
  sets = columns.map(column => Set.of(column))
  var expected = List<Link>()
  for target, target_values in sets {
    expect survey.counts.fields[target].filled == columns[target].size
    expect survey.counts.fields[target].distinct == target_values.size
    numbers = target_values.keys().filter_map(value => helpers.plain_number(value))
    expect survey.counts.fields[target].numbers.count == numbers.size
    if not numbers.is_empty() {
      expect survey.counts.fields[target].numbers.lowest == numbers.min()
      expect survey.counts.fields[target].numbers.highest == numbers.max()
    }

    for source, source_values in sets {
      if source == target { continue }
      missing = source_values.difference(target_values).keys()
      found = source_values.size - missing.size
      expect survey.counts.in_both(source, target) == found

      is_unique = target_values.size == columns[target].size
      if is_unique and found > 0 and found * 100 / source_values.size >= min_match {
        expected.push(Link { source, target })
        examples = survey.mismatches.examples(Link { source, target })
        expect examples.map(example => example.value.utf8_lossy())
          == missing.sorted().first_items(3)
      }
    }
  }

  expect survey.links == expected
}

// Some saved files, and the columns that they'd have if each table were one file.
data KnownPile { pile: Pile, columns: List<Column> }

// Surveys the files, and expects what the model finds.
fn KnownPile.check(self, settings: Settings, min_match: Percent = 50) -> Survey {
  survey = Survey.of(@pile, settings, min_match)
  expect_as_modeled(survey, @columns, min_match)
  survey
}

// Checks it with three cores and little memory, in any order and under any faults.
fn KnownPile.check_in_simulation(self, min_match: Percent) {
  settings = Settings { ..roomy, max_bytes: 4096, chunk_bytes: 128, max_workers: 3 }
  simulate(() => {
    _ = @check(settings, min_match) catch io.Error(_) { return }
  })
}

// Saves each column as a file of its own.
fn KnownPile.of(columns: [Column]) -> KnownPile {
  KnownPile { pile: save_pile(columns.map(column => "c\n{column.join("\n")}")), columns }
}

// These give keys of each kind and width, and long values that are and aren't plain.
const endings: List<Text> = [
  "",
  "-Ñ",
  "-XAXX010101000",
  " CONSTRUCTORA \"EL SOL\",\nSA",
  ".50",
  "-LA-006000999-E1-2021",
  "-XAXX01",
  "-c386-4bc4-8d61-3e30d8f16adf",
  long_digits,
]

const long_digits = "123456789012345678901234567890"

// Returns an ending as it's exported, and as it's compared if trailing zeros are ignored.
fn draw_export(edit rng: random.Rng, ending: Str) -> (Text, Text) {
  extra = "0".repeat([0, 0, 0, 1, 2, 12, 30][rng.below(7)])
  if ending == ".50" { return (".50{extra}", ".5") }
  is_whole = ending == "" or ending == long_digits
  (if is_whole and extra != "" { "{ending}.{extra}" } else { ending }, ending)
}

// Returns a cell as it's written, and adds its value to the column.
fn draw_cell(edit rng: random.Rng, number: Int, zeros: ZeroRules, edit column: Column) -> Text {
  if rng.below(8) == 0 { return ["", " ", `""`, `" "`, ` ""`][rng.below(5)] }
  padding = if rng.below(8) == 0 { "00" } else { "" }
  (exported, shortest) = draw_export(edit rng, endings[number % endings.size])
  value = "{number}{exported}"
  compared = if zeros.trailing is :matter { value } else { "{number}{shortest}" }
  column.push(if zeros.leading is :matter { padding + compared } else { compared })
  if value.has(',') or rng.below(4) == 0 {
    "{" ".repeat(column.size % 3)}\"{padding}{value.replace(`"`, `""`)}\""
  } else {
    "{" ".repeat(rng.below(2))}{padding}{value}"
  }
}

// Returns a file's text and its columns. Some of those count up from `first`, and the rest repeat
// values.
fn draw_file(
  edit rng: random.Rng,
  headings: [Text],
  first: Int,
  rows: Int,
  zeros: ZeroRules,
) -> (Text, List<Column>) {
  var columns = List.filled(headings.size, List<Text>())
  var text = headings.join(",")
  counts_up = headings.map(_ => rng.below(2) == 0)
  for row in 0..rows {
    for at, edit column in columns {
      number = if counts_up[at] { first + row } else { rng.below(first + rows) }
      text.add(if at == 0 { ["\n", "\r\n"][rng.below(2)] } else { "," })
      text.add(draw_cell(edit rng, number, zeros, edit column))
    }
  }

  (text, columns)
}

const max_width = 4

type Owner = first_table | second_table | itself

// Saves a file for each owner, width and number of rows. A table's files have their headings in any
// order, and may count on from one another, or overlap.
fn KnownPile.draw(
  seed: u32,
  shapes: [(Owner, Int, Int)],
  zeros: ZeroRules = all_matter,
) -> KnownPile {
  var rng = random.new(seed), texts = List<Text>(), tables = List<Text>()
  var pasted = Map<Text, Map<Text, Column>>(), row_counts = Map<Text, Int>()
  for at, (owner, width, rows) in shapes {
    name = if owner is :itself { "f{at}" } else { "{owner.name}" }
    var headings = List.filled_by(max(width, max_width), position => "c{position}"), first = 0
    if owner is not :itself {
      tables.push("{name}=./f{at}")
      rng.shuffle(edit headings)
      edit row_count = row_counts.get_or_insert(name, 0)
      first = max(row_count - rng.below(2), 0)
      row_count = first + rows
    }

    (text, columns) = draw_file(edit rng, headings[..width], first, rows, zeros)
    texts.push(text)
    edit whole = pasted.get_or_insert(name, Map())
    for position, column in columns { whole.get_or_insert(headings[position], []).append(column) }
  }

  columns = pasted.values().flat_map(whole => whole.values())
  KnownPile { pile: save_pile(texts, tables: tables), columns }
}

fn long_ids(start: Int, end: Int) -> Column {
  List.filled_by(end - start, at => "c386-4bc4-8d61-3e30d8f16adf-{start + at}")
}

fn short_values(count: Int) -> Column { List.filled_by(count, number => "{number}") }

// Each value is given twice, so that it has to be stored.
fn bulky_values(count: Int, size: Int) -> Column {
  List.filled_by(2 * count, at => "{at / 2}".pad_end(size, 'x'))
}

// Finds two values that start with the prefix, and have the same half of a hash.
fn colliding_values(prefix: Str, half: fn(u64) -> u32) -> (Text, Text) {
  var seen = Map<u32, Int>(), number = 0
  loop {
    earlier = seen.get_or_insert(half(helpers.hash_of("{prefix}{number}")), number)
    if earlier != number { return ("{prefix}{earlier}", "{prefix}{number}") }
    number += 1
  }
}

type Width = Int where 1 <= it <= max_width
type Rows = Int where 0 <= it <= 40
type Shapes = List<(Width, Rows)> where it.size <= 4
type TableShapes = List<(Owner, Width, Rows)> where it.size <= 5
type Small = Int where 1 <= it <= 8
type BulkyCount = Int where 0 <= it <= 16
type Kilobytes = Int where 1 <= it <= 40
type DigitCount = Int where 3 <= it <= 34
type PaddingCount = Int where 0 <= it <= 12

// Piles of any shape.

test "a survey agrees with the model, however the work is split" (
  seed: u32,
  shapes: Shapes,
  zeros: ZeroRules,
  min_match: Percent,
) {
  known = KnownPile.draw(
    seed,
    shapes.map(((width, rows)) => (Owner.itself, Int(width), Int(rows))),
    zeros,
  )
  settings = Settings { zeros, max_bytes: each(4096, 6000, 1 << 20), chunk_bytes: 128 }
  _ = known.check(settings, min_match)
}

test "it agrees when it meets several limits at once" (
  seed: u32,
  zeros: ZeroRules,
  limits: [Small; 4],
) {
  settings = Settings {
    zeros,
    max_bytes: each(4096, 1 << 20),
    chunk_bytes: 128,
    max_batch_bytes: 40 * limits[0],
    places_per_job: limits[1],
    max_narrow_rows: limits[2],
    max_places_at_once: limits[1],
    max_bookmarks: 1000 * limits[3],
  }

  _ = KnownPile.draw(seed, [(:itself, 3, 40), (:itself, 3, 32)], zeros).check(settings, 30)
}

test "it agrees whichever core acts next" {
  set_time_limit(120s)
  KnownPile.draw(4, [(:itself, 3, 20), (:itself, 2, 12)]).check_in_simulation(50)
}

test "it agrees when a later file has short rows, which hold a match and the mismatches" {
  (codes, unmatched) = (List.filled_by(60, at => "C{at}"), ["A"] + long_ids(0, 1))
  rows = codes[1..].map(code => "{code},{code}\n").join("")
  pile = save_pile(["x,y\n1,2\n", "a,b\n{rows},C0\nC0\n{unmatched.join("\n")}"])
  known = KnownPile { pile, columns: [["1"], ["2"], codes + unmatched, codes] }
  _ = known.check(Settings { ..roomy, max_bytes: each(0, 1 << 20) })
}

// Tables.

test "a table is surveyed as one file with all of its rows, whichever limits it meets" (
  seed: u32,
  shapes: TableShapes,
  zeros: ZeroRules,
  min_match: Percent,
  bookmark_thousands: Small,
) {
  set_time_limit(120s)
  known = KnownPile.draw(
    seed,
    shapes.map(((owner, width, rows)) => (owner, Int(width), Int(rows))),
    zeros,
  )
  usual = Settings { ..roomy, zeros, chunk_bytes: 128 }
  settings = each(
    usual,
    Settings { ..usual, max_bytes: 4096 },
    Settings {
      ..usual,
      max_bookmarks: 1000 * bookmark_thousands,
      max_narrow_rows: 1,
      places_per_job: 3,
    },
  )

  _ = known.check(settings, min_match)
}

test "a table agrees whichever core acts next" {
  set_time_limit(120s)
  known = KnownPile.draw(4, [(:first_table, 3, 10), (:itself, 2, 8), (:first_table, 4, 10)])
  known.check_in_simulation(30)
}

test "a table's field isn't a target if one value of any kind is in two of its files" {
  values = List.filled_by(3 * endings.size, at => "{at}{endings[at % endings.size]}")
  parts = values.chunks(endings.size).map(part => part.list())
  repeated = each(0..=endings.size)
  last = parts[2] + parts[0][repeated..].first_items(1)
  texts = [parts[0], parts[1], parts[1], last].map(column => {
    "c\n{column.map(value => "\"{value.replace(`"`, `""`)}\"\n").join("")}"
  })

  pile = save_pile(texts, tables: ["t=./f0", "t=./f2", "t=./f3"])
  known = KnownPile { pile, columns: [parts[0] + parts[1] + last, parts[1]] }
  survey = known.check(Settings { ..roomy, max_bytes: each(0, 1 << 20) }, 95)
  expect survey.links.has(Link { source: 1, target: 0 }) == (repeated == endings.size)
}

// Masks.

test "it agrees when there are more fields than a word has bits" {
  max_bytes = each(4096, 1 << 20)
  known = KnownPile.draw(1, [(:itself, 3, 30), (:itself, 60, 6), (:itself, 4, 20)])
  parts = known.check(Settings { ..roomy, max_bytes, chunk_bytes: 512 }, 70).parts
  expect (parts > 1) == (max_bytes == 4096)
}

test "it agrees when there are too many fields for narrow masks" {
  set_time_limit(120s)
  known = KnownPile.draw(3, [(:itself, 3, 30), (:itself, 510, 1), (:itself, 4, 20)])
  expect known.check(roomy, 70).parts == 1
}

test "it agrees when narrow masks run out of rows, and it starts again with wide ones" {
  max_bytes = each(4096, 1 << 20)
  settings = Settings { ..roomy, max_bytes, max_narrow_rows: each(1, 3) }
  values = each(List.filled_by(200, number => "{number}"), long_ids(0, 200))
  columns = List.filled_by(5, at => values[3 * at..].list())
  expect (KnownPile.of(columns).check(settings).parts > 1) == (max_bytes == 4096)

  // Narrow masks really are too few for these files.
  part = Part { hashes: every_hash, fields: [true, true, true], format: :narrow }
  unsplit = Settings { ..settings, max_bytes: roomy.max_bytes }
  expect Pass.run(KnownPile.of(columns[..3]).pile, unsplit, part) fails OutOfRows {}
}

test "it agrees when full bitmasks fill more than one block" {
  set_time_limit(120s)
  values = List.filled_by(12_000, at => if at % 3 == 0 { "{at}.5" } else { "{at}" })
  columns = [values, values, values, values[100..].list()]
  expect KnownPile.of(columns).check(Settings { ..roomy, max_bytes: 1 << 24 }).parts == 1
}

// Long values, and their bookmarks.

test "it agrees when long values are read back in several batches and jobs" {
  settings = Settings { ..roomy, max_batch_bytes: each(1, 100), places_per_job: each(1, 7, 1000) }
  expect KnownPile.of([long_ids(0, 40), long_ids(5, 50), long_ids(30, 55)]).check(settings).parts
    == 1
}

test "it agrees when long mismatches are read back a few at a time, wherever the first ones are" {
  var own = long_ids(200, 300)
  own.rotate_left(each(0, 1, 50, 99))
  settings = Settings { ..roomy, max_places_at_once: each(1, 2, 5) }
  _ = KnownPile.of([long_ids(0, 100) + own, long_ids(0, 130)]).check(settings)
}

test "it agrees wherever the bookmarks run out, even within a field" {
  // Each field has values of its own, and the last has a repeat.
  columns = [
    long_ids(10, 16) + long_ids(90, 91),
    long_ids(11, 18),
    long_ids(80, 81) + long_ids(12, 17) + long_ids(80, 81),
  ]

  // A file has 2 bytes for its header, and 31 for each row but the last, which has 30.
  max_bookmarks = 218 * each(0..3) + 2 + 31 * each(0, 1, 4, 6) + each(0, 1)
  _ = KnownPile.of(columns)
    .check(Settings { ..roomy, max_bytes: each(1200, 1 << 20), max_bookmarks })
}

test "long values that share a word's hash aren't taken for one another" {
  (first, second) = colliding_values("x".repeat(30), hash => u32.wrap(hash))
  columns = [[first, "a", "b"].list(), [second, "a", "b"], [each(first, second), "a"]]
  expect KnownPile.of(columns).check(roomy).parts == 1
}

test "a long mismatch is found in a file's very first bytes" {
  columns = [long_ids(0, 4), long_ids(1, 5)]
  pile = save_pile(columns.map(column => column.join("\n")), has_headers: false)
  _ = KnownPile { pile, columns }.check(roomy)
}

test "a long number is read back without its trailing zeros, as a match or as an example" {
  columns = [0, 1].map(first => List.filled_by(4, at => "{1 + first + at}{long_digits}"))
  pile = save_pile(["c\n{columns[0].join(".00\n")}.0", "c\n{columns[1].join("\n")}"])
  settings = Settings { zeros: ZeroRules { trailing: :ignored }, max_bytes: each(0, 1 << 20) }
  _ = KnownPile { pile, columns }.check(settings)
}

// Little memory.

test "it agrees when not even one value fits" {
  expect KnownPile.draw(2, [(:itself, 2, 6)]).check(Settings { ..roomy, max_bytes: 0 }).parts > 2
}

test "it agrees when two values that don't fit can't be split apart" {
  set_time_limit(120s)
  (first, second) = colliding_values("", hash => u32(hash >> 32))
  _ = KnownPile.of([[first, second]]).check(Settings { ..roomy, max_bytes: 0 })
}

test "it agrees when the table fills only as long values are read back" {
  // Two different values with one hash in the table take room for just one until then.
  (first, second) = colliding_values("x".repeat(100), hash => u32.wrap(hash))
  expect KnownPile.of([[first], [second]]).check(Settings { ..roomy, max_bytes: 1100 }).parts > 1
}

test "a few bulky values at the start don't make every part as small as the first" {
  settings = Settings { ..roomy, max_bytes: 1 << 16, chunk_bytes: 1024 }
  expect KnownPile.of([bulky_values(10, 10_000) + short_values(3000)]).check(settings).parts <= 8
}

test "the number of parts follows the memory that the values need, whatever their sizes" (
  count: BulkyCount,
  kilobytes: Kilobytes,
) {
  set_time_limit(120s)
  (bulky, short) = (bulky_values(count, 1000 * kilobytes), short_values(2000))
  settings = Settings { ..roomy, max_bytes: 1 << 15, chunk_bytes: 1024 }
  parts = KnownPile.of([each(bulky + short, short + bulky)]).check(settings).parts
  needed_bytes = count * 1000 * kilobytes + 8 * short.size
  expect parts <= 4 * needed_bytes.ceil_div(settings.max_bytes)
}

test "the examples of long values take little more room than the report shows of them" {
  columns = List.filled_by(4, file => [0, 1, 2, 10 + file].map(at => "P{at}".pad_end(30_000, 'x')))
  survey = Survey.of(KnownPile.of(columns).pile, roomy, 50)
  examples = survey.links.flat_map(link => survey.mismatches.examples(link))
  expect examples.size == 12 and examples.sum(example => example.value.size) <= 12 * 2 * 120
}

// Whole numbers.

test "a number is counted as one, however many zeros pad it" {
  column = [7.zero_pad(40), Int.max_value().zero_pad(27), 9.zero_pad(20), 12.zero_pad(10)]
  _ = KnownPile.of([column]).check(roomy)
}

test "a run of serial numbers is seen up to 30 digits, however it's padded, shared and split" (
  digits: DigitCount,
  padding: PaddingCount,
  seed: u32,
) {
  var rng = random.new(seed), start = "0".repeat(padding) + "{1 + rng.below(9)}"
  for _ in 3..digits { start.add("{rng.below(10)}") }
  run = List.filled_by(20, at => "{start}{10 + at}")

  // Some of the target's values are in one field, some in two and some in three.
  columns = [run, run[2..6].list() + run[2..3].list(), run[4..9].list()]
  settings = Settings { ..roomy, max_bytes: each(1200, 1 << 20), max_bookmarks: each(0, 1_000_000) }
  survey = KnownPile.of(columns).check(settings)
  expect Link { source: 1, target: 0 }.may_be_chance(survey.counts) == (digits <= 30)
}
