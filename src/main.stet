// fieldlinks [OPTIONS] FILE...
//
// Finds which fields in a pile of data files refer to one another.
import cli
import cores
import io
import settings { SizeBase }
import system
import unix { Machine }
import ./bad_options { BadOption }
import ./corrections { LayoutOptions }
import ./data_files { Unreadable }
import ./file_tables { RepeatedField }
import ./groupings { TableOptions }
import ./links { Percent }
import ./passes { Settings }
import ./piles { Pile }
import ./reports
import ./surveys { Survey }
import ./values { ZeroRules }

// Finds fields whose values nearly all appear in another field, where no value repeats.
data Options {
  files: Files,                // delimited text files, or folders of them
  min_match: Percent = 95,     // the share of a field's values that a target must have
  ignore_leading_zeros: Bool,  // take 007 and 7 as the same value
  match_numbers: Bool,         // take 7, 7.0 and 7.00 as the same value
  memory: MemorySize?,         // the most that the table may take, as in 500M or 2G
  no_header: Bool,             // the first row of each file is data
  separator: List<Text>,       // read FILE with comma, semicolon, tab, bar or none
  header_line: List<Text>,     // FILE's header starts on line N, or it has none if N is 0
  tables: List<Text>,          // the files that match PATTERN, where * is anything, are table NAME
  renames: List<Text>,         // in table NAME, the field OLD is taken as NEW
}

type Files = List<cli.File> where it.size > 0

Options is cli.Cli {
  files as "FILE",
  min_match as "--min-match PERCENT",
  memory as "--memory SIZE",
  separator as "--separator FILE=NAME",
  header_line as "--header-line FILE=N",
  tables as "--table NAME=PATTERN",
  renames as "--rename NAME:OLD=NEW"
}

type MemorySize { bytes: Int }

MemorySize is Shown {
  fn text(self) -> Text { "{@bytes}" }
}

MemorySize is FromText {
  misfit = "must be a size of at least 4K, such as 500M"

  fn read(text: Str) -> MemorySize? {
    bytes = try SizeBase.binary.parse_size(text)
    if bytes >= 4096 { MemorySize { bytes } } else { none }
  }
}

type NoFiles {}

fn main() -> u8 {
  options = cli.read<Options>("fieldlinks") catch e { return cli.report(e) }
  (pile, survey) = find_links(options) catch e {
    return match e {
      BadOption(bad) => complain(2, bad.message())
      RepeatedField(repeated) => complain(2, repeated.message())
      Unreadable(problem) => complain(2, problem.message())
      NoFiles(_) => complain(2, "no data files were found")
      io.Error(problem) => complain(2, problem.unquoted())
    }
  }

  io.with_stdout(add => reports.write(pile, survey, add)) catch e {
    return complain(3, "the report is incomplete: {e}")
  }

  0
}

fn find_links(options: Options) -> (Pile, Survey) {
  given = LayoutOptions { separators: options.separator, header_lines: options.header_line }
  grouping = TableOptions { tables: options.tables, renames: options.renames }
  paths = options.files.map(file => file.path())
  pile = Pile.gather(paths, not options.no_header, given, grouping)
  for skipped in pile.skipped { warn(skipped.message()) }
  if pile.files.is_empty() { fail NoFiles {} }
  settings = Settings {
    zeros: ZeroRules {
      leading: if options.ignore_leading_zeros { :ignored } else { :matter },
      trailing: if options.match_numbers { :ignored } else { :matter },
    },
    max_bytes: options.memory?.bytes else default_memory(),
    max_workers: cores.count(),
  }

  // Huge pages make a large table quicker to fill, and would only waste memory on a small one.
  if pile.size() > 1 << 26 { cores.use_huge_pages() }

  survey = Survey.of(pile, settings, options.min_match)
  if survey.parts > 1 {
    warn("memory was short, so the work was split into {survey.parts} parts")
  }

  warn_of_odd_rows(pile, survey)
  (pile, survey)
}

// Half of what's free, or 1 GiB on a system that won't say.
fn default_memory() -> Int {
  if Machine.memory() is :ok(memory) { memory.available / 2 } else { 1 << 30 }
}

fn warn_of_odd_rows(pile: Pile, survey: Survey) {
  for at, file in pile.files {
    if file.layout.title_rows > 0 {
      warn("{file.name}: skipped {file.layout.title_rows.with_noun("row", "rows")} above the table")
    }

    if survey.rows[at].first_ragged_offset is some(offset) {
      ragged = survey.rows[at].ragged.with_noun("row has", "rows have")
      warn("{file.name}: {ragged} too few or too many cells, first at line {file.line_at(offset)}")
    }
  }
}

fn warn(message: Str) { _ = complain(0, message) }

fn complain(exit_code: u8, message: Str) -> u8 {
  io.report(exit_code, "fieldlinks: {system.unquoted_line(message)}")
}
