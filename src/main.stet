// fieldlinks [OPTIONS] FILE...
//
// Finds which fields in a pile of data files refer to one another.
import cli
import cores
import io
import settings { SizeBase }
import system
import unix { Machine }
import ./bad_options { BadOption }
import ./corrections { LayoutOptions }
import ./data_files { DataFile, Unreadable }
import ./file_tables { RepeatedField }
import ./groupings { TableOptions }
import ./links { Percent }
import ./passes { Settings }
import ./piles { Pile }
import ./readers { RowCounts }
import ./reports
import ./surveys { Survey }
import ./values { ZeroRules }

// Finds fields whose values nearly all appear in another field, where no value repeats.
data Options {
  files: Files,                // delimited text files, or folders of them
  min_match: Percent = 95,     // the share of a field's values that a target must have
  ignore_leading_zeros: Bool,  // take 007 and 7 as the same value
  match_numbers: Bool,         // take 7, 7.0 and 7.00 as the same value
  memory: MemorySize?,         // the most that the table may take, as in 500M or 2G
  no_header: Bool,             // the first row of each file is data
  separator: List<Text>,       // read FILE with comma, semicolon, tab, bar or none
  header_line: List<Text>,     // FILE's header starts on line N, or it has none if N is 0
  tables: List<Text>,          // the files that match PATTERN, where * is anything, are table NAME
  renames: List<Text>,         // in table NAME, the field OLD is taken as NEW
}

type Files = List<cli.File> where it.size > 0

Options is cli.Cli {
  files as "FILE",
  min_match as "--min-match PERCENT",
  memory as "--memory SIZE",
  separator as "--separator FILE=NAME",
  header_line as "--header-line FILE=N",
  tables as "--table NAME=PATTERN",
  renames as "--rename NAME:OLD=NEW"
}

type MemorySize { bytes: Int }

MemorySize is Shown {
  fn text(self) -> Text { "{@bytes}" }
}

MemorySize is FromText {
  misfit = "must be a size of at least 4K, such as 500M"

  fn read(text: Str) -> MemorySize? {
    bytes = try SizeBase.binary.parse_size(text)
    if bytes >= 4096 { MemorySize { bytes } } else { none }
  }
}

type NoFiles {}

fn main() -> u8 {
  options = cli.read<Options>("fieldlinks") catch e { return cli.report(e) }
  (pile, survey) = gather_and_survey(options) catch e {
    return match e {
      BadOption(bad) => complain(2, bad.message())
      RepeatedField(repeated) => complain(2, repeated.message())
      Unreadable(problem) => complain(2, problem.message())
      NoFiles(_) => complain(2, "no data files were found")
      io.Error(problem) => complain(2, problem.unquoted())
    }
  }

  io.with_stdout(add => reports.write(pile, survey, add)) catch e {
    return complain(3, "the report is incomplete: {e}")
  }

  0
}

fn gather_and_survey(options: Options) -> (Pile, Survey) {
  pile = options.gather_pile()
  for skipped in pile.skipped { warn(skipped.message()) }
  if pile.files.is_empty() { fail NoFiles {} }

  survey = find_links(pile, options.survey_settings(), options.min_match)
  warn_of_survey(pile, survey)
  (pile, survey)
}

fn Options.gather_pile(self) -> Pile {
  Pile.gather(
    @files.map(file => file.path()),
    not @no_header,
    LayoutOptions { separators: @separator, header_lines: @header_line },
    TableOptions { tables: @tables, renames: @renames },
  )
}

fn Options.survey_settings(self) -> Settings {
  Settings {
    zeros: ZeroRules {
      leading: if @ignore_leading_zeros { :ignored } else { :matter },
      trailing: if @match_numbers { :ignored } else { :matter },
    },
    max_bytes: @memory?.bytes else default_memory(),
    max_workers: cores.count(),
  }
}

// Half of what's free, or 1 GiB on a system that won't say.
fn default_memory() -> Int {
  if Machine.memory() is :ok(memory) { memory.available / 2 } else { 1 << 30 }
}

fn find_links(pile: Pile, settings: Settings, min_match: Percent) -> Survey {
  // Huge pages make a large table quicker to fill, and would only waste memory on a small one.
  if pile.size() > 1 << 26 { cores.use_huge_pages() }

  Survey.of(pile, settings, min_match)
}

fn warn_of_survey(pile: Pile, survey: Survey) {
  if survey.parts > 1 {
    warn("memory was short, so the work was split into {survey.parts} parts")
  }

  for at, file in pile.files {
    warn_of_titles(file)
    warn_of_ragged_rows(file, survey.rows[at])
  }
}

fn warn_of_titles(file: DataFile) {
  if file.layout.title_rows == 0 { return }
  warn("{file.name}: skipped {file.layout.title_rows.with_noun("row", "rows")} above the table")
}

fn warn_of_ragged_rows(file: DataFile, rows: RowCounts) {
  offset = rows.first_ragged_offset else return
  ragged = rows.ragged.with_noun("row has", "rows have")
  warn("{file.name}: {ragged} too few or too many cells, first at line {file.line_at(offset)}")
}

fn warn(message: Str) { _ = complain(0, message) }

fn complain(exit_code: u8, message: Str) -> u8 {
  io.report(exit_code, "fieldlinks: {system.unquoted_line(message)}")
}
