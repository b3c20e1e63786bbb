// fieldlinks [OPTIONS] FILE...
//
// Finds which fields in a pile of data files refer to one another.
import cli
import io
import system
import ./data_files { Unreadable }
import ./links { Percent }
import ./passes { Settings }
import ./piles { Pile }
import ./reports
import ./surveys { Survey }
import ./value_table

// Finds fields whose values nearly all appear in another field, where no value repeats.
data Options {
  files: Files,                // delimited text files, or folders of them
  min_match: Percent = 95,     // the share of a field's values that a target must have
  ignore_leading_zeros: Bool,  // take 007 and 7 as the same value
  no_header: Bool,             // the first row of each file is data
}

type Files = List<cli.File> where it.size > 0

Options is cli.Cli { files as "FILE", min_match as "--min-match PERCENT" }

fn main() -> u8 {
  options = cli.read<Options>("fieldlinks") catch e { return cli.report(e) }
  report = find_links(options) catch e {
    return match e {
      Unreadable(problem) => complain(2, problem.message())
      io.Error(problem) => complain(2, problem.unquoted())
    }
  }

  io.with_stdout(add => add(report)) catch e { return complain(3, "the report is incomplete: {e}") }
  0
}

fn find_links(options: Options) -> Text {
  pile = Pile.gather(options.files.map(file => file.path()), not options.no_header)
  for name in pile.skipped {
    warn("{name}: skipped, since it isn't named like delimited text")
  }

  settings = Settings {
    zeros: if options.ignore_leading_zeros { :ignored } else { :matter },
    max_bytes: Int.max_value(),
  }

  survey = Survey.of(pile, settings, options.min_match) catch value_table.Full(_) {
    panic("the table has no limit")
  }

  warn_of_odd_rows(pile, survey)
  reports.text(pile, survey)
}

fn warn_of_odd_rows(pile: Pile, survey: Survey) {
  for at, file in pile.files {
    if file.layout.title_rows > 0 {
      warn("{file.name}: skipped {file.layout.title_rows.with_noun("row", "rows")} above the table")
    }

    if survey.rows[at].first_ragged_offset is some(offset) {
      ragged = survey.rows[at].ragged.with_noun("row has", "rows have")
      warn("{file.name}: {ragged} too few or too many cells, first at line {file.line_at(offset)}")
    }
  }
}

fn warn(message: Str) { _ = complain(0, message) }

fn complain(exit_code: u8, message: Str) -> u8 {
  io.report(exit_code, "fieldlinks: {system.unquoted_line(message)}")
}
