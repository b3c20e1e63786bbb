// Decides which of the listed files are read, and which are skipped as notes.
import ./corrections { Correction, LayoutOptions }
import ./data_files { DataFile, Unreadable }
import ./groupings { Group, TableOptions, TablePlan }
import ./listings { Listed, Listing }
import ./spellings

const max_note_bytes = 16_384

// A file can only be skipped while it's inspected, so that has to meet every quote in a note.
claim max_note_bytes <= data_files.header_chunk_bytes

// Each holds the file's name. A note has an unclosed quote at that line.
pub type Skipped = not_named_like_data(Text) | note(Text, line: Int)

pub fn Skipped.message(self) -> Text {
  match self {
    :not_named_like_data(name) => "{name}: skipped, since it isn't named like delimited text"
    :note(name, line) => "{name}: skipped, since a quote isn't closed at line {line}"
  }
}

// A listed file, and what the options say of it.
data CandidateFile { listed: read Listed, correction: Correction, is_in_table: Bool }

// A small .txt file that nothing on the command line names is a note, if it has an unclosed quote.
fn CandidateFile.may_be_note(self) -> Bool {
  is_text = is_text_name(@listed.name) and @listed.aliases.all(alias => is_text_name(alias))
  is_named = @listed.is_argument or @correction != Correction {} or @is_in_table
  is_text and @listed.size <= max_note_bytes and not is_named
}

fn is_text_name(name: Str) -> Bool { name.ends_with_no_case_ascii(".txt") }

// The groups give their files by their positions in `files`.
pub data Selection { files: List<DataFile>, groups: List<Group>, skipped: List<Skipped> }

pub fn Selection.of(
  listing: Listing,
  has_headers: Bool,
  layout_options: LayoutOptions,
  table_options: TableOptions,
) -> Selection {
  names = spellings.file_names(listing.files.map(file => file.name))
  by_file = layout_options.by_file(names)
  plan = TablePlan.new(table_options, names)
  var candidates = List<CandidateFile>()
  for at, listed in listing.files {
    candidates.push(CandidateFile { listed, correction: by_file[at], is_in_table: plan.takes(at) })
  }

  // A bad option is refused before any file is read.
  var is_read = candidates.map(candidate => not candidate.may_be_note())
  var groups = plan.groups(is_read)

  var files = List<DataFile>(), positions = List<Int>()
  var skipped = listing.others.map(name => Skipped.not_named_like_data(name))
  for at, candidate in candidates {
    positions.push(files.size)
    match take candidate.inspect(has_headers) {
      :rows(file) => {
        files.push(file)
        is_read[at] = true
      }
      :note(line) => skipped.push(:note(candidate.listed.name, line))
    }
  }

  // A table can have the name of a note, but not of a file that turned out to be data.
  plan.check_names(is_read)

  // No table has a note, but its files move up past those that were skipped.
  for edit group in groups { group.files = group.files.map(at => positions[at]) }
  Selection { files, groups, skipped }
}

type Inspected = rows(DataFile) | note(line: Int)

fn CandidateFile.inspect(self, has_headers: Bool) -> Inspected {
  file = DataFile.inspect(@listed.path, has_headers, @correction) catch Unreadable(problem) {
    if problem is :unclosed_quote(_, line) and @may_be_note() { return :note(line) }
    fail problem
  }

  :rows(file)
}
