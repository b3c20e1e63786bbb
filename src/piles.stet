// Gathers the files that the user named, and numbers their fields.
import io
import ./corrections { Correction, Corrections }
import ./data_files { DataFile, Unreadable }
import ./field_masks { Field }
import ./file_tables { FileTable }
import ./groupings { Grouping }

const extensions: List<Text> = [".csv", ".tsv", ".psv", ".tab", ".txt", ".dat"]

// Inspecting a file this small reads all of its rows, so any unclosed quote is met then.
const max_note_bytes = 16_384

// A file that was taken for a note and skipped, since it has an unclosed quote at this line.
pub data Note { name: Text, line: Int }

// `may_be_note` says that it's a small .txt file, and that nothing on the command line names it.
data Listed { path: Path, name: Text, may_be_note: Bool }

// A column belongs to one file, and its values are counted for one field. In a table, several
// files' columns share a field.
pub type ColumnNumber = Size

// `first_columns` has each file's first column, `fields` has each column's field, and `labels` has
// each field's name, as FILE:FIELD or TABLE:FIELD. `skipped` names the files in folders that
// weren't taken for data.
pub type Pile {
  pub readonly files: List<DataFile> = [],
  pub readonly first_columns: List<ColumnNumber> = [],
  pub readonly fields: List<Field> = [],
  pub readonly labels: List<Text> = [],
  pub readonly tables: List<FileTable> = [],
  pub readonly skipped: List<Text> = [],
  pub readonly notes: List<Note> = [],
}
  // The columns are numbered through the files in order, with no number skipped or shared.
  claim @first_columns.size == @files.size and @fields.size == columns_in(@files)
  claim every at in 0..@files.size { @first_columns.get(at) == columns_in(@files[..at]) }

pub spec fn columns_in(files: [DataFile]) -> Int { files.sum(file => file.field_names.size) }

pub spec fn Pile.is_column_of(self, file: Int, column: Int) -> Bool {
  0 <= file < @files.size and 0 <= column - @first_columns[file] < @files[file].field_names.size
}

pub fn Pile.gather(
  paths: [Path],
  has_headers: Bool,
  given: Corrections = Corrections {},
  grouping: Grouping = Grouping {},
) -> Pile {
  (found, skipped) = list_files(paths)
  var listed = take found
  by_file = given.by_file(listed.map(file => file.name))
  for at, edit file in listed {
    if by_file[at] != Correction {} or grouping.takes(file.name) { file.may_be_note = false }
  }

  // A bad option is refused before any file is read. Tables are made once the notes are known.
  _ = grouping.groups(listed.filter(file => not file.may_be_note).map(file => file.name))
  (files, notes) = inspect_files(listed, has_headers, by_file)
  tables = grouping.groups(files.map(file => file.name)).map(group => FileTable.of(group, files))
  (labels, fields) = number_fields(files, tables)
  var pile = Pile { labels, tables, skipped, notes }
  for at, file in take files { pile.add(file, fields[at]) }
  pile
}

fn inspect_files(
  listed: [Listed],
  has_headers: Bool,
  by_file: [Correction],
) -> (List<DataFile>, List<Note>) {
  var files = List<DataFile>(), notes = List<Note>()
  for at, entry in listed {
    file = DataFile.inspect(entry.path, has_headers, by_file[at]) catch Unreadable(problem) {
      :unclosed_quote(name, line) = problem else fail problem
      if not entry.may_be_note { fail problem }
      notes.push(Note { name, line })
      continue
    }

    files.push(file)
  }

  (files, notes)
}

// Says whether columns share a field only if they're in different files of one table.
spec fn are_kept_apart(fields: [List<Field>], tables: [FileTable], field_count: Int) -> Bool {
  every file, own in fields {
    file_tables.are_distinct_below(own, field_count) and every other in 0..fields.size {
      other == file
        or (every field in own { not fields[other].has(field) })
        or any joined in tables { joined.has_file(file) and joined.has_file(other) }
    }
  }
}

// Returns each field's label, and the fields of each file's columns. A table's fields stand where
// its first file does.
fn number_fields(files: [DataFile], tables: [FileTable]) -> (List<Text>, List<List<Field>>) {
  claim are_kept_apart(result.1, tables, result.0.size)

  var labels = List<Text>(), fields = List.filled(files.size, List<Field>()), later = tables
  in_tables = Set.of(tables.flat_map(joined => joined.members.map(member => member.file)))
  for at, file in files {
    invariant are_kept_apart(fields, tables, labels.size)
    invariant later.size <= tables.size and identical(later, tables[tables.size - later.size..])

    first = labels.size
    if not in_tables.has(at) {
      for name in file.field_names { labels.push("{file.name}:{name}") }
      fields[at] = List.filled_by(file.field_names.size, position => first + position)
    } else if later.first() is some(joined) and joined.members[0].file == at {
      for name in joined.field_names { labels.push("{joined.name}:{name}") }
      for member in joined.members {
        invariant are_kept_apart(fields, tables, labels.size)
        invariant every other, own in fields {
          every field in own { field < first or joined.has_file(other) }
        }

        fields[member.file] = member.positions.map(position => first + position)
      }

      later = later[1..]
    }
  }

  (labels, fields)
}

// Returns the files to read, and the names of those that are skipped. A folder stands for the data
// files anywhere below it, apart from hidden ones.
fn list_files(paths: [Path]) -> (List<Listed>, List<Text>) {
  var named = List<Listed>(), others = List<io.WalkEntry>()
  for path in paths {
    if io.stat(path)?.kind != :folder {
      named.push(Listed { path, name: path.display(), may_be_note: false })
      continue
    }

    for entry in io.walk(path, below => not is_hidden(below)) {
      if entry.stat.kind is :folder or is_hidden(entry.name) { continue }
      if extensions.any(extension => entry.name.ends_with_no_case_ascii(extension)) {
        is_text = entry.name.ends_with_no_case_ascii(".txt")
        named.push(Listed { path: entry.path, name: entry.path.display(), may_be_note: is_text })
      } else {
        others.push(entry)
      }
    }
  }

  // A file that's named twice is read once, or each of its unique fields would link to itself. One
  // that's missing is refused when its turn comes.
  var positions = Map<(Int, Int), Int>(), files = List<Listed>()
  for file in take named {
    stat = io.stat(file.path) else {
      files.push(file)
      continue
    }

    may_be_note = file.may_be_note and stat.size <= max_note_bytes
    at = positions.get_or_insert(identity(stat), files.size)
    if at == files.size { files.push(file) }
    if not may_be_note { files[at].may_be_note = false }
  }

  // Any of the others may also have been named by itself, or be in a folder that was named twice.
  var seen = Set.of(positions.keys()), skipped = List<Text>()
  for entry in others {
    if seen.add(identity(entry.stat)) { skipped.push(entry.path.display()) }
  }

  (files, skipped)
}

fn identity(stat: io.Stat) -> (Int, Int) { (stat.device, stat.inode) }

pub fn Pile.field_count(self) -> Size { @labels.size }

// Returns the field of each of this file's columns.
pub fn Pile.fields_of(self, file: Int) -> [Field] {
  @fields[@first_columns[file]..][..@files[file].field_names.size]
}

// Returns the number of bytes in its files.
pub fn Pile.size(self) -> Size { @files.sum(file => file.stat.size) }

fn Pile.add(edit self, take file: DataFile, fields: [Field]) {
  require fields.size == file.field_names.size

  @first_columns.push(@fields.size)
  @fields.extend(fields)
  @files.push(file)
}

fn is_hidden(below: Str) -> Bool { below.split('/').any(name => name.starts_with(".")) }
