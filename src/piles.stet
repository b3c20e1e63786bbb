// Gathers the files that the user named, and numbers their fields.
import io
import ./corrections { Corrections }
import ./data_files { DataFile }
import ./field_masks { Field }

const extensions: List<Text> = [".csv", ".tsv", ".psv", ".tab", ".txt", ".dat"]

// A column belongs to one file, and its values are counted for one field.
pub type ColumnNumber = Size

// `first_columns` has each file's first column, `fields` has each column's field, and `labels` has
// each field's name, as FILE:FIELD. `skipped` names the files in folders that weren't taken for
// data.
pub type Pile {
  pub readonly files: List<DataFile> = [],
  pub readonly first_columns: List<ColumnNumber> = [],
  pub readonly fields: List<Field> = [],
  pub readonly labels: List<Text> = [],
  pub readonly skipped: List<Text> = [],
}
  // The columns are numbered through the files in order, with no number skipped or shared.
  claim @first_columns.size == @files.size and @fields.size == columns_in(@files)
  claim every at in 0..@files.size { @first_columns.get(at) == columns_in(@files[..at]) }

pub spec fn columns_in(files: [DataFile]) -> Int { files.sum(file => file.field_names.size) }

pub spec fn Pile.is_column_of(self, file: Int, column: Int) -> Bool {
  0 <= file < @files.size and 0 <= column - @first_columns[file] < @files[file].field_names.size
}

pub fn Pile.gather(paths: [Path], has_headers: Bool, given: Corrections = Corrections {}) -> Pile {
  (files, skipped) = list_files(paths)
  by_file = given.by_file(files.map(path => path.display()))
  var pile = Pile { skipped }
  for at, path in files { pile.add(DataFile.inspect(path, has_headers, by_file[at])) }
  pile
}

// Returns the files to read, and the names of those that are skipped. A folder stands for the data
// files anywhere below it, apart from hidden ones.
fn list_files(paths: [Path]) -> (List<Path>, List<Text>) {
  var named = List<Path>(), others = List<io.WalkEntry>()
  for path in paths {
    if io.stat(path)?.kind != :folder {
      named.push(path)
      continue
    }

    for entry in io.walk(path, below => not is_hidden(below)) {
      if entry.stat.kind is :folder or is_hidden(entry.name) { continue }
      if extensions.any(extension => entry.name.ends_with_no_case_ascii(extension)) {
        named.push(entry.path)
      } else {
        others.push(entry)
      }
    }
  }

  // A file that's named twice is read once, or each of its unique fields would link to itself. One
  // that's missing is refused when its turn comes.
  var seen = Set<(Int, Int)>(), files = List<Path>(), skipped = List<Text>()
  for path in named {
    if io.stat(path) is some(stat) and not seen.add(identity(stat)) { continue }
    files.push(path)
  }

  // Any of the others may also have been named by itself, or be in a folder that was named twice.
  for entry in others {
    if seen.add(identity(entry.stat)) { skipped.push(entry.path.display()) }
  }

  (files, skipped)
}

fn identity(stat: io.Stat) -> (Int, Int) { (stat.device, stat.inode) }

pub fn Pile.field_count(self) -> Size { @labels.size }

// Returns the field of each of this file's columns.
pub fn Pile.fields_of(self, file: Int) -> [Field] {
  @fields[@first_columns[file]..][..@files[file].field_names.size]
}

// Returns the number of bytes in its files.
pub fn Pile.size(self) -> Size { @files.sum(file => file.stat.size) }

fn Pile.add(edit self, take file: DataFile) {
  @first_columns.push(@fields.size)
  for name in file.field_names {
    @fields.push(@labels.size)
    @labels.push("{file.name}:{name}")
  }

  @files.push(file)
}

fn is_hidden(below: Str) -> Bool { below.split('/').any(name => name.starts_with(".")) }
