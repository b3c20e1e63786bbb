// The files that are being read, with their columns and fields numbered.
import ./corrections { LayoutOptions }
import ./data_files { DataFile }
import ./field_masks { Field }
import ./file_tables { FileTable }
import ./groupings { TableOptions }
import ./listings { Listing }
import ./selections { Selection, Skipped }

// A column belongs to one file, and its values are counted for one field. In a table, several
// files' columns share a field.
pub type ColumnNumber = Size

// `first_columns` has each file's first column, `fields` has each column's field, and `labels` has
// each field's name, as FILE:FIELD or TABLE:FIELD. `skipped` has the files in folders that
// weren't taken for data, in the order that they're warned of.
pub type Pile {
  pub readonly files: List<DataFile> = [],
  pub readonly first_columns: List<ColumnNumber> = [],
  pub readonly fields: List<Field> = [],
  pub readonly labels: List<Text> = [],
  pub readonly tables: List<FileTable> = [],
  pub readonly skipped: List<Skipped> = [],
}
  // The columns are numbered through the files in order, with no number skipped or shared.
  claim @first_columns.size == @files.size and @fields.size == columns_in(@files)
  claim every at in 0..@files.size { @first_columns.get(at) == columns_in(@files[..at]) }

pub spec fn columns_in(files: [DataFile]) -> Int { files.sum(file => file.field_names.size) }

pub spec fn Pile.is_column_of(self, file: Int, column: Int) -> Bool {
  0 <= file < @files.size and 0 <= column - @first_columns[file] < @files[file].field_names.size
}

pub fn Pile.gather(
  paths: [Path],
  has_headers: Bool,
  layout_options: LayoutOptions = LayoutOptions {},
  table_options: TableOptions = TableOptions {},
) -> Pile {
  Selection { files, groups, skipped } =
    Selection.of(Listing.of(paths), has_headers, layout_options, table_options)
  tables = groups.map(group => FileTable.of(group, files))
  (labels, fields) = number_fields(files, tables)
  var pile = Pile { labels, tables, skipped }
  for at, file in take files { pile.add(file, fields[at]) }
  pile
}

// Says whether columns share a field only if they're in different files of one table.
spec fn are_kept_apart(fields: [List<Field>], tables: [FileTable], field_count: Int) -> Bool {
  every file, own in fields {
    file_tables.are_distinct_below(own, field_count) and every other in 0..fields.size {
      other == file
        or (every field in own { not fields[other].has(field) })
        or any joined in tables { joined.has_file(file) and joined.has_file(other) }
    }
  }
}

// Returns each field's label, and the fields of each file's columns. A table's fields stand where
// its first file does.
fn number_fields(files: [DataFile], tables: [FileTable]) -> (List<Text>, List<List<Field>>) {
  claim are_kept_apart(result.1, tables, result.0.size)

  var labels = List<Text>(), fields = List.filled(files.size, List<Field>()), later = tables
  in_tables = Set.of(tables.flat_map(joined => joined.members.map(member => member.file)))
  for at, file in files {
    invariant are_kept_apart(fields, tables, labels.size)
    invariant later.size <= tables.size and identical(later, tables[tables.size - later.size..])

    first = labels.size
    if not in_tables.has(at) {
      for name in file.field_names { labels.push("{file.name}:{name}") }
      fields[at] = List.filled_by(file.field_names.size, position => first + position)
    } else if later.first() is some(joined) and joined.members[0].file == at {
      for name in joined.field_names { labels.push("{joined.name}:{name}") }
      for member in joined.members {
        invariant are_kept_apart(fields, tables, labels.size)
        invariant every other, own in fields {
          every field in own { field < first or joined.has_file(other) }
        }

        fields[member.file] = member.positions.map(position => first + position)
      }

      later = later[1..]
    }
  }

  (labels, fields)
}

pub fn Pile.field_count(self) -> Size { @labels.size }

// Returns the field of each of this file's columns.
pub fn Pile.fields_of(self, file: Int) -> [Field] {
  @fields[@first_columns[file]..][..@files[file].field_names.size]
}

// Returns the number of bytes in its files.
pub fn Pile.size(self) -> Size { @files.sum(file => file.stat.size) }

fn Pile.add(edit self, take file: DataFile, fields: [Field]) {
  require fields.size == file.field_names.size

  @first_columns.push(@fields.size)
  @fields.extend(fields)
  @files.push(file)
}
