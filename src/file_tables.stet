// Lines up the fields of a table's files by their names.
import printf
import ./data_files { DataFile }
import ./groupings { BadGrouping, Group }

// `file` is its position in the pile. `positions` says which of the table's fields each of its
// columns is.
pub data Member { file: Int, positions: List<Size> }

// Its members are in the pile's order, and its fields in the order of their first appearance.
pub type FileTable {
  pub readonly name: Text,
  pub readonly field_names: List<Text> = [],
  pub readonly members: List<Member> = [],
  positions: Map<Text, Size> = Map(),
}

// This file would have two fields with this name, in this table.
pub data RepeatedField { file: Text, field: Text, table_name: Text }

pub fn RepeatedField.message(self) -> Text {
  "{@file}: it would have two fields named {@field} in table {@table_name}"
}

// `files` are all of the pile's.
pub fn FileTable.of(group: Group, files: [DataFile]) -> FileTable {
  var joined = FileTable { name: group.name }, renamed = Set<Text>()
  for at in group.files {
    own_names = files[at].field_names.map(name => printf.replace_control_chars(name))
    renamed.extend(own_names.filter(name => group.renames.has(name)))
    names = own_names.map(name => group.renames.get(name)?.new_name else name)
    if first_repeat(names) is some(field) {
      fail RepeatedField { file: files[at].name, field, table_name: group.name }
    }

    joined.add(at, names)
  }

  for old_name, rename in group.renames {
    if not renamed.has(old_name) {
      fail BadGrouping { typed: rename.typed, problem: :unknown_field }
    }
  }

  joined
}

// Returns the names of the fields that the member's file doesn't have, in the table's order.
pub fn FileTable.lacked_by(self, member: Member) -> List<Text> {
  present = Set.of(member.positions)
  var lacked = List<Text>()
  for position, name in @field_names {
    if not present.has(position) { lacked.push(name) }
  }

  lacked
}

fn FileTable.add(edit self, file: Int, names: [Text]) {
  var positions = List<Size>()
  for name in names { positions.push(@position_for(name)) }
  @members.push(Member { file, positions })
}

// Adds a field with this name, if there isn't one.
fn FileTable.position_for(edit self, name: Text) -> Size {
  if @positions.get(name) is some(position) { return position }
  @positions[name] = @field_names.size
  @field_names.push(name)
  @field_names.size - 1
}

fn first_repeat(names: [Text]) -> Text? {
  var seen = Set<Text>()
  for name in names {
    if not seen.add(name) { return name }
  }

  none
}
