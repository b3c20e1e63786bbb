// Lines up the fields of a table's files by their names.
import ./bad_options { BadOption }
import ./data_files { DataFile }
import ./groupings { Group }
import ./spellings

// `file` is its position in the pile. `positions` says which of the table's fields each of its
// columns is.
pub data Member { file: Int, positions: List<Size> }

// Its members are in the pile's order, and its fields in the order of their first appearance.
pub type FileTable {
  pub readonly name: Text,
  pub readonly field_names: List<Text> = [],
  pub readonly members: List<Member> = [],
  positions: Map<Text, Size> = Map(),
}
  // Each name has one field.
  claim every at, name in @field_names { @positions.get(name) == at }
  claim every name, at in @positions { @field_names.get(at) == name }

  // No two columns of one file are the same field.
  claim every member in @members { are_distinct_below(member.positions, @field_names.size) }

pub spec fn FileTable.has_file(self, file: Int) -> Bool {
  any member in @members { member.file == file }
}

pub spec fn are_distinct_below(numbers: [Size], end: Int) -> Bool {
  every at, number in numbers {
    number < end and every earlier in 0..at { numbers[earlier] != number }
  }
}

spec fn are_distinct(names: [Text]) -> Bool {
  every at, name in names {
    every earlier in 0..at { names[earlier] != name }
  }
}

// Says whether the field at each position has the name that's wanted there.
spec fn are_named(field_names: [Text], positions: [Size], wanted: [Text]) -> Bool {
  positions.size == wanted.size
    and every at, position in positions { field_names.get(position) == wanted[at] }
}

// This file would have two fields with this name, in this table.
pub data RepeatedField { file: Text, field: Text, table_name: Text }

pub fn RepeatedField.message(self) -> Text {
  "{@file}: it would have two fields named {@field} in table {@table_name}"
}

// `files` are all of the pile's.
pub fn FileTable.of(group: Group, files: [DataFile]) -> FileTable {
  var joined = FileTable { name: group.name }, renamed = Set<Text>()
  for at in group.files {
    own_names = files[at].field_names.map(name => spellings.of_text(name))
    renamed.extend(own_names.filter(name => group.renames.has(name)))
    names = own_names.map(name => group.renames.get(name)?.new_name else name)
    if first_repeat(names) is some(field) {
      fail RepeatedField { file: files[at].name, field, table_name: group.name }
    }

    joined.add(at, names)
  }

  for old_name, rename in group.renames {
    if not renamed.has(old_name) {
      fail BadOption { typed: rename.typed, problem: :unknown_field }
    }
  }

  joined
}

// Returns the names of the fields that the member's file doesn't have, in the table's order.
pub fn FileTable.lacked_by(self, member: Member) -> List<Text> {
  present = Set.of(member.positions)
  var lacked = List<Text>()
  for position, name in @field_names {
    if not present.has(position) { lacked.push(name) }
  }

  lacked
}

fn FileTable.add(edit self, file: Int, names: [Text]) {
  proved require are_distinct(names)

  // Each column is the field of its name, and the earlier files' fields stay as they were.
  claim @members.last() is some(added)
    and added.file == file
    and are_named(@field_names, added.positions, names)
  claim @members[..@members.size - 1] == old @members
    and (old @field_names).is_prefix_of(@field_names)

  var positions = List<Size>()
  for name in names { positions.push(@position_for(name)) }
  @members.push(Member { file, positions })
}

// Adds a field with this name, if there isn't one.
fn FileTable.position_for(edit self, name: Text) -> Size {
  if @positions.get(name) is some(position) { return position }
  @positions[name] = @field_names.size
  @field_names.push(name)
  @field_names.size - 1
}

fn first_repeat(names: [Text]) -> Text? {
  claim (result is none) == are_distinct(names)

  var seen = Set<Text>()
  for at, name in names {
    invariant are_distinct(names[..at])
      and every other: Text { seen.has(other) == names[..at].has(other) }

    if not seen.add(name) { return name }
  }

  none
}
