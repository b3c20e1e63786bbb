const names: List<Text> = ["d/a1.csv", "b.csv", "d/2024/a2.csv", "ramo=12.csv", "x\ty", "x\u{1b}y"]

// Returns the tables, supposing that every file is read.
pub fn groups_of(options: TableOptions, file_names: [Text]) -> List<Group> {
  spelled = spellings.file_names(file_names)
  TablePlan.new(options, spelled).groups(List.filled(file_names.size, true))
}

fn files_by_table(tables: List<Text>) -> List<(Text, List<Int>)> {
  groups_of(TableOptions { tables }, names).map(group => (group.name, group.files))
}

test "tables and their files are in the pile's order, and a file is in its table once" {
  expect files_by_table(["b=b.csv", "a=*a2.csv", "a=d/*"]) == [("a", [0, 2]), ("b", [1])]
}

test "a table's name is all that comes before the first =" {
  expect files_by_table(["t=ramo=*"]) == [("t", [3])]
}

test "a pattern can spell an odd name as the report does, or as it really is" {
  expect files_by_table(["t=x\u{fffd}y"]) == [("t", [4, 5])]
  expect files_by_table(["t=x\t*"]) == [("t", [4])]
}

test "a table that can't be made is refused" {
  expect files_by_table([each("", "t", "t=", "=*", "=")]) fails BadOption {
    problem: :bad_table,
    ..,
  }

  expect files_by_table(["t:u=*"]) fails BadOption { problem: :colon_in_name, .. }
  expect files_by_table([each("b.csv=d/*", "x\ty=d/*", "x\u{fffd}y=d/*")]) fails BadOption {
    problem: :named_like_file,
    ..,
  }

  expect files_by_table([
    "t=d/*",
    each("t=a1.csv", "t=d", "t=?.csv", "t=[b].csv", "t=B.csv"),
  ]) fails BadOption { problem: :no_match, .. }
  expect files_by_table(["t=d/*", "u=*2.csv"]) fails BadOption {
    typed: "--table u=*2.csv",
    problem: :in_two_tables("d/2024/a2.csv", "t"),
  }
}

fn renames_by_table(renames: List<Text>) -> List<List<(Text, Text)>> {
  groups = groups_of(TableOptions { tables: ["t=d/*", "u=b.csv"], renames }, names)
  groups.map(group => group.renames.map((old_name, rename) => (old_name, rename.new_name)))
}

test "a rename is for its own table, and its old name is between the first : and the last =" {
  expect renames_by_table(["u:a=b", "t:a: b=c=d:e", "t:a=c"])
    == [[("a: b=c", "d:e"), ("a", "c")], [("a", "b")]]
}

test "a rename that can't be applied is refused" {
  malformed = each("", "t", "t:a", "a=b", "t=a:b", ":a=b", "t:=b", "t:a=")
  expect renames_by_table([malformed]) fails BadOption { problem: :bad_rename, .. }
  expect renames_by_table(["b.csv:a=b"]) fails BadOption { problem: :unknown_table, .. }
  expect renames_by_table(["t:a=b", each("t:a=b", "t:a=c")]) fails BadOption {
    problem: :renamed_twice,
    ..,
  }
}

// Tries every number of characters for each star.
fn matches_plainly(pattern: [Char], name: [Char]) -> Bool {
  if pattern.is_empty() { return name.is_empty() }
  if pattern[0] != '*' {
    return name.first() == pattern[0] and matches_plainly(pattern[1..], name[1..])
  }

  matches_plainly(pattern[1..], name)
    or (not name.is_empty() and matches_plainly(pattern, name[1..]))
}

fn texts_up_to(size: Int) -> List<Text> {
  if size == 0 { return [""] }
  var texts: List<Text> = [""]
  for rest in texts_up_to(size - 1) {
    for first in ["*", "/", "ñ"] { texts.push("{first}{rest}") }
  }

  texts
}

test "every short pattern matches just the names that the plain version says" {
  short_names = texts_up_to(4)
  for pattern in texts_up_to(6) {
    for name in short_names {
      expect matches(pattern, name) == matches_plainly(pattern.char_list(), name.char_list())
    }
  }
}

test "many stars don't make a pattern slow" {
  expect not matches("{"*a".repeat(1000)}*b", "a".repeat(4000))
}
