// Reads the options that make tables of files, and finds the files and renames of each.
import printf
import ./corrections

// Each use of the two options, as it was typed.
pub data Grouping { tables: List<Text> = [], renames: List<Text> = [] }

// The files that make one table, by their positions in the pile, in order. `renames` go by the
// old name, as the report spells it.
pub data Group { name: Text, files: List<Int>, renames: Map<Text, Rename> = Map() }

// `typed` is the option with its argument.
pub data Rename { new_name: Text, typed: Text }

pub type Problem =
  | bad_table
  | colon_in_name
  | named_like_file
  | no_match
  | in_two_tables(file: Text, other_table: Text)
  | bad_rename
  | unknown_table
  | unknown_field
  | renamed_twice

pub data BadGrouping { typed: Text, problem: Problem }

pub fn Problem.message(self) -> Text {
  match self {
    :bad_table => "it has to be NAME=PATTERN, with neither of them empty"
    :colon_in_name => "a table's name can't have a colon"
    :named_like_file => "a table can't have the name of a file that's being read"
    :no_match => "no file that's being read matches. Spell it as the report's table of files does"
    :in_two_tables(file, other_table) => "{file} is already in table {other_table}"
    :bad_rename => "it has to be NAME:OLD=NEW, with none of them empty"
    :unknown_table => "no --table has that name"
    :unknown_field => "none of that table's files has that field. Spell it as the report does"
    :renamed_twice => "that field is already renamed in that table"
  }
}

// Returns the tables in the order of their first files, given the names of the pile's files.
pub fn Grouping.groups(self, names: [Text]) -> List<Group> {
  spellings = corrections.spellings_of(names)
  var owners = List<Text?>.filled(names.size, none)
  for argument in @tables {
    add_to_table(argument, names, spellings, edit owners) catch problem {
      fail BadGrouping { typed: "--table {argument}", problem }
    }
  }

  var groups = Map<Text, Group>()
  for file, owner in owners {
    if owner is some(name) {
      groups.get_or_insert(name, Group { name, files: [] }).files.push(file)
    }
  }

  for argument in @renames {
    typed = "--rename {argument}"
    add_rename(argument, typed, edit groups) catch problem { fail BadGrouping { typed, problem } }
  }

  groups.values()
}

// Says whether any table's pattern matches the file with this name.
pub fn Grouping.takes(self, name: Text) -> Bool {
  @tables.any(argument => {
    argument.cut('=').1 is some(pattern)
      and matches_file(pattern, name, corrections.spellings_of([name])[0])
  })
}

// `owners` has the name of each file's table.
fn add_to_table(argument: Str, names: [Text], spellings: [Text], edit owners: [Text?]) {
  (name, some(pattern)) = argument.cut('=') else fail Problem.bad_table
  if name.is_empty() or pattern.is_empty() { fail Problem.bad_table }
  if name.has(':') { fail Problem.colon_in_name }
  if names.has(name) or spellings.has(name) { fail Problem.named_like_file }

  var has_match = false
  for file, edit owner in owners {
    if not matches_file(pattern, names[file], spellings[file]) { continue }
    if owner is some(other) and other != name { fail Problem.in_two_tables(names[file], other) }
    owner = name
    has_match = true
  }

  if not has_match { fail Problem.no_match }
}

fn add_rename(argument: Str, typed: Text, edit groups: Map<Text, Group>) {
  (name, some(change)) = argument.cut(':') else fail Problem.bad_rename
  (old_name, some(new_name)) = change.cut_last('=') else fail Problem.bad_rename
  if name.is_empty() or old_name.is_empty() or new_name.is_empty() { fail Problem.bad_rename }
  edit group = groups.get(name) else fail Problem.unknown_table
  spelling = printf.replace_control_chars(old_name)
  if group.renames.has(spelling) { fail Problem.renamed_twice }
  group.renames[spelling] = Rename { new_name: printf.replace_control_chars(new_name), typed }
}

fn matches_file(pattern: Str, name: Str, spelling: Str) -> Bool {
  matches(pattern, spelling) or matches(pattern, name)
}

// A star stands for any bytes. Taking each piece between stars where it first appears leaves the
// most room for the others, so nothing is tried twice.
fn matches(pattern: [u8], name: [u8]) -> Bool {
  (first, some(starred)) = pattern.cut('*') else return pattern == name
  var rest = name.strip_prefix(first) else return false
  var pieces = starred
  while pieces.cut('*') is (piece, some(later)) {
    at = rest.find_bytes(piece) else return false
    (rest, pieces) = (rest[at + piece.size..], later)
  }

  rest.ends_with(pieces)
}
