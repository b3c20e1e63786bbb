// Reads the options that make tables of files, and finds the files of each.
import ./corrections

// Each use of the option, as it was typed.
pub data Grouping { tables: List<Text> = [] }

// The files that make one table, by their positions in the pile, in order.
pub data Group { name: Text, files: List<Int> }

pub type Problem =
  | bad_table
  | colon_in_name
  | named_like_file
  | no_match
  | in_two_tables(file: Text, other_table: Text)

// `typed` is the option with its argument.
pub data BadGrouping { typed: Text, problem: Problem }

pub fn Problem.message(self) -> Text {
  match self {
    :bad_table => "it has to be NAME=PATTERN, with neither of them empty"
    :colon_in_name => "a table's name can't have a colon"
    :named_like_file => "a table can't have the name of a file that's being read"
    :no_match => "no file that's being read matches. Spell it as the report's table of files does"
    :in_two_tables(file, other_table) => "{file} is already in table {other_table}"
  }
}

// Returns the tables in the order of their first files, given the names of the pile's files.
pub fn Grouping.groups(self, names: [Text]) -> List<Group> {
  spellings = corrections.spellings_of(names)
  var owners = List<Text?>.filled(names.size, none)
  for argument in @tables {
    add_to_table(argument, names, spellings, edit owners) catch problem {
      fail BadGrouping { typed: "--table {argument}", problem }
    }
  }

  var groups = Map<Text, Group>()
  for file, owner in owners {
    if owner is some(name) {
      groups.get_or_insert(name, Group { name, files: [] }).files.push(file)
    }
  }

  groups.values()
}

// `owners` has the name of each file's table.
fn add_to_table(argument: Str, names: [Text], spellings: [Text], edit owners: [Text?]) {
  (name, some(pattern)) = argument.cut('=') else fail Problem.bad_table
  if name.is_empty() or pattern.is_empty() { fail Problem.bad_table }
  if name.has(':') { fail Problem.colon_in_name }
  if names.has(name) or spellings.has(name) { fail Problem.named_like_file }

  var has_match = false
  for file, edit owner in owners {
    if not matches(pattern, spellings[file]) and not matches(pattern, names[file]) { continue }
    if owner is some(other) and other != name { fail Problem.in_two_tables(names[file], other) }
    owner = name
    has_match = true
  }

  if not has_match { fail Problem.no_match }
}

// A star stands for any bytes. Taking each piece between stars where it first appears leaves the
// most room for the others, so nothing is tried twice.
fn matches(pattern: [u8], name: [u8]) -> Bool {
  (first, some(starred)) = pattern.cut('*') else return pattern == name
  var rest = name.strip_prefix(first) else return false
  var pieces = starred
  while pieces.cut('*') is (piece, some(later)) {
    at = rest.find_bytes(piece) else return false
    (rest, pieces) = (rest[at + piece.size..], later)
  }

  rest.ends_with(pieces)
}
