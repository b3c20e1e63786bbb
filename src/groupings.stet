// Reads the options that make tables of files, and finds the files and renames of each.
import ./bad_options { BadOption, Problem }
import ./spellings { FileName }

// Each use of the two options, as it was typed.
pub data TableOptions { tables: List<Text> = [], renames: List<Text> = [] }

// The files that make one table, by their positions, in order. `renames` go by the
// old name, as the report spells it.
pub data Group { name: Text, files: List<Int>, renames: Map<Text, Rename> = Map() }

// `typed` is the option with its argument.
pub data Rename { new_name: Text, typed: Text }

// One use of --table, which may yet be refused. `files` has the positions of the files that its
// pattern matches, and `namesakes` those of the files that have its name.
data Request { typed: Text, name: Text, pattern: Text, files: List<Int>, namesakes: List<Int> }

// The options, matched with the listed files. A file that no pattern takes may be skipped as a
// note, so which files are being read isn't known yet.
pub type TablePlan { names: [FileName], requests: List<Request>, renames: [Text], taken: Set<Int> }

pub fn TablePlan.new(options: TableOptions, names: [FileName]) -> TablePlan {
  requests = options.tables.map(argument => Request.of(argument, names))
  var taken = Set<Int>()
  for request in requests { taken.extend(request.files) }
  TablePlan { names, requests, renames: options.renames, taken }
}

fn Request.of(argument: Str, names: [FileName]) -> Request {
  (name, rest) = argument.cut('=')
  pattern = rest else ""
  var files = List<Int>(), namesakes = List<Int>()
  for file, named in names {
    if matches(pattern, named.spelled) or matches(pattern, named.real) { files.push(file) }
    if name == named.spelled or name == named.real { namesakes.push(file) }
  }

  Request { typed: "--table {argument}", name, pattern, files, namesakes }
}

// Says whether any table's pattern matches this file.
pub fn TablePlan.takes(self, file: Int) -> Bool { @taken.has(file) }

// Returns the tables in the order of their first files, or refuses the first bad option. `is_read`
// says which files are already sure to be read.
pub fn TablePlan.groups(self, is_read: [Bool]) -> List<Group> {
  var owners = List<Text?>.filled(@names.size, none)
  for request in @requests {
    request.check_form()
    request.check_name(is_read)
    request.add_files(@names, edit owners)
  }

  var groups = Map<Text, Group>()
  for file, owner in owners {
    if owner is some(name) {
      groups.get_or_insert(name, Group { name, files: [] }).files.push(file)
    }
  }

  for argument in @renames {
    typed = "--rename {argument}"
    add_rename(argument, typed, edit groups) catch problem { fail BadOption { typed, problem } }
  }

  groups.values()
}

// Refuses a table that has the name of a file which is being read.
pub fn TablePlan.check_names(self, is_read: [Bool]) {
  for request in @requests { request.check_name(is_read) }
}

fn Request.check_form(self) {
  if @name.is_empty() or @pattern.is_empty() { fail @refusal(:bad_table) }
  if @name.has(':') { fail @refusal(:colon_in_name) }
}

fn Request.check_name(self, is_read: [Bool]) {
  if @namesakes.any(file => is_read[file]) { fail @refusal(:named_like_file) }
}

// `owners` has the name of each file's table.
fn Request.add_files(self, names: [FileName], edit owners: [Text?]) {
  if @files.is_empty() { fail @refusal(:no_match) }
  for file in @files {
    if owners[file] is some(other) and other != @name {
      fail @refusal(:in_two_tables(names[file].real, other))
    }

    owners[file] = @name
  }
}

fn Request.refusal(self, take problem: Problem) -> BadOption {
  BadOption { typed: @typed, problem }
}

fn add_rename(argument: Str, typed: Text, edit groups: Map<Text, Group>) {
  (name, some(change)) = argument.cut(':') else fail Problem.bad_rename
  (old_name, some(new_name)) = change.cut_last('=') else fail Problem.bad_rename
  if name.is_empty() or old_name.is_empty() or new_name.is_empty() { fail Problem.bad_rename }
  edit group = groups.get(name) else fail Problem.unknown_table
  spelling = spellings.of_text(old_name)
  if group.renames.has(spelling) { fail Problem.renamed_twice }
  group.renames[spelling] = Rename { new_name: spellings.of_text(new_name), typed }
}

// A star stands for any bytes. Taking each piece between stars where it first appears leaves the
// most room for the others, so nothing is tried twice.
fn matches(pattern: [u8], name: [u8]) -> Bool {
  (first, some(starred)) = pattern.cut('*') else return pattern == name
  var rest = name.strip_prefix(first) else return false
  var pieces = starred
  while pieces.cut('*') is (piece, some(later)) {
    at = rest.find_bytes(piece) else return false
    (rest, pieces) = (rest[at + piece.size..], later)
  }

  rest.ends_with(pieces)
}
