// Why a use of --separator, --header-line, --table or --rename is refused.

// `typed` is the option with its argument.
pub data BadOption { typed: Text, problem: Problem }

pub type Problem =
  // These are for --separator and --header-line.
  | no_file
  | bad_separator
  | bad_line
  | unknown_file
  | ambiguous_file
  | repeated
  // These are for --table.
  | bad_table
  | colon_in_name
  | named_like_file
  | no_match
  | in_two_tables(file: Text, other_table: Text)
  // These are for --rename.
  | bad_rename
  | unknown_table
  | unknown_field
  | renamed_twice

pub fn BadOption.message(self) -> Text { "{@typed}: {@problem.message()}" }

fn Problem.message(self) -> Text {
  match self {
    :no_file => "it has to start with a file's name and ="
    :bad_separator => "the separator has to be comma, semicolon, tab, bar or none"
    :bad_line => "the line has to be the number of one in the file, or 0 for no header"
    :unknown_file => "that file isn't being read. Spell it as the report's table of files does"
    :ambiguous_file => "the report spells several files that way. Give the file's real name"
    :repeated => "that file already has this option"
    :bad_table => "it has to be NAME=PATTERN, with neither of them empty"
    :colon_in_name => "a table's name can't have a colon"
    :named_like_file => "a table can't have the name of a file that's being read"
    :no_match => "no file that's being read matches. Spell it as the report's table of files does"
    :in_two_tables(file, other_table) => "{file} is already in table {other_table}"
    :bad_rename => "it has to be NAME:OLD=NEW, with none of them empty"
    :unknown_table => "no --table has that name"
    :unknown_field => "none of that table's files has that field. Spell it as the report does"
    :renamed_twice => "that field is already renamed in that table"
  }
}
