// Reads the options that correct a guess at a file's layout, and finds the file that each is for.
import ./bad_options { BadOption, Problem }
import ./cells { Separator }
import ./spellings { FileName }

// Lines count from 1, so 0 is no line.
pub type LineNumber = Int where it >= 0

// What the user says of one file. The rest is guessed.
pub data Correction { separator: Separator? = none, header_line: LineNumber? = none }

// Each use of the two options, as it was typed.
pub data LayoutOptions { separators: List<Text> = [], header_lines: List<Text> = [] }

// Returns a correction for each of the files that are being read, given their names.
pub fn LayoutOptions.by_file(self, names: [FileName]) -> List<Correction> {
  separators = values_by_file("--separator", @separators, names, separator_named)
  header_lines = values_by_file("--header-line", @header_lines, names, line_number)
  List.filled_by(names.size, at => {
    Correction { separator: separators[at], header_line: header_lines[at] }
  })
}

fn values_by_file<T: Plain>(
  option: Str,
  arguments: [Text],
  names: [FileName],
  read_value: fn(Str) -> T fails Problem,
) -> List<T?> {
  var found = List<T?>.filled(names.size, none)
  for argument in arguments {
    {
      (name, some(text)) = argument.cut_last('=') else fail Problem.no_file
      file = find_file(name, names)
      if found[file] is not none { fail Problem.repeated }
      found[file] = read_value(text)
    } catch problem {
      fail BadOption { typed: "{option} {argument}", problem }
    }
  }

  found
}

fn separator_named(name: Str) -> Separator {
  Separator.all.first_where(separator => separator.label == name) else fail Problem.bad_separator
}

fn line_number(digits: Str) -> LineNumber { digits.parse_digits(10) else fail Problem.bad_line }

// The real name tells apart two files that are spelled alike.
fn find_file(name: Str, names: [FileName]) -> Int {
  if name.is_empty() { fail Problem.no_file }
  if names.find_where(file => file.real == name) is some(file) { return file }
  if names.count(file => file.spelled == name) > 1 { fail Problem.ambiguous_file }
  names.find_where(file => file.spelled == name) else fail Problem.unknown_file
}
