// How the report spells text that comes from the user's files, so that it's safe to print.
//
// An option can give a name as the report spells it. So the report and the options have to agree,
// and both get their spellings here. There are two, which differ only in the invisible marks:
// `of_file` for the table of files and the options that name files, and `of_text` for all the rest.
import printf

const invisible_marks: List<Text> = ["\u{61c}", "\u{200e}", "\u{200f}"]
const byte_order_mark = "\u{feff}"

// Each control character, direction mark or byte that isn't UTF-8 becomes U+FFFD.
pub fn of_text(text: Str) -> Text { printf.replace_control_chars(text) }

// The table of files is lined up by `unicode.format_table`, which leaves out the invisible marks.
pub fn of_file(name: Str) -> Text {
  var visible = Text(name)
  for mark in invisible_marks {
    if visible.contains(mark) { visible = visible.replace(mark, "") }
  }

  of_text(visible)
}

// The two ways that an option can name a file. Several files may be spelled alike.
pub data FileName { real: Text, spelled: Text }

// Only the first file's spelling leaves out a byte-order mark at its start.
pub fn file_names(names: [Text]) -> List<FileName> {
  var found = names.map(real => FileName { real, spelled: of_file(real) })
  if edit found.first() is some(first) {
    first.spelled = first.spelled.trim_prefix(byte_order_mark)
  }

  found
}
