// Builds the text of files from drawn pieces, for the tests beside it.
import ../cells { Separator }

pub table Piece | text: Str {
  letter        | "x"
  commas        | "1,2,3"
  others        | ";;\t\t||"
  quote         | "\""
  line_feed     | "\n"
  carriage      | "\r"
}

pub fn joined(pieces: [Piece]) -> Text { pieces.map(piece => piece.text).join("") }

pub fn in_quotes(text: Str) -> Text { "\"{text.replace(`"`, `""`)}\"" }

// Returns a row of the headings that a file with no header gets, and then rows of the drawn cells.
pub fn drawn_table(drawn: [List<Piece>], separator: Separator) -> List<List<Text>> {
  width = if separator is :whole_lines { 1 } else { 2 }
  var texts = List.filled_by(width, at => "column {at + 1}") + drawn.map(pieces => joined(pieces))
  texts.grow_to((texts.size + 1).round_up(width), "x")
  texts.chunks(width).map(row => row.list())
}
