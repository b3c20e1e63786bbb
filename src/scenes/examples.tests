// How a link's example mismatches are chosen and shown.
import server/scenarios { CommandResult, run_command }
import ../main { with_files }

// The characters that aren't safe to print are shown with more bytes, as many, or fewer.
table Letter | written: Str | shown: Str {
  ascii      | "x"          | "x"
  accent     | "ñ"          | "ñ"
  emoji      | "\u{1f4b0}"  | "\u{1f4b0}"
  control    | "\u{1}"      | "\u{fffd}"
  direction  | "\u{202e}"   | "\u{fffd}"
  escape     | "\u{10fe80}" | "\u{fffd}"
}

// Returns a text that's about as long as the most that's shown, and then goes on with the letters.
fn spelled(filler: Letter, letters: [Letter], spell: fn(Letter) -> Text) -> Text {
  spell(filler).repeat(120 / filler.shown.size - 1) + letters.map(spell).join("")
}

test "long examples are cut, and are in the order of their whole values" with scenarios {
  shape = "POLIGONO {"x".repeat(130)}"
  zone = "ZONA {"w".repeat(200)}"
  expected = """
    File   Rows  Fields  Separator
    a.csv     9       1  none
    b.csv     6       1  none

    Likely links: 2

    a.csv:forma -> b.csv:forma
      values found: 5 of 9 (55.5%), among the target's 6
      not found: "{shape[..120]}", "{shape[..120]}"..., "{shape[..120]}"..., and 1 more

    b.csv:forma -> a.csv:forma
      values found: 5 of 6 (83.3%), among the target's 9
      not found: "{zone[..120]}"...

    """
  both = List.filled_by(5, at => "{shape}-{at}\n").join("")
  files: [(Str, Str)] = [
    ("a.csv", "forma\n{both}{shape}-z\n{shape}-y\n{shape[..120]}\nPOLIGONO y\n"),
    ("b.csv", "forma\n{both}{zone}\n"),
  ]
  with_files(files, () => {
    expect run_command("a.csv b.csv --min-match 50 --memory 4K")
      == CommandResult { stdout: expected }
  })
}

test "examples are shown, and put in order, as if they were kept whole" (
  filler: Letter,
  endings: List<List<Letter>>,
) with scenarios {
  var shown_by_value = Map<Text, Text>()
  for letters in endings + [[filler, filler].list()] {
    value = spelled(filler, letters, letter => letter.written)
    shown_by_value[value] = spelled(filler, letters, letter => letter.shown)
  }

  expected = shown_by_value.entry_list().sorted_by(entry => entry.key).first_items(3).map(entry => {
    "\"{entry.value.first_bytes(120)}\"{if entry.value.size > 120 { "..." } else { "" }}"
  })

  found = List.filled_by(shown_by_value.size, at => "C{at}")
  files: [(Str, Str)] = [
    ("source", "c\n{(found + shown_by_value.keys()).join("\n")}"),
    ("target", "c\n{found.join("\n")}"),
  ]
  with_files(files, () => {
    report = run_command("source target --min-match 50").stdout
    line = report.lines().first_where(line => line.starts_with("  not found: ")) else ""
    expect line.cut_text(", and").0 == "  not found: {expected.join(", ")}"
  })
}
