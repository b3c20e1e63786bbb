const names: List<Text> = ["a.csv", "d/ramo=12.csv", "x\ty", "x\u{1b}y", "Pe\u{10fef1}a"]

// Returns the positions of the files that get a separator.
fn files_given(separators: List<Text>) -> List<Int> {
  by_file = LayoutOptions { separators }.by_file(spellings.file_names(names))
  List.filled_by(names.size, at => at).filter(at => by_file[at].separator is not none)
}

test "a file is all that comes before the last =" {
  expect files_given(["d/ramo=12.csv=tab"]) == [1]
  expect files_given(["d/ramo=12.csv=tab", "a.csv=bar"]) == [0, 1]
}

test "an odd name can be given as the report spells it, unless another is spelled the same" {
  expect files_given(["Pe\u{fffd}a=tab"]) == [4]
  expect files_given(["x\u{1b}y=tab"]) == [3]
  expect files_given(["x\u{fffd}y=tab"]) fails BadOption { problem: :ambiguous_file, .. }
  expect files_given(["Pe\u{fffd}a=tab", "Pe\u{10fef1}a=tab"]) fails BadOption {
    problem: :repeated,
    ..,
  }
}

test "a separator that can't be applied is refused" {
  expect files_given([each("", "tab", "=tab")]) fails BadOption { problem: :no_file, .. }
  expect files_given([
    each("a.csv=", "a.csv=;", "a.csv=Tab", "a.csv=whole_lines"),
  ]) fails BadOption { problem: :bad_separator, .. }
  expect files_given([each("./a.csv=tab", "d=tab", "ramo=12.csv=tab")]) fails BadOption {
    problem: :unknown_file,
    ..,
  }

  expect files_given(["a.csv=tab", "a.csv=tab"]) fails BadOption { problem: :repeated, .. }
}

fn header_line_of_first(header_lines: List<Text>) -> LineNumber? {
  LayoutOptions { separators: ["a.csv=tab"], header_lines }.by_file(
    spellings.file_names(names)
  )[0].header_line
}

test "a header line is a whole number of 0 or more, given once" {
  expect header_line_of_first(["a.csv=0"]) == 0 and header_line_of_first(["a.csv=12"]) == 12
  expect header_line_of_first(["d/ramo=12.csv=1"]) is none
  expect header_line_of_first([
    "a.csv={each("", "-1", "1.5", " 2", "two", "9".repeat(30))}",
  ]) fails BadOption { problem: :bad_line, .. }
  expect header_line_of_first(["a.csv=1", "a.csv=1"]) fails BadOption { problem: :repeated, .. }
}
