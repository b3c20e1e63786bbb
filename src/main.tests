// These tests run the real main on a simulated machine.
import server/scenarios { CommandResult, run_command, start_command, write_file }
import ./cells { Separator }

// Runs the scene on a machine that has these files, each given as its path and its text.
pub fn with_files(files: [(Str, Str)], scene: fn()) {
  scenarios.run(
    main,
    autostart: false,
    files: files.map(((path, text)) => (path, text.bytes)),
    scene,
  )
}

pub fn refusal(message: Str) -> CommandResult {
  CommandResult { exit_code: 2, stderr: "fieldlinks: {message}\n" }
}

pub fn quote_refusal(name: Str, line: Int) -> CommandResult {
  refusal("{name}: line {line}: a quote isn't closed where its cell ends")
}

pub const payments = "pago,proveedor\nP1,007\nP2,007\nP3,008\nP4,\nP5,9\n"
pub const suppliers = "clave;nombre\n007;Peña\n008;Sol\n009;Luna\n;Mar\n ;Río\n"
pub const supplier_pile: [(Str, Str)] = [("d/pagos.csv", payments), ("d/padron.csv", suppliers)]
pub const register = "rfc,nombre\nAAA,Uno\nBBB,Dos\nCCC,Tres\n"

test "an escape in a heading never reaches the terminal" with scenarios {
  with_files([("f", "a\u{1b},b\u{1b}\nA,A\nB,B\nC,C\nD,D\nD,\n")], () => {
    report = run_command("f").stdout
    expect report.contains("f:a\u{fffd} -> f:b\u{fffd}") and report.contains("f:a\u{fffd} has 4")
    expect not report.contains("\u{1b}")
  })
}

test "without a header, a short first row doesn't hide the last field" with scenarios {
  with_files([("pagos", "P1,5\nP2,5,A\nP3,5,B\nP4,5,B\n"), ("padron", "A\nB\nC\n")], () => {
    report = run_command("pagos padron --no-header").stdout
    expect report.contains("pagos:column 3 -> padron:column 1\n  values found: 2 of 2")
  })
}

test "commas in the lines of a quoted cell aren't taken for the file's separator" with scenarios {
  with_files(supplier_pile, () => {
    goods = "\"Partida 1, gasas\nPartida 2, vendas\""
    write_file("d/pagos.csv", "proveedor;objeto\n007;{goods}\n008;{goods}\n008;{goods}\n")
    finished = run_command("d")
    expect finished.stderr == ""
    expect finished.stdout.contains("d/pagos.csv:proveedor -> d/padron.csv:clave")
  })
}

test "whatever is left out gets a warning" with scenarios {
  expected = """
    fieldlinks: d/libro.xlsx: skipped, since it isn't named like delimited text
    fieldlinks: d/raro.csv: skipped 1 row above the table
    fieldlinks: d/raro.csv: 2 rows have too few or too many cells, first at line 4

    """
  with_files(supplier_pile, () => {
    write_file("d/libro.xlsx", "")
    write_file("d/raro.csv", "Informe\na,b,c\n1,2,3\n4,5\n6,7,8,9\n")
    finished = run_command("d")
    expect finished.exit_code == 0 and finished.stderr == expected
  })
}

test "a file that's read because it's named isn't said to be skipped" with scenarios {
  with_files(supplier_pile, () => {
    write_file("d/pagos.2024", payments)
    finished = run_command("d d/pagos.2024")
    expect finished.stdout.contains("d/pagos.2024") and finished.stderr == ""
  })
}

test "the report is the same when memory is short" with scenarios {
  with_files(supplier_pile, () => {
    write_file("d/a.csv", List.filled_by(1000, n => "C{n}\n").join(""))
    write_file("d/b.csv", List.filled_by(1000, n => "C{n + 4}\n").join(""))
    (whole, split) = (run_command("d"), run_command("d --memory 4K"))
    expect whole.stdout.contains(`not found: "C1", "C2", "C3", and 1 more`)
    expect split.stdout == whole.stdout
    expect split.stderr.contains("the work was split") and whole.stderr == ""
  })
}

test "bad input gives a reason, and no report" with scenarios {
  with_files(supplier_pile, () => {
    write_file("roto", "a,b\n1,\"2\n3,4\n")
    write_file("libro", "PK\u{3}\u{4}\0")
    expect run_command("d x") == refusal("x: no such file or folder")
    expect run_command("d roto")
      == refusal("roto: line 2: a quote isn't closed where its cell ends")
    expect run_command("d libro") == refusal("libro: it's binary or UTF-16. Save it as CSV first")
    for arguments in [
      "", "d --min-match 0", "d --min-match 101", "d --memory 500", "d --memory lots",
    ] {
      expect run_command(arguments).exit_code == 2
    }
  })
}

test "a folder with no data files is refused" with scenarios {
  with_files([("d/.oculto", "")], () => {
    expect run_command("d") == refusal("no data files were found")
  })
}

test "a reader that goes away ends the tool with 141" with scenarios {
  with_files(supplier_pile, () => {
    process = start_command("d")
    process.close_output()
    expect process.wait_for_exit(1m) == 141
  })
}

const titled = "Pagos, 2024\nfolio,rfc,monto\nP1,AAA,10\nP2,BBB,20\nP3,AAA,10\n"

test "a title that's taken for the header can be passed over" with scenarios {
  expected = """
    File       Rows  Fields  Separator
    prov.csv      3       2  comma
    pagos.csv     3       3  comma

    Likely links: 1

    pagos.csv:rfc -> prov.csv:rfc
      values found: 2 of 2 (100.0%), among the target's 3

    """
  with_files([("prov.csv", register), ("pagos.csv", titled)], () => {
    expect run_command("prov.csv pagos.csv --header-line pagos.csv=2")
      == CommandResult { stdout: expected }
  })
}

test "headerless rows with commas in their amounts can be split at semicolons" with scenarios {
  expected = """
    File        Rows  Fields  Separator
    prov.csv       3       2  comma
    montos.csv     3       2  semicolon

    Likely links: 1

    montos.csv:column 1 -> prov.csv:rfc
      values found: 2 of 2 (100.0%), among the target's 3

    """
  with_files([("prov.csv", register), ("montos.csv", "AAA;1,50\nBBB;2,50\nAAA;3,50\n")], () => {
    options = "--separator montos.csv=semicolon --header-line montos.csv=0"
    expect run_command("prov.csv montos.csv {options}") == CommandResult { stdout: expected }
  })
}

test "a separator doesn't add its file to the pile" with scenarios {
  with_files([("prov.csv", register), ("pagos.csv", titled)], () => {
    reason = "that file isn't being read. Spell it as the report's table of files does"
    expect run_command("prov.csv --separator pagos.csv=comma")
      == refusal("--separator pagos.csv=comma: {reason}")
  })
}

test "a file that's named twice is corrected by the name that the report gives it" with scenarios {
  // Read by commas, it has an unclosed quote.
  with_files([("prov.csv", register), ("f", "a,b\nTUBO,\"A\n")], () => {
    expect run_command("f ./f --separator f=none").stdout.contains("f        1       1  none\n")
    expect run_command("f ./f --separator ./f=none").stderr.contains("./f=none: that file isn't")
  })
}

test "a header line overrides --no-header for its file, and isn't skipped as a title"
    with scenarios {
  expected = """
    File           Rows  Fields  Separator
    d/prov.csv        3       2  comma
    d/ramo=12.csv     4       3  comma

    Likely links: 1

    d/ramo=12.csv:rfc -> d/prov.csv:column 1
      values found: 3 of 3 (100.0%), among the target's 3

    """
  files: [(Str, Str)] = [
    ("d/prov.csv", "AAA,Uno\nBBB,Dos\nCCC,Tres\n"),
    ("d/ramo=12.csv", "rfc,,\nAAA,1,x\nBBB,1,x\nCCC,1,x\nAAA,1,x\n"),
  ]

  with_files(files, () => {
    expect run_command("d --no-header --header-line d/ramo=12.csv=1")
      == CommandResult { stdout: expected }
  })
}

test "the separator is guessed from the header line on, and lines keep their numbers"
    with scenarios {
  stdout = """
    File         Rows  Fields  Separator
    prov.csv        3       2  comma
    informe.csv     3       3  bar

    Likely links: 1

    informe.csv:rfc -> prov.csv:rfc
      values found: 2 of 2 (100.0%), among the target's 3

    """
  stderr = "fieldlinks: informe.csv: 1 row has too few or too many cells, first at line 6\n"
  titles = "\"Informe, pagos, 2024\r\n\r\nRamo 12, Salud, Toluca\r\n"
  rows = "folio|rfc|monto\r\nP1|AAA|10\r\nP2|BBB\r\nP3|AAA|10\r\n"
  with_files([("prov.csv", register), ("informe.csv", titles + rows)], () => {
    expect run_command("prov.csv informe.csv --header-line informe.csv=4")
      == CommandResult { stdout, stderr }
  })
}

test "a header line past the end of the file is refused" with scenarios {
  with_files([("prov.csv", register), ("pagos.csv", titled)], () => {
    reason = "line 6 can't be the header, since it's empty or past the end of the file"
    expect run_command("prov.csv pagos.csv --header-line pagos.csv=6")
      == refusal("pagos.csv: {reason}")
  })
}

test "a quote after spaces opens a cell, in the header and in the rows" with scenarios {
  expected = """
    File       Rows  Fields  Separator
    prov.csv      3       2  comma
    pagos.csv     5       3  comma

    Likely links: 1

    pagos.csv:rfc -> prov.csv:rfc
      values found: 2 of 3 (66.6%), among the target's 3
      not found: "ZZZ"

    """
  lines = [
    `folio, "nombre, completo", "rfc"`,
    `P1, "Uno, SA", "AAA"`,
    `P2,   "Dos,`,
    `SA", "BBB" `,
    ` "P3", "Uno, SA", ""`,
    `P4, TUBO 1/2" PVC, "ZZZ"`,
    `P5, "Uno, SA",AAA`,
  ]

  with_files([("prov.csv", register), ("pagos.csv", "{lines.join("\n")}\n")], () => {
    expect run_command("prov.csv pagos.csv --min-match 60") == CommandResult { stdout: expected }
  })
}

test "an unclosed quote after a space stops the run" with scenarios {
  contents = "folio, rfc, monto\nP1, AAA, 10\nP2, \"BBB, 20\nP3, AAA, 10\n"
  with_files([("prov.csv", register), ("pagos.csv", contents)], () => {
    expect run_command("prov.csv pagos.csv")
      == refusal("pagos.csv: line 3: a quote isn't closed where its cell ends")
  })
}

table Piece | text: Str {
  letter    | "x"
  commas    | "1,2,3"
  others    | ";;\t\t||"
  quote     | "\""
  line_feed | "\n"
  carriage  | "\r"
}

fn joined(pieces: [Piece]) -> Text { pieces.map(piece => piece.text).join("") }

fn in_quotes(text: Str) -> Text { "\"{text.replace(`"`, `""`)}\"" }

// Returns a row of the headings that a file with no header gets, and then rows of the drawn cells.
fn drawn_table(drawn: [List<Piece>], separator: Separator) -> List<List<Text>> {
  width = if separator is :whole_lines { 1 } else { 2 }
  var texts = List.filled_by(width, at => "column {at + 1}") + drawn.map(pieces => joined(pieces))
  texts.grow_to((texts.size + 1).round_up(width), "x")
  texts.chunks(width).map(row => row.list())
}

// Quotes only the cells that need it, so that the other separators are left to mislead a guess.
fn barely_quoted(rows: [List<Text>], separator: Separator) -> Text {
  rows
    .map(row => {
      written = row.map(cell => {
        is_bare = not cell.bytes.any(byte => byte is '"' | '\n' | '\r' or byte == separator.byte)
        if is_bare and not cell.is_empty() { cell } else { in_quotes(cell) }
      })

      written.join("{Char(separator.byte)}")
    })
    .join("\n")
}

// Expects the options to make `contents` read as the table does when it leaves no room for doubt.
// The file beside it has a separator and a title of its own, which have to be guessed as before.
fn expect_read_as(rows: [List<Text>], separator: Separator, contents: Str, options: Str) {
  write_file("other", "Pagos\nk|n\nx|1\n1,2,3|1\n")
  write_file("f", rows.map(row => row.map(cell => in_quotes(cell)).join(",")).join("\n"))
  plain = run_command("other f --min-match 1")
  expect plain.exit_code == 0

  write_file("f", contents)
  stdout = plain.stdout.replace("  comma\n", "  {separator.label}\n")
  expect run_command("other f --min-match 1 {options}") == CommandResult { ..plain, stdout }
}

test "a file is read with the separator that's given, whatever it holds, and no other file is" (
  separator: Separator,
  drawn: List<List<Piece>>,
) with scenarios {
  rows = drawn_table(drawn, separator)
  with_files([], () => {
    contents = barely_quoted(rows, separator)
    expect_read_as(rows, separator, contents, "--separator f={separator.label}")
  })
}

test "a file is read from the header line that's given, whatever is above it, and no other file is" (
  separator: Separator,
  above: List<Piece>,
  drawn: List<List<Piece>>,
) with scenarios {
  rows = drawn_table(drawn, separator)
  titles = "{each("", "\u{feff}", "\0")}{joined(above)}\n"
  line = titles.replace("\r\n", "\n").replace("\r", "\n").count("\n") + 1
  options = "--separator f={separator.label} --header-line f="
  with_files([], () => {
    expect_read_as(rows, separator, titles + barely_quoted(rows, separator), "{options}{line}")
    expect_read_as(rows, separator, barely_quoted(rows[1..], separator), "{options}0")
  })
}

// The wider ones reach across the blocks that text is scanned in.
table Indent | spaces: Int {
  flush      | 0
  one        | 1
  few        | 3
  block      | 64
  many       | 150
}

test "spaces before opening quotes never change what a run prints" (
  separator: Separator,
  drawn: List<List<Piece>>,
  indents: [Indent; 5],
) with scenarios {
  (has_title, is_unclosed) = (each(false, true), each(false, true))
  var written = drawn_table(drawn, separator).map(row => row.map(cell => in_quotes(cell)))
  if has_title { written.insert(0, [`"Pagos, 2024"`]) }
  if is_unclosed { written.push([`"x`]) }
  var count = 0
  indented = written.map(row => row.map(cell => {
    count += 1
    " ".repeat(indents[count % indents.size].spaces) + cell
  }))

  options = each("", "--no-header")
  with_files([], () => {
    results = [written, indented].map(version => {
      write_file("f", version.map(row => row.join("{Char(separator.byte)}")).join("\n"))
      run_command("f --min-match 1 {options}")
    })

    expect results[1] == results[0]
    expect results[0].exit_code == if is_unclosed { 2 } else { 0 }
  })
}

test "a shifted row gets a warning, though its last cell is blank" with scenarios {
  stdout = """
    File          Rows  Fields  Separator
    d/padron.csv     3       1  none
    d/pagos.csv      4       4  comma

    Likely links: 0

    """
  stderr = "fieldlinks: d/pagos.csv: 1 row has too few or too many cells, first at line 3\n"
  rows = "P1,SOL,AAA,\nP2,ACME, S.A.,BBB,\nP3,LUNA,CCC,\nP4,SOL,AAA,urgente\n"
  files: [(Str, Str)] = [
    ("d/padron.csv", "rfc\nAAA\nBBB\nCCC\n"),
    ("d/pagos.csv", "folio,proveedor,rfc,notas\n{rows}"),
  ]
  with_files(files, () => { expect run_command("d") == CommandResult { stdout, stderr } })
}

test "rows that all end in a spare separator get a warning, and are read by position"
    with scenarios {
  stdout = """
    File        Rows  Fields  Separator
    padron.csv     3       1  none
    pagos.csv      4       2  semicolon

    Likely links: 1

    pagos.csv:rfc -> padron.csv:rfc
      values found: 3 of 3 (100.0%), among the target's 3

    """
  stderr = "fieldlinks: pagos.csv: 4 rows have too few or too many cells, first at line 2\n"
  files: [(Str, Str)] = [
    ("padron.csv", "rfc\nAAA\nBBB\nCCC\n"),
    ("pagos.csv", "folio;rfc\nP1;AAA;\nP2;BBB; \nP3;CCC;\"\"\nP4;AAA;;\n"),
  ]
  with_files(files, () => {
    options = "--separator pagos.csv=semicolon --header-line pagos.csv=1 --memory 4K"
    expect run_command("padron.csv pagos.csv {options}") == CommandResult { stdout, stderr }
  })
}

table Filling | written: Str {
  empty       | ""
  space       | " "
  quotes      | `""`
  value       | "x"
  with_comma  | `"a,b"`
}

type FieldCount = Int where 1 <= it <= 4

test "every row with too few or too many cells is counted, whatever they hold" (
  width: FieldCount,
  drawn: List<List<Filling>>,
) with scenarios {
  set_time_limit(120s)

  // Each row starts with a value of its own. There are too many of those for 4K.
  rows = List.filled(400, List.filled(width - 1, Filling.value)) + drawn
  lines = List.filled_by(rows.size, at => {
    "CLAVE-{at}{rows[at].map(cell => ",{cell.written}").join("")}"
  })

  is_ragged = rows.map(row => 1 + row.size != width)
  expected: List<Text> = if is_ragged.find(true) is some(first) {
    count = is_ragged.count(it => it).with_noun("row has", "rows have")
    ["fieldlinks: f: {count} too few or too many cells, first at line {first + 2}"]
  } else {
    []
  }

  files: [(Str, Str)] = [
    ("f", "{List.filled_by(width, at => "c{at}").join(",")}\n{lines.join("\n")}"),
  ]
  with_files(files, () => {
    command = "f --separator f=comma --header-line f=1"
    expect run_command(command).stderr.lines().map(line => Text(line)) == expected
    split = run_command("{command} --memory 4K").stderr.lines().map(line => Text(line))
    expect split[0].contains("the work was split") and split[1..] == expected
  })
}

const readme = "Datos de 2024\n\n\"Los montos son en pesos.\nFuente: SHCP\n"

const small_pile: [(Str, Str)] = [
  ("d/padron.csv", "rfc\nAAA\nBBB\nCCC\n"),
  ("d/pagos.csv", "folio,rfc\nP1,AAA\nP2,BBB\nP3,CCC\nP4,AAA\n"),
]

fn skip_warning(name: Str, line: Int) -> Text {
  "fieldlinks: {name}: skipped, since a quote isn't closed at line {line}\n"
}

test "a note with an unclosed quote is skipped, unless it's named" with scenarios {
  stdout = """
    File          Rows  Fields  Separator
    d/padron.csv     3       1  none
    d/pagos.csv      4       2  comma

    Likely links: 1

    d/pagos.csv:rfc -> d/padron.csv:rfc
      values found: 3 of 3 (100.0%), among the target's 3

    """
  with_files(small_pile, () => {
    write_file("d/LEEME.txt", readme)
    expect run_command("d") == CommandResult { stdout, stderr: skip_warning("d/LEEME.txt", 3) }
    expect run_command("d d/LEEME.txt") == quote_refusal("d/LEEME.txt", 3)
  })
}

test "a table's file isn't taken for a note" with scenarios {
  with_files(small_pile, () => {
    write_file("d/pagos_2023.txt", "folio,rfc\nP1,AAA\nP2,BBB\nP3,CCC\nP4,AAA\n")
    write_file("d/pagos_2024.txt", "folio,rfc\nP5,AAA\nP6,\"BBB\nP7,CCC\n")
    expect run_command("d --table pagos=d/pagos_*") == quote_refusal("d/pagos_2024.txt", 3)
  })
}

test "a folder with only a note has no data files" with scenarios {
  with_files([("d/LEEME.txt", readme)], () => {
    stderr = skip_warning("d/LEEME.txt", 3) + "fieldlinks: no data files were found\n"
    expect run_command("d") == CommandResult { exit_code: 2, stderr }
  })
}

// The first is ahead of the data files in their folder, and the second is after them.
table NoteName | name: Str         | is_text: Bool {
  usual        | "d/LEEME.txt"     | true
  capitals     | "d/z/notas.TXT"   | true
  data_file    | "d/notas.txt.csv" | false
}

// What else the command line says, where @ stands for the note's name.
table Mention  | arguments: Str                  | is_of_note: Bool {
  nothing      | "d"                             | false
  folder_twice | "d ./d"                         | false
  no_header    | "d --no-header"                 | false
  other_table  | "d --table t=d/pag*"            | false
  other_layout | "d --header-line d/pagos.csv=0" | false
  argument     | "@ d"                           | true
  other_path   | "d ./@"                         | true
  separator    | "d --separator @=comma"         | true
  header_line  | "d --header-line @=0"           | true
  pattern      | "d --table t=d/*"               | true
}

test "just a small, unnamed .txt is skipped for a quote, and then it's as if it weren't there" (
  file: NoteName,
  mention: Mention,
  pieces: List<Piece>,
) with scenarios {
  set_time_limit(120s)

  // The drawn text comes last, so that it can end at the limit or just past it.
  (ending, size) = (joined(pieces) + each("", "\n\"x"), each(0, 16_384, 16_385))
  contents = "Notas\n".pad_end(size - ending.size, '\n') + ending
  arguments = mention.arguments.replace("@", file.name)
  with_files(small_pile, () => {
    without = run_command(arguments)
    write_file(file.name, contents)
    found = run_command(arguments)

    // Naming the file shows whether it has such a quote, and where.
    named = run_command("{arguments} {file.name}")
    may_skip = file.is_text and contents.size <= 16_384 and not mention.is_of_note
    if may_skip and named.exit_code != 0 {
      line = named.stderr.split(' ').get(3)?.trim_suffix(":").to_int() else 0
      expect named == quote_refusal(file.name, line)
      stderr = skip_warning(file.name, line) + without.stderr
      expect found == CommandResult { ..without, stderr }
    } else {
      expect found == named
    }
  })
}

test "a table can have the name of a note that's skipped" with scenarios {
  with_files(small_pile, () => {
    command = "d --table d/LEEME.txt=d/pagos.csv"
    without = run_command(command)
    write_file("d/LEEME.txt", readme)
    expect run_command(command)
      == CommandResult { stdout: without.stdout, stderr: skip_warning("d/LEEME.txt", 3) }
  })
}

test "a table can't have the name of a small .txt file that turns out to be data" with scenarios {
  with_files(small_pile, () => {
    write_file("d/lista.txt", "rfc\nAAA\n")
    option = "--table d/lista.txt=d/pagos.csv"
    expect run_command("d {option}")
      == refusal("{option}: a table can't have the name of a file that's being read")

    // That's only known once the files are read, so an unreadable one is reported first.
    write_file("d/roto.csv", readme)
    expect run_command("d {option}") == quote_refusal("d/roto.csv", 3)
  })
}

test "a note of 16,384 bytes is skipped, and one byte more stops the run" with scenarios {
  stdout = """
    File          Rows  Fields  Separator
    d/padron.csv     3       1  none
    d/pagos.csv      4       2  comma

    Table p: 1 file, 4 rows, 2 fields
      d/pagos.csv

    Likely links: 1

    p:rfc -> d/padron.csv:rfc
      values found: 3 of 3 (100.0%), among the target's 3

    """
  name = "d/doc/NOTAS.TXT"
  note = "Notas\n\"Montos en pesos.\nFuente: SHCP\n{"texto\n".repeat(2724)}"
  with_files(small_pile, () => {
    write_file(name, note.pad_end(16_384, '\n'))
    expect run_command("d --table p=d/pag*")
      == CommandResult { stdout, stderr: skip_warning(name, 2) }
    write_file(name, note.pad_end(16_385, '\n'))
    expect run_command("d --table p=d/pag*") == quote_refusal(name, 2)
  })
}

test "the files that aren't named like data are warned of before the notes" with scenarios {
  with_files(small_pile, () => {
    write_file("d/LEEME.txt", readme)
    write_file("d/informe.pdf", "x\n")
    other = "fieldlinks: d/informe.pdf: skipped, since it isn't named like delimited text\n"
    expect run_command("d").stderr == other + skip_warning("d/LEEME.txt", 3)
  })
}

test "a bad option is refused before any file is read" with scenarios {
  with_files(small_pile, () => {
    write_file("d/a.csv", "id,rfc\n1,\"AAA\n2,BBB\n")
    expect run_command("d --table p=d/pag* --rename q:rfc=clave")
      == refusal("--rename q:rfc=clave: no --table has that name")

    // Of several, it's the first.
    option = "--table d/padron.csv=d/pag*"
    expect run_command("d {option} --table q --rename q")
      == refusal("{option}: a table can't have the name of a file that's being read")
  })
}
