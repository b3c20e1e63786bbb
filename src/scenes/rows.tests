// Quotes that open cells, and rows with too few or too many cells.
import server/scenarios { CommandResult, run_command, write_file }
import ../cells { Separator }
import ../main { quote_refusal, register, with_files }
import ./drawn_text { Piece, drawn_table, in_quotes }

// The wider ones reach across the blocks that text is scanned in.
table Indent | spaces: Int {
  flush      | 0
  one        | 1
  few        | 3
  block      | 64
  many       | 150
}

table Filling | written: Str {
  empty       | ""
  space       | " "
  quotes      | `""`
  value       | "x"
  with_comma  | `"a,b"`
}

type FieldCount = Int where 1 <= it <= 4

test "a quote after spaces opens a cell, in the header and in the rows" with scenarios {
  expected = """
    File       Rows  Fields  Separator
    prov.csv      3       2  comma
    pagos.csv     5       3  comma

    Likely links: 1

    pagos.csv:rfc -> prov.csv:rfc
      values found: 2 of 3 (66.6%), among the target's 3
      not found: "ZZZ"

    """
  lines = [
    `folio, "nombre, completo", "rfc"`,
    `P1, "Uno, SA", "AAA"`,
    `P2,   "Dos,`,
    `SA", "BBB" `,
    ` "P3", "Uno, SA", ""`,
    `P4, TUBO 1/2" PVC, "ZZZ"`,
    `P5, "Uno, SA",AAA`,
  ]

  with_files([("prov.csv", register), ("pagos.csv", "{lines.join("\n")}\n")], () => {
    expect run_command("prov.csv pagos.csv --min-match 60") == CommandResult { stdout: expected }
  })
}

test "an unclosed quote after a space stops the run" with scenarios {
  contents = "folio, rfc, monto\nP1, AAA, 10\nP2, \"BBB, 20\nP3, AAA, 10\n"
  with_files([("prov.csv", register), ("pagos.csv", contents)], () => {
    expect run_command("prov.csv pagos.csv") == quote_refusal("pagos.csv", 3)
  })
}

test "spaces before opening quotes never change what a run prints" (
  separator: Separator,
  drawn: List<List<Piece>>,
  indents: [Indent; 5],
) with scenarios {
  (has_title, is_unclosed) = (each(false, true), each(false, true))
  var written = drawn_table(drawn, separator).map(row => row.map(cell => in_quotes(cell)))
  if has_title { written.insert(0, [`"Pagos, 2024"`]) }
  if is_unclosed { written.push([`"x`]) }
  var count = 0
  indented = written.map(row => row.map(cell => {
    count += 1
    " ".repeat(indents[count % indents.size].spaces) + cell
  }))

  options = each("", "--no-header")
  with_files([], () => {
    results = [written, indented].map(version => {
      write_file("f", version.map(row => row.join("{Char(separator.byte)}")).join("\n"))
      run_command("f --min-match 1 {options}")
    })

    expect results[1] == results[0]
    expect results[0].exit_code == if is_unclosed { 2 } else { 0 }
  })
}

test "a shifted row gets a warning, though its last cell is blank" with scenarios {
  stdout = """
    File          Rows  Fields  Separator
    d/padron.csv     3       1  none
    d/pagos.csv      4       4  comma

    Likely links: 0

    """
  stderr = "fieldlinks: d/pagos.csv: 1 row has too few or too many cells, first at line 3\n"
  rows = "P1,SOL,AAA,\nP2,ACME, S.A.,BBB,\nP3,LUNA,CCC,\nP4,SOL,AAA,urgente\n"
  files: [(Str, Str)] = [
    ("d/padron.csv", "rfc\nAAA\nBBB\nCCC\n"),
    ("d/pagos.csv", "folio,proveedor,rfc,notas\n{rows}"),
  ]
  with_files(files, () => { expect run_command("d") == CommandResult { stdout, stderr } })
}

test "rows that all end in a spare separator get a warning, and are read by position"
    with scenarios {
  stdout = """
    File        Rows  Fields  Separator
    padron.csv     3       1  none
    pagos.csv      4       2  semicolon

    Likely links: 1

    pagos.csv:rfc -> padron.csv:rfc
      values found: 3 of 3 (100.0%), among the target's 3

    """
  stderr = "fieldlinks: pagos.csv: 4 rows have too few or too many cells, first at line 2\n"
  files: [(Str, Str)] = [
    ("padron.csv", "rfc\nAAA\nBBB\nCCC\n"),
    ("pagos.csv", "folio;rfc\nP1;AAA;\nP2;BBB; \nP3;CCC;\"\"\nP4;AAA;;\n"),
  ]
  with_files(files, () => {
    options = "--separator pagos.csv=semicolon --header-line pagos.csv=1 --memory 4K"
    expect run_command("padron.csv pagos.csv {options}") == CommandResult { stdout, stderr }
  })
}

test "every row with too few or too many cells is counted, whatever they hold" (
  width: FieldCount,
  drawn: List<List<Filling>>,
) with scenarios {
  set_time_limit(120s)

  // Each row starts with a value of its own. There are too many of those for 4K.
  rows = List.filled(400, List.filled(width - 1, Filling.value)) + drawn
  lines = List.filled_by(rows.size, at => {
    "CLAVE-{at}{rows[at].map(cell => ",{cell.written}").join("")}"
  })

  is_ragged = rows.map(row => 1 + row.size != width)
  expected: List<Text> = if is_ragged.find(true) is some(first) {
    count = is_ragged.count(it => it).with_noun("row has", "rows have")
    ["fieldlinks: f: {count} too few or too many cells, first at line {first + 2}"]
  } else {
    []
  }

  files: [(Str, Str)] = [
    ("f", "{List.filled_by(width, at => "c{at}").join(",")}\n{lines.join("\n")}"),
  ]
  with_files(files, () => {
    command = "f --separator f=comma --header-line f=1"
    expect run_command(command).stderr.lines().map(line => Text(line)) == expected
    split = run_command("{command} --memory 4K").stderr.lines().map(line => Text(line))
    expect split[0].contains("the work was split") and split[1..] == expected
  })
}
