// How a file's separator and header are guessed, and corrected by --separator and --header-line.
import server/scenarios { CommandResult, run_command, write_file }
import ../cells { Separator }
import ../main { refusal, register, supplier_pile, with_files }
import ./drawn_text { Piece, drawn_table, in_quotes, joined }

const titled = "Pagos, 2024\nfolio,rfc,monto\nP1,AAA,10\nP2,BBB,20\nP3,AAA,10\n"

// Quotes only the cells that need it, so that the other separators are left to mislead a guess.
fn barely_quoted(rows: [List<Text>], separator: Separator) -> Text {
  rows
    .map(row => {
      written = row.map(cell => {
        is_bare = not cell.bytes.any(byte => byte is '"' | '\n' | '\r' or byte == separator.byte)
        if is_bare and not cell.is_empty() { cell } else { in_quotes(cell) }
      })

      written.join("{Char(separator.byte)}")
    })
    .join("\n")
}

// Expects the options to make `contents` read as the table does when it leaves no room for doubt.
// The file beside it has a separator and a title of its own, which have to be guessed as before.
fn expect_read_as(rows: [List<Text>], separator: Separator, contents: Str, options: Str) {
  write_file("other", "Pagos\nk|n\nx|1\n1,2,3|1\n")
  write_file("f", rows.map(row => row.map(cell => in_quotes(cell)).join(",")).join("\n"))
  plain = run_command("other f --min-match 1")
  expect plain.exit_code == 0

  write_file("f", contents)
  stdout = plain.stdout.replace("  comma\n", "  {separator.label}\n")
  expect run_command("other f --min-match 1 {options}") == CommandResult { ..plain, stdout }
}

test "a title is skipped, and repeated headings are named by their positions" with scenarios {
  stdout = """
    File         Rows  Fields  Separator
    informe.csv     3       3  semicolon

    Likely links: 2

    informe.csv:rfc (column 1) -> informe.csv:rfc (column 3)
      values found: 3 of 3 (100.0%), among the target's 3

    informe.csv:rfc (column 3) -> informe.csv:rfc (column 1)
      values found: 3 of 3 (100.0%), among the target's 3

    """
  stderr = "fieldlinks: informe.csv: skipped 1 row above the table\n"
  contents = "\u{feff}Informe de pagos\r\nrfc;;rfc\r\nAAA;x;BBB\r\nBBB;x;CCC\r\nCCC;y;AAA\r\n"
  with_files([("informe.csv", contents)], () => {
    expect run_command("informe.csv") == CommandResult { stdout, stderr }
  })
}

test "commas in the lines of a quoted cell aren't taken for the file's separator" with scenarios {
  with_files(supplier_pile, () => {
    goods = "\"Partida 1, gasas\nPartida 2, vendas\""
    write_file("d/pagos.csv", "proveedor;objeto\n007;{goods}\n008;{goods}\n008;{goods}\n")
    finished = run_command("d")
    expect finished.stderr == ""
    expect finished.stdout.contains("d/pagos.csv:proveedor -> d/padron.csv:clave")
  })
}

test "without a header, a short first row doesn't hide the last field" with scenarios {
  with_files([("pagos", "P1,5\nP2,5,A\nP3,5,B\nP4,5,B\n"), ("padron", "A\nB\nC\n")], () => {
    report = run_command("pagos padron --no-header").stdout
    expect report.contains("pagos:column 3 -> padron:column 1\n  values found: 2 of 2")
  })
}

test "headerless rows with commas in their amounts can be split at semicolons" with scenarios {
  expected = """
    File        Rows  Fields  Separator
    prov.csv       3       2  comma
    montos.csv     3       2  semicolon

    Likely links: 1

    montos.csv:column 1 -> prov.csv:rfc
      values found: 2 of 2 (100.0%), among the target's 3

    """
  with_files([("prov.csv", register), ("montos.csv", "AAA;1,50\nBBB;2,50\nAAA;3,50\n")], () => {
    options = "--separator montos.csv=semicolon --header-line montos.csv=0"
    expect run_command("prov.csv montos.csv {options}") == CommandResult { stdout: expected }
  })
}

test "a separator doesn't add its file to the pile" with scenarios {
  with_files([("prov.csv", register), ("pagos.csv", titled)], () => {
    reason = "that file isn't being read. Spell it as the report's table of files does"
    expect run_command("prov.csv --separator pagos.csv=comma")
      == refusal("--separator pagos.csv=comma: {reason}")
  })
}

test "a file that's named twice is corrected by the name that the report gives it" with scenarios {
  // Read by commas, it has an unclosed quote.
  with_files([("prov.csv", register), ("f", "a,b\nTUBO,\"A\n")], () => {
    expect run_command("f ./f --separator f=none").stdout.contains("f        1       1  none\n")
    expect run_command("f ./f --separator ./f=none").stderr.contains("./f=none: that file isn't")
  })
}

test "a file is read with the separator that's given, whatever it holds, and no other file is" (
  separator: Separator,
  drawn: List<List<Piece>>,
) with scenarios {
  rows = drawn_table(drawn, separator)
  with_files([], () => {
    contents = barely_quoted(rows, separator)
    expect_read_as(rows, separator, contents, "--separator f={separator.label}")
  })
}

test "a title that's taken for the header can be passed over" with scenarios {
  expected = """
    File       Rows  Fields  Separator
    prov.csv      3       2  comma
    pagos.csv     3       3  comma

    Likely links: 1

    pagos.csv:rfc -> prov.csv:rfc
      values found: 2 of 2 (100.0%), among the target's 3

    """
  with_files([("prov.csv", register), ("pagos.csv", titled)], () => {
    expect run_command("prov.csv pagos.csv --header-line pagos.csv=2")
      == CommandResult { stdout: expected }
  })
}

test "a header line overrides --no-header for its file, and isn't skipped as a title"
    with scenarios {
  expected = """
    File           Rows  Fields  Separator
    d/prov.csv        3       2  comma
    d/ramo=12.csv     4       3  comma

    Likely links: 1

    d/ramo=12.csv:rfc -> d/prov.csv:column 1
      values found: 3 of 3 (100.0%), among the target's 3

    """
  files: [(Str, Str)] = [
    ("d/prov.csv", "AAA,Uno\nBBB,Dos\nCCC,Tres\n"),
    ("d/ramo=12.csv", "rfc,,\nAAA,1,x\nBBB,1,x\nCCC,1,x\nAAA,1,x\n"),
  ]

  with_files(files, () => {
    expect run_command("d --no-header --header-line d/ramo=12.csv=1")
      == CommandResult { stdout: expected }
  })
}

test "the separator is guessed from the header line on, and lines keep their numbers"
    with scenarios {
  stdout = """
    File         Rows  Fields  Separator
    prov.csv        3       2  comma
    informe.csv     3       3  bar

    Likely links: 1

    informe.csv:rfc -> prov.csv:rfc
      values found: 2 of 2 (100.0%), among the target's 3

    """
  stderr = "fieldlinks: informe.csv: 1 row has too few or too many cells, first at line 6\n"
  titles = "\"Informe, pagos, 2024\r\n\r\nRamo 12, Salud, Toluca\r\n"
  rows = "folio|rfc|monto\r\nP1|AAA|10\r\nP2|BBB\r\nP3|AAA|10\r\n"
  with_files([("prov.csv", register), ("informe.csv", titles + rows)], () => {
    expect run_command("prov.csv informe.csv --header-line informe.csv=4")
      == CommandResult { stdout, stderr }
  })
}

test "a header line past the end of the file is refused" with scenarios {
  with_files([("prov.csv", register), ("pagos.csv", titled)], () => {
    reason = "line 6 can't be the header, since it's empty or past the end of the file"
    expect run_command("prov.csv pagos.csv --header-line pagos.csv=6")
      == refusal("pagos.csv: {reason}")
  })
}

test "a file is read from the header line that's given, whatever is above it, and no other file is" (
  separator: Separator,
  above: List<Piece>,
  drawn: List<List<Piece>>,
) with scenarios {
  rows = drawn_table(drawn, separator)
  titles = "{each("", "\u{feff}", "\0")}{joined(above)}\n"
  line = titles.replace("\r\n", "\n").replace("\r", "\n").count("\n") + 1
  options = "--separator f={separator.label} --header-line f="
  with_files([], () => {
    expect_read_as(rows, separator, titles + barely_quoted(rows, separator), "{options}{line}")
    expect_read_as(rows, separator, barely_quoted(rows[1..], separator), "{options}0")
  })
}
