// These tests run the real main on a simulated machine. Those here are of the command as a whole.
// Each rule's tests are in a file of their own in scenes/, and use the helpers here.
import server/scenarios { CommandResult, run_command, start_command, write_file }

// Runs the scene on a machine that has these files, each given as its path and its text.
pub fn with_files(files: [(Str, Str)], scene: fn()) {
  scenarios.run(
    main,
    autostart: false,
    files: files.map(((path, text)) => (path, text.bytes)),
    scene,
  )
}

pub fn refusal(message: Str) -> CommandResult {
  CommandResult { exit_code: 2, stderr: "fieldlinks: {message}\n" }
}

pub fn quote_refusal(name: Str, line: Int) -> CommandResult {
  refusal("{name}: line {line}: a quote isn't closed where its cell ends")
}

const payments = "pago,proveedor\nP1,007\nP2,007\nP3,008\nP4,\nP5,9\n"
pub const suppliers = "clave;nombre\n007;Peña\n008;Sol\n009;Luna\n;Mar\n ;Río\n"
pub const supplier_pile: [(Str, Str)] = [("d/pagos.csv", payments), ("d/padron.csv", suppliers)]
pub const register = "rfc,nombre\nAAA,Uno\nBBB,Dos\nCCC,Tres\n"

test "the report is the same when memory is short" with scenarios {
  with_files(supplier_pile, () => {
    write_file("d/a.csv", List.filled_by(1000, n => "C{n}\n").join(""))
    write_file("d/b.csv", List.filled_by(1000, n => "C{n + 4}\n").join(""))
    (whole, split) = (run_command("d"), run_command("d --memory 4K"))
    expect whole.stdout.contains(`not found: "C1", "C2", "C3", and 1 more`)
    expect split.stdout == whole.stdout
    expect split.stderr.contains("the work was split") and whole.stderr == ""
  })
}

test "an escape in a heading never reaches the terminal" with scenarios {
  with_files([("f", "a\u{1b},b\u{1b}\nA,A\nB,B\nC,C\nD,D\nD,\n")], () => {
    report = run_command("f").stdout
    expect report.contains("f:a\u{fffd} -> f:b\u{fffd}") and report.contains("f:a\u{fffd} has 4")
    expect not report.contains("\u{1b}")
  })
}

test "whatever is left out gets a warning" with scenarios {
  expected = """
    fieldlinks: d/libro.xlsx: skipped, since it isn't named like delimited text
    fieldlinks: d/raro.csv: skipped 1 row above the table
    fieldlinks: d/raro.csv: 2 rows have too few or too many cells, first at line 4

    """
  with_files(supplier_pile, () => {
    write_file("d/libro.xlsx", "")
    write_file("d/raro.csv", "Informe\na,b,c\n1,2,3\n4,5\n6,7,8,9\n")
    finished = run_command("d")
    expect finished.exit_code == 0 and finished.stderr == expected
  })
}

test "each file's warnings come together, in the order of the files" with scenarios {
  rows = "Informe\na,b,c\n1,2,3\n4,5\n6,7,8\n"
  warnings = ["g", "f"].map(name => {
    "fieldlinks: {name}: skipped 1 row above the table\n"
      + "fieldlinks: {name}: 1 row has too few or too many cells, first at line 4\n"
  })

  with_files([("f", rows), ("g", rows)], () => {
    expect run_command("g f").stderr == warnings.join("")
  })
}

test "a folder gives its data files, but for hidden ones, and each is read once" with scenarios {
  stdout = """
    File              Rows  Fields  Separator
    d/2024/PAGOS.TSV     3       2  tab
    d/padron.csv         3       2  comma

    Likely links: 1

    d/2024/PAGOS.TSV:rfc -> d/padron.csv:rfc
      values found: 2 of 2 (100.0%), among the target's 3

    """
  stderr = "fieldlinks: d/informe.pdf: skipped, since it isn't named like delimited text\n"
  files: [(Str, Str)] = [
    ("d/2024/PAGOS.TSV", "folio\trfc\nP1\tAAA\nP2\tBBB\nP3\tAAA\n"),
    ("d/.copia.csv", register),
    ("d/.viejo/padron.csv", register),
    ("d/informe.pdf", "x\n"),
    ("d/padron.csv", register),
  ]

  with_files(files, () => {
    expect run_command("d d/padron.csv") == CommandResult { stdout, stderr }
  })
}

test "a file that's read because it's named isn't said to be skipped" with scenarios {
  with_files(supplier_pile, () => {
    write_file("d/pagos.2024", payments)
    finished = run_command("d d/pagos.2024")
    expect finished.stdout.contains("d/pagos.2024") and finished.stderr == ""
  })
}

test "a folder with no data files is refused" with scenarios {
  with_files([("d/.oculto", "")], () => {
    expect run_command("d") == refusal("no data files were found")
  })
}

test "bad input gives a reason, and no report" with scenarios {
  with_files(supplier_pile, () => {
    write_file("roto", "a,b\n1,\"2\n3,4\n")
    write_file("libro", "PK\u{3}\u{4}\0")
    expect run_command("d x") == refusal("x: no such file or folder")
    expect run_command("d roto") == quote_refusal("roto", 2)
    expect run_command("d libro") == refusal("libro: it's binary or UTF-16. Save it as CSV first")
    for arguments in [
      "", "d --min-match 0", "d --min-match 101", "d --memory 500", "d --memory lots",
    ] {
      expect run_command(arguments).exit_code == 2
    }
  })
}

test "a reader that goes away ends the tool with 141" with scenarios {
  with_files(supplier_pile, () => {
    process = start_command("d")
    process.close_output()
    expect process.wait_for_exit(1m) == 141
  })
}
