// Which links are proposed, which may be chance, and the order that they're listed in.
import server/scenarios { CommandResult, run_command, write_file }
import ../main { supplier_pile, suppliers, with_files }

test "a link is reported with its counts" with scenarios {
  expected = """
    File          Rows  Fields  Separator
    d/padron.csv     5       2  semicolon
    d/pagos.csv      5       2  comma

    Likely links: 1

    d/pagos.csv:proveedor -> d/padron.csv:clave
      values found: 2 of 3 (66.6%), among the target's 3
      not found: "9"

    """
  with_files(supplier_pile, () => {
    expect run_command("d --min-match 60") == CommandResult { stdout: expected }
  })
}

test "by default, a link needs 95% of the source's values" with scenarios {
  with_files([], () => {
    found = each(94, 95)
    rows = List.filled_by(100, n => if n < found { "C{n},C{n}\n" } else { "C{n},\n" })
    write_file("f", "a,b\n{rows.join("")}")
    link = "f:a -> f:b\n  values found: {found} of 100 ({found}.0%), among the target's {found}\n"
    expect run_command("f").stdout.contains(link) == (found == 95)
  })
}

test "the 95% is of different values, however many rows a mismatch is in" with scenarios {
  expected = """
    File   Rows  Fields  Separator
    a.csv    30       1  none
    b.csv    22       2  comma

    Likely links: 1

    b.csv:justo -> a.csv:clave
      values found: 19 of 20 (95.0%), among the target's 30
      not found: "ZZ"

    """
  keys = List.filled_by(30, at => "K{at}\n").join("")
  rows = List.filled_by(19, at => "K{at},K{min(10 + at, 27)}\n").join("") + "ZZ,YY\n".repeat(3)
  with_files([("a.csv", "clave\n{keys}"), ("b.csv", "justo,corto\n{rows}")], () => {
    expect run_command("a.csv b.csv") == CommandResult { stdout: expected }
  })
}

test "the links with the most values found come first" with scenarios {
  with_files([("f", "key,few,many\na,a,a\nb,b,b\nc,b,c\nd,b,c\n")], () => {
    headings = run_command("f").stdout.lines().filter(line => line.contains("->")).join("\n")
    expect headings == "f:many -> f:key\nf:few -> f:key"
  })
}

test "one repeated value rules a target out, and the report says so" with scenarios {
  expected = """
    Likely links: 0

    Not proposed as targets, only because a few of their values repeat:
      d/padron.csv:clave has 4 values in 5 cells

    """
  with_files(supplier_pile, () => {
    write_file("d/padron.csv", suppliers + "9;Otra\n008;Sol SA\n")
    expect run_command("d").stdout.ends_with(expected)
  })
}

test "months that happen to be among serial numbers are set apart" with scenarios {
  with_files([("f", "id,mes\n1,1\n2,1\n3,2\n4,2\n5,2\n")], () => {
    report = run_command("f").stdout
    expect report.contains(
      "Likely links: 0\n\nWeaker links, which may be chance: 1\n\nf:mes -> f:id"
    )
  })
}

test "a run of 20-digit serial numbers may be chance" with scenarios {
  expected = """
    File   Rows  Fields  Separator
    a.csv    31       1  none
    b.csv     3       1  none

    Likely links: 0

    Weaker links, which may be chance: 1

    b.csv:folio -> a.csv:folio
      values found: 3 of 3 (100.0%), among the target's 31

    """
  rows = List.filled_by(31, at => "202400000000000000{10 + at}\n")
  files: [(Str, Str)] = [
    ("a.csv", "folio\n{rows.join("")}"),
    ("b.csv", "folio\n{rows[..3].join("")}"),
  ]
  with_files(files, () => {
    expect run_command("a.csv b.csv") == CommandResult { stdout: expected }
  })
}

test "a link to long serial numbers is likely if it uses half of them" with scenarios {
  start = "2024000000000000000000000"
  expected = """
    File   Rows  Fields  Separator
    a.csv    10       1  none
    b.csv     7       2  comma

    Likely links: 1

    b.csv:muchos -> a.csv:folio
      values found: 5 of 6 (83.3%), among the target's 10
      not found: "{start}800"

    Weaker links, which may be chance: 1

    b.csv:pocos -> a.csv:folio
      values found: 3 of 4 (75.0%), among the target's 10
      not found: "{start}900"

    """
  run = List.filled_by(10, at => "{start}{(at + 1).zero_pad(3)}\n").join("")
  pairs = [(1, 3), (2, 4), (3, 5), (3, 6), (3, 7), (900, 7), (3, 800)]
  rows = pairs.map(((few, many)) => "{start}{few.zero_pad(3)},{start}{many.zero_pad(3)}\n").join("")
  with_files([("a.csv", "folio\n{run}"), ("b.csv", "pocos,muchos\n{rows}")], () => {
    expect run_command("a.csv b.csv --min-match 75 --memory 4K")
      == CommandResult { stdout: expected }
  })
}

test "serial numbers count up to 30 digits, and those that are 2^64 apart aren't a run"
    with scenarios {
  expected = """
    File   Rows  Fields  Separator
    a.csv     8       3  comma
    b.csv     3       3  comma

    Likely links: 2

    b.csv:de31 -> a.csv:de31
      values found: 3 of 3 (100.0%), among the target's 8

    b.csv:dispersos -> a.csv:dispersos
      values found: 3 of 3 (100.0%), among the target's 8

    Weaker links, which may be chance: 1

    b.csv:de30 -> a.csv:de30
      values found: 3 of 3 (100.0%), among the target's 8

    """
  rows = List.filled_by(8, at => {
    scattered = i128(at + 1) * (i128(u64.max_value()) + 1) + 7
    "00{"9".repeat(29)}{at + 2},1{at.zero_pad(30)},{scattered}\n"
  })

  files: [(Str, Str)] = [
    ("a.csv", "de30,de31,dispersos\n{rows.join("")}"),
    ("b.csv", "de30,de31,dispersos\n{rows[..3].join("")}"),
  ]
  with_files(files, () => {
    expect run_command("a.csv b.csv") == CommandResult { stdout: expected }
  })
}
