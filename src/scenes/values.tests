// Which cells are blank, and which are the same value.
import server/scenarios { CommandResult, run_command, write_file }
import ../main { supplier_pile, suppliers, with_files }

test "blanks and the spaces around a value are left out, but case matters and N/A is a value"
    with scenarios {
  expected = """
    File        Rows  Fields  Separator
    padron.csv     6       2  comma
    pagos.csv      6       2  comma

    Likely links: 1

    pagos.csv:clave -> padron.csv:clave
      values found: 2 of 4 (50.0%), among the target's 4
      not found: "1/2""\u{fffd}PVC", "bbb"

    Not proposed as targets, only because a few of their values repeat:
      pagos.csv:clave has 4 values in 5 cells

    """
  files: [(Str, Str)] = [
    ("padron.csv", "clave,nombre\nAAA,x\n,x\n ,x\nBBB,x\nN/A,x\nCCC,x\n"),
    ("pagos.csv", "folio,clave\nP1, AAA \nP2,N/A\nP3,bbb\nP4,\nP5,\"1/2\"\"\tPVC\"\nP6,AAA\n"),
  ]

  with_files(files, () => {
    expect run_command("padron.csv pagos.csv --min-match 50") == CommandResult { stdout: expected }
  })
}

test "empty quotes are blank, even with a no-break space after them" with scenarios {
  with_files([("f", "a,b\n\"\"\u{a0},\"\"\u{a0}\n")], () => {
    expect run_command("f").stdout.ends_with("Likely links: 0\n")
  })
}

test "a file in Windows-1252, with no header, links to one in UTF-8" with scenarios {
  with_files([], () => {
    write_file("viejo", concat(["Pe", [u8(0xf1)], "a\r\nSol\r\n"]))
    write_file("nuevo", "1,Sol\n2,Peña\n3,Mar\n")
    report = run_command("viejo nuevo --no-header").stdout
    expect report.contains("viejo:column 1 -> nuevo:column 2\n  values found: 2 of 2")
  })
}

test "leading zeros matter unless the user says otherwise" with scenarios {
  with_files(supplier_pile, () => {
    expect run_command("d").stdout.contains("Likely links: 0")
    expect run_command("d --ignore-leading-zeros").stdout.contains("3 of 3 (100.0%)")

    // Without their zeros, two of the target's values are the same.
    write_file("d/padron.csv", suppliers + "7;Otra\n")
    expect run_command("d --min-match 60").stdout.contains("-> d/padron.csv:clave")
    expect not run_command("d --min-match 60 --ignore-leading-zeros").stdout.contains("->")
  })
}

// The rest are of --match-numbers.

test "a code that was exported as a decimal matches, but only if the user asks" with scenarios {
  expected = """
    File          Rows  Fields  Separator
    partidas.csv     4       2  comma
    pagos.csv        5       2  comma

    Likely links: 1

    pagos.csv:partida -> partidas.csv:partida
      values found: 3 of 3 (100.0%), among the target's 4

    """
  files: [(Str, Str)] = [
    (
      "partidas.csv",
      "partida,concepto\n21101,Papel\n26100,Gasolina\n35801,Limpieza\n51500,Equipo\n",
    ),
    ("pagos.csv", "folio,partida\nP1,21101.0\nP2,26100.00\nP3,\nP4,21101\nP5,\" 35801.0 \"\n"),
  ]

  with_files(files, () => {
    expect run_command("partidas.csv pagos.csv --match-numbers")
      == CommandResult { stdout: expected }
    unlinked = expected.cut_text("Likely").0 + "Likely links: 0\n"
    expect run_command("partidas.csv pagos.csv") == CommandResult { stdout: unlinked }
  })
}

test "matching numbers ignores their leading zeros only if the user says that too" with scenarios {
  with_files(supplier_pile, () => {
    write_file("d/pagos.csv", "proveedor\n007.0\n008.00\n9.0\n09.0\n")
    command = "d --min-match 50 --match-numbers"
    expect run_command(command).stdout.contains(`not found: "09", "9"`)
    expect run_command("{command} --ignore-leading-zeros").stdout.contains("3 of 3 (100.0%)")
  })
}

test "what only looks like a number is compared as it's written" with scenarios {
  expected = """
    File        Rows  Fields  Separator
    claves.csv    11       2  semicolon
    usos.csv       9       2  semicolon

    Likely links: 1

    usos.csv:clave -> claves.csv:clave
      values found: 2 of 9 (22.2%), among the target's 11
      not found: "-7.0", ".50", "1.2.0", and 4 more

    """
  files: [(Str, Str)] = [
    (
      "claves.csv",
      "clave;nombre\n7;a\n-7;b\n0.5;c\n.5;d\nA7;e\n1.2;f\n40;g\n900;h\nB1;i\nB2;j\nB3;k\n",
    ),
    (
      "usos.csv",
      "folio;clave\nP1;-7.0\nP2;7.\nP3;.50\nP4;7,0\nP5;7e0\nP6;A7.0\nP7;1.2.0\nP8;40.0\n"
        + "P9;900.0\n",
    ),
  ]

  with_files(files, () => {
    expect run_command("claves.csv usos.csv --match-numbers --min-match 20")
      == CommandResult { stdout: expected }
  })
}

test "two spellings of one number are a repeat" with scenarios {
  expected = """
    File       Rows  Fields  Separator
    prov.csv      5       2  comma
    pagos.csv     3       2  comma

    Likely links: 0

    Not proposed as targets, only because a few of their values repeat:
      prov.csv:clave has 4 values in 5 cells

    """
  files: [(Str, Str)] = [
    ("prov.csv", "clave,nombre\n150,Uno\n320,Dos\n150.0,Tres\n480,Cuatro\n910,Cinco\n"),
    ("pagos.csv", "folio,cve\nP1,150\nP2,320\nP3,150\n"),
  ]

  with_files(files, () => {
    expect run_command("prov.csv pagos.csv --match-numbers") == CommandResult { stdout: expected }
  })
}

test "long numbers match without rounding, in a table and with little memory" with scenarios {
  expected = """
    File              Rows  Fields  Separator
    d/cuentas.csv        6       2  comma
    d/pagos_2023.csv     2       2  comma
    d/pagos_2024.csv     4       2  comma

    Table pagos: 2 files, 6 rows, 2 fields
      d/pagos_2023.csv
      d/pagos_2024.csv

    Likely links: 1

    pagos:cuenta -> d/cuentas.csv:cuenta
      values found: 3 of 5 (60.0%), among the target's 6
      not found: "123456789012345678901234567892", "5500.000000000000000000001"

    """
  files: [(Str, Str)] = [
    (
      "d/cuentas.csv",
      "cuenta,banco\n123456789012345678901234567890,Norte\n"
        + "123456789012345678901234567891.0,Norte\n4400,Sur\n5500,Sur\n6600,Sur\n7700,Sur\n",
    ),
    ("d/pagos_2023.csv", "folio,cuenta\nP1,123456789012345678901234567891\nP2,4400\n"),
    (
      "d/pagos_2024.csv",
      "folio,cuenta\nP3,123456789012345678901234567890.00\n"
        + "P4,123456789012345678901234567892.0\nP5,4400.000000000000000000000000000000\n"
        + "P6,5500.0000000000000000000010\n",
    ),
  ]

  with_files(files, () => {
    expect run_command("d --match-numbers --table pagos=d/pagos_* --memory 4K --min-match 60")
      == CommandResult { stdout: expected }
  })
}

test "a number that isn't found is shown, and put in order, without its trailing zeros"
    with scenarios {
  expected = """
    File       Rows  Fields  Separator
    tasas.csv     8       2  comma
    pagos.csv     8       2  comma

    Likely links: 1

    pagos.csv:tasa -> tasas.csv:tasa
      values found: 3 of 7 (42.8%), among the target's 8
      not found: "10", "10-A", "2.05", and 1 more

    """
  files: [(Str, Str)] = [
    (
      "tasas.csv",
      "tasa,nombre\n0,Cero\n2.50,Baja\n100.0,Total\n1,Uno\n16,General\n8,Frontera\n35,Alta\n"
        + "60,Tope\n",
    ),
    (
      "pagos.csv",
      "folio,tasa\nP1,0.00\nP2,2.5\nP3,100\nP4,10.00\nP5,10.0\nP6,2.050\nP7,10-A\nP8,99.90\n",
    ),
  ]

  with_files(files, () => {
    expect run_command("tasas.csv pagos.csv --match-numbers --min-match 40")
      == CommandResult { stdout: expected }
  })
}

test "serial numbers may be chance when they're decimals too, and a heading keeps its zeros"
    with scenarios {
  expected = """
    File       Rows  Fields  Separator
    lista.csv     6       2  comma
    meses.csv     3       2  comma

    Likely links: 0

    Weaker links, which may be chance: 1

    meses.csv:2024.0 -> lista.csv:no
      values found: 2 of 2 (100.0%), among the target's 6

    """
  files: [(Str, Str)] = [
    ("lista.csv", "no,nombre\n1.0,a\n2.0,b\n3.0,c\n4.0,d\n5.0,e\n6.0,f\n"),
    ("meses.csv", "folio,2024.0\nP1,1\nP2,3\nP3,1\n"),
  ]

  with_files(files, () => {
    expect run_command("lista.csv meses.csv --match-numbers") == CommandResult { stdout: expected }
  })
}
