// Many files as one table, by --table and --rename.
import server/scenarios { CommandResult, run_command, write_file }
import ../main { refusal, with_files }

const contract_pile: [(Str, Str)] = [
  ("d/contratos_2023.csv", "contrato,rfc\nC1,AAA\nC2,BBB\nC3,AAA\n"),
  ("d/contratos_2024.csv", "rfc;moneda;contrato\nBBB;MXN;C4\nCCC;MXN;C5\n"),
  ("d/pagos.csv", "folio,num_contrato\nP1,C1\nP2,C4\nP3,C4\nP4,C2\n"),
  ("d/prov.csv", "rfc,nombre\nAAA,Uno\nBBB,Dos\nCCC,Tres\nDDD,Cuatro\n"),
]

test "files with different layouts are one source and one target" with scenarios {
  expected = """
    File                  Rows  Fields  Separator
    d/contratos_2023.csv     3       2  comma
    d/contratos_2024.csv     2       3  semicolon
    d/pagos.csv              4       2  comma
    d/prov.csv               4       2  comma

    Table contratos: 2 files, 5 rows, 3 fields
      d/contratos_2023.csv lacks moneda
      d/contratos_2024.csv

    Likely links: 2

    contratos:rfc -> d/prov.csv:rfc
      values found: 3 of 3 (100.0%), among the target's 4

    d/pagos.csv:num_contrato -> contratos:contrato
      values found: 3 of 3 (100.0%), among the target's 5

    """
  with_files(contract_pile, () => {
    expect run_command("d --table contratos=d/contratos_*.csv")
      == CommandResult { stdout: expected }
  })
}

test "a value that's in two of a table's files spoils it as a target" with scenarios {
  expected = """
    File       Rows  Fields  Separator
    a.csv         3       2  comma
    b.csv         3       2  comma
    pagos.csv     3       2  comma

    Table prov: 2 files, 6 rows, 2 fields
      a.csv
      b.csv

    Likely links: 0

    Not proposed as targets, only because a few of their values repeat:
      prov:clave has 5 values in 6 cells

    """
  files: [(Str, Str)] = [
    ("a.csv", "clave,nombre\n007,Uno\n150,Dos\n320,Tres\n"),
    ("b.csv", "clave,nombre\n7,Cuatro\n480,Cinco\n910,Seis\n"),
    ("pagos.csv", "folio,cve\nP1,150\nP2,320\nP3,150\n"),
  ]

  with_files(files, () => {
    expect run_command(
      "a.csv b.csv pagos.csv --table prov=a.csv --table prov=b.csv --ignore-leading-zeros"
    ) == CommandResult { stdout: expected }
  })
}

test "a table can link to itself, and has its examples when memory is short" with scenarios {
  id = "LICITACION-PUBLICA-NACIONAL-2024"
  expected = """
    File              Rows  Fields  Separator
    d/2023/pagos.csv     3       2  comma
    d/2024/pagos.csv     4       3  bar
    d/exp_1.csv          2       2  comma
    d/exp_2.csv          1       2  comma
    d/exp_3.csv          2       2  comma

    Table pagos: 2 files, 7 rows, 3 fields
      d/2023/pagos.csv lacks corrige
      d/2024/pagos.csv

    Table exp: 3 files, 5 rows, 3 fields
      d/exp_1.csv lacks nota
      d/exp_2.csv lacks expediente
      d/exp_3.csv lacks nota

    Likely links: 2

    pagos:expediente -> exp:expediente
      values found: 3 of 5 (60.0%), among the target's 4
      not found: "{id}-Y", "{id}-Z"

    pagos:corrige -> pagos:folio
      values found: 2 of 2 (100.0%), among the target's 7

    """
  files: [(Str, Str)] = [
    ("d/2023/pagos.csv", "folio,expediente\nP1,{id}-A\nP2,{id}-Z\nP3,{id}-B\n"),
    (
      "d/2024/pagos.csv",
      "expediente|folio|corrige\n{id}-Z|P4|P1\n{id}-A|P5|P4\n{id}-C|P6|P1\n{id}-Y|P7|\n",
    ),
    ("d/exp_1.csv", "expediente,titulo\n{id}-A,Obra\n{id}-B,Obra\n"),
    ("d/exp_2.csv", "titulo,nota\nObra,x\n"),
    ("d/exp_3.csv", "expediente,titulo\n{id}-C,Papel\n{id}-D,Papel\n"),
  ]

  with_files(files, () => {
    tables = "--table exp=d/exp_* --table pagos=*pagos.csv --table pagos=d/2024/*"
    expect run_command("d {tables} --memory 4K --min-match 60")
      == CommandResult { stdout: expected }
  })
}

test "headerless files line up by position, and a table stands where its first file does"
    with scenarios {
  expected = """
    File      Rows  Fields  Separator
    z1.csv       2       2  comma
    m.csv        3       2  comma
    z2.csv       2       3  comma
    prov.csv     3       2  comma
    uno.csv      1       1  none

    Table z: 2 files, 4 rows, 3 fields
      z1.csv lacks column 3
      z2.csv

    Table solo: 1 file, 1 row, 1 field
      uno.csv

    Likely links: 2

    z:column 1 -> prov.csv:column 1
      values found: 2 of 2 (100.0%), among the target's 3

    m.csv:column 1 -> prov.csv:column 1
      values found: 2 of 2 (100.0%), among the target's 3

    """
  files: [(Str, Str)] = [
    ("z1.csv", "AAA,x\nAAA,x\n"),
    ("m.csv", "AAA,y\nBBB,y\nAAA,y\n"),
    ("z2.csv", "BBB,x,w\nBBB,x,w\n"),
    ("prov.csv", "AAA,Uno\nBBB,Dos\nCCC,Tres\n"),
    ("uno.csv", "QQQ\n"),
  ]

  with_files(files, () => {
    expect run_command(
      "z1.csv m.csv z2.csv prov.csv uno.csv --table solo=uno.csv* --table z=z* --no-header"
    ) == CommandResult { stdout: expected }
  })
}

test "a table's block has commas in its counts, and no escapes" with scenarios {
  with_files([("t1", "a\u{1b}\n{"x\n".repeat(1204)}"), ("t2\u{1b}", "")], () => {
    block = "Table t\u{fffd}: 2 files, 1,204 rows, 1 field\n  t1\n  t2\u{fffd} lacks a\u{fffd}\n"
    report = run_command("t1 't2\u{1b}' --table 't\u{1b}=t*'").stdout
    expect report.ends_with("\n\n{block}\nLikely links: 0\n")
  })
}

test "renamed fields are matched, and a warning gives the real file and line" with scenarios {
  stdout = """
    File       Rows  Fields  Separator
    c23.csv       3       3  comma
    c24.csv       2       3  comma
    pagos.csv     4       2  comma

    Table contratos: 2 files, 5 rows, 4 fields
      c23.csv lacks tipo
      c24.csv lacks area

    Likely links: 1

    pagos.csv:num_contrato -> contratos:contrato
      values found: 3 of 3 (100.0%), among the target's 5

    """
  stderr = "fieldlinks: c23.csv: 1 row has too few or too many cells, first at line 4\n"
  files: [(Str, Str)] = [
    ("c23.csv", "Contratos, 2023\nCODIGO,Nota: a=b,area\nC1,x,Salud\nC2\nC3,x,Salud\n"),
    ("c24.csv", "Código,contrato,nota\nC4,Obra,y\nC5,Obra,y\n"),
    ("pagos.csv", "folio,num_contrato\nP1,C1\nP2,C4\nP3,C4\nP4,C2\n"),
  ]

  renames = ["CODIGO=contrato", "Código=contrato", "contrato=tipo", "Nota: a=b=nota"]
  options = renames.map(rename => "--rename 'contratos:{rename}'").join(" ")
  with_files(files, () => {
    expect run_command(
      "c23.csv c24.csv pagos.csv --table contratos=c*.csv {options} --header-line c23.csv=2"
    ) == CommandResult { stdout, stderr }
  })
}

test "a table that can't be made gives a reason, and no report" with scenarios {
  with_files(contract_pile, () => {
    expect run_command("d --table contratos=d/contratos_* --table nuevos=*2024.csv")
      == refusal("--table nuevos=*2024.csv: d/contratos_2024.csv is already in table contratos")
    reason = "no file that's being read matches. Spell it as the report's table of files does"
    expect run_command("d --table contratos=contratos_*.csv")
      == refusal("--table contratos=contratos_*.csv: {reason}")
    expect run_command("d/pagos.csv --table t=d/prov.csv")
      == refusal("--table t=d/prov.csv: {reason}")

    write_file("f", "column 2,,x\n")
    expect run_command("f --table t=f")
      == refusal("f: it would have two fields named column 2 in table t")
  })
}

test "a rename that can't be applied gives a reason, and no report" with scenarios {
  with_files(contract_pile, () => {
    command = "d --table contratos=d/contratos_* --rename"
    expect run_command("{command} contratos:moneda=rfc")
      == refusal("d/contratos_2024.csv: it would have two fields named rfc in table contratos")
    reason = "none of that table's files has that field. Spell it as the report does"
    expect run_command("{command} contratos:folio=x")
      == refusal("--rename contratos:folio=x: {reason}")
  })
}
