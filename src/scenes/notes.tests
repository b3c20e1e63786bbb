// Which files in a folder are skipped as notes.
import server/scenarios { CommandResult, run_command, write_file }
import ../main { quote_refusal, refusal, with_files }
import ./drawn_text { Piece, joined }

const readme = "Datos de 2024\n\n\"Los montos son en pesos.\nFuente: SHCP\n"

const small_pile: [(Str, Str)] = [
  ("d/padron.csv", "rfc\nAAA\nBBB\nCCC\n"),
  ("d/pagos.csv", "folio,rfc\nP1,AAA\nP2,BBB\nP3,CCC\nP4,AAA\n"),
]

fn skip_warning(name: Str, line: Int) -> Text {
  "fieldlinks: {name}: skipped, since a quote isn't closed at line {line}\n"
}

// The first is ahead of the data files in their folder, and the second is after them.
table NoteName | name: Str         | is_text: Bool {
  usual        | "d/LEEME.txt"     | true
  capitals     | "d/z/notas.TXT"   | true
  data_file    | "d/notas.txt.csv" | false
}

// What else the command line says, where @ stands for the note's name.
table Mention  | arguments: Str                  | is_of_note: Bool {
  nothing      | "d"                             | false
  folder_twice | "d ./d"                         | false
  no_header    | "d --no-header"                 | false
  other_table  | "d --table t=d/pag*"            | false
  other_layout | "d --header-line d/pagos.csv=0" | false
  argument     | "@ d"                           | true
  other_path   | "d ./@"                         | true
  separator    | "d --separator @=comma"         | true
  header_line  | "d --header-line @=0"           | true
  pattern      | "d --table t=d/*"               | true
}

test "a note with an unclosed quote is skipped, unless it's named" with scenarios {
  stdout = """
    File          Rows  Fields  Separator
    d/padron.csv     3       1  none
    d/pagos.csv      4       2  comma

    Likely links: 1

    d/pagos.csv:rfc -> d/padron.csv:rfc
      values found: 3 of 3 (100.0%), among the target's 3

    """
  with_files(small_pile, () => {
    write_file("d/LEEME.txt", readme)
    expect run_command("d") == CommandResult { stdout, stderr: skip_warning("d/LEEME.txt", 3) }
    expect run_command("d d/LEEME.txt") == quote_refusal("d/LEEME.txt", 3)
  })
}

test "a note of 16,384 bytes is skipped, and one byte more stops the run" with scenarios {
  stdout = """
    File          Rows  Fields  Separator
    d/padron.csv     3       1  none
    d/pagos.csv      4       2  comma

    Table p: 1 file, 4 rows, 2 fields
      d/pagos.csv

    Likely links: 1

    p:rfc -> d/padron.csv:rfc
      values found: 3 of 3 (100.0%), among the target's 3

    """
  name = "d/doc/NOTAS.TXT"
  note = "Notas\n\"Montos en pesos.\nFuente: SHCP\n{"texto\n".repeat(2724)}"
  with_files(small_pile, () => {
    write_file(name, note.pad_end(16_384, '\n'))
    expect run_command("d --table p=d/pag*")
      == CommandResult { stdout, stderr: skip_warning(name, 2) }
    write_file(name, note.pad_end(16_385, '\n'))
    expect run_command("d --table p=d/pag*") == quote_refusal(name, 2)
  })
}

test "a table's file isn't taken for a note" with scenarios {
  with_files(small_pile, () => {
    write_file("d/pagos_2023.txt", "folio,rfc\nP1,AAA\nP2,BBB\nP3,CCC\nP4,AAA\n")
    write_file("d/pagos_2024.txt", "folio,rfc\nP5,AAA\nP6,\"BBB\nP7,CCC\n")
    expect run_command("d --table pagos=d/pagos_*") == quote_refusal("d/pagos_2024.txt", 3)
  })
}

test "just a small, unnamed .txt is skipped for a quote, and then it's as if it weren't there" (
  file: NoteName,
  mention: Mention,
  pieces: List<Piece>,
) with scenarios {
  set_time_limit(120s)

  // The drawn text comes last, so that it can end at the limit or just past it.
  (ending, size) = (joined(pieces) + each("", "\n\"x"), each(0, 16_384, 16_385))
  contents = "Notas\n".pad_end(size - ending.size, '\n') + ending
  arguments = mention.arguments.replace("@", file.name)
  with_files(small_pile, () => {
    without = run_command(arguments)
    write_file(file.name, contents)
    found = run_command(arguments)

    // Naming the file shows whether it has such a quote, and where.
    named = run_command("{arguments} {file.name}")
    may_skip = file.is_text and contents.size <= 16_384 and not mention.is_of_note
    if may_skip and named.exit_code != 0 {
      line = named.stderr.split(' ').get(3)?.trim_suffix(":").to_int() else 0
      expect named == quote_refusal(file.name, line)
      stderr = skip_warning(file.name, line) + without.stderr
      expect found == CommandResult { ..without, stderr }
    } else {
      expect found == named
    }
  })
}

test "a folder with only a note has no data files" with scenarios {
  with_files([("d/LEEME.txt", readme)], () => {
    stderr = skip_warning("d/LEEME.txt", 3) + "fieldlinks: no data files were found\n"
    expect run_command("d") == CommandResult { exit_code: 2, stderr }
  })
}

test "the files that aren't named like data are warned of before the notes" with scenarios {
  with_files(small_pile, () => {
    write_file("d/LEEME.txt", readme)
    write_file("d/informe.pdf", "x\n")
    other = "fieldlinks: d/informe.pdf: skipped, since it isn't named like delimited text\n"
    expect run_command("d").stderr == other + skip_warning("d/LEEME.txt", 3)
  })
}

test "a table can have the name of a note that's skipped" with scenarios {
  with_files(small_pile, () => {
    command = "d --table d/LEEME.txt=d/pagos.csv"
    without = run_command(command)
    write_file("d/LEEME.txt", readme)
    expect run_command(command)
      == CommandResult { stdout: without.stdout, stderr: skip_warning("d/LEEME.txt", 3) }
  })
}

test "a table can't have the name of a small .txt file that turns out to be data" with scenarios {
  with_files(small_pile, () => {
    write_file("d/lista.txt", "rfc\nAAA\n")
    option = "--table d/lista.txt=d/pagos.csv"
    expect run_command("d {option}")
      == refusal("{option}: a table can't have the name of a file that's being read")

    // That's only known once the files are read, so an unreadable one is reported first.
    write_file("d/roto.csv", readme)
    expect run_command("d {option}") == quote_refusal("d/roto.csv", 3)
  })
}

test "a bad option is refused before any file is read" with scenarios {
  with_files(small_pile, () => {
    write_file("d/a.csv", "id,rfc\n1,\"AAA\n2,BBB\n")
    expect run_command("d --table p=d/pag* --rename q:rfc=clave")
      == refusal("--rename q:rfc=clave: no --table has that name")

    // Of several, it's the first.
    option = "--table d/padron.csv=d/pag*"
    expect run_command("d {option} --table q --rename q")
      == refusal("{option}: a table can't have the name of a file that's being read")
  })
}
