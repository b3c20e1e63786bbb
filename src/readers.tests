// Compares the reader with a plain version, which takes each cell in turn and has no short cuts.
import io
import system { FakeDisk }
import ./field_masks { Field }
import ./hash_ranges { every_hash }
import ./helpers { roomy }
import ./passes { Part, Pass, Settings }
import ./data_files
import ./value_keys

with Fs, Disk, FileInfo, FileControl = FakeDisk.new()

table Piece    | text: Str {
  comma        | ","
  row          | ",,\n"
  line_feed    | "\n"
  carriage     | "\r"
  quote        | "\""
  quoted       | ",\"0,\"\"\n\","
  space        | " "
  no_break     | "\u{a0}"
  zero         | "0"
  numeral      | "12.5"
  point_zero   | ".0"
  letter       | "x"
  accent       | "ñ"
  symbol       | "€"
  windows_byte | "?"
  run          | "abcdefghijklmnopqrstuvwxy"
}

fn joined(pieces: [Piece]) -> List<u8> {
  pieces.map(piece => piece.text).join("").bytes.replace("?", [0xd1])
}

fn pass_over_file(settings: Settings) -> Pass {
  Pass.run(Pile.gather(["f"], true), settings, Part {
    hashes: every_hash,
    fields: [true, true, true],
  })
}

fn expect_as_plain(rows: [u8], zeros: ZeroRules, chunk_bytes: data_files.ChunkBytes) {
  // The rows that the layout is guessed from are in order.
  start = "a,b,c\n" + ",,\n".repeat(60)
  plain = concat([start[6..], rows])
  var tally = Tally { filled: [0, 0, 0], rows: [RowCounts {}] }
  var holders = Map<Text, Set<Field>>(), is_unclosed = false
  cells.each_cell(plain, :comma, cell => {
    if cell.column < 3 and values.value_of(cell.text, zeros) is some(value) {
      tally.filled[cell.column] += 1
      holders.get_or_insert(value, Set()).add(cell.column)
    }

    if cell.ends_row {
      tally.rows[0].total += 1
      if cell.column + 1 != 3 {
        tally.rows[0].add(RowCounts { ragged: 1, first_ragged_offset: 6 + cell.row_start })
      }
    }
  }) catch _ {
    is_unclosed = true
  }

  io.save("f", concat([start, rows]))
  settings = Settings { ..roomy, zeros, chunk_bytes }
  if is_unclosed {
    expect pass_over_file(settings) fails data_files.Unreadable.unclosed_quote(_, _)
    return
  }

  pass = pass_over_file(settings)
  expect pass.filled == tally.filled and pass.rows == tally.rows

  // Long values that are in just one cell have only been counted.
  var stored = helpers.contents(pass.found), bookmarked = [0; 3]
  for value, fields in holders {
    if stored.find((value, fields.keys().sorted())) is some(at) {
      stored.remove(at)
    } else {
      expect value.size > value_keys.max_inline_bytes and fields.size == 1
      for field in fields { bookmarked[field] += 1 }
    }
  }

  expect stored.is_empty()
  for number in 0..batches.region_count {
    for field, own in pass.found.region(number).bookmarked.by_field {
      bookmarked[field] -= own.count
    }
  }

  expect bookmarked == [0; 3]
}

test "any text is read as the plain version reads it" (pieces: List<Piece>, zeros: ZeroRules) {
  expect_as_plain(joined(pieces).repeat(each(1, 4)), zeros, each(64, 4096))
}

test "a byte that needs care is noticed anywhere in a cell" {
  piece = each(Piece.space, :no_break, :accent, :symbol, :windows_byte, :zero)
  var rows = List<u8>()
  for size in [0, 1, 9, 25, 26, 62, 63, 64, 127] {
    (run, odd) = ("7".repeat(size), joined([piece]))
    rows.extend(concat([odd, run, ",", run, odd, ",", run, odd, run, "\n"]).repeat(2))
  }

  expect_as_plain(rows, ZeroRules { leading: each(values.Zeros.all) }, 4096)
}

test "trailing zeros are noticed in a cell of any size, and leave a value of any size" {
  var rows = ""
  for size in [1, 7, 8, 9, 10, 11, 24, 25, 26, 27, 64] {
    for count in [1, 2, 9, 30] {
      (run, zeros) = ("7".repeat(size), "0".repeat(count))
      rows.add("{run}.{zeros},{run},{run}{zeros}\n{run}.5,{run}.5{zeros},x{run}.{zeros}\n")
    }
  }

  expect_as_plain(rows, ZeroRules { trailing: each(values.Zeros.all) }, each(64, 4096))
}

test "the first unclosed quote is reported, though a later one is in an earlier column" {
  good = "{"1".repeat(400)},2,3\n".repeat(50)
  io.save("f", "{good}1,2,\"a\n\"b\n\"c\n\"d,2,3\n")
  expect pass_over_file(roomy) fails data_files.Unreadable.unclosed_quote(_, 51)
}

test "an unclosed quote in an extra cell is refused too" {
  expect_as_plain("{"1,2,3\n".repeat(3000)}1,2,3,\"a\n\"b\n", values.all_matter, 4096)
}
