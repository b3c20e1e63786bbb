import io
import system { FakeDisk }
import ./groupings { TableOptions }
import ./helpers { roomy, save_pile }

with Fs, Disk, FileInfo, FileControl = FakeDisk.new()

fn pass_over(texts: [Text]) -> Pass {
  pile = save_pile(texts)
  part = Part { hashes: hash_ranges.every_hash, fields: List.filled(pile.field_count(), true) }
  Pass.run(pile, Settings { ..roomy, chunk_bytes: 64 }, part)
}

test "each value is marked with its fields, and blanks are left out" {
  pass = pass_over(["a,b\n1, \n1,2\n", "", "c\n\"\"\n2\n"])
  expect helpers.contents(pass.found) == [("1", [0]), ("2", [1, 2])]
  expect pass.filled == [2, 1, 1]
}

test "ragged rows are read by position, and counted across chunks" {
  good = "1,2\n".repeat(40)
  pass = pass_over(["a,b\n{good}3\n{good}4,5,,\n6,7,8\n"])
  expect pass.rows == [RowCounts { total: 83, ragged: 3, first_ragged_offset: 164 }]
  expect pass.filled == [83, 82] and pass.found.size() == 7
}

test "an unclosed quote is reported with its line" {
  expect pass_over([
    "a,b\n{"{"1".repeat(400)},2\n".repeat(50)}3,\"4\n5,6\n",
  ]) fails data_files.Unreadable.unclosed_quote(_, 52)
}

test "a file that changes before its long values are read back is refused" {
  ids = List.filled_by(10, number => "c386-4bc4-8d61-3e30d8f16adf-{number}\n").join("")
  io.save("f", "c\n{ids}{ids}")
  pile = Pile.gather(["f"], true)
  marks = Bookmarks.new(pile, bookmarks.place_count)
  settings = Settings { ..roomy, max_batch_bytes: 1 }
  part = Part { hashes: hash_ranges.every_hash, fields: [true] }
  with SharedTable = ValueTable.new(:narrow, 1 << 20), SharedSchedule = part.schedule(pile) {
    _ = work(pile, marks, settings, part, pile.size())

    // Every bookmark now leads to one value, which is already in the table.
    io.save("f", "c\n{"{ids.lines()[0]}\n".repeat(20)}")
    expect recall(pile, marks, settings) fails io.Error { reason: :changed, .. }
  }
}

test "a quote that's open for more than a chunk stops the pass, and doesn't just cut it short" {
  text = "a,b\n{"{"1".repeat(400)},2\n".repeat(50)}3,\"4\n{"5,6\n".repeat(100)}"
  expect pass_over([text]) fails data_files.Unreadable.unclosed_quote(_, 52)
}

test "a value that reads back differently is refused, though its file's size and time are the same" {
  (first, second) = ("a".repeat(30), "b".repeat(30))
  rows = [first, second, first, second]
  io.save("f", "c\n{rows.join("\n")}")
  pile = Pile.gather(["f"], true)
  marks = Bookmarks.new(pile, bookmarks.place_count)
  part = Part { hashes: hash_ranges.every_hash, fields: [true] }
  with SharedTable = ValueTable.new(:narrow, 1 << 20), SharedSchedule = part.schedule(pile) {
    _ = work(pile, marks, roomy, part, pile.size())

    // Either copy of a value may be the one that has the bookmark.
    other = each(first, "c".repeat(30), "short".pad_end(30), " ".repeat(30))
    Fs.files["f"] = "c\n{[first, other, first, other].join("\n")}".into_bytes()
    expect io.stat("f") == pile.files[0].stat
    expect recall(pile, marks, roomy) fails io.Error { reason: :changed, .. }
  }
}

test "a table's first unclosed quote is reported, though the same cell was met in a later file" {
  // The first file is longer than a stretch, so the second has its turn in between.
  (row, unclosed) = ("1,{"2".repeat(997)}\n", "\"abc\n\"d,2\n")
  io.save("f0", "a,b\n{row.repeat(1500)}{unclosed}")
  io.save("f1", "a,b\n{row.repeat(100)}{unclosed}")
  pile = Pile.gather(["f0", "f1"], true, table_options: TableOptions { tables: ["t=*"] })
  settings = Settings { ..roomy, max_workers: 1 }
  part = Part { hashes: hash_ranges.every_hash, fields: [true, true] }
  expect Pass.run(pile, settings, part) fails data_files.Unreadable.unclosed_quote("f0", 1502)
}
