import io
import system { FakeDisk }
import ./helpers

with Fs, Disk, FileInfo, FileControl = FakeDisk.new()

fn pass_over(texts: [Str]) -> Pass {
  var paths = List<Path>()
  for at, text in texts {
    paths.push("./f{at}")
    io.save(paths[at], text)
  }

  pile = Pile.gather(paths, true)
  part = Part { hashes: hash_ranges.every_hash, fields: List.filled(pile.field_count(), true) }
  Pass.run(pile, Settings { zeros: :matter, max_bytes: 1 << 20, chunk_bytes: 64 }, part)
}

test "each value is marked with its fields, and blanks are left out" {
  pass = pass_over(["a,b\n1, \n1,2\n", "", "c\n\"\"\n2\n"])
  expect helpers.contents(pass.found) == [("1", [0]), ("2", [1, 2])]
  expect pass.filled == [2, 1, 1]
}

test "ragged rows are read by position, and counted across chunks" {
  good = "1,2\n".repeat(40)
  pass = pass_over(["a,b\n{good}3\n{good}4,5,,\n6,7,8\n"])
  expect pass.rows == [RowCounts { total: 83, ragged: 2, first_ragged_offset: 164 }]
  expect pass.filled == [83, 82] and pass.found.size() == 7
}

test "an unclosed quote is reported with its line" {
  expect pass_over([
    "a,b\n{"{"1".repeat(400)},2\n".repeat(50)}3,\"4\n5,6\n",
  ]) fails data_files.Unreadable.unclosed_quote(_, 52)
}
