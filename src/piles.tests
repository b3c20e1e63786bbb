import io
import system { FakeDisk }

with Fs, Disk, FileInfo, FileControl = FakeDisk.new()

test "a folder gives its data files, and a file that's named again is read once" {
  io.make_folders("d/2024")
  io.make_folders("d/.git")
  io.save("d/2024/B.TXT", "x|y\n")
  io.save("d/a.csv", "z\n")
  io.save("d/._a.csv", [0])
  io.save("d/.git/c.csv", "w\n")
  io.save("d/libro.xlsx", [0])

  pile = Pile.gather(["d", "d/a.csv"], true)
  expect pile.labels == ["d/2024/B.TXT:x", "d/2024/B.TXT:y", "d/a.csv:z"]
  expect pile.first_columns == [0, 2] and pile.fields == [0, 1, 2]
  expect pile.skipped == [:not_named_like_data("d/libro.xlsx")]
}

test "a file is either read or called skipped, once, however often and wherever it's named" {
  io.make_folders("d")
  io.save("d/pagos.2024", "z\n")
  names: [Path] = ["d", "./d", "d/pagos.2024"]
  (first, second) = (each(0..3), each(0..3))
  pile = Pile.gather([names[first], names[second]], true)
  is_named = first == 2 or second == 2
  expect (pile.files.size, pile.skipped.size) == if is_named { (1, 0) } else { (0, 1) }
}

test "a table's columns share fields, which stand where its first file does" {
  for (name, header) in [("a1", "x,y"), ("m", "x,y"), ("b1", "x"), ("a2", "z,x"), ("n", "y")] {
    io.save("./{name}", header)
  }

  table_options = TableOptions { tables: ["b=b*", "a=a*"] }
  pile = Pile.gather(["a1", "m", "b1", "a2", "n"], true, table_options: table_options)
  expect pile.labels == ["a:x", "a:y", "a:z", "m:x", "m:y", "b:x", "n:y"]
  expect pile.fields == [0, 1, 3, 4, 5, 2, 0, 6]
}
