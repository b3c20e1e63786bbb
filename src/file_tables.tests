import io
import system { FakeDisk }

with Fs, Disk, FileInfo, FileControl = FakeDisk.new()

fn table_of(headers: [Str]) -> FileTable {
  files = List.filled_by(headers.size, at => {
    io.save("./f{at}", headers[at])
    DataFile.inspect("./f{at}", true)
  })

  FileTable.of(Group { name: "t", files: List.filled_by(files.size, at => at) }, files)
}

test "fields are matched by their exact names, and kept in order of first appearance" {
  joined = table_of(["b,a", "c;A;b", "", "a|c"])
  expect joined.field_names == ["b", "a", "c", "A"]
  expect joined.members.map(member => member.positions) == [[0, 1], [2, 3, 0], [], [1, 2]]
  lacked = joined.members.map(member => joined.lacked_by(member).join(" "))
  expect lacked == ["c A", "a", "b a c A", "b A"]
}

test "a field has the name that the report gives it" {
  joined = table_of(["a,a,,\"x\ny\"", "a,a,,\"x\ty\""])
  expect joined.field_names == ["a (column 1)", "a (column 2)", "column 3", "x\u{fffd}y"]
}

test "a file can't have two fields of one name" {
  header = each("column 2,,b", "a,a,a (column 1)", "\"x\ny\",\"x\ty\"")
  expect table_of(["a,b", header]) fails RepeatedField { file: "./f1", .. }
}
