import io
import system { FakeDisk }
import ./groupings { TableOptions }

with Fs, Disk, FileInfo, FileControl = FakeDisk.new()

fn table_of(headers: [Str], renames: List<Text> = []) -> FileTable {
  files = List.filled_by(headers.size, at => {
    io.save("./f{at}", headers[at])
    DataFile.inspect("./f{at}", true)
  })

  groups =
    groupings.groups_of(TableOptions { tables: ["t=*"], renames }, files.map(file => file.name))
  FileTable.of(groups[0], files)
}

test "fields are matched by their exact names, and kept in order of first appearance" {
  joined = table_of(["b,a", "c;A;b", "", "a|c"])
  expect joined.field_names == ["b", "a", "c", "A"]
  expect joined.members.map(member => member.positions) == [[0, 1], [2, 3, 0], [], [1, 2]]
  lacked = joined.members.map(member => joined.lacked_by(member).join(" "))
  expect lacked == ["c A", "a", "b a c A", "b A"]
}

test "a field has the name that the report gives it" {
  joined = table_of(["a,a,,\"x\ny\"", "a,a,,\"x\ty\""])
  expect joined.field_names == ["a (column 1)", "a (column 2)", "column 3", "x\u{fffd}y"]
}

test "a file can't have two fields of one name" {
  header = each("column 2,,b", "a,a,a (column 1)", "\"x\ny\",\"x\ty\"")
  expect table_of(["a,b", header]) fails RepeatedField { file: "./f1", .. }
}

test "renames go by a file's own names, so they don't chain, and two can swap" {
  expect table_of(["a,b"], ["t:a=b", "t:b=a"]).field_names == ["b", "a"]
  expect table_of(["a,x", "b,x"], ["t:a=b", "t:b=c", "t:x=x"]).field_names == ["b", "x", "c"]
  expect table_of(["a,x"], ["t:a=b", "t:b=c"]) fails BadOption {
    typed: "--rename t:b=c",
    problem: :unknown_field,
  }
}

test "a rename can't give a file two fields of one name" {
  expect table_of(["a,x", "a,b"], ["t:a=b"]) fails RepeatedField { file: "./f1", field: "b", .. }
  expect table_of(["a,x", "b,x", "a,b"], ["t:a=c", "t:b=c"]) fails RepeatedField {
    file: "./f2",
    ..,
  }
}

test "a rename can spell an odd heading as the report does, or as it really is" {
  joined = table_of(["\"x\ny\",,a", "z,w,a"], ["t:x{each("\n", "\u{fffd}")}y=z", "t:column 2=w"])
  expect joined.field_names == ["z", "w", "a"]
}
