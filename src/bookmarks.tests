import io
import system { FakeDisk }

with Fs, Disk, FileInfo, FileControl = FakeDisk.new()

test "a bookmark gives back its cell's value and field" {
  io.save("a", "x,y\n 007 ,\"b,\"\"\n\"\n")
  io.save("b", concat(["z\nPE", [u8(0xd1)], "A"]))
  pile = Pile.gather(["a", "b"], true)
  marks = Bookmarks.new(pile, place_count)
  places = [marks.place_of(0, 4), marks.place_of(1, 10), marks.place_of(2, 2)]
  var found = List<Text>()
  marks.each_value(pile, ZeroRules { leading: :ignored }, places, (value, field) => {
    found.push("{field}: {value.utf8_lossy()}")
  })

  expect found == ["0: 7", "1: b,\"", "2: PEÑA"]
}

test "a cell beyond the last place has no bookmark" {
  end = bookmark_places.end
  marks = Bookmarks { starts: [end - 10, end, end], files: [0, 0] }
  expect marks.column_at(marks.place_of(0, 9)) == 0
  expect marks.place_of(0, 10) == no_place and marks.place_of(1, 0) == no_place
}
