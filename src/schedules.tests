fn Schedule.turn(edit self, previous: Turn? = none) -> Turn {
  :read(turn) = @next(previous) else panic("a file is free")
  turn
}

test "every byte is dealt once, in order, whichever core acts next" (
  sizes: List<u8>,
  cores: List<Bool>,
) {
  var schedule = Schedule.new(sizes.map(size => (3, 3 + 100_000 * Int(size))))
  var reached = List.filled(sizes.size, 3), turns: [Turn?; 2] = [none; 2], is_reading = [false; 2]
  var step = 0
  loop {
    core = Int(cores.get(step) else (step % 2 == 0))
    step += 1
    if replace(edit is_reading[core], false) and turns[core] is some(turn) {
      expect turn.start == reached[turn.file]
      reached[turn.file] = min(turn.start + 900_000, 3 + 100_000 * Int(sizes[turn.file]))
      schedule.finish(turn, reached[turn.file] - turn.start)
      continue
    }

    match schedule.next(turns[core]) {
      :read(turn) => (turns[core], is_reading[core]) = (turn, true)
      :busy => { expect is_reading[1 - core] }
      :done => break
    }
  }

  expect reached == sizes.map(size => 3 + 100_000 * Int(size))
  expect schedule.bytes_read == schedule.total_bytes
}

test "the first problem in the pile is kept, and only the files before it are still read" {
  var schedule = Schedule.new([(0, 9); 4])
  turns = [schedule.turn(), schedule.turn(), schedule.turn()]
  for file in each([1, 2], [2, 1]) { schedule.reject(turns[file], :not_text("{file}")) }
  schedule.finish(turns[0], 5)
  schedule.finish(schedule.turn(), 4)
  expect schedule.next(none) is :done
  expect schedule.first_problem() == :not_text("1")
}
