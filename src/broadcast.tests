import ./samples { faced, second }

fn recorded_at(seconds: [Int]) -> List<Entry> {
  List.filled_by(seconds.size, at => Entry {
    at: second(seconds[at]),
    delivery: at + 1,
    ball: faced("kohli", 1),
  })
}

test "an entry airs exactly when its delay is over" {
  entries = recorded_at([10, 10, 20])
  expect aired_revision(entries, 30, second(40) - 1ms) == 0
  expect aired_revision(entries, 30, second(40)) == 2
  expect aired_revision(entries, 30, second(50)) == 3
  expect aired_revision(entries, 0, second(10)) == 2
  expect aired_revision([], 30, second(50)) == 0
}

test "an entry counts as made no later than any that comes after it" {
  entries = recorded_at([5, 100, 50, 10, 20, 200])
  expect aired_revision(entries, 30, second(40) - 1ms) == 1
  expect aired_revision(entries, 30, second(40)) == 4
  expect aired_revision(entries, 30, second(229)) == 5
  expect aired_revision(entries, 30, second(230)) == 6
}

test "a delay isn't cut short at the earliest time that there is" {
  dawn = Moment.epoch() - forever
  expect aired_revision([Entry { at: dawn, delivery: 1, ball: faced("kohli", 1) }], 1, dawn) == 0
}
