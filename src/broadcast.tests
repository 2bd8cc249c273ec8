import ./samples { faced, second }

fn recorded_at(seconds: [Int]) -> List<Entry> {
  List.filled_by(seconds.size, at => Entry {
    at: second(seconds[at]),
    delivery: at + 1,
    ball: faced("kohli", 1),
  })
}

test "an entry airs exactly when its delay is over" {
  entries = recorded_at([10, 10, 20])
  expect Progress(entries, 30, second(40) - 1ms).revision == 0
  expect Progress(entries, 30, second(40)).revision == 2
  expect Progress(entries, 30, second(50)).revision == 3
  expect Progress(entries, 0, second(10)).revision == 2
  expect Progress([], 30, second(50)).revision == 0
}

test "an entry counts as made no later than any that comes after it" {
  entries = recorded_at([5, 100, 50, 10, 20, 200])
  expect Progress(entries, 30, second(40) - 1ms).revision == 1
  expect Progress(entries, 30, second(40)).revision == 4
  expect Progress(entries, 30, second(229)).revision == 5
  expect Progress(entries, 30, second(230)).revision == 6
}

test "a delay isn't cut short at the earliest time that there is" {
  dawn = Moment.epoch() - forever
  expect Progress([Entry { at: dawn, delivery: 1, ball: faced("kohli", 1) }], 1, dawn).revision == 0
}
