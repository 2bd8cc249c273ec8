import ./samples { bowled, faced, final }

const to_starc = Ball { innings: 1, batter: "starc", bowler: "kohli" }

test "there's no headline until something counts" {
  expect headline(final(), []) is none
  expect headline(final(), [faced("kohli", 0, :dead)]) is none
  expect headline(final(), [faced("kohli", 0)]) == "India 0/0 (0.1)"
}

test "a side is all out at ten wickets, and no sooner" {
  expect headline(final(), List.filled(9, bowled("kohli"))) == "India 0/9 (1.3)"
  expect headline(final(), List.filled(10, bowled("kohli"))) == "India 0 all out (1.4)"
}

test "innings go by their numbers, and a side may bat twice running" {
  balls = [
    Ball { ..faced("kohli", 4), innings: 4 },
    Ball { ..faced("gill", 3), innings: 3 },
    Ball { ..to_starc, runs: 1 },
  ]

  expect headline(final(), balls) == "Australia 1/0 (0.1), India 3/0 (0.1), India 4/0 (0.1)"
}

test "a struck-out ball doesn't say who's batting" {
  struck_out = Ball { ..to_starc, kind: :dead }
  expect headline(final(), [struck_out, faced("kohli", 2), struck_out]) == "India 2/0 (0.1)"
}
