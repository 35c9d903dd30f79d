test "each wait is the one before, times the growth" {
  expect Pace {}.waits() == [80, 240, 720, 2160]
  expect Pace { first_wait_seconds: 5, growth: 25, rounds: 3 }.waits() == [50, 125, 312]
}

test "no two windows overlap, at any pace" (pace: Pace) {
  waits = pace.waits()
  for round in 1..waits.size { expect longest_wait(waits[round - 1]) < waits[round] }
}
