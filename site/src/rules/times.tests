test "a position is cut down to the second that it's in" {
  expect [0, 599, 600, 1254, 36_000].map(clock) == ["0:00", "0:59", "1:00", "2:05", "60:00"]
  expect timecode(1254) == "2:05.4"
}

test "a length is rounded to the nearest second" {
  expect [84, 85, 595, 1254].map(in_words) == ["8 s", "9 s", "1 min", "2 min 5 s"]
  expect in_seconds(1254) == "125.4"
}

test "a span has its start, but not its end" {
  span = Span { start: 10, end: 20 }
  expect [9, 10, 19, 20].map(time => span.has(time)) == [false, true, true, false]
}

test "spoken lengths are guessed from words and letters" {
  expect guess_english("I want  coffee") == 16
  expect guess_arabic("قهوة") == 10
  expect guess_arabic("قَهْوَة") == 10
}
