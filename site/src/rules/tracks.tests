fn window(track: Track) -> (Tenths, Tenths)? {
  review = try track.pending()
  (review.opens(), review.closes())
}

test "each window is counted from the end of the last hearing" {
  var track = Track(Span { start: 10, end: 100 }, Pace {})
  expect window(track) == (180, 260)
  track.ask(Span { start: 200, end: 260 })
  expect window(track) == (500, 740)
}

test "a review is given up only once its window has closed" {
  var track = Track(Span { start: 10, end: 100 }, Pace {})
  track.give_up(260)
  expect window(track) == (180, 260)
  track.give_up(261)
  expect window(track) == (340, 580)
  expect track.reviews == [Review { since: 100, wait: 80 }]
}

test "at the end, every round that's left is given up" {
  var track = Track(Span { start: 10, end: 100 }, Pace {})
  track.give_up(none)
  expect track.reviews.map(review => review.opens()) == [180, 340, 820, 2260]
  expect track.pending() is none
}
