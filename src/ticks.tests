test "the distance to a span is to its nearest tick" {
  span = Span { start: 10, end: 20 }
  expect [7, 10, 19, 20].map(tick => span.distance_to(tick)) == [3, 0, 0, 1]
}
