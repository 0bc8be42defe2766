fn tick_of(text: Str, clock_offset: Int? = none) -> Int? {
  nearest_tick(try (try Stamp.parse(text)).ms_on_clock(MeterClock { utc_offset: clock_offset }))
}

test "a time is read to the nearest tenth of a second" {
  expect tick_of("1970-01-02 00:01") == day + minute
  expect tick_of("1970-01-01T01:00:02.3") == hour + 23
  expect tick_of("1970-01-01 00:00:00.96") == 10
  expect tick_of("1969-12-31 23:59:59.9") == -1
}

test "what isn't a time is refused" {
  text = each(
    "",
    "12:00",
    "2027-02-30 12:00",
    "2027-01-04 25:00",
    "2027-01-04_12:00",
    "2027-01-04 12:00+1",
  )
  expect Stamp.parse(text) is none
}

test "a time with an offset is moved to the meter's clock" {
  expect tick_of("1970-01-01T02:00:00Z", 60) == 3 * hour
  expect tick_of("1970-01-01T02:00-01:30", 0) == 3 * hour + 30 * minute
  expect tick_of("1970-01-01 02:00", 60) == 2 * hour
  expect tick_of("1970-01-01T02:00Z") is none
}

test "a time that's written reads back" (days: i16, part: u32) {
  tick = Int(days) * day + Int(part) % day
  expect tick_of("{date_text(tick)} {tenth_text(tick)}") == tick
}

test "days and lengths are written for people" {
  expect day_text(tick_of("2027-01-04 23:59") else 0) == "Mon 4 Jan"
  expect [1, 125, 900, 3000, 54_000, 7 * day].map(length => length_text(length)).join(", ")
    == "0.1 s, 12.5 s, 90 s, 5 min, 1.5 h, 7 days"
}

test "the distance to a span is to its nearest tick" {
  span = Span { start: 10, end: 20 }
  expect [7, 10, 19, 20].map(tick => span.distance_to(tick)) == [3, 0, 0, 1]
}
