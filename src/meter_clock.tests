import ./ticks { day, hour, minute }

fn tick_of(text: Str, clock_offset: Int? = none) -> Int {
  MeterClock { utc_offset: clock_offset }.parse(text).tick
}

test "a time is read to the nearest tenth of a second" {
  expect tick_of("1970-01-02 00:01") == day + minute
  expect tick_of("1970-01-01T01:00:02.3") == hour + 23
  expect tick_of("1970-01-01 00:00:00.96") == 10
  expect tick_of("1969-12-31 23:59:59.9") == -1
}

test "a time with an offset is moved to the meter's clock" {
  expect tick_of("1970-01-01T02:00:00Z", 60) == 3 * hour
  expect tick_of("1970-01-01T02:00-01:30", 0) == 3 * hour + 30 * minute
  expect tick_of("1970-01-01 02:00", 60) == 2 * hour
  expect tick_of("1970-01-01T02:00Z") fails TimeProblem.stray_offset
}

test "a time that's written reads back" (days: i16, part: u32) {
  tick = Int(days) * day + Int(part) % day
  expect tick_of(MeterClock {}.write(MeterTime { tick })) == tick
}
