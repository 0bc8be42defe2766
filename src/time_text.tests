import ./written_time { WrittenTime }

test "days and lengths are written for people" {
  written = WrittenTime.parse("2027-01-04 23:59") else panic("it's a time")
  expect day_text(ticks.nearest_tick(written.ms)) == "Mon 4 Jan"
  expect [1, 125, 900, 3000, 54_000, 7 * day].map(length => length_text(length)).join(", ")
    == "0.1 s, 12.5 s, 90 s, 5 min, 1.5 h, 7 days"
}
