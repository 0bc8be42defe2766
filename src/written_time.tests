test "what isn't a time is refused" {
  text = each(
    "",
    "12:00",
    "2027-02-30 12:00",
    "2027-01-04 25:00",
    "2027-01-04_12:00",
    "2027-01-04 12:00+1",
  )
  expect WrittenTime.parse(text) is none
}
