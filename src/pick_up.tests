import ./keys { end, enter, escape }
import ./scenes { delayed, last_due, train_at, train_at_tick }
import ./screens { app_of, comparison_of, late_app, late_row, rows_of, screen_of, two_types_app }

test "g on a train and g on a noise gives the train that delay" {
  (app, keys) = (late_app(), each("mgog", "2mg3g", "2mg1og", "mg3{enter}g"))
  screen = screen_of(app, "{keys}2")
  expect rows_of(screen).has(late_row) and screen.contains("Corrected: delay 240 s")
  expect not screen.contains("Picked up")

  page = comparison_of(app, keys)
  expect comparison_of(app).trains_sound == "Trains, matched or shared 70.9 dB"
  expect page.trains_sound == "Trains, matched or shared 71.6 dB"
  expect page.other_sound == "Other noises and background 39.9 dB"
  expect page.all_trains.starts_with("All trains 11 11 ")
}

test "g can give a train another train's event" {
  screen = screen_of(late_app(), "{each("mgTg", "2mgTg")}2{end}")
  expect screen.contains("Corrected: delay -600 s") and screen.contains("are for R5 + E6")
}

test "g measures from the timetabled time, and drops a fraction either way" {
  (due, delay) = each((981, 1), (1019, -1), (-863_009, 86_400), (865_009, -86_400))
  app = app_of([(97, 40), (3, 85), (7, 90), (100, 40)], [delayed(train_at_tick(due, "A"), 9000)])
  expect screen_of(app, "2g3g2").contains("Corrected: delay {delay} s")
}

test "g overrides neither the quietest peak nor a cancellation" {
  for screen in [
    screen_of(two_types_app([(last_due + 240, 10, 7300)]), "2mg3g2"),
    screen_of(late_app(), "2mcg3g2"),
  ] {
    expect screen.contains("✗ E6 (Express) missing") and screen.contains("delay 240 s")
  }
}

test "a train stays picked up with no event selected, until Esc puts it down" {
  (app, moves) = (late_app(), each("", "1", "4", "?"))
  expect screen_of(app, "2mg{moves}g").contains("Picked up E6: select its event")
  expect screen_of(app, "2mg{moves}g3").contains("Picked up E6: g makes its delay 240 s")
  expect screen_of(app, "2mg{moves}g3{escape}") == screen_of(app, "3")
}

test "a train stays picked up if the delay would be out of range" {
  app = app_of([(100, 40), (10, 90), (100, 40)], [train_at(each(-86_301, 86_501), "A")])
  expect screen_of(app, "2g3g").contains("Picked up A: this event is over a day from its time")
  expect screen_of(app, "2g3g2{escape}") == screen_of(app, "2")
}
