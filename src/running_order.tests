import ./app { App }
import ./chart
import ./correction { Delay }
import ./level { Level }
import ./scenes { delayed, last_due, train_at }
import ./screens { app_of, comparison_of, last_trains_on, screen_of, two_types_app }

fn e6(delay: Delay) -> Train { delayed(train_at(last_due, "E6", "Express"), delay) }

test "trains that are expected at the same time keep the list's order" {
  trains = [
    delayed(train_at(0), 61),
    delayed(train_at(10), 50),
    train_at(60),
    delayed(train_at(90), -30),
  ]
  expect of(trains) == [1, 2, 3, 0]
}

test "a delay moves the window, and overrides no other rule" {
  (delay, peak, status) = each<(Delay, Level, Str)>(
    (150, 9200, "● matched 240 s late 92.0 102.0"),
    (149, 9200, "✗ missing"),
    (240, 7300, "✗ missing"),
  )

  app = two_types_app([(last_due + 240, 10, peak)], [e6(delay)])
  expect last_trains_on(screen_of(app, "2"))[0].ends_with("01:50:00 E6 Express {status}")
}

test "a delayed train can pass after a later one, and is still listed before it" {
  app = two_types_app(
    [(last_due + 180, 10, 8300), (last_due + 420, 10, 9200)],
    [e6(420), train_at(last_due + 180, "R6", "Regional")],
  )

  [express, regional] = last_trains_on(screen_of(app, "2")) else panic("both are listed")
  expect express.ends_with("01:50:00 E6 Express ● matched 420 s late 92.0 102.0")
  expect regional.ends_with("01:53:00 R6 Regional ● matched on time 83.0 93.0")
  expect comparison_of(app).all_trains.starts_with("All trains 12 12 ")
}

test "a train that's delayed into another's event shares it" {
  (delay, counts, regional) = each<(Delay, Str, Str)>(
    (0, "● 11 ◆ 0 ✗ 1 ? 0", "Regional 6 6 87.0 dB"),
    (300, "● 10 ◆ 2 ✗ 0 ? 0", "Regional 6 5 83.0 dB"),
  )

  trains = [e6(delay), train_at(last_due + 300, "R6", "Regional")]
  page = comparison_of(two_types_app([(last_due + 300, 10, 9300)], trains))
  expect page.counts == counts and page.of_type("Regional").starts_with(regional)
}

// Each column is 10 s. A and B share an event at 350 s, and the meter is off from 500 to 690 s.
fn reordered_app() -> App {
  app_of(
    [(350, 40), (10, 90), (140, 40), (190, 0), (10, 40)],
    [delayed(train_at(50, "A"), 305), delayed(train_at(100, "C"), 495), train_at(350, "B")],
  )
}

test "a delayed train is marked, and looked for, where it's expected" {
  screen = screen_of(reordered_app(), "m")
  expect screen.contains("missing ✗ {" ".repeat(59)}✗ C\n")
  expect screen.contains("The meter has no readings for this time")

  app = app_of([(350, 40), (10, 90), (340, 40)], [delayed(train_at(50, "A"), 250)])
  expect screen_of(app, "t").lines()[1].char_list().find('┊') == chart.gutter + 30
}

test "trains that share an event are named and visited in the order in which they were expected" {
  screen = screen_of(reordered_app(), "s")
  expect screen.contains("◆ B + A") and screen.contains("◆ B shared")
}
