import random
import ./scenes { train_at }
import ./screens { app_of, busy_app, rows_of, screen_of }
import ./timetable { Train }

test "each kind of mark has its own lane and glyph" {
  screen = screen_of(busy_app(), "")
  expect screen.contains("matched ● {" ".repeat(5)}● A\n")
  expect screen.contains(" shared ◆ {" ".repeat(35)}◆ B + C\n")
  expect screen.contains("missing ✗ {" ".repeat(60)}✗ D\n")
  expect screen.contains("  noise ? {" ".repeat(20)}?\n")
}

test "two missing trains that were due together are both named on the chart" {
  app = app_of([(700, 40)], [train_at(100, "A"), train_at(100, "B")])
  expect rows_of(screen_of(app, "")).has("missing ✗ ✗ A + B")
}

test "where there's room, the chart names each train once, in its own lane" (seed: Int) {
  var rng = random.new(seed), steps = List<(Int, Int)>(), trains = List<Train>()
  var lanes_of_trains = List<Status>()
  for slot in 0..3 {
    (is_heard, count) = (rng.chance(0.5), rng.below(4))
    steps += [(20, 40), (10, if is_heard { 90 } else { 40 }), (200, 40)]
    for _ in 0..count {
      trains.push(train_at(230 * slot + 20, "N{trains.size}"))
      lanes_of_trains.push(
        if not is_heard { :missing } else if count == 1 { :matched } else { :shared }
      )
    }
  }

  rows = rows_of(screen_of(app_of(steps, trains), ""))
  for at, train in trains {
    lane =
      rows.first_where(row => row.starts_with(lanes_of_trains[at].name)) else panic("it's drawn")
    expect lane.count(train.name) == 1
  }
}
