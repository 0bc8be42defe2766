import ./keys { ctrl_u, enter, escape, up }
import ./screens { late_app, late_row, rows_of, screen_of }

test "d asks for a delay, and a new one replaces the old" {
  (app, select) = (late_app(), each("m", "2m"))
  expect screen_of(app, "{select}d").contains("Delay of E6")
  expect rows_of(screen_of(app, "{select}d150{enter}2")).has(late_row)
  expect rows_of(screen_of(app, "{select}d150{enter}d149{enter}2"))
    .has("* Thu 1 Jan 01:50:00 E6 Express ✗ missing")
}

test "a delay may be a day either way" {
  (answer, delay) = each(("86400", 86_400), ("-86400", -86_400), (" +7 ", 7))
  expect screen_of(late_app(), "md{answer}{enter}").contains("Corrected: delay {delay} s")
}

test "blank or 0 removes a delay, and Esc changes nothing" {
  app = late_app()
  expect screen_of(app, "2md150{enter}d{each("", " ", "0")}{enter}") == screen_of(app, "2m")
  expect screen_of(app, "2md150{enter}d3qc{up}{escape}") == screen_of(app, "2md150{enter}")
}

test "any other answer is refused, and can be mended" {
  answer = each("86401", "-86401", "1.5", "1e2", "-", "2 min", "99999999999999999999")
  (app, keys) = (late_app(), "2md150{enter}d{answer}{enter}")
  expect screen_of(app, keys).contains("Refused: give whole seconds from -86400 to 86400")
  expect screen_of(app, "{keys}{escape}") == screen_of(app, "2md150{enter}")
  expect screen_of(app, "{keys}{ctrl_u}240{enter}") == screen_of(app, "2md240{enter}")
}
