import ./ticks { day }

const week = Span { start: 1000, end: 1000 + 7 * day }

test "zooming goes from the whole week to single readings and back, around the cursor" {
  var viewport = Viewport(week, 70, 3 * day + 7)
  start = viewport
  expect viewport.visible() == week
  for _ in 0..20 { viewport.zoom_in() }
  expect viewport.step == 1 and viewport.cursor == 3 * day + 7
  for _ in 0..20 { viewport.zoom_out() }
  expect viewport == start
}

test "the chart scrolls a column at a time, and the cursor stops at the record's ends" {
  var viewport = Viewport(week, 10, 0)
  viewport.frame(2000, 100)
  expect viewport.visible() == Span { start: 1950, end: 2050 }
  viewport.move_by(5)
  expect viewport.left == 1960 and viewport.cursor == 2050
  viewport.move_by(-1000)
  expect viewport.cursor == week.start
}

test "the whole record still fits after a resize" (columns: u8) {
  var viewport = Viewport(week, 70, 0)
  viewport.resize(1 + Int(columns))
  expect viewport.left == week.start and viewport.visible().end >= week.end
}

test "a record of one reading can be zoomed and moved in" {
  var viewport = Viewport(Span { start: 5, end: 6 }, 70, 0)
  viewport.zoom_in()
  viewport.move_by(3)
  viewport.zoom_out()
  expect viewport.step == 1 and viewport.cursor == 5
}

test "zooming in at an end of the record leaves no empty columns" {
  var viewport = Viewport(week, 70, each(week.start, week.end - 1))
  for _ in 0..20 { viewport.zoom_in() }
  expect week.start <= viewport.left and viewport.visible().end <= week.end
}
