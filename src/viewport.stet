// Which stretch of time the chart shows, and where the cursor is in it.
import ./ticks { Span, minute }

type Positive = Int where it >= 1

// The ticks in a column at each zoom, short of the one that shows the whole record.
const close_zooms: List<Positive> = [1, 2, 5, 10, 20, 50, 100, 300]
const zooms: List<Positive> = close_zooms + [1, 2, 5, 10, 30, 60, 120, 360].map(n => n * minute)

// Each of the `columns` covers `step` ticks, and the first starts at `left`. `whole` is the record.
pub type Viewport {
  whole: Span,
  pub readonly columns: Positive,
  pub readonly step: Positive,
  pub readonly left: Int,
  pub readonly cursor: Int,
}
  // The cursor is always on the screen.
  claim @left <= @cursor < @left + @columns * @step

// Shows the whole record.
pub fn Viewport.new(whole: Span, columns: Positive, cursor: Int) -> Viewport {
  require whole.start < whole.end
  claim result.left <= whole.start and whole.end <= result.left + result.columns * result.step

  step = whole.length().ceil_div(columns)
  Viewport {
    whole,
    columns,
    step,
    left: whole.start,
    cursor: cursor.clamp(whole.start, whole.end - 1),
  }
}

pub fn Viewport.visible(self) -> Span { Span { start: @left, end: @left + @columns * @step } }

pub fn Viewport.column_span(self, column: Int) -> Span {
  Span { start: @left + column * @step, end: @left + (column + 1) * @step }
}

// The column may be off the screen.
pub fn Viewport.column_of(self, tick: Int) -> Int { (tick - @left).floor_div(@step) }

pub fn Viewport.cursor_span(self) -> Span { @column_span(@column_of(@cursor)) }

// Every instant is in exactly one column, so no reading is skipped or drawn twice.
pub proof fn columns_cover_time_once(viewport: Viewport, tick: Int, column: Int) {
  claim viewport.column_span(column).has(tick) == (viewport.column_of(tick) == column)
}

fn Viewport.widest_step(self) -> Int { @whole.length().ceil_div(@columns) }

pub fn Viewport.show_whole(edit self) { self = Viewport(@whole, @columns, @cursor) }

pub fn Viewport.resize(edit self, columns: Positive) {
  if columns == @columns { return }
  if @step >= @widest_step() {
    self = Viewport(@whole, columns, @cursor)
  } else {
    @center(@cursor, @step, columns)
  }
}

// Columns start at round times, so that they keep their readings when the chart scrolls.
fn Viewport.center(edit self, cursor: Int, step: Positive, columns: Positive) {
  var first = cursor.floor_div(step) - columns / 2
  if @whole.has(cursor) {
    // Leave no empty columns at an end of the record if there's more of it to show.
    first = min(first, (@whole.end - 1).floor_div(step) - columns + 1)
    first = max(first, @whole.start.floor_div(step))
  }

  left = first * step
  self = Viewport { whole: @whole, columns, step, left, cursor }
}

fn Viewport.zoom_to(edit self, step: Positive?) {
  if step is some(ticks) and ticks < @widest_step() {
    @center(@cursor, ticks, @columns)
  } else {
    @show_whole()
  }
}

pub fn Viewport.zoom_in(edit self) {
  // A short record may already be at the closest zoom.
  if zooms.last_where(step => step < @step) is some(step) { @zoom_to(step) }
}

pub fn Viewport.zoom_out(edit self) { @zoom_to(zooms.first_where(step => step > @step)) }

// Zooms in as far as leaves this much time in view, around the tick.
pub fn Viewport.frame(edit self, tick: Int, length: Int) {
  step = zooms.first_where(step => step * @columns >= length) else zooms[zooms.size - 1]
  @center(tick, step, @columns)
}

// Moves the cursor, and the chart only if it has to. The tick may be outside the record.
pub fn Viewport.go_to(edit self, tick: Int) {
  if @visible().has(tick) { @cursor = tick } else { @center_on(tick) }
}

pub fn Viewport.center_on(edit self, tick: Int) { @center(tick, @step, @columns) }

// Moves the cursor by this many columns, but not out of the record, and scrolls to keep up.
pub fn Viewport.move_by(edit self, columns: Int) {
  cursor = (@cursor + columns * @step).clamp(@whole.start, @whole.end - 1)
  column = @column_of(cursor)
  @left += (column - column.clamp(0, @columns - 1)) * @step
  @cursor = cursor
}
