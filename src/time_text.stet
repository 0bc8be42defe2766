// Dates, times of day and lengths of time, as text.
import time
import ./ticks { day, hour, minute, second }

fn date_of(tick: Int) -> time.Date { time.date(Moment.from_ms(tick * 100)) }

// Such as 2027-01-04.
pub fn date_text(tick: Int) -> Text { "{date_of(tick)}" }

// Such as Mon 4 Jan.
pub fn day_text(tick: Int) -> Text {
  date = date_of(tick)
  weekday = ["Mon", "Tue", "Wed", "Thu", "Fri", "Sat", "Sun"][date.weekday() - 1]
  "{weekday} {date.day} {time.month_names[date.month - 1].first_bytes(3)}"
}

pub fn minute_text(tick: Int) -> Text {
  since_midnight = tick.floor_mod(day)
  "{(since_midnight / hour).zero_pad(2)}:{(since_midnight % hour / minute).zero_pad(2)}"
}

pub fn second_text(tick: Int) -> Text {
  "{minute_text(tick)}:{(tick.floor_mod(minute) / second).zero_pad(2)}"
}

pub fn tenth_text(tick: Int) -> Text { "{second_text(tick)}.{tick.floor_mod(second)}" }

// Such as Mon 4 Jan 06:30:12.
pub fn when_text(tick: Int) -> Text { "{day_text(tick)} {second_text(tick)}" }

// A length of time, such as 12.5 s or 2 h.
pub fn length_text(length: Int) -> Text {
  (unit, name) = if length < 2 * minute {
    (second, "s")
  } else if length < hour {
    (minute, "min")
  } else if length < 2 * day {
    (hour, "h")
  } else {
    (day, "days")
  }

  number = (F64(length) / F64(unit)).to_fixed(1)
  "{number.trim_suffix(".0")} {name}"
}
