// Makes up a record and a timetable, so that the program can be tried without a meter.
import math { tau }
import random
import ./level
import ./meter_clock { MeterTime }
import ./record { Reading, Record }
import ./ticks { Span, day, hour, minute, second }
import ./timetable { Train }

// Monday 4 January 2027.
const start = 20_822 * day

// The meter is off for a change of battery, and later it rains.
const outage = Span { start: 2 * day + 10 * hour, end: 2 * day + 11 * hour }
const rain = Span { start: 3 * day + 14 * hour, end: 3 * day + 19 * hour }

// `passed_at` has the tick at which each train really passed, or none if it was canceled.
pub data Demo { record: Record, trains: List<Train>, passed_at: List<Int?> }

// At 34 minutes past the hour, a train is due each way.
table Service | kind: Str    | code: Str | decibels: F64 | seconds: F64 | minutes: List<Int> {
  express     | "Express"    | "EX"      | 91.0          | 3.0          | [4, 19, 34, 49]
  double      | "Double set" | "DS"      | 92.0          | 6.0          | [11, 34]
  regional    | "Regional"   | "RE"      | 83.0          | 4.5          | [26, 56]
}

pub fn make(days: Int, seed: Int = 1) -> Demo {
  require days >= 1

  var rng = random.new(seed)
  var powers = background_powers(days * day, edit rng)
  var trains = List<Train>(), passed_at = List<Int?>()
  for hours in 0..days * 24 {
    add_other_noises(edit powers, hours * hour, edit rng)
    if not 6 <= hours % 24 <= 22 { continue }

    for service in Service.all {
      for minutes in service.minutes {
        due = hours * hour + minutes * minute
        passed = run_train(edit powers, service, due, edit rng)
        name = "{service.code} {(hours % 24).zero_pad(2)}{minutes.zero_pad(2)}"
        trains.push(Train { due: MeterTime { tick: start + due }, name, kind: service.kind })
        passed_at.push(passed.map(tick => start + tick))
      }
    }
  }

  var readings = List<Reading>()
  readings.reserve(powers.size)
  for tick, power in powers {
    if outage.has(tick) { continue }
    heard = level.from_decibels(10.0 * power.log10()) else panic("the demo is from 25 to 110 dB")
    readings.push(Reading { tick: start + tick, level: heard })
  }

  Demo { record: Record(readings), trains, passed_at }
}

fn power_of(decibels: F64) -> F64 { F64(10).pow(decibels / 10.0) }

fn background_powers(length: Int, edit rng: random.Rng) -> List<F64> {
  var powers = List<F64>(), flutter = 0.0, wind = 0.0
  powers.reserve(length)
  for tick in 0..length {
    flutter = 0.9 * flutter + (rng.float() - 0.5)
    wind = 0.9999 * wind + 0.08 * (rng.float() - 0.5)
    daily = 41.0 - 7.0 * (tau * F64(tick - 2 * hour) / F64(day)).cos()
    powers.push(power_of(daily + wind + flutter + if rain.has(tick) { 11.0 } else { 0.0 }))
  }

  powers
}

// Returns when the train passed, or none if it was canceled.
fn run_train(edit powers: [F64], service: Service, due: Int, edit rng: random.Rng) -> Int? {
  if rng.chance(0.02) { return none }
  delay = if rng.chance(0.2) { rng.between(0, 70 * second) } else { rng.between(-100, 200) }
  decibels = service.decibels + 1.2 * rng.normal()
  add_passage(edit powers, due + delay, decibels, service.seconds, 0.6, edit rng)
  due + delay
}

fn add_other_noises(edit powers: [F64], from: Int, edit rng: random.Rng) {
  if rng.chance(0.5) {  // A truck on the lane.
    add_passage(edit powers, from + rng.below(hour), 60.0 + 6.0 * rng.float(), 1.0, 2.0, edit rng)
  }

  if rng.chance(0.15) {  // An aircraft.
    add_passage(edit powers, from + rng.below(hour), 61.0 + 6.0 * rng.float(), 8.0, 9.0, edit rng)
  }

  if rng.chance(0.15) {  // A gate that slams.
    add_passage(edit powers, from + rng.below(hour), 74.0 + 10.0 * rng.float(), 0.2, 0.05, edit rng)
  }
}

// A line of sources that takes `seconds` to go by. `distance` is how far off it is, in the seconds
// that it would take to travel that far.
fn add_passage(
  edit powers: [F64],
  middle: Int,
  decibels: F64,
  seconds: F64,
  distance: F64,
  edit rng: random.Rng,
) {
  scale = power_of(decibels) / (2.0 * (seconds / 2.0 / distance).atan())
  for tick in max(middle - minute, 0)..min(middle + minute, powers.size) {
    t = F64(tick - middle) / F64(second)
    angle = ((t + seconds / 2.0) / distance).atan() - ((t - seconds / 2.0) / distance).atan()
    absorbed = (-max(t.abs() - seconds / 2.0, 0.0) / (6.0 * distance)).exp()
    powers[tick] += scale * angle * absorbed * (0.9 + 0.2 * rng.float())
  }
}
