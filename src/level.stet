// Sound levels, and the energy that they stand for. Decibels can't be added or averaged, so every
// total and mean in the program goes through `energy`.

// Hundredths of a decibel. Air can't carry a sound above about 194 dB.
pub type Level = Int where 0 <= it <= 20_000

// Energy is a whole number, so that a total is exact however its parts are grouped. This is the
// energy of a reading of 0 dB.
const energy_at_zero = 1_000_000_000

const energies: List<i128> = List.filled_by(20_001, level => work_out_energy(level))

fn work_out_energy(level: Int) -> i128 {
  within_decade = F64(energy_at_zero) * F64(10).pow(F64(level % 1000) / 1000.0)
  var total: i128 = within_decade.round().to_int() else panic("it's below ten billion")
  for _ in 0..level / 1000 { total *= 10 }
  total
}

pub fn energy(level: Level) -> i128 { energies[level] }

// The equivalent continuous level (Leq) in dB: the steady sound that has this much energy in this
// many readings.
pub fn mean_decibels(total: i128, count: Int) -> F64 {
  require total > 0 and count > 0

  10.0 * (F64(total) / F64(energy_at_zero) / F64(count)).log10()
}

// The sound exposure level (SEL) in dB: the level that has this much energy in one second, which is
// ten readings.
pub fn exposure_decibels(total: i128) -> F64 { mean_decibels(total, 10) }

pub fn decibels(level: Level) -> F64 { F64(level) / 100.0 }

// Returns the nearest level, or none if that's out of range.
pub fn from_decibels(value: F64) -> Level? { Level.of(try (value * 100.0).round().to_int()) }
