// Makes records for tests out of steady sounds.
import ./record { Reading, Record }

// Each step is a length in seconds and a level in dB, where 0 means that the meter is off. The
// record starts at tick 0.
pub fn record_of(steps: [(Int, Int)]) -> Record {
  var readings = List<Reading>(), start = 0
  for (seconds, decibels) in steps {
    for tick in start..start + seconds * 10 {
      if decibels > 0 { readings.push(Reading { tick, level: decibels * 100 }) }
    }

    start += seconds * 10
  }

  Record(readings)
}
