// The background is the median level of the ten minutes around each reading. A median takes no
// notice of passing trains, and follows a sudden change, such as rain starting, with no delay.
import ./level { Level }
import ./record { Reading }
import ./ticks

const reach = 5 * ticks.minute

// Returns the background at each reading.
pub fn estimate(readings: [Reading]) -> List<Level> {
  claim result.size == readings.size

  var backgrounds = List<Level>(), window = Histogram(), from = 0, to = 0
  backgrounds.reserve(readings.size)
  for reading in readings {
    while to < readings.size and readings[to].tick <= reading.tick + reach {
      window.change_count(readings[to].level, 1)
      to += 1
    }

    while readings[from].tick < reading.tick - reach {
      window.change_count(readings[from].level, -1)
      from += 1
    }

    backgrounds.push(window.median())
  }

  backgrounds
}

// How many readings have each level. The median moves little from one reading to the next, so its
// search starts at the last answer, `middle`, which has `below` readings under it.
type Histogram { counts: List<Int>, size: Int = 0, middle: Level = 0, below: Int = 0 }

fn Histogram.new() -> Histogram { Histogram { counts: List.filled(20_001, 0) } }

fn Histogram.change_count(edit self, level: Level, change: Int) {
  @counts[level] += change
  @size += change
  if level < @middle { @below += change }
}

// Of two middle readings, this is the lower.
fn Histogram.median(edit self) -> Level {
  require @size > 0

  rank = (@size - 1) / 2
  while @below > rank {
    @middle -= 1
    @below -= @counts[@middle]
  }

  while @below + @counts[@middle] <= rank {
    @below += @counts[@middle]
    @middle += 1
  }

  @middle
}
