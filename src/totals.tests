import ./recording { Recording }
import ./scenes { record_of }

test "each reading is in one line, whichever events are trains" (
  steps: List<(u8, u8)>,
  choices: u16,
) {
  lengths = [1, 2, 3, 7, 65]
  record = record_of(
    [(1, 40)] + steps.first_items(12).map(step => (lengths[step.0 % 5], Int(step.1) % 11 * 11))
  )

  var passages = List<Event>()
  for at, event in Recording(record, 1000).events {
    if (choices >> (at % 16)) % 2 == 0 { passages.push(event) }
  }

  var expected = Totals {}
  for reading in record.readings {
    edit line = if passages.any(event => event.span.has(reading.tick)) {
      expected.trains
    } else if passages.any(event => event.extent.has(reading.tick)) {
      expected.ends
    } else {
      expected.other
    }

    line = line.plus(Summary { count: 1, energy: energy(reading.level), peak: reading.level })
  }

  expect split(record, passages) == expected
  expect expected.trains.energy == passages.sum(event => event.energy)
}
