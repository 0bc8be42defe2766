import ./record { Reading }
import ./scenes { record_of }

test "a shift gives the recording of a log whose times were rewritten" (
  steps: List<(u8, u8)>,
  shift: i32,
) {
  // Any sounds and gaps, and then a train that's heard coming and going.
  drawn =
    steps.first_items(6).map(((seconds, loudness)) => (Int(seconds % 70), loudness % 8 * Int(15)))
  record = record_of(drawn + [(60, 40), (3, 60), (5, 90), (3, 60), (60, 40)])
  rewritten = record.readings.map(reading => Reading { ..reading, tick: reading.tick + shift })

  var recording = Recording(record, 1000)
  recording.shift_by(shift)
  expect recording == Recording { ..Recording(Record(rewritten), 1000), shift }
}
