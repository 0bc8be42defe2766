import ./events
import ./scenes { event_at, train_at }
import ./survey { Criteria }

test "every train has one mark, and every event is marked" (
  times: List<u8>,
  sounds: List<(u8, u8)>,
) {
  var heard = List<events.Event>(), start = 0
  for (wait, loudness) in sounds.first_items(30) {
    start += 10 + Int(wait)
    heard.push(event_at(start, 1 + loudness % 9, 60 + loudness % 40))
  }

  trains = times.first_items(30).map(time => train_at(Int(time) * 7))
  findings = Findings(Survey(trains, heard, Criteria {}))
  for train in 0..trains.size {
    expect findings.marks.count(mark => mark.subject == :train(train)) == 1
  }

  expect findings.count(:matched) + findings.count(:shared) + findings.count(:missing)
    == trains.size
  for event in 0..heard.size {
    statuses = findings.marks.filter(mark => mark.event == event).map(mark => mark.status)
    is_shared = statuses.size >= 2 and statuses.all(status => status == :shared)
    expect statuses == [:matched] or statuses == [:noise] or is_shared
  }
}
