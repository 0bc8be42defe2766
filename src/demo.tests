// The demo knows when each train really passed, so it can judge the whole analysis.
import ./background
import ./comparison
import ./events
import ./survey { Criteria, Survey }

test "the trains of a made-up day are found where they really passed" {
  set_time_limit(120s)
  demo = make(1, seed: each(1, 2, 3))
  found = events.find(demo.record, background.estimate(demo.record.readings), 1000)
  survey = Survey(demo.trains, found, Criteria {})
  passages = demo.passed_at.filter_map(tick => tick)

  var compared = 0
  for at, train in survey.trains {
    passed = demo.passed_at[demo.trains.find(train) else panic("it's in the timetable")]
    if comparison.exclusion(survey, at) is none {
      // What's compared holds one train, and no more.
      event = found[survey.outcomes[at].event() else panic("it was heard")]
      expect passages.count(tick => event.span.has(tick)) == 1
      compared += 1
    }

    // Trains that are due a minute apart can change places, which sound alone can't show.
    if survey.trains.count(other => (other.due - train.due).abs() <= minute) > 1 { continue }
    match survey.outcomes[at] {
      :matched(event) => expect passed is some(tick) and found[event].span.has(tick)
      :missing => expect passed is none
      :shared(_) => panic("{train.name} had the line to itself")
    }
  }

  expect survey.outcomes.any(outcome => outcome is :shared(_))
  expect compared * 10 >= survey.trains.size * 8
}
