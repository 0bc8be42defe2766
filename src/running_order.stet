// The order in which the trains are expected to pass, which delays make different from the list's.
// It's a list of positions in the list of trains, and a train's turn is its place in it. A
// cancelled train has no turn.
import ./outcomes { Outcome }
import ./timetable { Train, expected_time }

// Trains that are expected at the same time keep the list's order.
pub spec fn is_ahead(trains: [Train], first: Size, second: Size) -> Bool {
  if first >= trains.size or second >= trains.size { return false }
  (a, b) = (expected_time(trains[first]), expected_time(trains[second]))
  a < b or (a == b and first < second)
}

pub spec fn is_running_order(order: [Size], trains: [Train]) -> Bool {
  order.all(train => train < trains.size and not trains[train].correction.is_cancelled)
    and (every train in 0..trains.size {
      trains[train].correction.is_cancelled or order.has(train)
    })
    and every later in 0..order.size {
      every earlier in 0..later { is_ahead(trains, order[earlier], order[later]) }
    }
}

spec fn are_distinct(order: [Size]) -> Bool {
  every later in 0..order.size {
    every earlier in 0..later { order[earlier] != order[later] }
  }
}

pub fn of(trains: [Train]) -> List<Size> {
  claim is_running_order(result, trains)

  var order = List<Size>()
  for at, train in trains {
    invariant order.all(earlier => earlier < at) and are_distinct(order)

    if not train.correction.is_cancelled { order.push(at) }
  }

  order.sort_by(at => (trains[at].expected(), at))
  order
}

pub fn turn_of(train: Size, order: [Size], trains: [Train]) -> Size {
  proved require is_running_order(order, trains) and order.has(train)
  claim result < order.size and order[result] == train

  expected = trains[train].expected()
  found = order.partition_point(other => (trains[other].expected(), other) < (expected, train))

  // Only its own turn comes just after the last train that's ahead of it.
  prove found == 0 or is_ahead(trains, order[found - 1], train)
  prove found == order.size or not is_ahead(trains, order[found], train)
  found
}

// Takes the outcome of each turn, and returns that of each train in the list.
pub fn in_list_order(by_turn: [Outcome], order: [Size], trains: [Train]) -> List<Outcome> {
  proved require is_running_order(order, trains) and by_turn.size == order.size
  claim result.size == trains.size
  claim every turn, train in order { result[train] == by_turn[turn] }
  claim every train, outcome in result { order.has(train) or outcome is :missing }
  claim are_counted_alike(result, by_turn)

  var listed = List.filled(trains.size, Outcome.missing)
  for turn, train in order {
    invariant every at, outcome in listed { order[..turn].has(at) or outcome is :missing }

    // No train has two turns, so no outcome is overwritten.
    prove listed[train] is :missing
    listed[train] = by_turn[turn]
  }

  listed
}

// As many trains were heard in both, and as many are in each event.
spec fn are_counted_alike(listed: [Outcome], by_turn: [Outcome]) -> Bool {
  listed.count(outcome => outcome is not :missing)
      == by_turn.count(outcome => outcome is not :missing)
    and every event: Size {
      listed.count(other => other.event() == event)
        == by_turn.count(other => other.event() == event)
    }
}
