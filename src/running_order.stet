// The order in which the trains are expected to pass, which delays make different from the list's.
// It's a list of positions in the list of trains, and a train's turn is its place in it. A
// cancelled train has no turn.
import ./outcomes { Outcome }
import ./timetable { Train, expected_time }

// Trains that are expected at the same time keep the list's order.
pub spec fn is_ahead(trains: [Train], first: Size, second: Size) -> Bool {
  if first >= trains.size or second >= trains.size { return false }
  (a, b) = (expected_time(trains[first]), expected_time(trains[second]))
  a < b or (a == b and first < second)
}

pub spec fn is_running_order(order: [Size], trains: [Train]) -> Bool {
  order.all(train => train < trains.size and not trains[train].correction.is_cancelled)
    and (every train in 0..trains.size {
      trains[train].correction.is_cancelled or order.has(train)
    })
    and every later in 0..order.size {
      every earlier in 0..later { is_ahead(trains, order[earlier], order[later]) }
    }
}

pub fn of(trains: [Train]) -> List<Size> {
  claim is_running_order(result, trains)

  var order = List<Size>()
  for at, train in trains {
    if not train.correction.is_cancelled { order.push(at) }
  }

  order.sort_by(at => (trains[at].expected(), at))
  order
}

pub fn turn_of(train: Size, order: [Size], trains: [Train]) -> Size {
  proved require is_running_order(order, trains) and order.has(train)
  claim result < order.size and order[result] == train

  expected = trains[train].expected()
  order.partition_point(other => (trains[other].expected(), other) < (expected, train))
}

// Takes the outcome of each turn, and returns that of each train in the list.
pub fn in_list_order(by_turn: [Outcome], order: [Size], trains: [Train]) -> List<Outcome> {
  proved require is_running_order(order, trains) and by_turn.size == order.size
  claim result.size == trains.size
  claim every turn, train in order { result[train] == by_turn[turn] }
  claim every train, outcome in result { order.has(train) or outcome is :missing }

  var listed = List.filled(trains.size, Outcome.missing)
  for turn, train in order { listed[train] = by_turn[turn] }
  listed
}
