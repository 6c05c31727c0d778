import ./trips { DepotId }
import ./van { Limits, Run }

const east = Road { from: DepotId(1), to: DepotId(2) }
const west = Road { from: DepotId(2), to: DepotId(1) }

fn timetable(limits: Limits, booked: [Run] = []) -> Timetable {
  Timetable(Van { limits, booked }, 8, 0, 20)
}

// Adds each move as the next load, and returns the days that they end up on.
fn days_of(edit timetable: Timetable, moves: [(Road, Int, Int)]) -> List<Int?> {
  for load, (road, first, last) in moves { _ = timetable.add(load, Move { road, first, last }) }
  List.filled_by(moves.size, load => timetable.ticket(load)?.day)
}

test "a load is split over the last days allowed, until those run out" {
  var it = timetable(Limits { most_bikes: 2, dates_off: [4] })
  expect days_of(edit it, [(east, 3, 5); 5]) == [5, 5, 3, 3, none]
}

test "day 3 is a Sunday" {
  var it = timetable(Limits { weekdays_off: [:sunday] })
  expect days_of(edit it, [(east, 3, 3), (east, 1, 3)]) == [none, 2]
}

test "one run after another makes way" {
  var it = timetable(Limits { most_runs: 1, most_bikes: 1 })
  expect days_of(edit it, [(east, 2, 4), (west, 3, 5), (east, 1, 3), (east, 5, 5), (west, 4, 4)])
    == [2, 3, 1, 5, 4]
}

test "a whole run makes way, or none of it" {
  var it = timetable(Limits { most_runs: 1 })
  expect days_of(edit it, [(east, 1, 5), (east, 4, 5), (west, 5, 5), (west, 4, 4)])
    == [4, 4, 5, none]
}

test "a booked run is used first, and holds its day even when it's empty" {
  var it = timetable(Limits { most_runs: 1 }, [east.on(2)])
  expect days_of(edit it, [(west, 2, 2), (east, 5, 9), (east, 1, 9)]) == [none, 9, 2]
}

test "tidying has loads share a run, on the last day allowed" {
  var it = timetable(Limits {})
  for load, (first, last) in [(1, 3), (2, 6), (5, 9), (8, 12)] {
    expect it.add_on(load, Move { road: east, first, last }, first)
  }

  it.tidy()
  expect List.filled_by(4, load => it.ticket(load)?.day) == [3, 3, 9, 9]
}

test "going back restores every ticket" {
  var it = timetable(Limits { most_runs: 1 })
  expect it.add(0, Move { road: east, first: 1, last: 5 }) is :placed
  mark = it.mark()
  expect it.add(1, Move { road: west, first: 5, last: 5 }) is :placed and it.ticket(0)?.day == 4
  it.go_back_to(mark)
  expect (it.ticket(0)?.day, it.ticket(1)?.day) == (5, none)
}

test "a day is an opening until it's found that nothing can make way on it" {
  var it = timetable(Limits { most_runs: 1, most_bikes: 1, dates_off: [6] })
  expect days_of(edit it, [(east, 5, 5)]) == [5]
  expect it.openings().last_day_before(7, west) == 5
  expect it.add(1, Move { road: west, first: 5, last: 6 }) is :newly_stuck
  expect it.openings().last_day_before(7, west) == 4
  expect it.add(1, Move { road: west, first: 5, last: 6 }) is :no_room
  expect it.day_freed_by(0, west) == 5
}

test "trying every day finds just those on which nothing can make way" {
  var it = timetable(Limits { most_runs: 1, dates_off: [3] })
  expect days_of(edit it, [(east, 1, 2), (west, 3, 4), (east, 5, 5)]) == [2, 4, 5]
  it.find_what_is_stuck()
  expect it.openings().last_day_before(6, Road { from: DepotId(1), to: DepotId(3) }) == 2
  expect it.openings().last_day_before(6, west) == 4
  expect List.filled_by(3, load => it.ticket(load)?.day) == [2, 4, 5]
}
