// What must never happen to a bike's days out of service.
import ../rules/bike { Bike }
import ../rules/change { Change }
import ../rules/schedule { Schedule }
import ../rules/trips { BookingId, Day }

// A bike is on no trip while it's out of service. It goes out as soon as it has been handed in, or
// one stay follows on from another.
pub fn expect_held_bikes_stay_in(schedule: Schedule, today: Day) {
  for _, bike in schedule.bikes {
    journeys = bike.trips.map(trip => trip.journey)
    for hold in bike.service.holds {
      (since, until) = (hold.since, hold.back_on.map(day => Int(day)) else Int.max_value())
      expect since < until and journeys.all(it => it.last < since or it.first >= until)
      expect since <= today
        or journeys.any(it => it.first <= today and it.last == since - 1)
        or (hold.reason is :workshop and bike.service.is_held(:workshop, since - 1))
    }
  }
}

// A past day on which a bike was in the workshop or retired stays so, unless a late party had it.
pub fn expect_held_days_are_remembered(
  before: Schedule,
  after: Schedule,
  change: Change,
  today: Day,
) {
  for number, bike in before.bikes {
    now = after.bikes.get(number) else continue
    for day in 0..today {
      (was, place) = (bike.place_on(day), now.place_on(day))
      if was is not :workshop(_) and was is not :not_in_fleet { continue }
      if change is :correct_return(id, _, _) and rides_with(bike, id) {
        is_ridden = place is :away(trip) and trip.seat?.booking == id
        expect is_ridden or place == was or (was, place) is (:workshop(_), :workshop(_))
      } else {
        expect place == was
      }
    }
  }
}

// No stay in these seasons lasts until `today + 100`.
fn workshop_days(bike: Bike, today: Day) -> List<Int> {
  List.filled_by(today + 100, day => day).filter(day => bike.place_on(day) is :workshop(_))
}

// Each workshop day that a late ride covers moves to the first day after it that's free.
pub fn expect_workshop_days_move(before: Schedule, after: Schedule, change: Change, today: Day) {
  :correct_return(id, last, _) = change else return
  for number, was in before.bikes {
    (now, had) = (after.bikes[number], workshop_days(was, today))

    // A bike that's retired for good shows as that, whatever else is recorded for those days.
    if was.service.retires_on() is not none {
      recorded = List.filled_by(today + 100, day => now.service.is_held(:workshop, day))
      expect recorded.count(it => it) >= had.size
      continue
    }

    expect workshop_days(now, today).size >= had.size

    // One that's yet to go in gets more days if it's handed in sooner.
    if not rides_with(was, id) or was.service.holds.any(hold => hold.since > today) { continue }
    first = before.bookings[id].journey.first
    var expected = had.filter(day => not (first <= day <= last)), day = last + 1
    while expected.size < had.size {
      if not expected.has(day) and was.place_on(day) is not :not_in_fleet { expected.push(day) }
      day += 1
    }

    expect workshop_days(now, today) == expected.sorted()
  }
}

pub fn rides_with(bike: Bike, id: BookingId) -> Bool {
  bike.trips.any(trip => trip.seat?.booking == id)
}
