// What a change of a bike's type or frame must leave alone.
import ../rules/change { Change }
import ../rules/schedule { Schedule }
import ../rules/trips { Day }

// Each bike is what it was on every earlier day, and from today too unless it's the one that's
// named.
pub fn expect_only_the_named_bike_changes(
  before: Schedule,
  after: Schedule,
  change: Change,
  today: Day,
) {
  for number, was in before.bikes {
    now = after.bikes.get(number) else continue
    model = if change is :change_model(named, chosen) and named == number {
      chosen
    } else {
      was.model
    }

    expect now.model == model and now.model_on(today) == model
    expect every day in 0..today { now.model_on(day) == was.model_on(day) }
  }
}

// A change of type or frame moves no bike, and leaves its days out of service alone. Today, a bike
// may gain or lose a rider who picks it up where it stands.
pub fn expect_bikes_stay_put(before: Schedule, after: Schedule, today: Day) {
  expect after.bookings == before.bookings and after.bikes.keys() == before.bikes.keys()
  for number, was in before.bikes {
    now = after.bikes[number]
    expect every day in 0..today { now.place_on(day) == was.place_on(day) }
    if was.place_on(today) is :away(trip) and trip.seat is some(seat) and not now.carries(seat) {
      // One that was to retire after this tour does so at once.
      expect trip.journey.first == today
      if was.service.retires_on() is none {
        expect now.depot_on(today) == trip.journey.from
      } else {
        expect now.ends_at() == trip.journey.from and now.service.retires_on() == today
      }
    } else {
      expect now.service == was.service and now.depot_on(today) == was.depot_on(today)
      expect was.place_on(today) is :ready(_) or now.place_on(today) == was.place_on(today)
    }
  }
}

// A real change to a bike is refused only if a rider left with it before today and still has it.
pub fn expect_a_reason_to_refuse(schedule: Schedule, change: Change, today: Day) {
  :change_model(number, model) = change else return
  bike = schedule.bikes.get(number) else return
  expect bike.model == model
    or bike.trips.any(trip => trip.journey.first < today and trip.journey.last >= today)
}
