import ../testing/examples { assen, city_53, delft, gouda }
import ./service { Hold }
import ./trips { BookingId, Journey, RiderId, Seat, van_trip }

fn ride(from: DepotId, to: DepotId, first: Day, last: Day) -> Trip {
  seat = Seat { booking: BookingId(first), rider: RiderId(1) }
  Trip { journey: Journey { from, to, first, last, cleaning_days: 2 }, seat }
}

// The bike is ridden to Gouda on days 10 to 16, and is cleaned there on days 17 and 18.
fn ridden_bike() -> Bike {
  var bike = Bike(city_53, delft, 5)
  expect bike.add_trip(ride(delft, gouda, 10, 16))
  bike
}

test "a bike leaves only from where it was left, and only once it's clean" {
  var bike = ridden_bike()
  expect not bike.add_trip(ride(delft, gouda, 30, 36))
  expect not bike.add_trip(ride(gouda, delft, 18, 24))
  expect bike.add_trip(ride(gouda, delft, 19, 25))
  expect bike.ends_at() == delft and bike.ready_on() == 28
}

test "a bike has a place on each day" {
  var bike = ridden_bike()
  expect bike.add_trip(van_trip(gouda, delft, 20))
  expect bike.place_on(4) == :not_in_fleet
  expect bike.place_on(9) == :ready(delft)
  expect bike.place_on(10) is :away(_) and bike.place_on(16) is :away(_)
  expect bike.place_on(17) == :cleaning(gouda) and bike.place_on(18) == :cleaning(gouda)
  expect bike.place_on(19) == :ready(gouda)
  expect bike.place_on(20) == :away(van_trip(gouda, delft, 20))
  expect bike.place_on(21) == :ready(delft)
}

fn held(reason: service.Reason, since: Day, back_on: Day?) -> Service {
  Service().replaced_by(Hold { reason, since, back_on }, 5)
}

test "a bike makes no trip while it's in the workshop" {
  var bike = ridden_bike()
  expect not bike.set_service(held(:workshop, 10, 25))
  expect bike.set_service(held(:workshop, 17, 25))
  expect bike.place_on(24) == :workshop(gouda) and bike.place_on(25) == :ready(gouda)
  expect not bike.add_trip(ride(gouda, delft, 24, 30))
  expect bike.add_trip(ride(gouda, delft, 25, 31))
}

test "a retired bike leaves the fleet on that day" {
  var bike = ridden_bike()
  expect bike.set_service(held(:retired, 20, none))
  expect bike.place_on(19) == :ready(gouda) and bike.place_on(20) == :not_in_fleet
}

test "a trip can be dropped until the day that it starts" {
  var bike = ridden_bike()
  bike.drop_planned_trips(10)
  expect bike.trips.size == 1
  bike.drop_planned_trips(9)
  expect bike.trips.is_empty()
}

test "a correction that's dated after today is left out, whether or not a trip comes before it" {
  var bike = ridden_bike()
  bike.correct_place(assen, 20)
  (today, depot) = each((9, delft), (19, gouda), (20, assen))
  expect bike.as_of(today).ends_at() == depot

  bike.drop_planned_trips(today)
  bike.mend_dates(today)
  expect bike.ends_at() == depot
}
