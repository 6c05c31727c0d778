import ../testing/examples { delft, gouda }
import ./booking { TourId }
import ./trips { Journey, RiderId }

const ann = Seat { booking: BookingId(1), rider: RiderId(1) }
const bob = Seat { booking: BookingId(2), rider: RiderId(1) }

fn party_of_one(
  from: DepotId,
  to: DepotId,
  first: Day,
  last: Day,
  height: sizing.Height,
) -> Booking {
  var riders = Map<RiderId, Rider>()
  riders[RiderId(1)] = Rider { name: "Rider", height, kind: :city }
  journey = Journey { from, to, first, last, cleaning_days: 1 }
  Booking { party: "Party", tour: TourId(1), journey, riders }
}

// Bikes 1 and 2 fit Ann, who rides to Gouda, and Bob, who rides back. Bikes 3 and 4 fit neither.
fn two_bookings() -> Schedule {
  var schedule = Schedule()
  expect schedule.add_bike(1, Model { kind: :city, frame: :m }, delft, 0)
  expect schedule.add_bike(2, Model { kind: :city, frame: :m }, delft, 0)
  expect schedule.add_bike(3, Model { kind: :city, frame: :l }, delft, 0)
  expect schedule.add_bike(4, Model { kind: :electric, frame: :m }, delft, 0)
  schedule.set_booking(ann.booking, party_of_one(delft, gouda, 10, 16, 174))
  schedule.set_booking(bob.booking, party_of_one(gouda, delft, 18, 24, 165))
  schedule
}

fn chained() -> Schedule {
  var schedule = two_bookings()
  expect schedule.assign(1, ann) and schedule.assign(1, bob)
  schedule
}

test "a rider gets one bike, which fits and is at their depot" {
  var schedule = two_bookings()
  expect not schedule.assign(3, ann) and not schedule.assign(4, ann)
  expect not schedule.assign(1, bob)
  expect schedule.assign(1, ann)
  expect not schedule.assign(2, ann)
}

test "canceling a booking drops the rides that followed from it" {
  var schedule = chained()
  schedule.set_booking(ann.booking, none)
  expect schedule.bikes[1].trips.is_empty()
}

test "a party that stays longer keeps its bikes, and the next party doesn't" {
  var schedule = chained()
  schedule.set_booking(ann.booking, party_of_one(delft, gouda, 10, 17, 174))
  expect schedule.bikes[1].trips.map(trip => (trip.seat, trip.journey.last)) == [(ann, 17)]
}

test "a rider who turns out taller loses the bike that no longer fits" {
  var schedule = chained()
  schedule.set_booking(ann.booking, party_of_one(delft, gouda, 10, 16, 175))
  expect not schedule.bikes[1].carries(ann)
}

test "a saved schedule reads back, unless it breaks a rule" {
  text = json.encode(chained())
  expect json.try_decode<Schedule>(text) == chained()
  expect json.try_decode<Schedule>(text.replace(`"height":174`, `"height":175`)) is none
  expect json.try_decode<Schedule>(text.replace(`"last":16`, `"last":17`)) is none

  var saved = chained().stand_in()
  saved.bikes[2] = saved.bikes[1]
  expect Schedule.from_stand_in(saved) is none
}
