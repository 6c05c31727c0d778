// Puts the record right by hand, where it isn't what really happened, and says when that's refused.
import ./bike { Bike, BikeNumber }
import ./booking { Booking, TourDays }
import ./change { Change, Refusal }
import ./depot { Depot }
import ./fleet
import ./schedule { Schedule }
import ./started
import ./trips { BookingId, Day, DepotId, Journey }
import ./van { Run }

// Records that a bike stands at another depot today.
pub fn correct_place(edit schedule: Schedule, number: BikeNumber, depot: DepotId, today: Day) {
  claim schedule.keeps_started(old schedule, today, :correct_place(number, depot))
  claim schedule.keeps_service(old schedule, today, none)
  claim identical(schedule.bookings, old schedule.bookings)

  bike = schedule.bikes.get(number) else fail Refusal.gone
  if fleet.rider_still_out(bike, today) is some(seat) { fail Refusal.out_with(number, seat) }
  if bike.place_on(today) is :not_in_fleet and bike.is_retired() { fail Refusal.retired(number) }
  if bike.depot_on(today) == depot { fail Refusal.already_there }

  schedule.correct_place(number, depot, today)
}

pub fn is_recent(run: Run, today: Day) -> Bool { today - 1 <= run.day <= today }

// Records that a van run didn't go, so that its bikes are at the depot that they were to leave.
pub fn correct_run(edit schedule: Schedule, run: Run, today: Day) {
  claim schedule.keeps_started(old schedule, today, :correct_run(run))
  claim schedule.keeps_service(old schedule, today, none)
  claim identical(schedule.bookings, old schedule.bookings)

  if not is_recent(run, today) { fail Refusal.run_not_recent }
  loaded = schedule.bikes.keys().filter(number => schedule.bikes[number].trips.has(run.trip()))
  if loaded.is_empty() { fail Refusal.gone }

  misplaced = loaded.filter(number => schedule.bikes[number].depot_on(today) != run.from)
  if misplaced.is_empty() { fail Refusal.already_there }
  for number in misplaced {
    invariant schedule.keeps_started(old schedule, today, :correct_run(run))

    correct_place(edit schedule, number, run.from, today)
  }
}

// Records that a party whose tour is over came back later, or to another depot.
pub fn correct_return(
  edit schedule: Schedule,
  depots: Map<DepotId, Depot>,
  id: BookingId,
  last: Day,
  to: DepotId,
  today: Day,
) {
  spec change = Change.correct_return(id, last, to)
  claim if succeeds { schedule.keeps_started(old schedule, today, change) }
  claim if succeeds { schedule.keeps_service(old schedule, today, change) }

  // The booking gets just that return, with the depot's present cleaning time, and no other
  // changes.
  claim if succeeds {
    (old schedule).bookings.get(id) is some(was)
      and depots.get(to) is some(depot)
      and schedule.bookings.get(id) is some(now)
      and (now.journey.from, now.journey.first) == (was.journey.from, was.journey.first)
      and (now.journey.to, now.journey.last) == (to, last)
      and now.journey.cleaning_days == depot.cleaning_days
      and identical(Booking { ..now, journey: was.journey }, was)
  }

  claim every other: BookingId {
    other == id or identical(schedule.bookings.get(other), (old schedule).bookings.get(other))
  }

  depot = depots.get(to) else fail Refusal.gone
  was = schedule.bookings.get(id)?.journey else fail Refusal.gone
  if was.last >= today { fail Refusal.not_over }
  if last < was.last { fail Refusal.not_later }
  if (last, to) == (was.last, was.to) { fail Refusal.already_there }
  if TourDays.of(last - was.first + 1) is none { fail Refusal.too_long }
  check_return_is_open(schedule, id, today)

  schedule.correct_return(id, Journey { ..was, to, last, cleaning_days: depot.cleaning_days })
}

// Refuses to have a party's return corrected if one of its bikes has moved on for good.
fn check_return_is_open(schedule: Schedule, id: BookingId, today: Day) {
  claim succeeds == every _, bike in schedule.bikes {
    not started.has_left_since(bike, id, today) and not is_corrected_since(bike, id)
  }

  for number, bike in schedule.bikes { check_bike_is_open(number, bike, id, today) }
}

fn check_bike_is_open(number: BikeNumber, bike: Bike, id: BookingId, today: Day) {
  claim fails == (started.has_left_since(bike, id, today) or is_corrected_since(bike, id))

  ride = bike.trips.first_where(trip => trip.seat?.booking == id)?.journey else return
  for trip in bike.trips {
    if trip.seat is some(seat) and ride.last < trip.journey.first < today {
      fail Refusal.left_since(number, seat)
    }
  }

  if bike.corrections.first_where(it => it.day > ride.last) is some(correction) {
    fail Refusal.corrected_since(number, correction.day)
  }
}

spec fn is_corrected_since(bike: Bike, id: BookingId) -> Bool {
  any ride in bike.trips {
    ride.seat?.booking == id and any it in bike.corrections { it.day > ride.journey.last }
  }
}

// Refuses a late return that puts a rider back on the road, on a bike that has been changed since
// and no longer fits. Every new plan is checked, so that nothing else can do that either.
pub fn check_riders_fit(schedule: Schedule, today: Day) {
  claim succeeds == schedule.fits_from(today)

  for number, bike in schedule.bikes {
    if bike.misfit(today) is some(seat) { fail Refusal.changed_since(number, seat) }
  }
}
