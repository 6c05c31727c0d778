// A slow model of the corrections, and a check that no other change rewrites the past.
import ../rules/bike { Bike, BikeNumber }
import ../rules/change { Change }
import ../rules/register { Register }
import ../rules/schedule { Schedule }
import ../rules/trips { Day, DepotId, Journey, Trip }
import ./plan_checks { served }
import ./service_checks { rides_with }

// Where the office is saying that this bike stands today, if it's saying so.
fn put_at(number: BikeNumber, bike: Bike, change: Change) -> DepotId? {
  match change {
    :correct_place(named, depot) if named == number => depot
    :correct_run(run) if bike.trips.has(trips.van_trip(run.from, run.to, run.day)) => run.from
    else => none
  }
}

// The trips that have started which a correction leaves the bike, worked out a trip at a time.
// `now` is only asked when it's out of service.
fn trips_left(
  number: BikeNumber,
  bike: Bike,
  now: Bike,
  next: Register,
  change: Change,
  today: Day,
) -> List<Trip> {
  var left = List<Trip>(), is_after_late_ride = false
  for trip in bike.trips.filter(it => it.journey.first <= today) {
    Journey { from, first, .. } = trip.journey
    if change is :correct_return(id, last, to) and trip.seat?.booking == id {
      cleaning_days = next.depots[to].cleaning_days
      left.push(Trip { ..trip, journey: Journey { from, to, first, last, cleaning_days } })
      is_after_late_ride = true
    } else if is_after_late_ride {
      latest = left[left.size - 1].journey
      is_clean = first > latest.last + latest.cleaning_days
      if from == latest.to and is_clean and now.service.allows(first) { left.push(trip) }
    } else if first == today and put_at(number, bike, change) is some(depot) {
      if trip.seat is not none and from == depot { left.push(trip) }
    } else {
      left.push(trip)
    }
  }

  left
}

pub fn expect_correction_does_just_that(
  before: Register,
  next: Register,
  change: Change,
  today: Day,
) {
  for number, bike in before.schedule.bikes {
    now = next.schedule.bikes[number]
    left = trips_left(number, bike, now, next, change, today)

    // The new plan may add a rider who leaves today.
    started = now.trips.filter(it => it.journey.first <= today)
    expect started[..left.size] == left
    expect started[left.size..].all(it => it.seat is not none and it.journey.first == today)

    // A bike that was to retire after today's trip does so at once.
    if put_at(number, bike, change) is some(depot) {
      if bike.service.retires_on() is none {
        expect now.depot_on(today) == depot
      } else {
        expect now.ends_at() == depot and now.service.retires_on() == today
      }
    }

    for trip in bike.trips {
      seat = trip.seat else continue
      if trip.journey.first < today { expect now.carries(seat) }

      // One who gives up their bike today goes without only if no other stands ready for them, or
      // has gone to another who gave up theirs.
      if trip.journey.first != today or served(next.schedule).has(seat) { continue }
      for _, other in next.schedule.bikes.filter((_, it) => it.model == bike.model) {
        place = other.place_on(today)
        expect place != :ready(trip.journey.from)
        if place is :away(ride)
            and ride.seat is some(rider)
            and ride.journey.first == today
            and ride.journey.from == trip.journey.from {
          expect served(before.schedule).has(rider)
        }
      }
    }
  }
}

// Only a correction rewrites a trip that's over or in today's van, and only a late return rewrites
// an earlier day. No change plans a van for a day that has begun.
pub fn expect_the_past_stays(before: Schedule, after: Schedule, change: Change, today: Day) {
  for number, bike in after.bikes {
    earlier = before.bikes.get(number)?.trips else []
    if not change.is_correction() {
      expect bike.trips.filter(it => is_settled(it, today))
        == earlier.filter(it => is_settled(it, today))
    }

    was = before.bikes.get(number) else continue
    if change is :correct_return(id, _, _) and rides_with(was, id) { continue }
    expect bike.corrections.filter(it => it.day < today)
      == was.corrections.filter(it => it.day < today)
    if change.is_correction() {
      expect every day in 0..today { bike.place_on(day) == was.place_on(day) }
    } else {
      expect bike.corrections == was.corrections
    }
  }
}

fn is_settled(trip: Trip, today: Day) -> Bool {
  trip.journey.last < today or (trip.seat is none and trip.journey.first == today)
}
