// Who is touched by a change, found by comparing the plans from before and after it.
import ./bike { Bike, BikeNumber }
import ./outlook { Ride, Rides, is_on }
import ./schedule { Schedule }
import ./trips { BookingId, Day, Seat }
import ./van { Run }

// The riders who would get a bike after the party `id` has had it.
pub fn counting_on(schedule: Schedule, id: BookingId) -> List<Seat> {
  // Every later rider of those bikes is listed, and nobody else.
  claim every seat: Seat {
    result.has(seat) == any _, bike in schedule.bikes { rides_later(bike, seat, id) }
  }

  schedule.bikes.values().flat_map(bike => later_riders(bike, id))
}

spec fn rides_later(bike: Bike, seat: Seat, id: BookingId) -> Bool {
  any later, trip in bike.trips {
    trip.seat == seat and any earlier in 0..later { bike.trips[earlier].seat?.booking == id }
  }
}

fn later_riders(bike: Bike, id: BookingId) -> List<Seat> {
  claim every seat: Seat { result.has(seat) == rides_later(bike, seat, id) }

  at = bike.trips.find_where(trip => trip.seat?.booking == id) else return []
  bike.trips[at + 1..].filter_map(trip => trip.seat)
}

// What one rider had, and what they'd have instead.
pub data Effect { seat: Seat, was: Ride?, now: Ride? }

pub type Outcome = loses_bike | gains_bike | needs_van | other_bike | same_bike | still_waiting

pub fn Effect.outcome(self, today: Day) -> Outcome {
  // A rider is said to need a van just when their bike has a run ahead of it, and didn't before.
  claim (result is :needs_van)
    == (@was is some(was)
      and @now is some(now)
      and (was.van is not some(earlier) or earlier.first < today)
      and now.van is some(run)
      and run.first >= today)

  match (@was, @now) {
    (none, none) => :still_waiting
    (some(_), none) => :loses_bike
    (none, some(_)) => :gains_bike
    (some(was), some(now)) => {
      if not was.needs_van(today) and now.needs_van(today) { return :needs_van }
      if was.bike == now.bike { :same_bike } else { :other_bike }
    }
  }
}

// One for each rider who is in both plans, and whose tour isn't over, with the soonest first.
pub fn effects(before: Schedule, after: Schedule, today: Day) -> List<Effect> {
  claim every seat: Seat {
    is_listed(result, seat)
      == (before.rider(seat) is not none and outlook.is_open(after, seat, today))
  }

  (was, now) = (outlook.rides(before), outlook.rides(after))
  outlook.open_seats(after, today)
    .filter(seat => before.rider(seat) is not none)
    .map(seat => Effect { seat, was: was.get(seat), now: now.get(seat) })
}

spec fn is_listed(listed: [Effect], seat: Seat) -> Bool {
  listed.any(effect => effect.seat == seat)
}

// The riders who had a bike and would have none, with the soonest first.
pub fn left_short(before: Schedule, after: Schedule, today: Day) -> List<Seat> {
  claim every seat: Seat {
    result.has(seat)
      == (outlook.is_open(after, seat, today)
        and has_bike(before, seat)
        and not has_bike(after, seat))
  }

  had = outlook.rides(before)
  outlook.without_bike(after, today).filter(seat => had.has(seat))
}

spec fn has_bike(schedule: Schedule, seat: Seat) -> Bool {
  any _, bike in schedule.bikes { bike.carries(seat) }
}

// A bike, and the rider who has it.
pub data Handout { bike: BikeNumber, seat: Seat }

// The bikes that are out with a rider today, and would no longer be with that rider.
pub fn taken_back(before: Schedule, after: Schedule, today: Day) -> List<Handout> {
  claim every it: Handout {
    result.has(it)
      == (is_out_with(before, it.bike, it.seat, today)
        and not is_out_with(after, it.bike, it.seat, today))
  }

  var taken = List<Handout>()
  for bike, _ in before.bikes {
    invariant every it: Handout {
      taken.has(it)
        == (not _rest.has(it.bike)
          and rider_of(before, it.bike, today) == it.seat
          and rider_of(after, it.bike, today) != it.seat)
    }

    seat = rider_of(before, bike, today) else continue
    if rider_of(after, bike, today) != seat { taken.push(Handout { bike, seat }) }
  }

  taken.sorted_by(it => it.bike)
}

spec fn is_out_with(schedule: Schedule, number: BikeNumber, seat: Seat, day: Day) -> Bool {
  bike = schedule.bikes.get(number) else return false
  any trip in bike.trips { trip.seat == seat and trip.journey.covers(day) }
}

fn rider_of(schedule: Schedule, number: BikeNumber, day: Day) -> Seat? {
  claim every seat: Seat { (result == seat) == is_out_with(schedule, number, seat, day) }

  :away(trip) = (try schedule.bikes.get(number)).place_on(day) else return none
  trip.seat
}

// The bikes of a run that wouldn't be on it once it's moved to that day.
pub fn left_behind(before: Schedule, after: Schedule, run: Run, day: Day) -> List<BikeNumber> {
  claim every number: BikeNumber {
    result.has(number)
      == (is_on(before, number, run) and not is_on(after, number, Run { ..run, day }))
  }

  following = outlook.bikes_on(after, Run { ..run, day })
  outlook.bikes_on(before, run).filter(number => not following.has(number))
}

// What canceling a booking does. `next` were to take over the party's bikes, and `later` come after
// them on those bikes. `others` weren't counting on them, but gain or lose a bike or need the van.
pub data Fallout { next: List<Effect> = [], later: List<Effect> = [], others: List<Effect> = [] }

pub fn fallout(before: Schedule, after: Schedule, canceled: BookingId, today: Day) -> Fallout {
  // The two lists have every rider who was counting on the bikes and still has a tour to ride.
  claim every seat in counting_on(before, canceled) {
    if before.rider(seat) is not none and outlook.is_open(after, seat, today) {
      is_listed(result.next, seat) or is_listed(result.later, seat)
    }
  }

  counting = Set.of(counting_on(before, canceled))
  all = effects(before, after, today)

  var found = Fallout {}
  for at, effect in all {
    invariant every done in all[..at] {
      not counting.has(done.seat)
        or is_listed(found.next, done.seat)
        or is_listed(found.later, done.seat)
    }

    if effect.was?.before?.booking == canceled {
      found.next.push(effect)
    } else if counting.has(effect.seat) {
      found.later.push(effect)
    } else if effect.outcome(today) is :loses_bike | :gains_bike | :needs_van {
      found.others.push(effect)
    }
  }

  found
}
