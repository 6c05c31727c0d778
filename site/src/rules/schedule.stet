// The bikes and the bookings together. Only this file can put a rider on a bike or take one off.
import json { Json }
import ./bike { Bike, BikeNumber }
import ./booking { Booking, Rider }
import ./change { Change }
import ./service { Hold }
import ./sizing { Model }
import ./started
import ./trips { BookingId, Day, DepotId, Journey, Seat, Trip }

pub type Schedule {
  pub readonly bikes: Map<BikeNumber, Bike>,
  pub readonly bookings: Map<BookingId, Booking>,
}
  // Every ride is for a rider who is booked on just that journey, and the bike that they leave with
  // fits them.
  claim every _, bike in @bikes {
    every trip in bike.trips { is_as_booked(trip, bike.model_for(trip), @bookings) }
  }
  // No rider has two bikes.
  claim every number, bike in @bikes {
    every trip in bike.trips {
      every other_number, other in @bikes {
        if trip.seat is some(seat) and other.carries(seat) { other_number == number }
      }
    }
  }

fn is_as_booked(trip: Trip, model: Model, bookings: Map<BookingId, Booking>) -> Bool {
  seat = trip.seat else return true
  bookings.get(seat.booking) is some(booking) and is_ride_of(booking, trip, model)
}

fn is_ride_of(booking: Booking, trip: Trip, model: Model) -> Bool {
  seat = trip.seat else return false
  rider = booking.riders.get(seat.rider) else return false
  trip.journey == booking.journey and rider.fits(model)
}

pub fn Schedule.new() -> Schedule { Schedule { bikes: Map(), bookings: Map() } }

pub fn Schedule.rider(self, seat: Seat) -> read Rider? {
  (try @bookings.get(seat.booking)).riders.get(seat.rider)
}

// Whether each trip that had started in `before` is still made by the same bike, in the same way,
// apart from what `change` asks for by hand.
pub spec fn Schedule.keeps_started(self, before: Schedule, today: Day, change: Change?) -> Bool {
  every number, bike in before.bikes {
    every at, trip in bike.trips {
      if trip.journey.first <= today
          and not started.is_taken_back(trip, bike.model_for(trip), today, change)
          and not started.is_changed_at_pick_up(trip, number, bike, today, change)
          and not started.may_be_struck_out(trip, number, bike, today, change) {
        @bikes.get(number) is some(now)
          and (trip.seat is none or now.model_for(trip) == bike.model_for(trip))
          and at < now.trips.size
          and started.is_kept(now.trips[at], trip, today, change)
      }
    }
  }
}

// Whether each bike was in the workshop, and was retired, on just the same past days as in
// `before`, unless `change` removes it from the register. A late party's bike keeps all such days
// but those that are now part of the ride.
pub spec fn Schedule.keeps_service(self, before: Schedule, today: Day, change: Change?) -> Bool {
  every number, bike in before.bikes {
    change == :remove_bike(number)
      or (@bikes.get(number) is some(now) and started.keeps_holds(now, bike, today, change))
  }
}

// Whether each bike of `before` is the type and frame that it was, now and on every earlier day,
// unless `change` removes it, or makes it another from today.
pub spec fn Schedule.keeps_models(self, before: Schedule, today: Day, change: Change?) -> Bool {
  every number, bike in before.bikes {
    change == :remove_bike(number)
      or (@bikes.get(number) is some(now) and started.keeps_model(now, bike, number, today, change))
  }
}

// Returns false if the number is taken.
pub fn Schedule.add_bike(
  edit self,
  number: BikeNumber,
  model: Model,
  at: DepotId,
  today: Day,
) -> Bool {
  claim @keeps_started(old self, today, none)

  if @bikes.has(number) { return false }
  @bikes[number] = Bike(model, at, today)
  true
}

// Returns false if the bike has ever left its depot, since that's history to keep.
pub fn Schedule.remove_bike(edit self, number: BikeNumber, today: Day) -> Bool {
  claim @keeps_started(old self, today, none)

  bike = @bikes.get(number) else return false
  if bike.trips.any(trip => trip.journey.has_started(today)) { return false }
  _ = @bikes.swap_remove(number)
  true
}

// Makes a bike another model from today.
pub fn Schedule.change_model(edit self, number: BikeNumber, model: Model, today: Day) {
  proved require @bikes.get(number) is some(it) and it.model != model and not it.is_still_out(today)
  spec change = Change.change_model(number, model)
  claim @keeps_started(old self, today, change) and @keeps_service(old self, today, none)
  claim @keeps_models(old self, today, change)
  claim identical(@bookings, old @bookings)

  @bikes[number].change_model(model, today)
}

// Takes a bike out of service, or puts it back if `hold` is none, and drops its trips that haven't
// started. Returns false if one that has is in the way.
pub fn Schedule.set_service(edit self, number: BikeNumber, hold: Hold?, today: Day) -> Bool {
  claim @keeps_started(old self, today, none)
  claim if hold is not some(it) or it.since >= today { @keeps_service(old self, today, none) }

  edit bike = @bikes.get(number) else return false
  bike.drop_planned_trips(today)
  bike.set_service(bike.service.replaced_by(hold, today))
}

// Puts a bike at a depot from today.
pub fn Schedule.correct_place(edit self, number: BikeNumber, depot: DepotId, today: Day) {
  proved require @bikes.get(number) is some(it) and not it.is_still_out(today)
  claim @keeps_started(old self, today, :correct_place(number, depot))
  claim @keeps_service(old self, today, none)
  claim identical(@bookings, old @bookings)

  @bikes[number].correct_place(depot, today)
}

// Brings each bike's changes of model into line with a clock that has been put right.
pub fn Schedule.mend_models(edit self, today: Day) {
  claim @keeps_started(old self, today, none) and @keeps_service(old self, today, none)
  claim identical(@bookings, old @bookings)

  for _, edit bike in @bikes { bike.mend_models(today) }
}

// Whether each rider whose tour isn't over fits their bike as it is now.
pub spec fn Schedule.fits_from(self, today: Day) -> Bool {
  every _, bike in @bikes {
    every trip in bike.trips {
      if trip.seat is some(seat) and trip.journey.last >= today {
        @rider(seat) is some(rider) and rider.fits(bike.model)
      }
    }
  }
}

// Gives a booking another return. Its riders keep their bikes, and the later trips of those bikes
// are struck out where they could then not be made.
pub fn Schedule.correct_return(edit self, id: BookingId, journey: Journey) {
  require @bookings.get(id) is some(was)
    and (journey.from, journey.first) == (was.journey.from, was.journey.first)
  claim identical(@bookings.get(id), (old @bookings).get(id).map(it => Booking { ..it, journey }))
  claim every other: BookingId {
    other == id or identical(@bookings.get(other), (old @bookings).get(other))
  }

  spec change = Change.correct_return(id, journey.last, journey.to)
  claim every today: Day { @keeps_service(old self, today, change) }
  claim every today: Day {
    if (old self).may_return_late(id, journey, today) { @keeps_started(old self, today, change) }
  }

  for _, edit bike in @bikes { follow_return(edit bike, id, journey) }
  @bookings[id].journey = journey
}

// Brings one bike into line with a return that has been corrected.
fn follow_return(edit bike: Bike, id: BookingId, journey: Journey) {
  proved require every trip in bike.trips {
    trip.seat?.booking != id
      or (trip.journey.from, trip.journey.first) == (journey.from, journey.first)
  }

  spec was = old bike
  claim bike.has_models_of(was)
  claim every trip in bike.trips {
    if trip.seat is some(seat) and seat.booking == id {
      trip.journey == journey and was.carries(seat)
    } else {
      was.trips.has(trip)
    }
  }

  claim every at, trip in was.trips {
    if every earlier in 0..at { was.trips[earlier].seat?.booking != id } {
      bike.trips.get(at) == if trip.seat?.booking == id { Trip { ..trip, journey } } else { trip }
    }
  }

  claim every today: Day {
    started.keeps_holds(bike, was, today, :correct_return(id, journey.last, journey.to))
  }

  at = bike.trips.find_where(trip => trip.seat?.booking == id) else return
  bike.correct_return(at, journey)
}

// The return is no earlier than it was, and none of the bikes has left with another party since.
spec fn Schedule.may_return_late(self, id: BookingId, journey: Journey, today: Day) -> Bool {
  @bookings.get(id) is some(was)
    and was.journey.last <= journey.last
    and every _, bike in @bikes { not started.has_left_since(bike, id, today) }
}

pub spec fn Schedule.have_all_joined_by(self, day: Day) -> Bool {
  every _, bike in @bikes { bike.has_joined_by(day) }
}

// Leaves only what has happened by today, so that the rest can be planned afresh. Each bike loses
// its planned trips and any dates that a wrong clock gave it, and one that's due out of service
// goes when the trip that it's on now ends.
pub fn Schedule.prepare_to_plan(edit self, today: Day) {
  claim @keeps_started(old self, today, none)
  claim @keeps_service(old self, today, none)
  claim identical(@bookings, old @bookings)
  claim @have_all_joined_by(today)

  for _, edit bike in @bikes {
    bike.drop_planned_trips(today)
    bike.mend_dates(today)
    bike.follow_hand_in(today)
  }
}

// Gives a bike its next rider. Returns false if that would break a rule.
pub fn Schedule.assign(edit self, number: BikeNumber, seat: Seat) -> Bool {
  claim every today: Day { @keeps_started(old self, today, none) }
  claim every today: Day { @keeps_service(old self, today, none) }

  booking = @bookings.get(seat.booking) else return false
  rider = booking.riders.get(seat.rider) else return false
  if @bikes.any((_, bike) => bike.carries(seat)) { return false }

  trip = Trip { journey: booking.journey, seat }
  edit bike = @bikes.get(number) else return false
  rider.fits(bike.model) and rider.fits(bike.model_for(trip)) and bike.add_trip(trip)
}

// Moves a bike by van after its last trip. Returns false if it isn't free by then.
pub fn Schedule.send_by_van(edit self, number: BikeNumber, to: DepotId, day: Day) -> Bool {
  claim every today: Day { @keeps_started(old self, today, none) }
  claim every today: Day { @keeps_service(old self, today, none) }

  edit bike = @bikes.get(number) else return false
  bike.add_trip(trips.van_trip(bike.ends_at(), to, day))
}

// Whether the booking's last day has passed. One that doesn't exist hasn't ended.
pub fn Schedule.has_ended(self, id: BookingId, today: Day) -> Bool {
  @bookings.get(id) is some(booking) and booking.journey.last < today
}

// Takes a rider's bike back, as if they had never left with it, and drops its later trips.
pub fn Schedule.unassign(edit self, seat: Seat) {
  claim every today: Day { @keeps_service(old self, today, none) }
  claim every today: Day {
    every number: BikeNumber {
      if not @has_ended(seat.booking, today) {
        @keeps_started(old self, today, :swap_bike(seat, number))
      }
    }
  }

  for _, edit bike in @bikes {
    if bike.trips.find_where(trip => trip.seat == seat) is some(at) { bike.keep_trips(at) }
  }
}

// Adds or replaces a booking, or removes it if it's none. Each of its riders keeps their bike if
// it still fits and they leave as they were to, and the later trips of those bikes are dropped.
pub fn Schedule.set_booking(edit self, id: BookingId, booking: Booking?) {
  claim every today: Day { @keeps_service(old self, today, none) }
  claim identical(@bookings.get(id), booking)
  claim every other: BookingId {
    other == id or identical(@bookings.get(other), (old @bookings).get(other))
  }

  claim every today: Day {
    if (old self).may_become(id, booking, today) {
      change: Change = if booking is some(edited) { :save_booking(id, edited) } else { :cancel(id) }
      @keeps_started(old self, today, change)
    }
  }

  for _, edit bike in @bikes { follow(edit bike, id, booking) }
  if booking is some(changed) { @bookings[id] = changed } else { _ = @bookings.swap_remove(id) }
}

// A party that has left can change only its names and its return, and no return is in the past.
spec fn Schedule.may_become(self, id: BookingId, booking: Booking?, today: Day) -> Bool {
  was = @bookings.get(id) else return true
  edited = booking else return was.journey.first >= today
  was.journey.last >= today
    and edited.journey.last >= today
    and (was.journey.first >= today or edited.leaves_as(was))
}

// Brings one bike's trips into line with a booking that has changed.
fn follow(edit bike: Bike, id: BookingId, booking: Booking?) {
  spec was = old bike.trips
  claim bike.has_models_of(old bike) and bike.trips.size <= was.size
  claim identical(bike.service, old bike.service)
  claim every at, trip in bike.trips {
    trip.seat == was[at].seat
      and trip.journey.first == was[at].journey.first
      and if trip.seat?.booking == id {
        booking is some(changed) and is_ride_of(changed, trip, bike.model_for(trip))
      } else {
        trip == was[at]
      }
  }

  claim every at, trip in was {
    if was[..at].all(earlier => earlier.seat?.booking != id) {
      is_suited =
        booking is some(changed) and started.still_suits(changed, trip, bike.model_for(trip))
      if trip.seat?.booking != id or is_suited { at < bike.trips.size }
    }
  }

  at = bike.trips.find_where(trip => trip.seat?.booking == id) else return
  Trip { seat, journey } = bike.trips[at]
  bike.keep_trips(at)

  // A ride that moved to today would count as started, and so go ahead of those who had the bike.
  changed = booking else return
  if changed.journey.first != journey.first { return }
  ride = Trip { journey: changed.journey, seat }
  if is_ride_of(changed, ride, bike.model_for(ride)) { _ = bike.add_trip(ride) }
}

pub data Saved { bikes: Map<BikeNumber, Bike>, bookings: Map<BookingId, Booking> }
pub Saved is Json

// A saved schedule is tested as it's read. This does that in two passes, where the claims as
// they're written would compare every ride with every other.
pub Schedule is StandIn {
  fn stand_in(self) -> Saved { Saved { bikes: @bikes, bookings: @bookings } }

  fn from_stand_in(take saved: Saved) -> Schedule? {
    var bike_of = Map<Seat, BikeNumber>()
    for number, bike in saved.bikes {
      for trip in bike.trips {
        if trip.seat is some(seat) { bike_of[seat] = number }
      }
    }

    is_sound = saved.bikes.all((number, bike) => bike.trips.all(trip => {
      is_as_booked(trip, bike.model_for(trip), saved.bookings)
        and (trip.seat is not some(seat) or bike_of.get(seat) == number)
    }))

    if not is_sound { return none }
    Schedule { bikes: saved.bikes, bookings: saved.bookings }
  }
}
