// What a change may do to a trip that has started, to a past day out of service, or to a bike's
// type and frame. The claims are stated with these, and no code calls them. A `change` of none is a
// step that nobody asked for by hand, such as planning.
import ./bike { Bike, BikeNumber }
import ./booking { Booking }
import ./change { Change }
import ./sizing { Model }
import ./trips { BookingId, Day, DepotId, Trip, van_trip }

// Whether the office is taking this very rider off their bike, which is a `model`.
pub spec fn is_taken_back(trip: Trip, model: Model, today: Day, change: Change?) -> Bool {
  seat = trip.seat else return false
  is_first_day = trip.journey.first == today
  match change {
    some(:swap_bike(swapped, _)) => swapped == seat and today <= trip.journey.last
    some(:cancel(id)) => id == seat.booking and is_first_day
    some(:save_booking(some(id), edited)) => {
      id == seat.booking and is_first_day and not still_suits(edited, trip, model)
    }
    else => false
  }
}

// Whether the office is changing the type or frame of the bike `number` on this ride's first day,
// so that it's no longer what the rider was given.
pub spec fn is_changed_at_pick_up(
  trip: Trip,
  number: BikeNumber,
  bike: Bike,
  today: Day,
  change: Change?,
) -> Bool {
  change is some(:change_model(named, model))
    and named == number
    and model != bike.model
    and trip.seat is not none
    and trip.journey.first == today
}

// Whether the office is making a correction that can cost the bike `number` this trip.
pub spec fn may_be_struck_out(
  trip: Trip,
  number: BikeNumber,
  bike: Bike,
  today: Day,
  change: Change?,
) -> Bool {
  match change {
    some(:correct_place(named, _)) => named == number and trip.journey.first == today
    some(:correct_run(run)) => {
      bike.trips.has(van_trip(run.from, run.to, run.day)) and trip.journey.first == today
    }
    some(:correct_return(id, _, _)) => {
      (trip.seat is none or trip.journey.first == today) and any ride in bike.trips {
        ride.seat?.booking == id and ride.journey.last < trip.journey.first
      }
    }
    else => false
  }
}

// Whether the trip's rider still leaves on that day from that depot, and the bike still fits them.
pub spec fn still_suits(edited: Booking, trip: Trip, model: Model) -> Bool {
  seat = trip.seat else return false
  rider = edited.riders.get(seat.rider) else return false
  edited.journey.from == trip.journey.from
    and edited.journey.first == trip.journey.first
    and rider.fits(model)
}

// Whether `now` is the trip that `was` has to become. Only a ride that isn't over can differ at
// all: in its cleaning time, and in its return if the office is changing that booking's. One that's
// over can have its return corrected, but never to an earlier day.
pub spec fn is_kept(now: Trip, was: Trip, today: Day, change: Change?) -> Bool {
  if change is some(:correct_return(id, last, to)) and was.seat?.booking == id {
    return now.seat == was.seat
      and (now.journey.from, now.journey.first) == (was.journey.from, was.journey.first)
      and (now.journey.to, now.journey.last) == (to, last)
      and last >= was.journey.last
  }

  if was.seat is none or was.journey.last < today { return now == was }

  now.seat == was.seat
    and now.journey.from == was.journey.from
    and now.journey.first == was.journey.first
    and now.journey.last >= today
    and (now.journey.to, now.journey.last) == return_of(was, change)
}

spec fn return_of(ride: Trip, change: Change?) -> (DepotId, Day) {
  if change is some(:save_booking(some(id), edited)) and ride.seat?.booking == id {
    (edited.journey.to, edited.journey.last)
  } else {
    (ride.journey.to, ride.journey.last)
  }
}

// Whether a bike is still out of service on the past days on which it was.
pub spec fn keeps_holds(now: Bike, was: Bike, today: Day, change: Change?) -> Bool {
  if change is some(:correct_return(id, last, _))
      and was.trips.first_where(trip => trip.seat?.booking == id) is some(ride) {
    now.service.keeps_all_but(was.service, ride.journey.first, last, today)
  } else {
    now.service.has_past_of(was.service, today)
  }
}

// Whether the bike `number` has the type and frame that it had, or that the office is giving it.
pub spec fn keeps_model(
  now: Bike,
  was: Bike,
  number: BikeNumber,
  today: Day,
  change: Change?,
) -> Bool {
  if change is some(:change_model(named, model)) and named == number {
    now.model == model and every day: Day { day >= today or now.model_on(day) == was.model_on(day) }
  } else {
    now.has_models_of(was)
  }
}

// Whether the party `id` had this bike, and another party has since left with it before today.
pub spec fn has_left_since(bike: Bike, id: BookingId, today: Day) -> Bool {
  any ride in bike.trips {
    ride.seat?.booking == id and any trip in bike.trips {
      trip.seat is not none and ride.journey.last < trip.journey.first < today
    }
  }
}
