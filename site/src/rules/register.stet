// Everything that the office has recorded. It changes only by `after`, which also plans it again.
// This file has the main claims. Each change is recorded in register/, fleet.stet, corrections.stet
// or van.stet.
import json { Json }
import unicode
import ./bike { BikeNumber }
import ./booking { Booking, Tour, TourId }
import ./change { Change, Refusal }
import ./corrections
import ./depot { Depot }
import ./dispatch { Moved }
import ./fleet
import ./outlook
import ./planner
import ./schedule { Schedule }
import ./sizing { Model }
import ./trips { BookingId, CleaningDays, Day, DepotId, Journey, Seat, max_days_ahead }
import ./van { Run, Van }
import ./workload

part register/bookings, register/catalog, register/cleaning, register/reading, register/runs

// `next_id` is the id of the next depot, tour or booking, so no id is ever used twice.
// `changed_on` is the day of the latest change. Earlier versions of the page didn't save it.
pub type Register {
  pub readonly depots: Map<DepotId, Depot>,
  pub readonly tours: Map<TourId, Tour>,
  pub readonly schedule: Schedule,
  pub readonly next_id: Int,
  pub readonly changed_on: Day? = none,
  pub readonly van: Van = Van {},
}

pub Register is Json

pub fn Register.new() -> Register {
  Register { depots: Map(), tours: Map(), schedule: Schedule(), next_id: 1 }
}

// The register as it would be after a change that's made today.
pub fn Register.after(self, change: Change, today: Day) -> Register fails Refusal {
  // A tour that has started keeps its bikes, unless the office changes them by hand.
  claim if succeeds { result.schedule.keeps_started(@schedule, today, change) }

  // So does one that had started by the last change, whatever the clock says now, unless the office
  // says that it was the last change's date that was wrong.
  claim if succeeds { result.changed_on == today }
  claim if succeeds and @changed_on is some(day) and day > today and change is not :correct_date {
    result.schedule.keeps_started(@schedule, day, change)
  }

  // A correction never takes a bike from a rider who left before today. Nor does a change of type
  // or frame.
  claim if succeeds and (change.is_correction() or change is :change_model(_, _)) {
    every number, bike in @schedule.bikes {
      every trip in bike.trips {
        if trip.seat is some(seat) and trip.journey.first < today {
          result.schedule.bikes.get(number) is some(now) and now.carries(seat)
        }
      }
    }
  }

  // No rider whose tour isn't over is left on a bike that doesn't fit them as it is now.
  claim if succeeds { result.schedule.fits_from(today) }

  // A bike's type and frame change only when the office says so, or says that the date was wrong.
  claim if succeeds and change is not :correct_date {
    result.schedule.keeps_models(@schedule, today, change)
  }

  // No change forgets a day that a bike has spent in the workshop or retired.
  claim if succeeds { result.schedule.keeps_service(@schedule, today, change) }

  // Whatever the clock has said before, each bike is in the fleet today, unless it has been retired
  // and not put back.
  claim if succeeds {
    every _, bike in result.schedule.bikes {
      bike.place_on(today) is not :not_in_fleet or bike.is_retired()
    }
  }

  claim if succeeds {
    result.has_depots_cleaning_times(today) and result.leaves_time_to_clean(today)
  }

  claim if succeeds and change is :correct_return(id, _, _) { result.has_present_cleaning_time(id) }

  // From tomorrow on, no run is overloaded or on a day off, and no day has too many runs.
  claim if succeeds { workload.can_be_driven(result.schedule, result.van, today) }

  // The limits and the booked runs change only as the office says.
  claim if succeeds { result.van.follows(@van, change, today) }

  // A change does what it says to the booking that it names, and leaves the others alone.
  claim if succeeds { result.has_recorded(change, self) }
  claim if succeeds and change is :swap_bike(seat, number) {
    result.has_left_with(seat, number, today)
  }

  if @is_ahead_of(today) and change is not :correct_date { fail Refusal.clock_set_back }

  var next = copy self
  next.record(change, today)
  moved: Moved? = if change is :move_run(run, day) { Moved { run, day } } else { none }
  next.plan(@schedule, today, moved)
  corrections.check_riders_fit(next.schedule, today)
  next.changed_on = today
  next
}

// Whether its last change was made on a later day. Then the clock is wrong, or it was wrong then.
pub fn Register.is_ahead_of(self, today: Day) -> Bool { @changed_on is some(day) and day > today }

// The day that its plan was made for. One from an earlier version of the page is taken as today's.
pub fn Register.planned_on(self, today: Day) -> Day { @changed_on else today }

// For a rider who has no bike, whether it's only the van's limits that keep one away.
pub fn Register.is_van_to_blame(self, model: Model, journey: Journey, today: Day) -> Bool {
  @van.limits.apply_after(today) and outlook.has_idle_bike(@schedule, model, journey, today)
}

// Whether the bookings are those of `before` with just this change, apart from their cleaning
// times.
spec fn Register.has_recorded(self, change: Change, before: Register) -> Bool {
  every id: BookingId {
    expected: read Booking? = match change {
      :save_booking(known, saved) if id == (known else BookingId(before.next_id)) => saved
      :cancel(canceled) if id == canceled => none
      else => before.schedule.bookings.get(id)
    }

    if change is :correct_return(late, last, to) and id == late {
      @schedule.bookings.get(id) is some(now)
        and expected is some(was)
        and (now.journey.last, now.journey.to) == (last, to)
        and (now.journey.first, now.journey.from) == (was.journey.first, was.journey.from)
        and identical(Booking { ..now, journey: was.journey }, was)
    } else {
      is_alike(@schedule.bookings.get(id), expected)
    }
  }
}

spec fn Register.has_left_with(self, seat: Seat, number: BikeNumber, today: Day) -> Bool {
  bike = @schedule.bikes.get(number) else return false
  any trip in bike.trips { trip.seat == seat and trip.journey.first <= today }
}

spec fn Register.has_present_cleaning_time(self, id: BookingId) -> Bool {
  journey = @schedule.bookings.get(id)?.journey else return false
  @depots.get(journey.to)?.cleaning_days == journey.cleaning_days
}

spec fn is_alike(a: read Booking?, b: read Booking?) -> Bool {
  identical(a.map(it => it.with_cleaning(0)), b.map(it => it.with_cleaning(0)))
}

fn Register.plan(edit self, last_plan: Schedule, today: Day, moved: Moved? = none) {
  claim workload.can_be_driven(@schedule, @van, today) and @van == old @van
  claim @schedule.have_all_joined_by(today)
  claim @schedule.keeps_models(old @schedule, today, none)
  claim @schedule.keeps_started(old @schedule, today, none)
  claim @schedule.keeps_service(old @schedule, today, none)
  claim @has_depots_cleaning_times(today)
  claim every id: BookingId {
    if (old self).has_present_cleaning_time(id) { @has_present_cleaning_time(id) }
  }

  claim every id: BookingId {
    is_alike(@schedule.bookings.get(id), (old @schedule).bookings.get(id))
  }

  @copy_cleaning_times(today)
  planner.replan(edit @schedule, last_plan, @depots, @van, today, moved)
  if not workload.is_within_limits(@schedule, @van, today) {
    panic("the proposed runs break the van's limits")
  }
}

fn Register.record(edit self, change: Change, today: Day) {
  claim if succeeds { @schedule.keeps_started(old @schedule, today, change) }
  claim if succeeds { @schedule.keeps_service(old @schedule, today, change) }
  claim if succeeds and change is not :correct_date {
    @schedule.keeps_models(old @schedule, today, change)
  }

  claim if succeeds { @has_recorded(change, old self) }
  claim if succeeds { @van.follows(old @van, change, today) }
  claim if succeeds and change is :correct_return(id, _, _) { @has_present_cleaning_time(id) }
  claim if succeeds and change is :swap_bike(seat, number) { @has_left_with(seat, number, today) }

  match change {
    :save_depot(id, depot) => @save_depot(id, depot)
    :remove_depot(id) => @remove_depot(id, today)
    :save_tour(id, tour) => @save_tour(id, tour)
    :remove_tour(id) => @remove_tour(id)
    :add_bikes(first, count, model, depot) => {
      if not @depots.has(depot) { fail Refusal.gone }
      fleet.add_bikes(edit @schedule, first, count, model, depot, today)
    }
    :remove_bike(number) => fleet.remove_bike(edit @schedule, number, today)
    :change_model(number, model) => fleet.change_model(edit @schedule, number, model, today)
    :send_to_workshop(number, day) => fleet.send_to_workshop(edit @schedule, number, day, today)
    :retire(number) => fleet.retire(edit @schedule, number, today)
    :return_to_service(number) => fleet.put_back(edit @schedule, number, today)
    :save_booking(id, booking) => @save_booking(id, booking, today)
    :cancel(id) => @cancel(id, today)
    :swap_bike(seat, number) => @swap_bike(seat, number, today)
    :correct_place(number, depot) => {
      if not @depots.has(depot) { fail Refusal.gone }
      corrections.correct_place(edit @schedule, number, depot, today)
    }
    :correct_run(run) => corrections.correct_run(edit @schedule, run, today)
    :correct_return(id, last, to) => {
      corrections.correct_return(edit @schedule, @depots, id, last, to, today)
    }
    :correct_date => @correct_date(today)
    :set_limits(limits) => @van.set_limits(limits, today)
    :book_run(run) => @book_run(run, today)
    :move_run(run, day) => @move_run(run, day, today)
    :release_run(run) => @van.release(run, today)
  }

  prove @schedule.keeps_started(old @schedule, today, change) by { cases change }
  prove @schedule.keeps_service(old @schedule, today, change) by { cases change }
  prove change is :correct_date or @schedule.keeps_models(old @schedule, today, change) by {
    cases change
  }

  prove @van.follows(old @van, change, today) by { cases change }
}

// The new plan that follows mends the bikes' other dates, as wrong_date.stet says.
fn Register.correct_date(edit self, today: Day) {
  claim @schedule.keeps_started(old @schedule, today, none)
  claim @schedule.keeps_service(old @schedule, today, none)
  claim @van.follows(old @van, :correct_date, today)

  @schedule.mend_models(today)
  @van.release_ruled_out(today)
}
