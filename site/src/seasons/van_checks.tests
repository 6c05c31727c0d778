// A slow model of the van's limits and booked runs, which tries every bike on every day.
import ../rules/bike { Bike }
import ../rules/change { Change }
import ../rules/outlook
import ../rules/register { Register }
import ../rules/trips { Day, DepotId, Journey, Seat, Trip }
import ../rules/van { Limits, Run, Van, Weekday }
import ./plan_checks { served }

// Day 0 is a Thursday.
fn is_off(limits: Limits, day: Int) -> Bool {
  limits.dates_off.any(off => off == day) or limits.weekdays_off.has(Weekday.all[(day + 3) % 7])
}

// A run for each bike that's in the van after today.
pub fn loads_to_come(bikes: [Bike], today: Day) -> List<Run> {
  bikes
    .flat_map(bike => bike.trips)
    .filter(it => it.seat is none and it.journey.first > today)
    .map(it => Run { day: it.journey.first, from: it.journey.from, to: it.journey.to })
}

pub fn can_drive(van: Van, loads: [Run], today: Day) -> Bool {
  runs = Set.of(van.booked.filter(run => run.day > today) + loads)
  runs.all(run => {
    not is_off(van.limits, run.day)
      and loads.count(it => it == run) <= (van.limits.most_bikes else 1000)
      and runs.count(it => it.day == run.day) <= (van.limits.most_runs else 1000)
  })
}

// The days between two of a bike's rides: where it's left, when it's clean, and its next ride, if
// it has one, with the run that takes it there.
data Gap { depot: DepotId, clean_on: Int, run: Run? = none, next: Journey? = none }

fn gaps(bike: Bike, today: Day) -> List<Gap> {
  idle = bike.as_of(today)
  var found: List<Gap> = [Gap { depot: idle.ends_at(), clean_on: idle.free_from() else return [] }]
  for trip in bike.trips.filter(it => it.journey.first > today) {
    Journey { from, to, first, last, cleaning_days } = trip.journey
    if trip.seat is none {
      found[found.size - 1].run = Run { day: first, from, to }
    } else {
      found[found.size - 1].next = trip.journey
      found.push(Gap { depot: to, clean_on: last + cleaning_days + 1 })
    }
  }

  found
}

fn can_get_to(
  ride: Journey,
  from: DepotId,
  clean_on: Int,
  van: Van,
  loads: [Run],
  today: Day,
) -> Bool {
  if from == ride.from { return clean_on <= ride.first }
  any day in max(clean_on, today + 1)..ride.first {
    can_drive(van, loads + [Run { day, from, to: ride.from }], today)
  }
}

// Whether a bike that stands idle could serve the rider, with everything else left alone.
fn could_serve(seat: Seat, register: Register, bikes: [Bike], van: Van, today: Day) -> Bool {
  booking = register.schedule.bookings[seat.booking]
  (ride, model) = (booking.journey, booking.riders[seat.rider].model())
  bikes.filter(bike => bike.model == model).flat_map(bike => gaps(bike, today)).any(gap => {
    var loads = loads_to_come(bikes, today)
    if gap.run is some(run) { loads.remove(loads.find(run) else panic("it's loaded")) }
    can_get_to(ride, gap.depot, gap.clean_on, van, loads, today)
      and (gap.next is not some(next)
        or can_get_to(next, ride.to, ride.last + ride.cleaning_days + 1, van, loads, today))
  })
}

pub fn waiting(register: Register, today: Day) -> List<Seat> {
  outlook.without_bike(register.schedule, today)
    .filter(seat => register.schedule.bookings[seat.booking].journey.first >= today)
}

pub fn expect_flags_are_needed(register: Register, today: Day) {
  bikes = register.schedule.bikes.values()
  for seat in waiting(register, today) {
    expect not could_serve(seat, register, bikes, register.van, today)

    booking = register.schedule.bookings[seat.booking]
    expect register.is_van_to_blame(booking.riders[seat.rider].model(), booking.journey, today)
      == could_serve(seat, register, bikes, Van {}, today)
  }
}

// Whether each ride that's still booked can be made by the same bike, after the same van trips.
fn old_plan_would_do(before: Register, next: Register, change: Change, today: Day) -> Bool {
  var bikes = List<Bike>()
  for number, was in before.schedule.bikes {
    var bike = next.schedule.bikes.get(number) else Bike(was.model, was.home, 1000)
    bike.drop_planned_trips(today)

    // Unless it's by a swap, a new rider who leaves today was given the bike only by the new plan.
    if bike.trips.last()?.seat is some(seat)
        and not was.carries(seat)
        and change != :swap_bike(seat, number) {
      bike.keep_trips(bike.trips.size - 1)
    }

    var is_in_van = false
    for trip in was.trips.filter(it => it.journey.first >= today) {
      var journey = trip.journey
      if trip.seat is some(seat) {
        rider = next.schedule.rider(seat) else continue
        journey = next.schedule.bookings[seat.booking].journey
        if not rider.fits(bike.model) { return false }
      }

      // Today's trips can't be planned again, and a bike takes one run between two riders.
      if trip.journey.first == today {
        if bike.trips.has(Trip { ..trip, journey }) { continue }
        return false
      }

      if (is_in_van and trip.seat is none) or not bike.add_trip(Trip { ..trip, journey }) {
        return false
      }

      is_in_van = trip.seat is none
    }

    bikes.push(bike)
  }

  can_drive(next.van, loads_to_come(bikes, today), today)
}

pub fn expect_those_who_had_a_bike_come_first(
  before: Register,
  next: Register,
  change: Change,
  today: Day,
) {
  had = served(before.schedule)
  edited = if change is :save_booking(id, _) { id } else { none }
  losers = waiting(next, today).filter(seat => had.has(seat))
  if losers.is_empty() or not next.van.has_a_say(today) { return }
  expect not old_plan_would_do(before, next, change, today)

  // They'd have none even if the newcomers hadn't been served, as far as nobody counts on those.
  var bikes = next.schedule.bikes.values()
  for edit bike in bikes {
    needed = bike.trips.find_last_where(trip => {
      trip.journey.first <= today or (trip.seat is some(seat) and had.has(seat))
    })

    bike.keep_trips(needed.map(at => at + 1) else 0)
  }

  // Nor would they if any one bike went on with its newcomers, and was fetched from one of them.
  for at, whole in next.schedule.bikes.values() {
    for count in bikes[at].trips.size..=whole.trips.size {
      var longer = copy bikes
      longer[at] = whole
      longer[at].keep_trips(count)
      expect not losers.any(
        seat => seat.booking != edited and could_serve(seat, next, longer, next.van, today)
      )
    }
  }
}

// Each bike that the van is to bring is compared with every other that has no more riders.
pub fn expect_vans_are_well_used(register: Register, today: Day) {
  (van, bikes) = (register.van, register.schedule.bikes.values())
  loads = loads_to_come(bikes, today)
  for bike in bikes {
    spare = bikes.filter(it => it.model == bike.model).filter_map(it => gaps(it, today).last())
    for gap in gaps(bike, today) {
      (some(run), some(ride)) = (gap.run, gap.next) else continue
      expect not spare.any(it => it.depot == ride.from and it.clean_on <= ride.first)
      if van.booked.has(run) { continue }

      for booked in van.booked.filter(it => today < it.day < ride.first and it.to == ride.from) {
        is_ready = (spare + [gap]).any(it => it.depot == booked.from and it.clean_on <= booked.day)
        expect not (is_ready and can_drive(van, loads + [booked], today))
      }
    }
  }

  // A run that isn't booked couldn't go later, or be joined to another on its road.
  for run in loads.filter(it => not van.booked.has(it)) {
    aboard = bikes.flat_map(bike => gaps(bike, today)).filter(gap => gap.run == run)
    for day in today + 1..today + 20 {
      suits_all = aboard.all(gap => gap.clean_on <= day < (gap.next?.first else 0))
      other = Run { ..run, day }
      if suits_all and (day > run.day or (day < run.day and loads.has(other))) {
        expect not can_drive(van, loads.map(it => if it == run { other } else { it }), today)
      }
    }
  }
}

pub fn expect_booked_runs_stay(before: Van, next: Van, change: Change) {
  var expected = Set.of(before.booked)
  match change {
    :book_run(run) => expected.add(run)
    :release_run(run) => expected.swap_remove(run)
    :move_run(run, day) => {
      expected.swap_remove(run)
      expected.add(Run { ..run, day })
    }
    else => {}
  }

  expect Set.of(next.booked) == expected
}

// The riders who have no bike, the bikes on runs that aren't booked, all the bikes in the van, and
// how far they go.
pub fn work_of(register: Register, today: Day) -> (Int, Int, Int, Int) {
  loads = loads_to_come(register.schedule.bikes.values(), today)
  km = loads.sum(run => register.depots[run.from].spot.km_to(register.depots[run.to].spot))
  unbooked = loads.count(run => not register.van.booked.has(run))
  (waiting(register, today).size, unbooked, loads.size, km)
}
