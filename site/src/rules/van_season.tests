// Plays random seasons in which the van has limits and booked runs, and checks each plan against
// the ticket's words by trying every bike on every day.
import json
import random { Rng }
import ../testing/examples { assen, changed, city_53, city_57, company, gouda, party }
import ./bike { Bike }
import ./change { Change }
import ./depot { Depot, Spot }
import ./outlook
import ./register { Register }
import ./season { busy_step, change_for, expect_sound, served, troubled_step }
import ./sizing { Model }
import ./trips { Day, DepotId, Journey, Seat, Trip }
import ./van { Limits, Run, Van, Weekday }

// Day 0 is a Thursday.
fn is_off(limits: Limits, day: Int) -> Bool {
  limits.dates_off.any(off => off == day) or limits.weekdays_off.has(Weekday.all[(day + 3) % 7])
}

// A run for each bike that's in the van after today.
fn cargo(bikes: [Bike], today: Day) -> List<Run> {
  bikes
    .flat_map(bike => bike.trips)
    .filter(it => it.seat is none and it.journey.first > today)
    .map(it => Run { day: it.journey.first, from: it.journey.from, to: it.journey.to })
}

fn can_drive(van: Van, loads: [Run], today: Day) -> Bool {
  runs = Set.of(van.booked.filter(run => run.day > today) + loads)
  runs.all(run => {
    not is_off(van.limits, run.day)
      and loads.count(it => it == run) <= (van.limits.most_bikes else 1000)
      and runs.count(it => it.day == run.day) <= (van.limits.most_runs else 1000)
  })
}

// The days between two of a bike's rides: where it's left, when it's clean, and its next ride, if
// it has one, with the run that takes it there.
data Gap { depot: DepotId, clean_on: Int, run: Run? = none, next: Journey? = none }

fn gaps(bike: Bike, today: Day) -> List<Gap> {
  var idle = bike
  idle.release(today)
  var found: List<Gap> = [Gap { depot: idle.ends_at(), clean_on: idle.free_from() else return [] }]
  for trip in bike.trips.filter(it => it.journey.first > today) {
    Journey { from, to, first, last, cleaning_days } = trip.journey
    if trip.seat is none {
      found[found.size - 1].run = Run { day: first, from, to }
    } else {
      found[found.size - 1].next = trip.journey
      found.push(Gap { depot: to, clean_on: last + cleaning_days + 1 })
    }
  }

  found
}

fn can_get_to(
  ride: Journey,
  from: DepotId,
  clean_on: Int,
  van: Van,
  loads: [Run],
  today: Day,
) -> Bool {
  if from == ride.from { return clean_on <= ride.first }
  any day in max(clean_on, today + 1)..ride.first {
    can_drive(van, loads + [Run { day, from, to: ride.from }], today)
  }
}

// Whether a bike that stands idle could serve the rider, with everything else left alone.
fn could_serve(seat: Seat, register: Register, bikes: [Bike], van: Van, today: Day) -> Bool {
  booking = register.schedule.bookings[seat.booking]
  (ride, model) = (booking.journey, booking.riders[seat.rider].model())
  bikes.filter(bike => bike.model == model).flat_map(bike => gaps(bike, today)).any(gap => {
    var loads = cargo(bikes, today)
    if gap.run is some(run) { loads.remove(loads.find(run) else panic("it's loaded")) }
    can_get_to(ride, gap.depot, gap.clean_on, van, loads, today)
      and (gap.next is not some(next)
        or can_get_to(next, ride.to, ride.last + ride.cleaning_days + 1, van, loads, today))
  })
}

fn waiting(register: Register, today: Day) -> List<Seat> {
  outlook.without_bike(register.schedule, today)
    .filter(seat => register.schedule.bookings[seat.booking].journey.first >= today)
}

fn expect_flags_are_needed(register: Register, today: Day) {
  bikes = register.schedule.bikes.values()
  for seat in waiting(register, today) {
    expect not could_serve(seat, register, bikes, register.van, today)

    booking = register.schedule.bookings[seat.booking]
    expect register.is_van_to_blame(booking.riders[seat.rider].model(), booking.journey, today)
      == could_serve(seat, register, bikes, Van {}, today)
  }
}

// Whether each ride that's still booked can be made by the same bike, after the same van trips.
fn old_plan_would_do(before: Register, next: Register, change: Change, today: Day) -> Bool {
  var bikes = List<Bike>()
  for number, was in before.schedule.bikes {
    var bike = next.schedule.bikes.get(number) else Bike(was.model, was.home, 1000)
    bike.release(today)

    // Unless it's by a swap, a new rider who leaves today was given the bike only by the new plan.
    if bike.trips.last()?.seat is some(seat)
        and not was.carries(seat)
        and change != :swap_bike(seat, number) {
      bike.keep_trips(bike.trips.size - 1)
    }

    var is_in_van = false
    for trip in was.trips.filter(it => it.journey.first >= today) {
      var journey = trip.journey
      if trip.seat is some(seat) {
        rider = next.schedule.rider(seat) else continue
        journey = next.schedule.bookings[seat.booking].journey
        if not rider.fits(bike.model) { return false }
      }

      // Today's trips can't be planned again, and a bike takes one run between two riders.
      if trip.journey.first == today {
        if bike.trips.has(Trip { ..trip, journey }) { continue }
        return false
      }

      if (is_in_van and trip.seat is none) or not bike.add_trip(Trip { ..trip, journey }) {
        return false
      }

      is_in_van = trip.seat is none
    }

    bikes.push(bike)
  }

  can_drive(next.van, cargo(bikes, today), today)
}

fn expect_those_who_had_a_bike_come_first(
  before: Register,
  next: Register,
  change: Change,
  today: Day,
) {
  had = served(before.schedule)
  edited = if change is :save_booking(id, _) { id } else { none }
  losers = waiting(next, today).filter(seat => had.has(seat))
  if losers.is_empty() or not next.van.has_a_say(today) { return }
  expect not old_plan_would_do(before, next, change, today)

  // They'd have none even if the newcomers hadn't been served, as far as nobody counts on those.
  var bikes = next.schedule.bikes.values()
  for edit bike in bikes {
    needed = bike.trips.find_last_where(trip => {
      trip.journey.first <= today or (trip.seat is some(seat) and had.has(seat))
    })

    bike.keep_trips(needed.map(at => at + 1) else 0)
  }

  // Nor would they if any one bike went on with its newcomers, and was fetched from one of them.
  for at, whole in next.schedule.bikes.values() {
    for count in bikes[at].trips.size..=whole.trips.size {
      var longer = copy bikes
      longer[at] = whole
      longer[at].keep_trips(count)
      expect not losers.any(
        seat => seat.booking != edited and could_serve(seat, next, longer, next.van, today)
      )
    }
  }
}

// Each bike that the van is to bring is compared with every other that has no more riders.
fn expect_vans_are_well_used(register: Register, today: Day) {
  (van, bikes) = (register.van, register.schedule.bikes.values())
  loads = cargo(bikes, today)
  for bike in bikes {
    spare = bikes.filter(it => it.model == bike.model).filter_map(it => gaps(it, today).last())
    for gap in gaps(bike, today) {
      (some(run), some(ride)) = (gap.run, gap.next) else continue
      expect not spare.any(it => it.depot == ride.from and it.clean_on <= ride.first)
      if van.booked.has(run) { continue }

      for booked in van.booked.filter(it => today < it.day < ride.first and it.to == ride.from) {
        is_ready = (spare + [gap]).any(it => it.depot == booked.from and it.clean_on <= booked.day)
        expect not (is_ready and can_drive(van, loads + [booked], today))
      }
    }
  }

  // A run that isn't booked couldn't go later, or be joined to another on its road.
  for run in loads.filter(it => not van.booked.has(it)) {
    aboard = bikes.flat_map(bike => gaps(bike, today)).filter(gap => gap.run == run)
    for day in today + 1..today + 20 {
      suits_all = aboard.all(gap => gap.clean_on <= day < (gap.next?.first else 0))
      other = Run { ..run, day }
      if suits_all and (day > run.day or (day < run.day and loads.has(other))) {
        expect not can_drive(van, loads.map(it => if it == run { other } else { it }), today)
      }
    }
  }
}

fn expect_booked_runs_stay(before: Van, next: Van, change: Change) {
  var expected = Set.of(before.booked)
  match change {
    :book_run(run) => expected.add(run)
    :release_run(run) => expected.swap_remove(run)
    :move_run(run, day) => {
      expected.swap_remove(run)
      expected.add(Run { ..run, day })
    }
    else => {}
  }

  expect Set.of(next.booked) == expected
}

// The riders who have no bike, the bikes on runs that aren't booked, all the bikes in the van, and
// how far they go.
fn work_of(register: Register, today: Day) -> (Int, Int, Int, Int) {
  loads = cargo(register.schedule.bikes.values(), today)
  km = loads.sum(run => register.depots[run.from].spot.km_to(register.depots[run.to].spot))
  unbooked = loads.count(run => not register.van.booked.has(run))
  (waiting(register, today).size, unbooked, loads.size, km)
}

fn random_limits(edit rng: Rng, today: Day) -> Limits {
  Limits {
    most_bikes: van.RunSize.of(rng.below(4)),
    most_runs: van.RunCount.of(rng.below(3)),
    weekdays_off: Weekday.all.filter(_ => rng.below(4) == 0),
    dates_off: List.filled_by(rng.below(3), _ => today + 1 + rng.below(8)),
  }
}

fn van_change(edit rng: Rng, register: Register, today: Day) -> Change? {
  day = today + 1 + rng.below(9)
  listed = cargo(register.schedule.bikes.values(), today) + register.van.booked_after(today)
  run = listed.get(rng.below(max(1, listed.size)))
  match rng.below(8) {
    0..=2 => :set_limits(random_limits(edit rng, today))
    3..=4 => :book_run(Run { day, from: DepotId(1 + rng.below(3)), to: DepotId(1 + rng.below(3)) })
    5 => :book_run(try run)
    6 => :move_run(try run, day)
    else => :release_run(try run)
  }
}

// Calls `check` with the register before and after each change.
fn play(seed: u64, limits: Limits?, check: fn(Register, Register, Change, Day)) {
  var rng = random.new(seed), today: Day = 0
  opening: List<Change> = [
    :add_bikes(3, 1 + rng.below(3), city_53, gouda),
    :add_bikes(6, 2, Model { kind: :city, frame: :l }, assen),
    :set_limits(limits else random_limits(edit rng, 0)),
  ]

  var register = changed(company(2), opening, 0)
  for _ in 0..50 {
    step = if rng.below(4) == 0 { troubled_step(edit rng) } else { busy_step(edit rng) }
    if step is :next_morning { today += 1 }
    change = if limits is none and rng.below(4) == 0 {
      van_change(edit rng, register, today) else continue
    } else {
      change_for(step, register, today) else continue
    }

    next = register.after(change, today) catch _ { continue }
    check(register, next, change, today)
    register = next
  }

  expect json.try_decode<Register>(json.encode(register)) == register and register.is_complete()
}

test "over a season, the van can drive every plan, and no rider goes without for nothing" (
  seed: u64,
) {
  set_time_limit(120s)

  play(seed, none, (before, next, change, today) => {
    expect_sound(before, next, change, today)
    expect can_drive(next.van, cargo(next.schedule.bikes.values(), today), today)
    season.expect_no_queue_jumping(before, next, change, today)
    expect_booked_runs_stay(before.van, next.van, change)
    expect_flags_are_needed(next, today)
    expect_those_who_had_a_bike_come_first(before, next, change, today)
    expect_vans_are_well_used(next, today)

    // The plan needn't be the best, so planning again may improve it. Otherwise nothing is
    // shuffled.
    again = next.after(:correct_date, today)
    expect again == next or work_of(again, today) < work_of(next, today)
  })
}

// A random season found this one.
test "a booked run is used, though its road is full on a later day" {
  play(12247123191786561128, none, (_, next, _, today) => expect_vans_are_well_used(next, today))
}

test "limits that are never reached cost no rider a bike, and the van no more work" (seed: u64) {
  set_time_limit(120s)

  play(seed, Limits { most_bikes: 60 }, (before, next, change, today) => {
    // Planning again without limits starts from this plan, and keeps it unless there's a better
    // one.
    unlimited = next.after(:set_limits(Limits {}), today)
    expect waiting(unlimited, today) == waiting(next, today)
    expect outlook.van_moves(unlimited.schedule, today) == outlook.van_moves(next.schedule, today)
  })
}

// The bikes are at three of eight depots, and far more riders need the van in the next few days
// than it has room for.
fn crowded(edit rng: Rng) -> Register {
  var register = company(1)
  for name in ["Edam", "Ede", "Epe", "Goes", "Urk"] {
    spot = Spot { x: rng.below(300), y: rng.below(300) }
    register = register.after(:save_depot(none, Depot { name, spot, cleaning_days: 0 }), 0)
  }

  depots = register.depots.keys()
  var changes: List<Change> = [:set_limits(Limits { most_bikes: 2, most_runs: 1 })]
  for number in 2..=32 {
    model = if rng.below(3) == 0 { city_57 } else { city_53 }
    changes.push(:add_bikes(number, 1, model, depots[rng.below(3)]))
  }

  for _ in 0..32 {
    (from, to, first) = (depots[rng.below(8)], depots[rng.below(8)], 2 + rng.below(4))
    names: List<Str> = if rng.below(2) == 0 { ["Ann", "Al"] } else { ["Bob"] }
    var booking = party(names, from, to, first, first + rng.below(3))
    for _, edit rider in booking.riders {
      rider.height = if rng.below(3) == 0 { 175 } else { 170 }
    }

    changes.push(:save_booking(none, booking))
  }

  changed(register, changes, 0)
}

test "when the van is full, whatever is taken away, its room goes first to those who had a bike" (
  seed: u64,
) {
  set_time_limit(120s)

  var rng = random.new(seed)
  before = crowded(edit rng)
  var changes = before.schedule.bookings.keys().map(id => Change.cancel(id))
  for number, bike in before.schedule.bikes {
    changes.push(:change_model(number, if bike.model == city_53 { city_57 } else { city_53 }))
  }

  for day in 1..=4 {
    changes.push(:set_limits(Limits { ..before.van.limits, dates_off: [day] }))
  }

  changes.push(:set_limits(Limits { most_bikes: 1, most_runs: 1 }))
  for change in changes {
    expect_those_who_had_a_bike_come_first(before, before.after(change, 0), change, 0)
  }
}
