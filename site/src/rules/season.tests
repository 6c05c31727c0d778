// Plays a season of random changes, and checks what must never happen without using the rules' own
// helpers.
import json
import random { Rng }
import ../testing/examples { book, changed, city_53, company, gouda, party }
import ./bike { Bike, BikeNumber }
import ./booking { Booking, Rider }
import ./change { Change }
import ./depot { Depot }
import ./outlook
import ./register { Register }
import ./schedule { Schedule }
import ./sizing { Model }
import ./trips { BookingId, CleaningDays, Day, DepotId, Journey, RiderId, Seat, Trip }

type Town = Int where 1 <= it <= 3
type Few = Int where 0 <= it <= 5
type Number = Int where 1 <= it <= 6
type Place = Int where 1 <= it <= 3
pub data Plans { from: Town, to: Town, wait: Few, nights: Few, is_pair: Bool, is_tall: Bool }

pub type Step =
  | next_day
  | next_morning
  | book(Plans)
  | book_later(Plans)
  | rebook(Few, Plans)
  | return_elsewhere(Few, Town, Few)
  | set_rider(Few, Place, is_tall: Bool)
  | drop_rider(Few, Place)
  | cancel(Few)
  | swap(Few, Place, Number)
  | workshop(Number, Few)
  | retire(Number)
  | bring_back(Number)
  | remove(Number)
  | buy(Number, Town)
  | rebuild(Number, is_tall: Bool)
  | clean_for(Town, CleaningDays)
  | find(Number, Town)
  | miss_run(Few)
  | come_late(Few, Town, Few)

fn booking_for(plans: Plans, today: Day) -> Booking {
  first = today + plans.wait
  names: List<Str> = if plans.is_pair { ["Ann", "Bob"] } else { ["Ann"] }
  var booking = party(names, DepotId(plans.from), DepotId(plans.to), first, first + plans.nights)
  if plans.is_tall { booking.riders[RiderId(1)].height = 175 }
  booking
}

fn nth_booking(register: Register, n: Few) -> BookingId? {
  ids = register.schedule.bookings.keys()
  if ids.is_empty() { none } else { ids[n % ids.size] }
}

pub fn change_for(step: Step, register: Register, today: Day) -> Change? {
  match step {
    :next_day | :next_morning => none
    :book(plans) => :save_booking(none, booking_for(plans, today))
    :book_later(plans) => :save_booking(none, booking_for(plans, today + 6))
    :rebook(n, plans) => :save_booking(try nth_booking(register, n), booking_for(plans, today))
    :return_elsewhere(n, town, days) => {
      id = try nth_booking(register, n)
      var booking = register.schedule.bookings[id]
      booking.journey.to = DepotId(town)
      booking.journey.last = booking.journey.first + days
      :save_booking(id, booking)
    }
    :set_rider(n, place, is_tall) => {
      id = try nth_booking(register, n)
      var booking = register.schedule.bookings[id]
      height = if is_tall { 175 } else { 170 }
      booking.riders[RiderId(place)] = Rider { name: "Cy", height, kind: :city }
      :save_booking(id, booking)
    }
    :drop_rider(n, place) => {
      id = try nth_booking(register, n)
      var booking = register.schedule.bookings[id]
      _ = booking.riders.swap_remove(RiderId(place))
      :save_booking(id, booking)
    }
    :cancel(n) => :cancel(try nth_booking(register, n))
    :swap(n, place, number) => {
      :swap_bike(Seat { booking: try nth_booking(register, n), rider: RiderId(place) }, number)
    }
    :workshop(number, days) => :send_to_workshop(number, today + days)
    :retire(number) => :retire(number)
    :bring_back(number) => :return_to_service(number)
    :remove(number) => :remove_bike(number)
    :buy(number, town) => :add_bikes(number, 1, Model { kind: :city, frame: :l }, DepotId(town))
    :rebuild(number, is_tall) =>
      :change_model(number, Model { kind: :city, frame: if is_tall { :l } else { :m } })
    :clean_for(town, cleaning_days) => {
      :save_depot(DepotId(town), Depot { ..register.depots[DepotId(town)], cleaning_days })
    }
    :find(number, town) => :correct_place(number, DepotId(town))
    :miss_run(n) => {
      runs = outlook.van_runs(register.schedule).filter(run => today - 1 <= run.day <= today)
      run = try runs.get(n % max(1, runs.size))
      :correct_run(run.day, run.from, run.to)
    }
    :come_late(n, town, days) => {
      over = register.schedule.bookings.filter((_, it) => it.journey.last < today).keys()
      id = try over.get(n % max(1, over.size))
      :correct_return(id, register.schedule.bookings[id].journey.last + days, DepotId(town))
    }
  }
}

// Follows each bike through the calendar, a day at a time.
fn expect_every_bike_turns_up(register: Register, today: Day) {
  for _, bike in register.schedule.bikes {
    var depot = bike.home, away_until = -1, busy_until = -1
    for day in 0..today + 20 {
      for correction in bike.corrections.filter(it => it.day == day) {
        expect day > away_until
        depot = correction.depot
      }

      if bike.place_on(day) is :ready(shown) | :cleaning(shown) | :workshop(shown) {
        expect shown == depot and day > away_until
      }

      for trip in bike.trips.filter(it => it.journey.first == day) {
        expect trip.journey.from == depot and day > busy_until
        (depot, busy_until) = (trip.journey.to, trip.journey.last + trip.journey.cleaning_days)
        away_until = trip.journey.last

        seat = trip.seat else continue
        height = register.schedule.bookings[seat.booking].riders[seat.rider].height
        expect bike.model_on(day).frame.cm == if height == 175 { 57 } else { 53 }
        if trip.journey.last >= today {
          expect bike.model == bike.model_on(day)
          expect trip.journey.cleaning_days == register.depots[depot].cleaning_days
        }
      }
    }
  }
}

pub fn served(schedule: Schedule) -> List<Seat> {
  schedule.bikes.values().flat_map(bike => bike.trips.filter_map(trip => trip.seat))
}

// A rider has no bike only if none that fits is left over, at their depot or a van's day away.
fn expect_no_idle_bike_would_do(schedule: Schedule, today: Day) {
  for id, booking in schedule.bookings {
    journey = booking.journey
    for rider_id, rider in booking.riders {
      seat = Seat { booking: id, rider: rider_id }
      if journey.first < today or served(schedule).has(seat) { continue }

      for _, bike in schedule.bikes {
        if bike.model.frame.cm != (if rider.height == 175 { 57 } else { 53 }) { continue }
        if bike.service.holds.any(hold => hold.back_on is none) { continue }
        back_on = bike.service.holds.filter_map(hold => hold.back_on).max() else 0
        latest = bike.trips.last()?.journey
        free_on = max(back_on, latest.map(it => it.last + it.cleaning_days + 1) else 0)
        found = bike.corrections.last_where(it => it.day > (latest?.last else -1))
        is_there = (found?.depot else latest?.to else bike.home) == journey.from
        expect journey.first < if is_there { free_on } else { max(free_on, today + 1) + 1 }
      }
    }
  }
}

// The list has each van trip once, and each one to come takes a bike to a rider who is waiting.
fn expect_every_van_is_needed(schedule: Schedule, today: Day) {
  runs = outlook.van_runs(schedule)
  expect runs.sum(run => run.loads.size)
    == schedule.bikes.values().sum(bike => bike.trips.count(trip => trip.seat is none))

  for run in runs.filter(it => it.day > today) {
    for load in run.loads {
      seat = load.seat else panic("the van takes a bike to nobody")
      journey = schedule.bookings[seat.booking].journey
      expect run.from != run.to and run.to == journey.from and run.day < journey.first
      expect schedule.bikes[load.bike].trips.any(trip => trip.seat == seat)
    }
  }
}

// A bike is on no trip while it's out of service. It goes out as soon as it has been handed in, or
// one stay follows on from another.
fn expect_held_bikes_stay_in(schedule: Schedule, today: Day) {
  for _, bike in schedule.bikes {
    journeys = bike.trips.map(trip => trip.journey)
    for hold in bike.service.holds {
      (since, until) = (hold.since, hold.back_on.map(day => Int(day)) else Int.max_value())
      expect since < until and journeys.all(it => it.last < since or it.first >= until)
      expect since <= today
        or journeys.any(it => it.first <= today and it.last == since - 1)
        or (hold.reason is :workshop and bike.service.is_held(:workshop, since - 1))
    }
  }
}

fn expect_spares_can_be_taken(register: Register, today: Day) {
  for id, booking in register.schedule.bookings {
    if not booking.journey.covers(today) { continue }
    seat = Seat { booking: id, rider: booking.riders.keys()[0] }
    for number in outlook.spare_bikes(register.schedule, seat, today) {
      expect register.after(:swap_bike(seat, number), today) succeeds
    }
  }
}

// A rider who left without a bike is never said to have had one, except by a swap.
fn expect_no_late_bikes(before: Register, after: Register, change: Change, today: Day) {
  for seat in served(after.schedule) {
    if after.schedule.bookings[seat.booking].journey.first >= today { continue }
    expect served(before.schedule).has(seat) or (change is :swap_bike(named, _) and named == seat)
  }
}

// A party that moves its first day costs the others no more bikes than if it had canceled.
pub fn expect_no_queue_jumping(before: Register, after: Register, change: Change, today: Day) {
  :save_booking(some(id), edited) = change else return
  if edited.journey.first == before.schedule.bookings[id].journey.first { return }

  others = served(before.schedule).filter(seat => seat.booking != id)
  if_canceled = served(before.after(:cancel(id), today).schedule)
  if_moved = served(after.schedule)
  expect others.count(seat => if_moved.has(seat)) >= others.count(seat => if_canceled.has(seat))
}

// A past day on which a bike was in the workshop or retired stays so, unless a late party had it.
fn expect_held_days_are_remembered(before: Schedule, after: Schedule, change: Change, today: Day) {
  for number, bike in before.bikes {
    now = after.bikes.get(number) else continue
    for day in 0..today {
      (was, place) = (bike.place_on(day), now.place_on(day))
      if was is not :workshop(_) and was is not :not_in_fleet { continue }
      if change is :correct_return(id, _, _) and rides_with(bike, id) {
        is_ridden = place is :away(trip) and trip.seat?.booking == id
        expect is_ridden or place == was or (was, place) is (:workshop(_), :workshop(_))
      } else {
        expect place == was
      }
    }
  }
}

// No stay in these seasons lasts until `today + 100`.
fn workshop_days(bike: Bike, today: Day) -> List<Int> {
  List.filled_by(today + 100, day => day).filter(day => bike.place_on(day) is :workshop(_))
}

// Each workshop day that a late ride covers moves to the first day after it that's free.
fn expect_workshop_days_move(before: Schedule, after: Schedule, change: Change, today: Day) {
  :correct_return(id, last, _) = change else return
  for number, was in before.bikes {
    (now, had) = (after.bikes[number], workshop_days(was, today))

    // A bike that's retired for good shows as that, whatever else is recorded for those days.
    if was.service.retires_on() is not none {
      recorded = List.filled_by(today + 100, day => now.service.is_held(:workshop, day))
      expect recorded.count(it => it) >= had.size
      continue
    }

    expect workshop_days(now, today).size >= had.size

    // One that's yet to go in gets more days if it's handed in sooner.
    if not rides_with(was, id) or was.service.holds.any(hold => hold.since > today) { continue }
    first = before.bookings[id].journey.first
    var expected = had.filter(day => not (first <= day <= last)), day = last + 1
    while expected.size < had.size {
      if not expected.has(day) and was.place_on(day) is not :not_in_fleet { expected.push(day) }
      day += 1
    }

    expect workshop_days(now, today) == expected.sorted()
  }
}

fn rides_with(bike: Bike, id: BookingId) -> Bool {
  bike.trips.any(trip => trip.seat?.booking == id)
}

// Where the office is saying that this bike stands today, if it's saying so.
fn put_at(number: BikeNumber, bike: Bike, change: Change) -> DepotId? {
  match change {
    :correct_place(named, depot) if named == number => depot
    :correct_run(day, from, to) if bike.trips.has(trips.van_trip(from, to, day)) => from
    else => none
  }
}

// The trips that have started which a correction leaves the bike, by the ticket's words. `now` is
// only asked when it's out of service.
fn trips_left(
  number: BikeNumber,
  bike: Bike,
  now: Bike,
  next: Register,
  change: Change,
  today: Day,
) -> List<Trip> {
  var left = List<Trip>(), is_after_late_ride = false
  for trip in bike.trips.filter(it => it.journey.first <= today) {
    Journey { from, first, .. } = trip.journey
    if change is :correct_return(id, last, to) and trip.seat?.booking == id {
      cleaning_days = next.depots[to].cleaning_days
      left.push(Trip { ..trip, journey: Journey { from, to, first, last, cleaning_days } })
      is_after_late_ride = true
    } else if is_after_late_ride {
      latest = left[left.size - 1].journey
      is_clean = first > latest.last + latest.cleaning_days
      if from == latest.to and is_clean and now.service.allows(first) { left.push(trip) }
    } else if first == today and put_at(number, bike, change) is some(depot) {
      if trip.seat is not none and from == depot { left.push(trip) }
    } else {
      left.push(trip)
    }
  }

  left
}

fn expect_correction_does_just_that(before: Register, next: Register, change: Change, today: Day) {
  for number, bike in before.schedule.bikes {
    now = next.schedule.bikes[number]
    left = trips_left(number, bike, now, next, change, today)

    // The new plan may add a rider who leaves today.
    started = now.trips.filter(it => it.journey.first <= today)
    expect started[..left.size] == left
    expect started[left.size..].all(it => it.seat is not none and it.journey.first == today)

    // A bike that was to retire after today's trip does so at once.
    if put_at(number, bike, change) is some(depot) {
      if bike.service.retires_on() is none {
        expect now.depot_on(today) == depot
      } else {
        expect now.ends_at() == depot and now.service.retires_on() == today
      }
    }

    for trip in bike.trips {
      seat = trip.seat else continue
      if trip.journey.first < today { expect now.carries(seat) }

      // One who gives up their bike today goes without only if no other stands ready for them, or
      // has gone to another who gave up theirs.
      if trip.journey.first != today or served(next.schedule).has(seat) { continue }
      for _, other in next.schedule.bikes.filter((_, it) => it.model == bike.model) {
        place = other.place_on(today)
        expect place != :ready(trip.journey.from)
        if place is :away(ride)
            and ride.seat is some(rider)
            and ride.journey.first == today
            and ride.journey.from == trip.journey.from {
          expect served(before.schedule).has(rider)
        }
      }
    }
  }
}

// Only a correction rewrites a trip that's over or in today's van, and only a late return rewrites
// an earlier day. No change plans a van for a day that has begun.
fn expect_the_past_stays(before: Schedule, after: Schedule, change: Change, today: Day) {
  for number, bike in after.bikes {
    earlier = before.bikes.get(number)?.trips else []
    if not change.is_correction() {
      expect bike.trips.filter(it => is_settled(it, today))
        == earlier.filter(it => is_settled(it, today))
    }

    was = before.bikes.get(number) else continue
    if change is :correct_return(id, _, _) and rides_with(was, id) { continue }
    expect bike.corrections.filter(it => it.day < today)
      == was.corrections.filter(it => it.day < today)
    if change.is_correction() {
      expect every day in 0..today { bike.place_on(day) == was.place_on(day) }
    } else {
      expect bike.corrections == was.corrections
    }
  }
}

// Each bike is what it was on every earlier day, and from today too unless it's the one that's
// named.
fn expect_only_the_named_bike_changes(
  before: Schedule,
  after: Schedule,
  change: Change,
  today: Day,
) {
  for number, was in before.bikes {
    now = after.bikes.get(number) else continue
    model = if change is :change_model(named, chosen) and named == number {
      chosen
    } else {
      was.model
    }

    expect now.model == model and now.model_on(today) == model
    expect every day in 0..today { now.model_on(day) == was.model_on(day) }
  }
}

// A change of type or frame moves no bike, and leaves its days out of service alone. Today, a bike
// may gain or lose a rider who picks it up where it stands.
fn expect_bikes_stay_put(before: Schedule, after: Schedule, today: Day) {
  expect after.bookings == before.bookings and after.bikes.keys() == before.bikes.keys()
  for number, was in before.bikes {
    now = after.bikes[number]
    expect every day in 0..today { now.place_on(day) == was.place_on(day) }
    if was.place_on(today) is :away(trip) and trip.seat is some(seat) and not now.carries(seat) {
      // One that was to retire after this tour does so at once.
      expect trip.journey.first == today
      if was.service.retires_on() is none {
        expect now.depot_on(today) == trip.journey.from
      } else {
        expect now.ends_at() == trip.journey.from and now.service.retires_on() == today
      }
    } else {
      expect now.service == was.service and now.depot_on(today) == was.depot_on(today)
      expect was.place_on(today) is :ready(_) or now.place_on(today) == was.place_on(today)
    }
  }
}

// A real change to a bike is refused only if a rider left with it before today and still has it.
fn expect_a_reason_to_refuse(schedule: Schedule, change: Change, today: Day) {
  :change_model(number, model) = change else return
  bike = schedule.bikes.get(number) else return
  expect bike.model == model
    or bike.trips.any(trip => trip.journey.first < today and trip.journey.last >= today)
}

// What holds of every change, whatever the van's limits.
pub fn expect_sound(register: Register, next: Register, change: Change, today: Day) {
  expect_every_bike_turns_up(next, today)
  expect_every_van_is_needed(next.schedule, today)
  expect_held_bikes_stay_in(next.schedule, today)
  expect_held_days_are_remembered(register.schedule, next.schedule, change, today)
  expect_workshop_days_move(register.schedule, next.schedule, change, today)
  expect_spares_can_be_taken(next, today)
  expect_no_late_bikes(register, next, change, today)
  if change is :save_booking(none, _) | :add_bikes(_, _, _, _) {
    expect served(register.schedule).all(seat => served(next.schedule).has(seat))
  }

  expect_the_past_stays(register.schedule, next.schedule, change, today)
  expect_only_the_named_bike_changes(register.schedule, next.schedule, change, today)
  expect next.has_sound_models()
  if change is :change_model(_, _) {
    expect_bikes_stay_put(register.schedule, next.schedule, today)
  }

  if change.is_correction() {
    expect_correction_does_just_that(register, next, change, today)
  }
}

fn play(steps: [Step]) {
  var today: Day = 0
  var register = changed(company(2), [:add_bikes(3, 2, city_53, gouda)], 0)
  for step in steps {
    if step is :next_day { today += 2 }
    if step is :next_morning { today += 1 }
    change = change_for(step, register, today) else continue
    next = register.after(change, today) catch _ {
      expect_a_reason_to_refuse(register.schedule, change, today)
      continue
    }

    expect_sound(register, next, change, today)
    expect_no_idle_bike_would_do(next.schedule, today)
    expect_no_queue_jumping(register, next, change, today)
    register = next
  }

  expect json.try_decode<Register>(json.encode(register)) == register and register.is_complete()
}

fn is_settled(trip: Trip, today: Day) -> Bool {
  trip.journey.last < today or (trip.seat is none and trip.journey.first == today)
}

test "over a season, every bike turns up, and nobody loses one to a newer booking" (
  steps: [Step; 24],
) {
  set_time_limit(120s)
  play(steps)
}

// Mostly bookings and changes to them, so that the parties compete for the bikes.
pub fn busy_step(edit rng: Rng) -> Step {
  plans = Plans {
    from: 1 + rng.below(2),
    to: 1 + rng.below(3),
    wait: rng.below(6),
    nights: rng.below(6),
    is_pair: rng.below(2) == 0,
    is_tall: rng.below(8) == 0,
  }

  (n, place, number) = (rng.below(6), 1 + rng.below(3), 1 + rng.below(6))
  match rng.below(22) {
    0..=2 => :next_morning
    3..=5 => :book(plans)
    6..=7 => :book_later(plans)
    8..=10 => :rebook(n, plans)
    11 => :return_elsewhere(n, plans.to, plans.nights)
    12 => :set_rider(n, place, plans.is_tall)
    13 => :drop_rider(n, place)
    14 => :cancel(n)
    15 => :swap(n, place, number)
    16 => :workshop(number, plans.wait)
    17 => if plans.is_pair { :retire(number) } else { :bring_back(number) }
    18 => if plans.is_pair { :buy(number, plans.to) } else { :remove(number) }
    19..=20 => :rebuild(number, is_tall: plans.is_pair)
    else => :clean_for(plans.to, rng.below(4))
  }
}

test "the same holds in a busy season, when bikes are short" (seed: u64) {
  set_time_limit(120s)

  var rng = random.new(seed)
  play(List.filled_by(40, _ => busy_step(edit rng)))
}

// The days pass quickly, and much goes wrong, among the steps of a busy season.
pub fn troubled_step(edit rng: Rng) -> Step {
  (n, town, number) = (rng.below(6), 1 + rng.below(3), 1 + rng.below(4))
  match rng.below(21) {
    0..=4 => :next_morning
    5..=8 => :book(Plans {
      from: 1 + rng.below(3),
      to: town,
      wait: n,
      nights: rng.below(3),
      is_pair: rng.below(3) == 0,
      is_tall: false,
    })
    9 => :find(number, town)
    10 => :miss_run(n)
    11..=14 => :come_late(n, town, rng.below(4))
    15 => :workshop(number, n)
    16 => :rebuild(number, is_tall: rng.below(2) == 0)
    else => busy_step(edit rng)
  }
}

test "the same holds in a season that needs many corrections" (seed: u64) {
  set_time_limit(120s)

  var rng = random.new(seed)
  play(List.filled_by(60, _ => troubled_step(edit rng)))
}

// Bikes 1 and 2 are in and out of the workshop, while their parties come back late.
fn repair_step(edit rng: Rng) -> Step {
  (n, number) = (rng.below(6), 1 + rng.below(2))
  match rng.below(20) {
    0..=5 => :next_morning
    6..=7 => :book(Plans { from: 1, to: 1, wait: 0, nights: n, is_pair: true, is_tall: false })
    8..=12 => :workshop(number, n)
    13..=15 => :come_late(n, 1, rng.below(6))
    16 => :return_elsewhere(n, 1, rng.below(6))
    17 => :retire(number)
    else => :bring_back(number)
  }
}

test "the same holds in a season of repairs and late returns" (seed: u64) {
  set_time_limit(120s)

  var rng = random.new(seed)
  play(List.filled_by(60, _ => repair_step(edit rng)))
}

test "after any season, the date can be put back, and every rider still fits their bike" (
  seed: u64,
) {
  set_time_limit(120s)

  var rng = random.new(seed), today: Day = 0, register = company(4)
  for _ in 0..40 {
    step = troubled_step(edit rng)
    if step is :next_morning { today += 1 }
    change = change_for(step, register, today) else continue
    register = register.after(change, today) catch _ { continue }
  }

  right_day: Day = rng.below(today + 1)
  righted = register.after(:correct_date, right_day)
  expect righted.has_sound_models()
  for number, bike in righted.schedule.bikes {
    was = register.schedule.bikes[number]
    is_ridden = was.trips.any(trip => trip.seat is not none and trip.journey.covers(right_day))
    expect is_ridden or bike.model == was.model
    for trip in bike.trips.filter(it => it.journey.last >= right_day) {
      if trip.seat is some(seat) { expect righted.schedule.rider(seat)?.model() == bike.model }
    }
  }
}

test "however often the clock is wrong, a bike is out of service only by the office's last word" (
  seed: u64,
) {
  set_time_limit(120s)

  var rng = random.new(seed), today: Day = 0, register = company(2)
  var last_word = Map<BikeNumber, Change>()

  // A stay that ran its course, or that a late return moved, is back if the date goes back.
  var may_be_in_again = Set<BikeNumber>()
  for _ in 0..60 {
    step = match rng.below(8) {
      0 => Step.buy(1 + rng.below(6), 1)
      1..=2 => troubled_step(edit rng)
      else => repair_step(edit rng)
    }

    if step is :next_morning {
      today += if rng.below(4) == 0 { 20 } else { 1 }
    }

    is_put_right = rng.below(8) == 0
    if is_put_right { today = rng.below(today + 1) }
    change = if is_put_right {
      :correct_date
    } else {
      change_for(step, register, today) else continue
    }

    for number, bike in register.schedule.bikes {
      is_over = last_word.get(number) is some(:send_to_workshop(_, _))
        and bike.service.free_from(today) == today
      is_late = change is :correct_return(id, _, _) and rides_with(bike, id)
      if is_over or is_late { may_be_in_again.add(number) }
    }

    register = register.after(change, today) catch _ { continue }

    match change {
      :send_to_workshop(number, _) | :retire(number) | :return_to_service(number) => {
        last_word[number] = change
      }
      :add_bikes(number, _, _, _) => last_word[number] = :return_to_service(number)
      else => {}
    }

    for number, bike in register.schedule.bikes {
      (word, place) = (last_word.get(number), bike.place_on(today))
      expect (bike.service.retires_on() is not none) == (word is some(:retire(_)))
      expect place is :away(_) or (place is :not_in_fleet) == (word is some(:retire(_)))
      if word is some(:return_to_service(_)) and not may_be_in_again.has(number) {
        expect bike.service.free_from(today) == today
      }
    }
  }
}
