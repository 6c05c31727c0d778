// What the office may do in a season, and the ways to draw that at random.
import random { Rng }
import ../rules/booking { Booking, Rider }
import ../rules/change { Change }
import ../rules/depot { Depot }
import ../rules/outlook
import ../rules/register { Register }
import ../rules/sizing { Model }
import ../rules/trips { BookingId, CleaningDays, Day, DepotId, RiderId, Seat }
import ../rules/van { Limits, Run, Weekday }
import ../testing/examples { party }
import ./van_checks { loads_to_come }

type Town = Int where 1 <= it <= 3
type Few = Int where 0 <= it <= 5
type Number = Int where 1 <= it <= 6
type Place = Int where 1 <= it <= 3
pub data Plans { from: Town, to: Town, wait: Few, nights: Few, is_pair: Bool, is_tall: Bool }

pub type Step =
  | two_days_later
  | next_morning
  | book(Plans)
  | book_later(Plans)
  | rebook(Few, Plans)
  | return_elsewhere(Few, Town, Few)
  | set_rider(Few, Place, is_tall: Bool)
  | drop_rider(Few, Place)
  | cancel(Few)
  | swap(Few, Place, Number)
  | workshop(Number, Few)
  | retire(Number)
  | bring_back(Number)
  | remove(Number)
  | buy(Number, Town)
  | rebuild(Number, is_tall: Bool)
  | clean_for(Town, CleaningDays)
  | find(Number, Town)
  | miss_run(Few)
  | come_late(Few, Town, Few)

pub fn days_passed(step: Step) -> Int {
  match step {
    :two_days_later => 2
    :next_morning => 1
    else => 0
  }
}

fn booking_for(plans: Plans, today: Day) -> Booking {
  first = today + plans.wait
  names: List<Str> = if plans.is_pair { ["Ann", "Bob"] } else { ["Ann"] }
  var booking = party(names, DepotId(plans.from), DepotId(plans.to), first, first + plans.nights)
  if plans.is_tall { booking.riders[RiderId(1)].height = 175 }
  booking
}

fn nth_booking(register: Register, n: Few) -> BookingId? {
  ids = register.schedule.bookings.keys()
  if ids.is_empty() { none } else { ids[n % ids.size] }
}

pub fn change_for(step: Step, register: Register, today: Day) -> Change? {
  match step {
    :two_days_later | :next_morning => none
    :book(plans) => :save_booking(none, booking_for(plans, today))
    :book_later(plans) => :save_booking(none, booking_for(plans, today + 6))
    :rebook(n, plans) => :save_booking(try nth_booking(register, n), booking_for(plans, today))
    :return_elsewhere(n, town, days) => {
      id = try nth_booking(register, n)
      var booking = register.schedule.bookings[id]
      booking.journey.to = DepotId(town)
      booking.journey.last = booking.journey.first + days
      :save_booking(id, booking)
    }
    :set_rider(n, place, is_tall) => {
      id = try nth_booking(register, n)
      var booking = register.schedule.bookings[id]
      height = if is_tall { 175 } else { 170 }
      booking.riders[RiderId(place)] = Rider { name: "Cy", height, kind: :city }
      :save_booking(id, booking)
    }
    :drop_rider(n, place) => {
      id = try nth_booking(register, n)
      var booking = register.schedule.bookings[id]
      _ = booking.riders.swap_remove(RiderId(place))
      :save_booking(id, booking)
    }
    :cancel(n) => :cancel(try nth_booking(register, n))
    :swap(n, place, number) => {
      :swap_bike(Seat { booking: try nth_booking(register, n), rider: RiderId(place) }, number)
    }
    :workshop(number, days) => :send_to_workshop(number, today + days)
    :retire(number) => :retire(number)
    :bring_back(number) => :return_to_service(number)
    :remove(number) => :remove_bike(number)
    :buy(number, town) => :add_bikes(number, 1, Model { kind: :city, frame: :l }, DepotId(town))
    :rebuild(number, is_tall) =>
      :change_model(number, Model { kind: :city, frame: if is_tall { :l } else { :m } })
    :clean_for(town, cleaning_days) => {
      :save_depot(DepotId(town), Depot { ..register.depots[DepotId(town)], cleaning_days })
    }
    :find(number, town) => :correct_place(number, DepotId(town))
    :miss_run(n) => {
      recent = outlook.manifests(register.schedule).filter(it => today - 1 <= it.run.day <= today)
      :correct_run(try recent.get(n % max(1, recent.size))?.run)
    }
    :come_late(n, town, days) => {
      over = register.schedule.bookings.filter((_, it) => it.journey.last < today).keys()
      id = try over.get(n % max(1, over.size))
      :correct_return(id, register.schedule.bookings[id].journey.last + days, DepotId(town))
    }
  }
}

// Mostly bookings and changes to them, so that the parties compete for the bikes.
pub fn busy_step(edit rng: Rng) -> Step {
  plans = Plans {
    from: 1 + rng.below(2),
    to: 1 + rng.below(3),
    wait: rng.below(6),
    nights: rng.below(6),
    is_pair: rng.below(2) == 0,
    is_tall: rng.below(8) == 0,
  }

  (n, place, number) = (rng.below(6), 1 + rng.below(3), 1 + rng.below(6))
  match rng.below(22) {
    0..=2 => :next_morning
    3..=5 => :book(plans)
    6..=7 => :book_later(plans)
    8..=10 => :rebook(n, plans)
    11 => :return_elsewhere(n, plans.to, plans.nights)
    12 => :set_rider(n, place, plans.is_tall)
    13 => :drop_rider(n, place)
    14 => :cancel(n)
    15 => :swap(n, place, number)
    16 => :workshop(number, plans.wait)
    17 => if plans.is_pair { :retire(number) } else { :bring_back(number) }
    18 => if plans.is_pair { :buy(number, plans.to) } else { :remove(number) }
    19..=20 => :rebuild(number, is_tall: plans.is_pair)
    else => :clean_for(plans.to, rng.below(4))
  }
}

// The days pass quickly, and much goes wrong, among the steps of a busy season.
pub fn troubled_step(edit rng: Rng) -> Step {
  (n, town, number) = (rng.below(6), 1 + rng.below(3), 1 + rng.below(4))
  match rng.below(21) {
    0..=4 => :next_morning
    5..=8 => :book(Plans {
      from: 1 + rng.below(3),
      to: town,
      wait: n,
      nights: rng.below(3),
      is_pair: rng.below(3) == 0,
      is_tall: false,
    })
    9 => :find(number, town)
    10 => :miss_run(n)
    11..=14 => :come_late(n, town, rng.below(4))
    15 => :workshop(number, n)
    16 => :rebuild(number, is_tall: rng.below(2) == 0)
    else => busy_step(edit rng)
  }
}

// Bikes 1 and 2 are in and out of the workshop, while their parties come back late.
pub fn repair_step(edit rng: Rng) -> Step {
  (n, number) = (rng.below(6), 1 + rng.below(2))
  match rng.below(20) {
    0..=5 => :next_morning
    6..=7 => :book(Plans { from: 1, to: 1, wait: 0, nights: n, is_pair: true, is_tall: false })
    8..=12 => :workshop(number, n)
    13..=15 => :come_late(n, 1, rng.below(6))
    16 => :return_elsewhere(n, 1, rng.below(6))
    17 => :retire(number)
    else => :bring_back(number)
  }
}

pub fn random_limits(edit rng: Rng, today: Day) -> Limits {
  Limits {
    most_bikes: van.RunSize.of(rng.below(4)),
    most_runs: van.RunCount.of(rng.below(3)),
    weekdays_off: Weekday.all.filter(_ => rng.below(4) == 0),
    dates_off: List.filled_by(rng.below(3), _ => today + 1 + rng.below(8)),
  }
}

pub fn van_change(edit rng: Rng, register: Register, today: Day) -> Change? {
  day = today + 1 + rng.below(9)
  listed = loads_to_come(register.schedule.bikes.values(), today) + register.van.booked_after(today)
  run = listed.get(rng.below(max(1, listed.size)))
  match rng.below(8) {
    0..=2 => :set_limits(random_limits(edit rng, today))
    3..=4 => :book_run(Run { day, from: DepotId(1 + rng.below(3)), to: DepotId(1 + rng.below(3)) })
    5 => :book_run(try run)
    6 => :move_run(try run, day)
    else => :release_run(try run)
  }
}
