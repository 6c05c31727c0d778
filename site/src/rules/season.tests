// Plays a season of random changes, and checks what must never happen without using the rules' own
// helpers.
import json
import ./booking { Booking, Rider }
import ./change { Change }
import ./depot { Depot }
import ./examples { changed, company, gouda, party }
import ./register { Register }
import ./schedule { Schedule }
import ./sizing { Model }
import ./trips { BookingId, CleaningDays, Day, DepotId, RiderId, Seat }

type Town = Int where 1 <= it <= 3
type Few = Int where 0 <= it <= 5
type Number = Int where 1 <= it <= 6
data Plans { from: Town, to: Town, wait: Few, nights: Few, is_pair: Bool, is_tall: Bool }

type Step =
  | next_day
  | book(Plans)
  | book_later(Plans)
  | rebook(Few, Plans)
  | return_elsewhere(Few, Town, Few)
  | cancel(Few)
  | swap(Few, Number)
  | workshop(Number, Few)
  | retire(Number)
  | bring_back(Number)
  | remove(Number)
  | buy(Number, Town)
  | clean_for(Town, CleaningDays)

fn booking_for(plans: Plans, today: Day) -> Booking {
  first = today + plans.wait
  names: List<Str> = if plans.is_pair { ["Ann", "Bob"] } else { ["Ann"] }
  var booking = party(names, DepotId(plans.from), DepotId(plans.to), first, first + plans.nights)
  if plans.is_tall { booking.riders[RiderId(1)].height = 175 }
  booking
}

fn nth_booking(register: Register, n: Few) -> BookingId? {
  ids = register.schedule.bookings.keys()
  if ids.is_empty() { none } else { ids[n % ids.size] }
}

fn change_for(step: Step, register: Register, today: Day) -> Change? {
  match step {
    :next_day => none
    :book(plans) => :save_booking(none, booking_for(plans, today))
    :book_later(plans) => :save_booking(none, booking_for(plans, today + 6))
    :rebook(n, plans) => :save_booking(try nth_booking(register, n), booking_for(plans, today))
    :return_elsewhere(n, town, days) => {
      id = try nth_booking(register, n)
      var booking = register.schedule.bookings[id]
      booking.journey.to = DepotId(town)
      booking.journey.last = booking.journey.first + days
      :save_booking(id, booking)
    }
    :cancel(n) => :cancel(try nth_booking(register, n))
    :swap(n, number) => :swap_bike(examples.leader_of(try nth_booking(register, n)), number)
    :workshop(number, days) => :send_to_workshop(number, today + days)
    :retire(number) => :retire(number)
    :bring_back(number) => :return_to_service(number)
    :remove(number) => :remove_bike(number)
    :buy(number, town) => :add_bikes(number, 1, Model { kind: :city, frame: :l }, DepotId(town))
    :clean_for(town, cleaning_days) => {
      :save_depot(DepotId(town), Depot { ..register.depots[DepotId(town)], cleaning_days })
    }
  }
}

// Follows each bike through the calendar, a day at a time.
fn expect_every_bike_turns_up(register: Register, today: Day) {
  for _, bike in register.schedule.bikes {
    var depot = bike.home, busy_until = -1
    for day in 0..today + 20 {
      for trip in bike.trips.filter(it => it.journey.first == day) {
        expect trip.journey.from == depot and day > busy_until
        (depot, busy_until) = (trip.journey.to, trip.journey.last + trip.journey.cleaning_days)

        seat = trip.seat else continue
        height = register.schedule.bookings[seat.booking].riders[seat.rider].height
        expect bike.model.frame.cm == if height == 175 { 57 } else { 53 }
        if trip.journey.last >= today {
          expect trip.journey.cleaning_days == register.depots[depot].cleaning_days
        }
      }
    }
  }
}

fn served(schedule: Schedule) -> List<Seat> {
  schedule.bikes.values().flat_map(bike => bike.trips.filter_map(trip => trip.seat))
}

test "over a season, every bike turns up, and nobody loses one to a newer booking" (
  steps: [Step; 24],
) {
  set_time_limit(120s)

  var today: Day = 0
  var register = changed(company(2), [:add_bikes(3, 2, examples.city_53, gouda)], 0)
  for step in steps {
    if step is :next_day { today += 2 }
    change = change_for(step, register, today) else continue
    next = register.after(change, today) catch _ { continue }

    expect_every_bike_turns_up(next, today)
    if step is :book(_) | :book_later(_) | :buy(_, _) {
      expect served(register.schedule).all(seat => served(next.schedule).has(seat))
    }

    // No change rewrites a trip that's over, or plans a van for a day that has begun.
    for number, bike in next.schedule.bikes {
      earlier = register.schedule.bikes.get(number)?.trips else []
      expect bike.trips.filter(it => is_settled(it, today))
        == earlier.filter(it => is_settled(it, today))
    }

    register = next
  }

  expect json.try_decode<Register>(json.encode(register)) == register and register.is_complete()
}

fn is_settled(trip: trips.Trip, today: Day) -> Bool {
  trip.journey.last < today or (trip.seat is none and trip.journey.first == today)
}
