// What a plan must never do to a bike or a rider.
import ../rules/change { Change }
import ../rules/outlook { Manifest }
import ../rules/register { Register }
import ../rules/schedule { Schedule }
import ../rules/trips { Day, Seat }

pub fn served(schedule: Schedule) -> List<Seat> {
  schedule.bikes.values().flat_map(bike => bike.trips.filter_map(trip => trip.seat))
}

// Follows each bike through the calendar, a day at a time.
pub fn expect_every_bike_turns_up(register: Register, today: Day) {
  for _, bike in register.schedule.bikes {
    var depot = bike.home, away_until = -1, busy_until = -1
    for day in 0..today + 20 {
      for correction in bike.corrections.filter(it => it.day == day) {
        expect day > away_until
        depot = correction.depot
      }

      if bike.place_on(day) is :ready(shown) | :cleaning(shown) | :workshop(shown) {
        expect shown == depot and day > away_until
      }

      for trip in bike.trips.filter(it => it.journey.first == day) {
        expect trip.journey.from == depot and day > busy_until
        (depot, busy_until) = (trip.journey.to, trip.journey.last + trip.journey.cleaning_days)
        away_until = trip.journey.last

        seat = trip.seat else continue
        height = register.schedule.bookings[seat.booking].riders[seat.rider].height
        expect bike.model_on(day).frame.cm == if height == 175 { 57 } else { 53 }
        if trip.journey.last >= today {
          expect bike.model == bike.model_on(day)
          expect trip.journey.cleaning_days == register.depots[depot].cleaning_days
        }
      }
    }
  }
}

// A rider has no bike only if none that fits is left over, at their depot or a van's day away.
pub fn expect_no_idle_bike_would_do(schedule: Schedule, today: Day) {
  for id, booking in schedule.bookings {
    journey = booking.journey
    for rider_id, rider in booking.riders {
      seat = Seat { booking: id, rider: rider_id }
      if journey.first < today or served(schedule).has(seat) { continue }

      for _, bike in schedule.bikes {
        if bike.model.frame.cm != (if rider.height == 175 { 57 } else { 53 }) { continue }
        if bike.service.holds.any(hold => hold.back_on is none) { continue }
        back_on = bike.service.holds.filter_map(hold => hold.back_on).max() else 0
        latest = bike.trips.last()?.journey
        free_on = max(back_on, latest.map(it => it.last + it.cleaning_days + 1) else 0)
        found = bike.corrections.last_where(it => it.day > (latest?.last else -1))
        is_there = (found?.depot else latest?.to else bike.home) == journey.from
        expect journey.first < if is_there { free_on } else { max(free_on, today + 1) + 1 }
      }
    }
  }
}

// The list has each van trip once, and each one to come takes a bike to a rider who is waiting.
pub fn expect_every_van_is_needed(schedule: Schedule, today: Day) {
  manifests = outlook.manifests(schedule)
  expect manifests.sum(it => it.loads.size)
    == schedule.bikes.values().sum(bike => bike.trips.count(trip => trip.seat is none))

  for Manifest { run, loads } in manifests.filter(it => it.run.day > today) {
    for load in loads {
      seat = load.seat else panic("the van takes a bike to nobody")
      journey = schedule.bookings[seat.booking].journey
      expect run.from != run.to and run.to == journey.from and run.day < journey.first
      expect schedule.bikes[load.bike].trips.any(trip => trip.seat == seat)
    }
  }
}

pub fn expect_spares_can_be_taken(register: Register, today: Day) {
  for id, booking in register.schedule.bookings {
    if not booking.journey.covers(today) { continue }
    seat = Seat { booking: id, rider: booking.riders.keys()[0] }
    for number in outlook.spare_bikes(register.schedule, seat, today) {
      expect register.after(:swap_bike(seat, number), today) succeeds
    }
  }
}

// A rider who left without a bike is never said to have had one, except by a swap.
pub fn expect_no_late_bikes(before: Register, after: Register, change: Change, today: Day) {
  for seat in served(after.schedule) {
    if after.schedule.bookings[seat.booking].journey.first >= today { continue }
    expect served(before.schedule).has(seat) or (change is :swap_bike(named, _) and named == seat)
  }
}

// A party that moves its first day costs the others no more bikes than if it had canceled.
pub fn expect_no_queue_jumping(before: Register, after: Register, change: Change, today: Day) {
  :save_booking(some(id), edited) = change else return
  if edited.journey.first == before.schedule.bookings[id].journey.first { return }

  others = served(before.schedule).filter(seat => seat.booking != id)
  if_canceled = served(before.after(:cancel(id), today).schedule)
  if_moved = served(after.schedule)
  expect others.count(seat => if_moved.has(seat)) >= others.count(seat => if_canceled.has(seat))
}
