// Puts the record right by hand, where it isn't what really happened.
import ./bike { BikeNumber }
import ./change { Refusal }
import ./schedule { Schedule }
import ./trips { BookingId, Day, DepotId, Journey, van_trip }

// Records that a bike stands at another depot today.
pub fn correct_place(edit schedule: Schedule, number: BikeNumber, depot: DepotId, today: Day) {
  bike = schedule.bikes.get(number) else fail Refusal.gone
  match bike.place_on(today) {
    :not_in_fleet => fail Refusal.retired(number)
    :away(trip) if trip.journey.first < today and trip.seat is some(seat) => {
      fail Refusal.out_with(number, seat)
    }
    else => if bike.depot_on(today) == depot { fail Refusal.already_there }
  }

  if not schedule.correct_place(number, depot, today) { fail Refusal.bike_not_free }
}

pub fn is_recent(run_day: Day, today: Day) -> Bool { today - 1 <= run_day <= today }

// Records that a van run didn't go, so that its bikes are at the depot that they were to leave.
pub fn correct_run(edit schedule: Schedule, day: Day, from: DepotId, to: DepotId, today: Day) {
  if not is_recent(day, today) { fail Refusal.run_not_recent }
  loaded = schedule.bikes.keys()
    .filter(number => schedule.bikes[number].trips.has(van_trip(from, to, day)))
  if loaded.is_empty() { fail Refusal.gone }

  misplaced = loaded.filter(number => schedule.bikes[number].depot_on(today) != from)
  if misplaced.is_empty() { fail Refusal.already_there }
  for number in misplaced { correct_place(edit schedule, number, from, today) }
}

// Records that a party whose tour is over came back later, or to another depot.
pub fn correct_return(edit schedule: Schedule, id: BookingId, journey: Journey, today: Day) {
  for number, bike in schedule.bikes {
    at = bike.trips.find_where(trip => trip.seat?.booking == id) else continue
    for trip in bike.trips[at + 1..] {
      if trip.seat is some(seat) and trip.journey.first < today {
        fail Refusal.left_since(number, seat)
      }
    }

    if bike.corrections.first_where(it => it.day > journey.first) is some(correction) {
      fail Refusal.corrected_since(number, correction.day)
    }
  }

  schedule.correct_return(id, journey)
}
