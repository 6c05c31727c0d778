// Puts the record right by hand, where it isn't what really happened.
import ./bike { BikeNumber }
import ./change { Refusal }
import ./schedule { Schedule }
import ./trips { Day, DepotId }

// Records that a bike stands at another depot today.
pub fn correct_place(edit schedule: Schedule, number: BikeNumber, depot: DepotId, today: Day) {
  bike = schedule.bikes.get(number) else fail Refusal.gone
  match bike.place_on(today) {
    :not_in_fleet => fail Refusal.retired(number)
    :away(trip) if trip.journey.first < today and trip.seat is some(seat) => {
      fail Refusal.out_with(number, seat)
    }
    else => if bike.depot_on(today) == depot { fail Refusal.already_there }
  }

  if not schedule.correct_place(number, depot, today) { fail Refusal.bike_not_free }
}
