// What the office can do to a bike, and when that's refused.
import ./bike { Bike, BikeNumber }
import ./change { BikeCount, Change, Refusal }
import ./schedule { Schedule }
import ./service { Hold }
import ./sizing { Model }
import ./trips { Day, DepotId, Seat, max_days_ahead }

pub fn add_bikes(
  edit schedule: Schedule,
  first: BikeNumber,
  count: BikeCount,
  model: Model,
  depot: DepotId,
  today: Day,
) {
  claim schedule.keeps_started(old schedule, today, none)
  claim schedule.keeps_service(old schedule, today, none)
  claim schedule.keeps_models(old schedule, today, none)

  for offset in 0..count {
    number = BikeNumber.of(first + offset) else fail Refusal.number_taken
    if not schedule.add_bike(number, model, depot, today) { fail Refusal.number_taken }
  }
}

pub fn remove_bike(edit schedule: Schedule, number: BikeNumber, today: Day) {
  if not schedule.bikes.has(number) { fail Refusal.gone }
  if not schedule.remove_bike(number, today) { fail Refusal.bike_has_history }
}

// The rider who left with this bike before today, and still has it. A van trip takes one day, so
// only a file that was edited by hand can have a bike still out on one. That has no rider to name.
pub fn rider_still_out(bike: Bike, today: Day) -> Seat? {
  claim (succeeds and result is none) == not bike.is_still_out(today)

  trip = try bike.trips.first_where(it => it.journey.first < today <= it.journey.last)
  trip.seat else fail Refusal.bike_not_free
}

// A rider who left before today keeps their bike, and it has to fit them, so it can't be changed.
pub fn change_model(edit schedule: Schedule, number: BikeNumber, model: Model, today: Day) {
  spec change = Change.change_model(number, model)
  claim if succeeds { schedule.keeps_started(old schedule, today, change) }
  claim if succeeds { schedule.keeps_service(old schedule, today, none) }
  claim if succeeds { schedule.keeps_models(old schedule, today, change) }

  bike = schedule.bikes.get(number) else fail Refusal.gone
  if bike.model == model { fail Refusal.same_model(number, model) }
  if rider_still_out(bike, today) is some(seat) {
    fail Refusal.on_tour(number, seat, schedule.bookings[seat.booking].journey.last)
  }

  schedule.change_model(number, model, today)
}

pub fn hands_in_on(schedule: Schedule, number: BikeNumber, today: Day) -> Day {
  schedule.bikes.get(number)?.hands_in_on(today) else today
}

pub fn send_to_workshop(edit schedule: Schedule, number: BikeNumber, back_on: Day, today: Day) {
  since = hands_in_on(schedule, number, today)
  if back_on <= since { fail Refusal.back_too_soon }
  if back_on > today + max_days_ahead { fail Refusal.too_far_ahead }
  if not schedule.set_service(number, Hold.stay(since, back_on), today) { fail Refusal.gone }
}

pub fn retire(edit schedule: Schedule, number: BikeNumber, today: Day) {
  since = hands_in_on(schedule, number, today)
  if not schedule.set_service(number, Hold.retirement(since), today) { fail Refusal.gone }
}

pub fn put_back(edit schedule: Schedule, number: BikeNumber, today: Day) {
  if not schedule.set_service(number, none, today) { fail Refusal.gone }
}
