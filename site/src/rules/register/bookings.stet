// Takes, edits and cancels bookings, and swaps a rider's bike.
part of register

fn Register.save_booking(edit self, known: BookingId?, booking: Booking, today: Day) {
  claim if succeeds {
    @schedule.keeps_started(old @schedule, today, :save_booking(known, booking))
  }

  journey = booking.journey
  if not @depots.has(journey.from) or not @depots.has(journey.to) { fail Refusal.gone }
  if not @tours.has(booking.tour) { fail Refusal.gone }
  if booking.riders.is_empty() { fail Refusal.no_riders }
  if journey.last > today + max_days_ahead { fail Refusal.too_far_ahead }

  id = known else BookingId(@next_id)
  was: read Booking? = @schedule.bookings.get(id)
  if (was is none) != (known is none) { fail Refusal.gone }
  if @schedule.has_ended(id, today) { fail Refusal.has_ended }
  if was is some(earlier) and earlier.journey.first < today {
    if not booking.leaves_as(earlier) { fail Refusal.has_left }
    if journey.last < today { fail Refusal.in_the_past }
  } else if journey.first < today {
    fail Refusal.in_the_past
  }

  if known is none { @next_id += 1 }
  @schedule.set_booking(id, copy booking)
}

// A party that doesn't turn up can still be canceled on its first day.
fn Register.cancel(edit self, id: BookingId, today: Day) {
  claim if succeeds { @schedule.keeps_started(old @schedule, today, :cancel(id)) }

  booking = @schedule.bookings.get(id) else fail Refusal.gone
  if booking.journey.first < today { fail Refusal.has_left }
  @schedule.set_booking(id, none)
}

// Records that a rider leaves, or left, with another bike than the one that was planned.
fn Register.swap_bike(edit self, seat: Seat, number: BikeNumber, today: Day) {
  claim if succeeds {
    @schedule.keeps_started(old @schedule, today, :swap_bike(seat, number))
  }

  claim if succeeds { @schedule.keeps_service(old @schedule, today, none) }

  booking = @schedule.bookings.get(seat.booking) else fail Refusal.gone
  if not booking.journey.has_started(today) { fail Refusal.not_started }
  if booking.journey.last < today { fail Refusal.has_ended }
  chosen = @schedule.bikes.get(number) else fail Refusal.gone
  if not chosen.service.allows_all_of(booking.journey) { fail Refusal.bike_not_free }

  @schedule.prepare_to_plan(today)
  @schedule.unassign(seat)
  if not @schedule.assign(number, seat) { fail Refusal.bike_not_free }
}
