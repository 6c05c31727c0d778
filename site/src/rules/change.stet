// What the office can ask of the register, and why it may be refused.
import ./bike { BikeNumber }
import ./booking { Booking, Tour, TourId }
import ./depot { Depot }
import ./sizing { Model }
import ./trips { BookingId, Day, DepotId, Seat }

pub type BikeCount = Int where 1 <= it <= 200, "Add from 1 to 200 bikes at a time."

// To save with no id is to add. `correct_date` says that today is right, though the last change was
// dated later.
pub type Change =
  | save_depot(DepotId?, Depot)
  | remove_depot(DepotId)
  | save_tour(TourId?, Tour)
  | remove_tour(TourId)
  | add_bikes(first: BikeNumber, count: BikeCount, model: Model, depot: DepotId)
  | remove_bike(BikeNumber)
  | send_to_workshop(BikeNumber, back_on: Day)
  | retire(BikeNumber)
  | return_to_service(BikeNumber)
  | save_booking(BookingId?, Booking)
  | cancel(BookingId)
  | swap_bike(Seat, BikeNumber)
  | correct_date

pub table Refusal  | message: Str {
  gone             | "That's no longer in the register. It may have been removed in another tab."
  name_taken       | "There's already a depot with that name."
  depot_in_use     | "That depot is part of a tour, a booking or a bike's history, so it has to stay."
  tour_in_use      | "That tour has bookings, so it has to stay."
  number_taken     | "Some of those numbers are taken or too high. Start from another."
  bike_has_history | "That bike has been out already, so retire it instead."
  back_too_soon    | "Choose a day after the bike reaches the workshop."
  no_riders        | "Add at least one rider."
  in_the_past      | "That day has passed."
  too_far_ahead    | "That's more than five years away. Check the year."
  has_left         | "This party has left, so only its names and its return can change."
  has_ended        | "This tour is over, so it can't be changed."
  not_started      | "Bikes are chosen for you until the tour's first day."
  bike_not_free    | "That bike doesn't fit, or wasn't clean and free at the depot."
  outdated         | "Nothing was saved, since the day or the plan has just changed. Check it and try again."
  clock_set_back   | "This device's date is before the last change. Set its clock first."
}
