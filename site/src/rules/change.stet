// What the office can ask of the register, and why it may be refused.
import ./bike { BikeNumber }
import ./booking { Booking, Tour, TourId }
import ./depot { Depot }
import ./sizing { Model }
import ./trips { BookingId, Day, DepotId, Seat }
import ./van { Limits, Run }

pub const max_bike_count = 200

pub type BikeCount = Int where 1 <= it <= max_bike_count, "Add from 1 to 200 bikes at a time."

// To save with no id is to add. `correct_run` says that a van run didn't go. `correct_date` says
// that today is right, though the last change was dated later.
pub type Change =
  | save_depot(DepotId?, Depot)
  | remove_depot(DepotId)
  | save_tour(TourId?, Tour)
  | remove_tour(TourId)
  | add_bikes(first: BikeNumber, count: BikeCount, model: Model, depot: DepotId)
  | remove_bike(BikeNumber)
  | change_model(BikeNumber, Model)
  | send_to_workshop(BikeNumber, back_on: Day)
  | retire(BikeNumber)
  | return_to_service(BikeNumber)
  | save_booking(BookingId?, Booking)
  | cancel(BookingId)
  | swap_bike(Seat, BikeNumber)
  | correct_place(BikeNumber, DepotId)
  | correct_run(Run)
  | correct_return(BookingId, last: Day, to: DepotId)
  | correct_date
  | set_limits(Limits)
  | book_run(Run)
  | move_run(Run, to: Day)
  | release_run(Run)

pub fn Change.is_correction(self) -> Bool {
  self is :correct_place(_, _) | :correct_run(_) | :correct_return(_, _, _)
}

pub type Refusal =
  | gone
  | name_taken
  | depot_in_use
  | tour_in_use
  | number_taken
  | bike_has_history
  | same_model(BikeNumber, Model)
  | on_tour(BikeNumber, Seat, last: Day)
  | back_too_soon
  | no_riders
  | in_the_past
  | too_far_ahead
  | has_left
  | has_ended
  | not_started
  | bike_not_free
  | outdated
  | clock_set_back
  | retired(BikeNumber)
  | out_with(BikeNumber, Seat)
  | already_there
  | run_not_recent
  | not_over
  | not_later
  | too_long
  | left_since(BikeNumber, Seat)
  | corrected_since(BikeNumber, Day)
  | changed_since(BikeNumber, Seat)
  | not_after_today
  | no_road
  | day_off(Day)
  | day_fully_booked(Day)
  | already_booked(Run)
  | run_has_begun
  | booked_run_in_the_way(Run)
