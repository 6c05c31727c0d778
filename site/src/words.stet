// How days, depots, riders and bikes are written on the page.
import time
import ./office
import ./rules/bike { BikeNumber, max_bike_number }
import ./rules/booking { max_tour_days }
import ./rules/change { Refusal, max_bike_count }
import ./rules/sizing { Frame, max_height, min_height }
import ./rules/trips { Day, DepotId, Journey, Seat }
import ./rules/van { Run, Weekday, max_run_count, max_run_size }

// What each number field takes. The browser would only say that an entry isn't valid, so the forms
// have `novalidate`, and say these themselves.
pub const height_range = "Our frames fit riders from {min_height} to {max_height} cm."
pub const days_range = "A tour takes from 1 to {max_tour_days} days."
pub const bike_count_range = "Add from 1 to {max_bike_count} bikes at a time."
pub const bike_number_range = "Use a number from 1 to {max_bike_number}."

pub const run_size_range =
  "A run takes from 1 to {max_run_size} bikes. Leave it empty for no limit."

pub const run_count_range = "A day has from 1 to {max_run_count} runs. Leave it empty for no limit."

const weekdays = ["Monday", "Tuesday", "Wednesday", "Thursday", "Friday", "Saturday", "Sunday"]

pub fn date_of(day: Day) -> time.Date { time.Date.from_day_number(day) }

pub fn full_weekday(it: Weekday) -> Text { weekdays[Int(it)] }

pub fn weekday(day: Day) -> Text { full_weekday(van.weekday_of(day))[..3] }

// As in "Mon 11 Jan". It has the year too if that could be in doubt.
pub fn day(number: Day) -> Text {
  date = date_of(number)
  text = "{weekday(number)} {date.day} {time.month_names[date.month - 1][..3]}"
  if (number - office.today).abs() > 150 { "{text} {date.year}" } else { text }
}

// As in "11 January 2027", for when today's own date is in doubt.
pub fn full_date(number: Day) -> Text {
  date = date_of(number)
  "{date.day} {time.month_names[date.month - 1]} {date.year}"
}

// As in "tomorrow" or "3 days ago".
pub fn from_today(number: Day) -> Text {
  match number - office.today {
    0 => "today"
    1 => "tomorrow"
    -1 => "yesterday"
    days if days > 0 => "in {days} days"
    days => "{-days} days ago"
  }
}

pub fn dates(journey: Journey) -> Text { "{day(journey.first)} – {day(journey.last)}" }

pub fn depot(id: DepotId) -> Text { office.register.depots.get(id)?.name else "" }

pub fn route(from: DepotId, to: DepotId) -> Text { "{depot(from)} → {depot(to)}" }

// As in "Delft → Gouda on Mon 11 Jan".
pub fn run(it: Run) -> Text { "{route(it.from, it.to)} on {day(it.day)}" }

pub fn bike(number: BikeNumber) -> Text { "#{number}" }

pub fn heights(frame: Frame) -> Text { "{frame.shortest}–{frame.tallest} cm" }

pub fn bikes(count: Int) -> Text { count.with_noun("bike", "bikes") }

pub fn riders(count: Int) -> Text { count.with_noun("rider", "riders") }

pub fn runs(count: Int) -> Text { count.with_noun("run", "runs") }

pub fn party(seat: Seat) -> Text { office.schedule.bookings.get(seat.booking)?.party else "" }

// As in "Maja (Lindqvist)".
pub fn rider(seat: Seat) -> Text {
  "{office.schedule.rider(seat)?.name else ""} ({party(seat)})"
}

pub fn cleaning(days: Int) -> Text {
  if days == 0 { "cleaned overnight" } else { "{days.with_noun("day", "days")} of cleaning" }
}

pub fn refusal(why: Refusal) -> Text {
  match why {
    :gone => "That's no longer in the register. It may have been removed in another tab."
    :name_taken => "There's already a depot with that name."
    :depot_in_use =>
      "That depot is part of a tour, a booking or a bike's history, so it has to stay."
    :tour_in_use => "That tour has bookings, so it has to stay."
    :number_taken => "Some of those numbers are taken or too high. Start from another."
    :bike_has_history => "That bike has been out already, so retire it instead."
    :same_model(number, model) => "Bike {bike(number)} is already {model.label()}, so there's nothing to change. Choose another type or frame."
    :on_tour(number, seat, last) => "Bike {bike(number)} is out with {rider(seat)} until {day(last)}, and has to fit them. Change it once that tour is over."
    :back_too_soon => "Choose a day after the bike reaches the workshop."
    :no_riders => "Add at least one rider."
    :in_the_past => "That day has passed."
    :too_far_ahead => "That's more than five years away. Check the year."
    :has_left => "This party has left, so only its names and its return can change."
    :has_ended =>
      "This tour is over, so only its return can be corrected, on the booking's own screen."
    :not_started => "Bikes are chosen for you until the tour's first day."
    :bike_not_free => "That bike doesn't fit, or wasn't clean and free at the depot."
    :outdated =>
      "Nothing was saved, since the day or the plan has just changed. Check it and try again."
    :clock_set_back => "This device's date is before the last change. Set its clock first."
    :retired(number) => "Bike {bike(number)} is retired. Put it back in service first."
    :out_with(number, seat) =>
      "Bike {bike(number)} is out with {rider(seat)}, who left before today."
    :already_there => "That's what the register says already."
    :run_not_recent =>
      "Only a run of today or yesterday can be marked. Say where each bike is instead."
    :not_over => "This tour isn't over, so edit its booking instead."
    :not_later => "The last day can only be moved later."
    :too_long => days_range
    :left_since(number, seat) =>
      "Bike {bike(number)} has since left with {rider(seat)}, so this return has to stay."
    :corrected_since(number, on) => "Bike {bike(number)} has since had its place corrected, on {day(on)}, so this return has to stay."
    :changed_since(number, seat) => "Bike {bike(number)} has since had its type or frame changed, so {rider(seat)} can't still be out on it. Change it back first."
    :not_after_today => "Choose a day after today."
    :no_road => "Choose two different depots."
    :day_off(on) => "{day(on)} is a day off."
    :day_fully_booked(on) => "All the runs that the van can make on {day(on)} are booked."
    :already_booked(it) => "The run {run(it)} is booked already."
    :run_has_begun => "That run's day has begun, so it can't be moved or released."
    :booked_run_in_the_way(it) => "The run {run(it)} is booked. Move or release it first."
  }
}
