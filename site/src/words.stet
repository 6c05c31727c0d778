// How days, depots, riders and bikes are written on the page.
import time
import ./office
import ./rules/bike { BikeNumber }
import ./rules/sizing { Frame, max_height, min_height }
import ./rules/trips { Day, DepotId, Journey, Seat }

// What each number field takes. The browser would only say that an entry isn't valid, so the forms
// have `novalidate`, and say these themselves.
pub const height_range = "Our frames fit riders from {min_height} to {max_height} cm."
pub const days_range = "A tour takes from 1 to 90 days."
pub const bike_count_range = "Add from 1 to 200 bikes at a time."
pub const bike_number_range = "Use a number from 1 to 99999."

const weekdays = ["Mon", "Tue", "Wed", "Thu", "Fri", "Sat", "Sun"]

pub fn date_of(day: Day) -> time.Date { time.Date.from_day_number(day) }

pub fn weekday(day: Day) -> Text { weekdays[date_of(day).weekday() - 1] }

// As in "Mon 11 Jan". It has the year too if that could be in doubt.
pub fn day(number: Day) -> Text {
  date = date_of(number)
  text = "{weekday(number)} {date.day} {time.month_names[date.month - 1][..3]}"
  if (number - office.today).abs() > 150 { "{text} {date.year}" } else { text }
}

// As in "11 January 2027", for when today's own date is in doubt.
pub fn full_date(number: Day) -> Text {
  date = date_of(number)
  "{date.day} {time.month_names[date.month - 1]} {date.year}"
}

// As in "tomorrow" or "3 days ago".
pub fn from_today(number: Day) -> Text {
  match number - office.today {
    0 => "today"
    1 => "tomorrow"
    -1 => "yesterday"
    days if days > 0 => "in {days} days"
    days => "{-days} days ago"
  }
}

pub fn dates(journey: Journey) -> Text { "{day(journey.first)} – {day(journey.last)}" }

pub fn depot(id: DepotId) -> Text { office.register.depots.get(id)?.name else "" }

pub fn route(from: DepotId, to: DepotId) -> Text { "{depot(from)} → {depot(to)}" }

pub fn bike(number: BikeNumber) -> Text { "#{number}" }

pub fn heights(frame: Frame) -> Text { "{frame.shortest}–{frame.tallest} cm" }

pub fn bikes(count: Int) -> Text { count.with_noun("bike", "bikes") }

pub fn riders(count: Int) -> Text { count.with_noun("rider", "riders") }

pub fn party(seat: Seat) -> Text { office.schedule.bookings.get(seat.booking)?.party else "" }

// As in "Maja (Lindqvist)".
pub fn rider(seat: Seat) -> Text {
  "{office.schedule.rider(seat)?.name else ""} ({party(seat)})"
}

pub fn cleaning(days: Int) -> Text {
  if days == 0 { "cleaned overnight" } else { "{days.with_noun("day", "days")} of cleaning" }
}
