// How a bike reaches its rider, or why none does.
import icons { Icon }
import ../office
import ../rules/outlook { Ride }
import ../rules/register { Register }
import ../rules/schedule { Schedule }
import ../rules/sizing { Model }
import ../rules/trips { Journey, Seat }
import ../words

// `plan` is the schedule that the ride is from, which may be one that isn't saved yet.
pub view Supply(ride: Ride, plan: Schedule) {
  <span class="supply">
    if ride.van is some(van) {
      <Icon
        name={icons.truck}
        class={if ride.needs_van(office.today) { "warning" } else { "muted" }}
      />
      "By van from {words.depot(van.from)}, {words.day(van.first)}"
    } else if ride.before is some(seat) and plan.bookings.get(seat.booking) is some(earlier) {
      <Icon name={icons.link} class="success"/>
      "Left by {earlier.party}, {words.day(earlier.journey.last)}"
    } else {
      <Icon name={icons.warehouse} class="muted"/>
      "In stock at the depot"
    }
  </span>
}

// `register` is the one in which the rider has no bike, which may be one that isn't saved yet.
pub fn why_no_bike(register: Register, model: Model, journey: Journey) -> Text {
  if journey.first < office.today { return "No bike is recorded for this rider." }
  is_owned = register.schedule.bikes.any((_, bike) => bike.model == model and not bike.is_retired())
  if not is_owned { return "The fleet has no {model.label()}." }

  pick_up = "{words.depot(journey.from)} on {words.day(journey.first)}"
  if register.is_van_to_blame(model, journey, office.today) {
    return "The van's limits keep an idle {model.label()} from being in {pick_up}."
  }

  "No {model.label()} can be spared for {pick_up}."
}

// A rider's name and party, which leads to their booking.
pub view RiderLink(seat: Seat) {
  <a href="/bookings/{Int(seat.booking)}">{words.rider(seat)}</a>
}
