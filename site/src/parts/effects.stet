// A list of riders, with what a change would mean for each.
import ../office
import ../rules/impact { Effect, Outcome }
import ../rules/schedule { Schedule }
import ../words
import ./supply { Supply }

// `plan` is the schedule as it would be after the change.
pub view Effects(effects: [Effect], plan: Schedule, ...ul) {
  <ul class="list effects" ...>
    for effect in effects key effect.seat {
      journey = plan.bookings.get(effect.seat.booking)?.journey else continue
      (label, tone) = describe(effect)
      <li>
        <div>
          <strong>{words.rider(effect.seat)}</strong>
          <small>"Leaves {words.depot(journey.from)} on {words.day(journey.first)}"</small>
        </div>
        <div class="outcome">
          <span class="badge {tone}">{label}</span>
          if effect.now is some(ride) { <small><Supply ride={ride} plan={plan}/></small> }
        </div>
      </li>
    }
  </ul>
}

fn describe(effect: Effect) -> (Text, Literal) {
  bike = effect.now.map(ride => words.bike(ride.bike)) else ""
  match effect.outcome(office.today) {
    :loses_bike => ("Loses their bike", "danger")
    :still_waiting => ("Has no bike", "danger")
    :gains_bike => ("Now gets {bike}", "success")
    :needs_van => ("Needs a van for {bike}", "warning")
    :other_bike => ("Gets {bike} instead", "")
    :same_bike => ("Keeps {bike}", "")
  }
}
