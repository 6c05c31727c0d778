// The lists beside the map.
import icons { Icon }
import ../office
import ../parts/labels { DepotName }
import ../parts/supply { RiderLink }
import ../rules/outlook { Census, Manifest, Stock }
import ../rules/trips { BookingId, Day }
import ../words

const most_shortages_shown = 4

pub view Shortages() {
  live seats = office.without_bike

  if @seats.is_empty() { return }
  <div class="alert danger">
    <div class="stack shortages">
      <strong>"{@seats.size.with_noun("rider has", "riders have")} no bike"</strong>
      for seat in @seats[..min(@seats.size, most_shortages_shown)] key seat {
        rider = office.schedule.rider(seat) else continue
        booking = office.schedule.bookings.get(seat.booking) else continue
        why = supply.why_no_bike(office.register, rider.model(), booking.journey)
        <p><RiderLink seat={seat}/>". {why}"</p>
      }
      if @seats.size > most_shortages_shown { <a href="/bookings">"See the rest in Bookings"</a> }
    </div>
  </div>
}

fn bikes_of(id: BookingId) -> Text {
  numbers = office.rides.filter((seat, _) => seat.booking == id).values().map(ride => ride.bike)
  if numbers.is_empty() { "No bikes" } else { numbers.sorted().map(words.bike).join(" ") }
}

pub view Agenda(day: Day) {
  live leaving = office.schedule.bookings.filter((_, it) => it.journey.first == day)
  live arriving = office.schedule.bookings.filter((_, it) => it.journey.last == day)
  live manifests = office.manifests.filter(it => it.run.day == day)

  <div>
    <h2>"Comings and goings"</h2>
    if @leaving.is_empty() and @arriving.is_empty() and @manifests.is_empty() {
      <p class="muted quiet">"No pick-ups, drop-offs or van runs on this day."</p>
    }
    <ul class="list agenda">
      for id, booking in @leaving key Int(id) {
        <Event icon={icons.log_out} bikes={bikes_of(id)}>
          <a href="/bookings/{Int(id)}">{booking.party}</a>
          " picks up in {words.depot(booking.journey.from)}"
        </Event>
      }
      for Manifest { run, loads } in @manifests key (Int(run.from), Int(run.to)) {
        <Event icon={icons.truck} bikes={loads.map(load => words.bike(load.bike)).join(" ")}>
          <a href="/vans">"Van"</a>" from {words.depot(run.from)} to {words.depot(run.to)}"
        </Event>
      }
      for id, booking in @arriving key Int(id) {
        <Event icon={icons.flag} bikes={bikes_of(id)}>
          <a href="/bookings/{Int(id)}">{booking.party}</a>
          " drops off in {words.depot(booking.journey.to)}"
        </Event>
      }
    </ul>
  </div>
}

view Event(icon: icons.Drawing, bikes: Str, children: view()) {
  <li><Icon name={icon}/><div><span>children()</span><small>{bikes}</small></div></li>
}

pub view DepotStock(census: Census) {
  <div>
    <h2>"At the depots"</h2>
    if office.register.depots.is_empty() {
      <p class="muted quiet">"There are no depots yet. " <a href="/tours">"Add the first"</a></p>
    }
    <ul class="list stock">
      for id, _ in office.register.depots key Int(id) {
        <li><div><DepotName id={id}/></div><span class="muted">{describe(census.at(id))}</span></li>
      }
    </ul>
  </div>
}

fn describe(stock: Stock) -> Text {
  if stock.total() == 0 { return "Empty" }
  counts = [
    (stock.ready, "ready"),
    (stock.cleaning, "being cleaned"),
    (stock.workshop, "in the workshop"),
  ]
  counts.filter(it => it.0 > 0).map(((count, state)) => "{count} {state}").join(", ")
}
