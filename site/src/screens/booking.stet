// One booking: each rider's bike, where it comes from, and who gets it next.
import icons { Icon }
import ../office
import ../parts/labels { DepotName, Route, StageBadge }
import ../parts/layout { Layout }
import ../parts/supply { RiderLink, Supply }
import ../rules/booking { Booking, Rider }
import ../rules/outlook { Ride }
import ../rules/trips { BookingId, Journey, Seat }
import ../words
import ./cancel { CancelDialog }
import ./late_return { LateReturn }
import ./swap { SwapMenu }

pub view BookingScreen(id: Int) at "/bookings/{id}" in Layout {
  if office.schedule.bookings.get(BookingId(id)) is some(found) {
    <Details id={BookingId(id)} booking={found}/>
  } else {
    <NoSuchBooking/>
  }
}

pub view NoSuchBooking() {
  <title>"No such booking · One-Way Fleet"</title>
  <div class="empty">
    <h1>"There's no such booking"</h1>
    <p>"It may have been canceled. " <a href="/bookings">"See all bookings"</a></p>
  </div>
}

view Details(id: BookingId, booking: Booking) {
  var is_canceling = false
  var is_correcting = false
  live journey = booking.journey
  live stage = labels.stage_of(@journey)

  <title>"{booking.party} · One-Way Fleet"</title>
  <header>
    <hgroup>
      <h1>{booking.party}</h1>
      <p class="row">
        <span>{office.register.tours.get(booking.tour)?.name else ""}</span>
        <Route from={@journey.from} to={@journey.to}/>
        <StageBadge stage={@stage}/>
      </p>
    </hgroup>
    <div class="row">
      if @stage is not :finished {
        <a class="button" href="/bookings/{Int(id)}/edit"><Icon name={icons.pencil}/>"Edit"</a>
      } else {
        <button on.click={@is_correcting = true}>
          <Icon name={icons.pencil}/>"Correct the return…"
        </button>
      }
      if @journey.first >= office.today {
        <button on.click={@is_canceling = true}>
          <Icon name={icons.calendar_x}/>"Cancel booking…"
        </button>
      }
    </div>
  </header>
  if @is_canceling {
    <CancelDialog id={id} booking={booking} on.close={@is_canceling = false}/>
  }
  if @is_correcting {
    <LateReturn id={id} booking={booking} on.close={@is_correcting = false}/>
  }
  <dl class="stats">
    <div>
      <dt>"Pick-up"</dt>
      <dd>{words.day(@journey.first)}</dd>
      <dd>{words.from_today(@journey.first)}</dd>
    </div>
    <div>
      <dt>"Drop-off"</dt>
      <dd>{words.day(@journey.last)}</dd>
      <dd>{words.from_today(@journey.last)}</dd>
    </div>
    <div>
      <dt>"Bikes ready again"</dt>
      <dd>{words.day(@journey.ready_on())}</dd>
      <dd>{words.cleaning(@journey.cleaning_days)}</dd>
    </div>
  </dl>
  <section>
    <h2>{words.riders(booking.riders.size)}</h2>
    <p class="muted lock-note">
      if @stage is :upcoming {
        <Icon name={icons.lock_open}/>
        "Bike numbers may still change, as other bookings come and go."
      } else {
        <Icon name={icons.lock}/>
        "This tour has started, so its bikes are never reassigned automatically."
      }
    </p>
    <ul class="chains">
      for rider_id, rider in booking.riders key Int(rider_id) {
        <Chain seat={Seat { booking: id, rider: rider_id }} rider={rider} journey={@journey}/>
      }
    </ul>
  </section>
}

view Chain(seat: Seat, rider: Rider, journey: Journey) {
  live ride: Ride? = office.rides.get(seat)

  <li class.is-short={@ride is none}>
    <div class="before">
      <small>"Comes from"</small>
      if @ride is some(ride) {
        <Supply ride={ride} plan={office.schedule}/>
      } else {
        <span class="danger">{supply.why_no_bike(office.register, rider.model(), journey)}</span>
      }
    </div>
    <div class="rider">
      <div class="two-lines">
        <strong>{rider.name}</strong>
        <small>"{rider.height} cm tall · {rider.model().label()}"</small>
      </div>
      if @ride is some(ride) {
        <span class="plate">{words.bike(ride.bike)}</span>
      } else {
        <span class="badge danger">"No bike"</span>
      }
      if journey.covers(office.today) { <SwapMenu seat={seat} name={rider.name}/> }
    </div>
    <div class="after">
      if @ride is some(ride) {
        <small>"Goes on to"</small>
        <NextRider ride={ride}/>
      }
    </div>
  </li>
}

view NextRider(ride: Ride) {
  if ride.next is some(seat) and office.schedule.bookings.get(seat.booking) is some(later) {
    <span>
      <RiderLink seat={seat}/>", {words.day(later.journey.first)}"
      if office.rides.get(seat)?.van is some(van) { ", by van to {words.depot(van.to)}" }
    </span>
  } else if office.schedule.bikes.get(ride.bike) is some(bike) {
    <span class="muted">"Nobody yet. It ends up in " <DepotName id={bike.ends_at()}/></span>
  }
}
