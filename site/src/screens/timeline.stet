// Four weeks of every bike's life, with a row for each bike.
import icons { Icon }
import ../office
import ../parts/labels { DepotName, hue }
import ../parts/layout { Layout }
import ../rules/bike { Bike, BikeNumber }
import ../rules/impact
import ../rules/outlook { Stretch }
import ../rules/sizing { Model }
import ../rules/trips { BookingId, Day, DepotId, Journey, Seat }
import ../words

const days_shown = 28
const days_before_today = 3

// The party that the pointer or the focus is on, and the riders who get its bikes later.
var traced: BookingId? = none

live downstream =
  Set.of(if @traced is some(id) { impact.counting_on(office.schedule, id) } else { [] })

// The bikes that are in the fleet on some of the days, by model.
fn groups(first: Day) -> Map<Model, List<BikeNumber>> {
  bikes = office.schedule.bikes
  numbers = bikes
    .filter((_, bike) => any day in first..first + days_shown {
      bike.place_on(day) is not :not_in_fleet
    })
    .keys()
    .sorted_by(number => (Int(bikes[number].model.kind), bikes[number].model.frame.cm, number))

  var found = Map<Model, List<BikeNumber>>()
  for number in numbers { found.get_or_insert(bikes[number].model, []).push(number) }
  found
}

pub view Timeline() at "/timeline" in Layout {
  var weeks_on = 0

  live first: Day = office.today - days_before_today + 7 * @weeks_on
  live last: Day = @first + days_shown - 1
  live models = groups(@first)

  // A bar that's clicked goes without hearing the pointer leave it.
  task start_untraced { @traced = none }

  <title>"Timeline · One-Way Fleet"</title>
  <header>
    <hgroup>
      <h1>"Timeline"</h1>
      <p>
        "{words.day(@first)} to {words.day(@last)}. Point at a party to see who gets its bikes later."
      </p>
    </hgroup>
    <div class="row">
      <button class="icon" aria-label="A week earlier" on.click={@weeks_on -= 1}>
        <Icon name={icons.chevron_left}/>
      </button>
      <button disabled={@weeks_on == 0} on.click={@weeks_on = 0}>"This week"</button>
      <button class="icon" aria-label="A week later" on.click={@weeks_on += 1}>
        <Icon name={icons.chevron_right}/>
      </button>
    </div>
  </header>
  if @models.is_empty() {
    <p class="empty">"The fleet has no bikes on these days. " <a href="/bikes">"Add bikes"</a></p>
    return
  }
  <Legend/>
  <div
    class="chart"
    class.is-tracing={@traced is not none}
    style.--days={days_shown}
    tabindex="0"
    role="group"
    aria-label="Each bike's days"
  >
    <Calendar first={@first}/>
    for model, numbers in @models key model {
      <h2>{model.label()}</h2>
      for number in numbers { <Lane number={number} first={@first} last={@last}/> }
    }
  </div>
}

view Legend() {
  <div class="row legend">
    for id, _ in office.register.depots key Int(id) { <DepotName id={id}/> }
    <span class="end"><Icon name={icons.droplets}/>"Cleaning"</span>
    <span><Icon name={icons.truck}/>"Van"</span>
    <span><Icon name={icons.wrench}/>"Workshop"</span>
    <span><Icon name={icons.map_pin}/>"Corrected"</span>
    <span><Icon name={icons.lock}/>"Started"</span>
  </div>
}

view Calendar(first: Day) {
  <div class="lane calendar">
    <span class="heading"></span>
    for day in first..first + days_shown {
      <span
        class="date"
        class.is-today={day == office.today}
        class.is-weekend={words.date_of(day).weekday() > 5}
      >
        <small>{words.weekday(day)[..2]}</small>"{words.date_of(day).day}"
      </span>
    }
  </div>
}

view Lane(number: BikeNumber, first: Day, last: Day) {
  bike = office.schedule.bikes.get(number) else return

  <div class="lane" data-bike="{number}">
    <span class="heading"><span class="plate">{words.bike(number)}</span></span>
    if first <= office.today <= last {
      <span class="now" style.--start={office.today - first}></span>
    }
    for stretch in outlook.stretches(bike, first, last) {
      <div
        class="stretch"
        style.--start={stretch.first - first}
        style.--length={stretch.last - stretch.first + 1}
      >
        <Bar stretch={stretch} bike={bike}/>
      </div>
    }
    for correction in bike.corrections.filter(it => first <= it.day <= last) key correction.day {
      tip = "Corrected by hand to {words.depot(correction.depot)}, {words.day(correction.day)}"
      <span
        class="correction"
        style.--start={correction.day - first}
        role="img"
        aria-label={tip}
        data-tip={tip}
      >
        <Icon name={icons.map_pin}/>
      </span>
    }
  </div>
}

view Bar(stretch: Stretch, bike: Bike) {
  match stretch.place {
    :away(trip) => {
      if trip.seat is some(seat) {
        ridden = bike.model_for(trip)
        former: Model? = if ridden == bike.model { none } else { ridden }
        <RideBar seat={seat} journey={trip.journey} former={former}/>
      } else {
        tip = "Van, {words.route(trip.journey.from, trip.journey.to)}, {words.day(stretch.first)}"
        <a
          class="bar van"
          href="/vans?past={stretch.first < office.today}"
          aria-label={tip}
          data-tip={tip}
        >
          <Icon name={icons.truck}/>
        </a>
      }
    }
    :cleaning(depot) => <Stay
      look="cleaning"
      depot={depot}
      tip="Being cleaned in {words.depot(depot)}"
    >
      <Icon name={icons.droplets}/>
    </Stay>
    :workshop(depot) => <Stay
      look="workshop"
      depot={depot}
      tip="In the workshop in {words.depot(depot)}"
    >
      <Icon name={icons.wrench}/>
    </Stay>
    :ready(depot) => {
      <Stay look="ready" depot={depot} tip="Ready in {words.depot(depot)}">
        if stretch.last - stretch.first >= 2 { <span>{words.depot(depot)}</span> }
      </Stay>
    }
    :not_in_fleet => {}
  }
}

view Stay(look: HtmlName, depot: DepotId, tip: Str, children: view()) {
  <span class="bar {look}" style.--hue={hue(depot)} role="img" aria-label={tip} data-tip={tip}>
    children()
  </span>
}

// `former` is what was ridden, if the bike has been changed since.
view RideBar(seat: Seat, journey: Journey, former: Model?) {
  tour = "{words.rider(seat)}, {words.route(journey.from, journey.to)}, {words.dates(journey)}"
  tip = if former is some(model) { "{tour}, ridden as {model.label()}" } else { tour }

  <a
    class="bar ride"
    class.is-traced={@traced == seat.booking}
    class.is-downstream={@downstream.has(seat)}
    style.--from={hue(journey.from)}
    style.--to={hue(journey.to)}
    href="/bookings/{Int(seat.booking)}"
    aria-label={tip}
    data-tip={tip}
    on.pointerenter={@traced = seat.booking}
    on.pointerleave={@traced = none}
    on.focus={@traced = seat.booking}
    on.blur={@traced = none}
  >
    if journey.has_started(office.today) { <Icon name={icons.lock}/> }
    <span>{words.party(seat)}</span>
  </a>
}
