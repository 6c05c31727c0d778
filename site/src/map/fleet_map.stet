// Where every bike is on one day: at a depot, under a party or in the van.
import icons { Icon }
import ../office
import ../parts/labels
import ../rules/booking { Booking }
import ../rules/depot { Depot, map_height, map_width }
import ../rules/outlook { Census, VanRun }
import ../rules/trips { BookingId, Day, DepotId }
import ../words
import ./curve { Curve }
import ./land { Land }

// Tours and vans bow to opposite sides, so that they don't cover each other.
const tour_bend = 0.16
const van_bend = -0.06

fn road(from: DepotId, to: DepotId, bend: F64) -> Curve? {
  depots = office.register.depots
  curve.between((try depots.get(from)).spot, (try depots.get(to)).spot, bend)
}

pub view FleetMap(day: Day, census: Census) {
  <svg
    class="map"
    viewBox="0 0 {map_width} {map_height}"
    role="group"
    aria-label="Map of the fleet on {words.day(day)}"
  >
    <Land/>
    for id, tour in office.register.tours key Int(id) {
      <path class="tour" d={road(tour.from, tour.to, tour_bend)?.path()}/>
    }
    for run in office.van_runs if run.day == day key (Int(run.from), Int(run.to)) {
      <Van run={run}/>
    }
    for id, booking in office.schedule.bookings if booking.journey.covers(day) key Int(id) {
      <Party id={id} booking={booking} day={day}/>
    }
    for id, place in office.register.depots key Int(id) {
      <DepotMarker id={id} place={place} bikes={census.at(id).total()}/>
    }
  </svg>
}

view DepotMarker(id: DepotId, place: Depot, bikes: Int) {
  <g
    class="depot"
    transform="translate({place.spot.x} {place.spot.y})"
    style.--hue={labels.hue(id)}
    role="img"
    aria-label="{place.name}: {words.bikes(bikes)}"
  >
    <circle r="8"/>
    <text class="count" y="2.7">"{bikes}"</text>
    <text class="name" y="16">{place.name}</text>
  </g>
}

// A party is drawn as far along as it is through its days, and clear of the depots at each end.
view Party(id: BookingId, booking: Booking, day: Day) {
  journey = booking.journey
  share = F64(day - journey.first + 1) / F64(journey.last - journey.first + 2)
  ridden = (road(journey.from, journey.to, tour_bend) else return).up_to(0.1 + 0.8 * share)

  <g>
    <path class="ridden" d={ridden.path()}/>
    <a
      class="party"
      href="/bookings/{Int(id)}"
      aria-label="{booking.party}, {words.route(journey.from, journey.to)}"
      style.translate="{ridden.end.x.round_to(1)}px {ridden.end.y.round_to(1)}px"
    >
      <circle r="5.5"/>
      <Icon name={icons.bike} x="-3.75" y="-3.9" width="7.5" height="7.5"/>
      <text class="name" y="-7.5">{booking.party}</text>
    </a>
  </g>
}

view Van(run: VanRun) {
  way = road(run.from, run.to, van_bend) else return
  middle = way.up_to(0.5).end

  <path class="van-road" d={way.path()}/>
  <g
    class="van"
    transform="translate({middle.x.to_fixed(1)} {middle.y.to_fixed(1)})"
    role="img"
    aria-label="Van, {words.route(run.from, run.to)}: {words.bikes(run.loads.size)}"
  >
    <rect x="-10" y="-5.5" width="20" height="11" rx="3"/>
    <Icon name={icons.truck} x="-8" y="-3.75" width="7.5" height="7.5"/>
    <text x="4.5" y="2.4">"{run.loads.size}"</text>
  </g>
}
