// Lays out what the map shows on one day.
import ../rules/outlook { Manifest }
import ../rules/register { Register }
import ../rules/trips { BookingId, Day, DepotId, Journey }
import ./curve { Curve, Point }
import ./lettering { Area, clearest_side, square }

// Tours and vans bow to opposite sides, so that they don't cover each other.
const tour_bend = 0.16
const van_bend = -0.06

pub const depot_radius = 8.0
pub const depot_font_size = 7.0
pub const party_radius = 5.5
pub const party_font_size = 6.0

pub data DepotMark { key id: DepotId, name: Text, marker: Area, label: Area }

// A party has no label if there's no room for one.
pub data PartyMark { key id: BookingId, name: Text, journey: Journey, ridden: Curve, label: Area? }

pub data VanMark { manifest: Manifest, road: Curve, spot: Point }

fn tour_road(register: Register, from: DepotId, to: DepotId) -> Curve {
  curve.between(register.depots[from].spot, register.depots[to].spot, tour_bend)
}

pub fn tour_roads(register: Register) -> List<Curve> {
  register.tours.values().map(tour => tour_road(register, tour.from, tour.to))
}

// A depot's name keeps off the tours, so it stays put as the parties go by.
pub fn depot_marks(register: Register) -> List<DepotMark> {
  markers = register.depots.values().map(it => square(Point.of(it.spot), 2.0 * depot_radius))
  var taken = copy markers
  for road in tour_roads(register) {
    for step in 1..20 {
      taken.push(square(road.up_to(F64(step) / 20.0).end, party_radius))
    }
  }

  var marks = List<DepotMark>()
  for at, id in register.depots.keys() {
    name = register.depots[id].name
    label = clearest_side(markers[at], name, depot_font_size, taken)
    taken.push(label)
    marks.push(DepotMark { id, name, marker: markers[at], label })
  }

  marks
}

pub fn party_marks(register: Register, depots: [DepotMark], day: Day) -> List<PartyMark> {
  var marks = register.schedule.bookings
    .filter((_, booking) => booking.journey.covers(day))
    .map((id, it) => PartyMark {
      id,
      name: it.party,
      journey: it.journey,
      ridden: ridden(register, it.journey, day),
      label: none,
    })

  markers = marks.map(mark => square(mark.ridden.end, 2.0 * party_radius))
  var taken = markers + depots.flat_map(depot => [depot.marker, depot.label])
  for at, edit mark in marks {
    label = clearest_side(markers[at], mark.name, party_font_size, taken)
    if label.clashes(taken) > 0 { continue }
    mark.label = label
    taken.push(label)
  }

  marks
}

// A party is drawn as far along as it is through its days, and clear of the depots at each end.
fn ridden(register: Register, journey: Journey, day: Day) -> Curve {
  share = F64(day - journey.first + 1) / F64(journey.last - journey.first + 2)
  tour_road(register, journey.from, journey.to).up_to(0.1 + 0.8 * share)
}

// The van is drawn near the middle of its road, wherever it covers the least.
pub fn van_mark(
  register: Register,
  manifest: Manifest,
  depots: [DepotMark],
  parties: [PartyMark],
) -> VanMark {
  taken = depots.flat_map(depot => [depot.marker, depot.label])
    + parties.map(party => square(party.ridden.end, 2.0 * party_radius))
    + parties.filter_map(party => party.label)

  run = manifest.run
  road = curve.between(register.depots[run.from].spot, register.depots[run.to].spot, van_bend)
  spot = [0.5, 0.4, 0.6, 0.3, 0.7]
      .map(share => road.up_to(share).end)
      .min_by(center => Area { center, width: 20.0, height: 11.0 }.clashes(taken))
    else panic("there are five")

  VanMark { manifest, road, spot }
}
