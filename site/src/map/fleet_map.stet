// Where every bike is on one day: at a depot, under a party or in the van.
import icons { Icon }
import ../office
import ../parts/labels
import ../rules/depot { map_height, map_width }
import ../rules/outlook { Census, Manifest }
import ../rules/trips { Day }
import ../words
import ./land { Land }
import ./scene { DepotMark, PartyMark, VanMark }

pub view FleetMap(day: Day, census: Census) {
  live depots = scene.depot_marks(office.register)
  live parties = scene.party_marks(office.register, @depots, day)
  live manifests = office.manifests.filter(it => it.run.day == day)

  <svg
    class="map"
    viewBox="0 0 {map_width} {map_height}"
    role="group"
    aria-label="Map of the fleet on {words.day(day)}"
  >
    <Land/>
    for at, road in scene.tour_roads(office.register) key at {
      <path class="tour" d={road.path()}/>
    }
    for party in @parties { <path class="ridden" d={party.ridden.path()}/> }
    for at, manifest in @manifests key at {
      <Van mark={scene.van_mark(office.register, manifest, @depots, @parties)}/>
    }
    for mark in @depots {
      <DepotMarker mark={mark} bikes={census.at(mark.id).total()}/>
    }
    for mark in @parties { <Party mark={mark}/> }
  </svg>
}

view DepotMarker(mark: DepotMark, bikes: Int) {
  (spot, label) = (mark.marker.center, mark.label.center)

  <g
    class="depot"
    style.--hue={labels.hue(mark.id)}
    role="img"
    aria-label="{mark.name}: {words.bikes(bikes)}"
  >
    <circle cx={spot.x} cy={spot.y} r={scene.depot_radius}/>
    <text class="count" x={spot.x} y={spot.y}>"{bikes}"</text>
    <text class="name" x={label.x} y={label.y} font-size={scene.depot_font_size}>{mark.name}</text>
  </g>
}

view Party(mark: PartyMark) {
  spot = mark.ridden.end
  description = "{mark.name}, {words.route(mark.journey.from, mark.journey.to)}"

  <g class="party" style.translate="{spot.x.round_to(1)}px {spot.y.round_to(1)}px">
    <a href="/bookings/{Int(mark.id)}" aria-label={description} data-tip={description}>
      <circle r={scene.party_radius}/>
      <Icon name={icons.bike} x="-3.75" y="-3.9" width="7.5" height="7.5"/>
      if mark.label?.center is some(label) {
        <text
          class="name"
          x={label.x - spot.x}
          y={label.y - spot.y}
          font-size={scene.party_font_size}
        >
          {mark.name}
        </text>
      }
    </a>
  </g>
}

view Van(mark: VanMark) {
  Manifest { run, loads } = mark.manifest
  description = "Van, {words.route(run.from, run.to)}: {words.bikes(loads.size)}"

  <path class="van-road" d={mark.road.path()}/>
  <g
    class="van"
    transform="translate({mark.spot.x} {mark.spot.y})"
    role="img"
    aria-label={description}
    data-tip={description}
  >
    <rect x="-10" y="-5.5" width="20" height="11" rx="3"/>
    <Icon name={icons.truck} x="-8" y="-3.75" width="7.5" height="7.5"/>
    <text x="4.5">"{loads.size}"</text>
  </g>
}
