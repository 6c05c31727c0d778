// Works out which bike each rider should get. It only proposes, and the schedule has the last word.
//
// Every rider needs a source: a bike that's standing free, or the one that an earlier rider leaves.
// Each source serves one rider at most, so the best chains are a cheapest matching of the two.
import ./bike { BikeNumber }
import ./depot { Depot }
import ./matching
import ./schedule { Schedule }
import ./sizing { Model }
import ./trips { Day, DepotId, Journey, Seat }

// What each outcome costs. Each is far above the next, so they act as an order of priorities.
const cost_of_losing_a_bike_today = 1_000_000_000_000_000
const cost_of_losing_a_bike = 1_000_000_000_000
const cost_of_having_no_bike = 1_000_000_000
const cost_per_day_sooner = 100_000
const cost_of_a_van = 10_000
const cost_per_km = 2
pub const cost_of_a_change = 1

// A bike costs much less on a run that's booked anyway, but still more than any distance.
pub const saving_by_booked_run = 8_000

// A shortage further off than this is no more urgent for being sooner.
const urgent_days = 365

// The rider in `seat` should have this bike next, for a tour that starts with `journey`. `van_day`
// is when the van brings it, if that has been settled.
pub data Link { bike: BikeNumber, seat: Seat, journey: Journey, van_day: Day? = none }

// What a rider had in the last plan: which bike, and who rode it before them.
pub data Promise { bike: BikeNumber, after: Seat?, journey: Journey, model: Model }

pub data Need { seat: Seat, journey: Journey, promise: Promise? }

pub type Origin = standing(BikeNumber) | left_by(Seat)
pub data Source { origin: Origin, depot: DepotId, ready_on: Int }

// Today's van may have left already, so a new run is tomorrow at the soonest.
pub fn first_van_day(ready_on: Int, today: Day) -> Int { max(ready_on, today + 1) }

// Whether a bike that's free at `depot` from the day `ready_on` could be at the journey's pick-up
// in time, if the van had no limits.
pub fn can_reach(depot: DepotId, ready_on: Int, journey: Journey, today: Day) -> Bool {
  ready_on <= journey.first
    and (depot == journey.from or first_van_day(ready_on, today) < journey.first)
}

// Proposes a bike for as many waiting riders as it can, in order of their first days. `schedule`
// holds only the trips that have started, and `last_plan` is what the riders were counting on.
pub fn propose(
  schedule: Schedule,
  last_plan: Schedule,
  depots: Map<DepotId, Depot>,
  today: Day,
) -> List<Link> {
  var links = List<Link>()
  for model, needs in waiting_riders(schedule, last_plan, :same_model_and_journey, today) {
    links.append(chain(needs, standing_bikes(schedule, model), depots, today))
  }

  links.sorted_by(link => link.journey.first)
}

// `needs` are all for the same model, and in order of their first days.
fn chain(needs: [Need], standing: [Source], depots: Map<DepotId, Depot>, today: Day) -> List<Link> {
  // A rider who is matched with their own return gets no bike, and so leaves none to anyone else.
  sources = needs.map(left_by) + standing
  costs = List.filled_by(needs.size, at => costs_for(needs[at], at, sources, depots, today))
  links_for(needs, sources, matching.cheapest(costs, sources.size))
}

// Follows each bike along its chain. `chosen` has the position of each rider's source.
pub fn links_for(needs: [Need], sources: [Source], chosen: [Size]) -> List<Link> {
  var links = List<Link>(), bike_of = Map<Seat, BikeNumber>()
  for row, column in chosen {
    Need { seat, journey, .. } = needs[row]
    bike = match sources[column].origin {
      :standing(number) => number
      :left_by(earlier) => bike_of.get(earlier) else continue
    }

    bike_of[seat] = bike
    links.push(Link { bike, seat, journey })
  }

  links
}

// What each source would cost the rider whose own return is at `own`.
fn costs_for(
  need: Need,
  own: Size,
  sources: [Source],
  depots: Map<DepotId, Depot>,
  today: Day,
) -> List<Int?> {
  pick_up = depots[need.journey.from].spot
  km_from = Map.of(depots.keys(), id => (id, depots[id].spot.km_to(pick_up)))

  var costs = sources.map(source => cost(need, source, km_from, today))
  costs[own] = cost_without_bike(need, today)
  costs
}

// It's none if the bike can't be there in time.
fn cost(need: Need, source: Source, km_from: Map<DepotId, Int>, today: Day) -> Int? {
  if not can_reach(source.depot, source.ready_on, need.journey, today) { return none }
  change = if is_as_promised(need, source) { 0 } else { cost_of_a_change }
  if source.depot == need.journey.from { return change }
  cost_by_van(km_from[source.depot]) + change
}

pub fn cost_by_van(km: Int) -> Int { cost_of_a_van + km * cost_per_km }

// When bikes are short, those who had one keep it, and then the sooner tour comes first. Ahead of
// them all is a rider who leaves today and has just lost their bike, such as by a correction or by
// a change of its type or frame.
pub fn cost_without_bike(need: Need, today: Day) -> Int {
  if need.promise is not none and need.journey.first == today { return cost_of_losing_a_bike_today }

  days_sooner = max(0, urgent_days - (need.journey.first - today))
  base = if need.promise is none { cost_of_having_no_bike } else { cost_of_losing_a_bike }
  base + days_sooner * cost_per_day_sooner
}

fn is_as_promised(need: Need, source: Source) -> Bool {
  promise = need.promise else return false
  match source.origin {
    :standing(number) => promise.bike == number
    :left_by(seat) => promise.after == seat
  }
}

pub fn left_by(need: Need) -> Source {
  Source { origin: :left_by(need.seat), depot: need.journey.to, ready_on: need.journey.ready_on() }
}

pub fn standing_bikes(schedule: Schedule, model: Model) -> List<Source> {
  var sources = List<Source>()
  for number, bike in schedule.bikes {
    if bike.model != model { continue }
    ready_on = bike.free_from() else continue
    sources.push(Source { origin: :standing(number), depot: bike.ends_at(), ready_on })
  }

  sources
}

// What a rider has to be asking for still, to count as having had a bike. One who doesn't joins the
// queue again, behind the others.
pub type Terms = same_model | same_model_and_journey

// The riders who have no bike and haven't left without one, by the model that they need.
pub fn waiting_riders(
  schedule: Schedule,
  last_plan: Schedule,
  terms: Terms,
  today: Day,
) -> Map<Model, List<Need>> {
  on_bikes = promises(schedule)
  promised = promises(last_plan)

  var waiting = Map<Model, List<Need>>()
  for id, booking in schedule.bookings {
    journey = booking.journey
    if journey.first < today { continue }
    for rider_id, rider in booking.riders {
      seat = Seat { booking: id, rider: rider_id }
      if on_bikes.has(seat) { continue }
      promise = if promised.get(seat) is some(it) and it.holds_for(journey, rider.model(), terms) {
        some(it)
      } else {
        none
      }

      waiting.get_or_insert(rider.model(), []).push(Need { seat, journey, promise })
    }
  }

  for _, edit needs in waiting { needs.sort_by(need => need.journey.first) }
  waiting
}

// A new cleaning time doesn't make it another journey.
fn Promise.holds_for(self, journey: Journey, model: Model, terms: Terms) -> Bool {
  if @model != model { return false }
  terms is :same_model or Journey { ..@journey, cleaning_days: journey.cleaning_days } == journey
}

fn promises(plan: Schedule) -> Map<Seat, Promise> {
  var found = Map<Seat, Promise>()
  for number, bike in plan.bikes {
    var after: Seat? = none
    for trip in bike.trips {
      seat = trip.seat else continue
      model = bike.model_for(trip)
      found[seat] = Promise { bike: number, after, journey: trip.journey, model }
      after = seat
    }
  }

  found
}
