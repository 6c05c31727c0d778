import ../testing/examples { assen, city_53, company, delft, gouda }
import ./bike { BikeNumber }
import ./booking { Booking, Rider, TourId }
import ./trips { BookingId, Journey, RiderId }

// The bikes are numbered from 1.
fn fleet(homes: [DepotId]) -> Schedule {
  var schedule = Schedule()
  for at, home in homes { expect schedule.add_bike(at + 1, city_53, home, 0) }
  schedule
}

fn journey(from: DepotId, to: DepotId, first: Day, last: Day) -> Journey {
  Journey { from, to, first, last, cleaning_days: 1 }
}

fn add_rider(edit schedule: Schedule, id: Int, journey: Journey) {
  riders = Map.of([1], it => (RiderId(it), Rider { name: "", height: 170, kind: :city }))
  schedule.set_booking(BookingId(id), Booking { party: "", tour: TourId(1), journey, riders })
}

fn add_and_plan(edit schedule: Schedule, id: Int, journey: Journey, today: Day = 0) {
  last_plan = copy schedule
  add_rider(edit schedule, id, journey)
  replan(edit schedule, last_plan, company(1).depots, Van {}, today)
}

// Each ride is written as its booking's id, and each van trip as "van" and its day.
fn trips_of(schedule: Schedule, number: BikeNumber) -> Text {
  schedule.bikes[number].trips
    .map(trip => if trip.seat is some(seat) {
      "{Int(seat.booking)}"
    } else {
      "van{trip.journey.first}"
    })
    .join(" ")
}

test "a bike that one party leaves serves the next, once it's clean" {
  var schedule = fleet([delft, delft])
  add_and_plan(edit schedule, 1, journey(delft, gouda, 10, 16))
  add_and_plan(edit schedule, 2, journey(gouda, assen, 18, 24))
  expect (trips_of(schedule, 1), trips_of(schedule, 2)) == ("1 2", "")
}

test "a party that leaves during the cleaning gets another bike, by van" {
  var schedule = fleet([delft, delft])
  add_and_plan(edit schedule, 1, journey(delft, gouda, 10, 16))
  add_and_plan(edit schedule, 2, journey(gouda, assen, 17, 23))
  expect (trips_of(schedule, 1), trips_of(schedule, 2)) == ("1", "van16 2")
}

test "a new booking can do the van's job" {
  var schedule = fleet([delft])
  add_and_plan(edit schedule, 1, journey(gouda, assen, 18, 24))
  expect trips_of(schedule, 1) == "van17 1"
  add_and_plan(edit schedule, 2, journey(delft, gouda, 10, 16))
  expect trips_of(schedule, 1) == "2 1"
}

test "the van fetches the nearer bike, and bikes share a run where they can" {
  var schedule = fleet([assen, delft, delft])
  add_and_plan(edit schedule, 1, journey(gouda, assen, 10, 16))
  add_and_plan(edit schedule, 2, journey(gouda, assen, 14, 20))
  expect [trips_of(schedule, 1), trips_of(schedule, 2), trips_of(schedule, 3)]
    == ["", "van9 1", "van9 2"]
}

test "a bike joins a run on the day it's clean, and not the day before" {
  for (last, expected) in [(7, "2 van9 3"), (8, "2 van13 3")] {
    var schedule = fleet([delft])
    add_and_plan(edit schedule, 1, journey(gouda, assen, 10, 16))
    expect schedule.add_bike(2, city_53, delft, 0)
    add_and_plan(edit schedule, 2, journey(delft, delft, 4, last))
    add_and_plan(edit schedule, 3, journey(gouda, assen, 14, 20))
    expect (trips_of(schedule, 1), trips_of(schedule, 2)) == ("van9 1", expected)
  }
}

test "a party that moves its dates can't take the bike of one that didn't" {
  var schedule = fleet([delft])
  add_and_plan(edit schedule, 1, journey(delft, delft, 20, 26))
  add_and_plan(edit schedule, 2, journey(delft, delft, 10, 16))
  add_and_plan(edit schedule, 2, journey(delft, delft, 15, 21))
  expect trips_of(schedule, 1) == "1"
}

test "a new van run is tomorrow at the soonest" {
  var schedule = fleet([delft])
  add_and_plan(edit schedule, 1, journey(gouda, assen, 11, 11), today: 10)
  expect trips_of(schedule, 1) == ""
  add_and_plan(edit schedule, 2, journey(gouda, assen, 12, 12), today: 10)
  expect trips_of(schedule, 1) == "van11 2"
}

test "a rider keeps their bike, though two new parties could have used it" {
  var schedule = fleet([delft])
  add_and_plan(edit schedule, 1, journey(delft, delft, 10, 30))
  add_and_plan(edit schedule, 2, journey(delft, delft, 5, 11))
  add_and_plan(edit schedule, 3, journey(delft, delft, 20, 26))
  expect trips_of(schedule, 1) == "1"
}

test "of two riders who are waiting, the one who leaves sooner gets a new bike" {
  var schedule = fleet([])
  add_and_plan(edit schedule, 1, journey(delft, gouda, 12, 18))
  add_and_plan(edit schedule, 2, journey(assen, gouda, 11, 17))
  expect schedule.add_bike(1, city_53, delft, 0)
  replan(edit schedule, copy schedule, company(1).depots, Van {}, 0)
  expect trips_of(schedule, 1) == "van10 2"
}

type Town = Int where 1 <= it <= 3
type Start = Int where 1 <= it <= 14
type Nights = Int where 0 <= it <= 3
data Wish { from: Town, to: Town, first: Start, nights: Nights }

// Where a bike is, and the first day on which it can leave.
type Standing = (DepotId, Int)

// Tries every bike, and none, for each journey in turn. It returns the fewest riders without a
// bike, and then the fewest bikes to move by van.
fn best_by_trying_all(journeys: [Journey], bikes: [Standing]) -> (Int, Int) {
  next = journeys.first() else return (0, 0)
  (without, vans) = best_by_trying_all(journeys[1..], bikes)

  var best = (without + 1, vans)
  for at, (depot, ready_on) in bikes {
    days_in_van = if depot == next.from { 0 } else { 1 }
    if ready_on + days_in_van > next.first { continue }
    var moved: List<Standing> = bikes
    moved[at] = (next.to, next.last + 2)
    rest = best_by_trying_all(journeys[1..], moved)
    if (rest.0, rest.1 + days_in_van) < best { best = (rest.0, rest.1 + days_in_van) }
  }

  best
}

test "no plan serves more riders, or serves them all with fewer van moves" (
  homes: [Town; 3],
  wishes: [Wish; 6],
) {
  journeys =
    wishes.map(it => journey(DepotId(it.from), DepotId(it.to), it.first, it.first + it.nights))
  var schedule = fleet(homes.map(it => DepotId(it)))
  for id, wish in journeys { add_rider(edit schedule, id, wish) }
  replan(edit schedule, Schedule(), company(1).depots, Van {}, 0)

  trips = schedule.bikes.values().flat_map(bike => bike.trips)
  (without, vans) =
    best_by_trying_all(journeys.sorted_by(it => it.first), homes.map(it => (DepotId(it), 1)))
  expect trips.count(trip => trip.seat is not none) == 6 - without
  if without == 0 { expect trips.count(trip => trip.seat is none) == vans }

  // Planning again, with nothing changed, shuffles no bikes.
  planned = copy schedule
  replan(edit schedule, planned, company(1).depots, Van {}, 0)
  expect schedule == planned
}
