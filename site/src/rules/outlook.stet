// Reads a schedule the way the office does: by rider, by van run and by depot.
import ./bike { Bike, BikeNumber, Correction, Place }
import ./chains { can_reach }
import ./schedule { Schedule }
import ./sizing { Model }
import ./trips { Day, DepotId, Journey, Seat, Trip, van_trip }
import ./van { Run, Van }

// A rider's bike, and how it reaches them. `before` and `next` are its riders on either side, and
// `van` is the move that brings it. It comes from neither if its place has been corrected since.
pub data Ride { bike: BikeNumber, before: Seat?, van: Journey?, next: Seat? }

// Whether the run that brings the bike is today's, or is still to come.
pub fn Ride.needs_van(self, today: Day) -> Bool { @van is some(run) and run.first >= today }

pub type Rides = Map<Seat, Ride>

pub fn rides(schedule: Schedule) -> Rides {
  // Each rider is shown with the bike that's assigned to them, and with none if there isn't one.
  claim every seat, ride in result {
    schedule.bikes.get(ride.bike) is some(bike) and bike.carries(seat)
  }

  claim every _, bike in schedule.bikes {
    every trip in bike.trips { trip.seat is not some(seat) or result.has(seat) }
  }

  var found = Rides()
  for number, bike in schedule.bikes {
    var latest: Seat? = none, before: Seat? = none, van: Journey? = none
    for at, trip in bike.trips {
      if trip.seat is some(seat) {
        if latest is some(earlier) { found[earlier].next = seat }
        found[seat] = Ride { bike: number, before, van, next: none }
        (latest, before, van) = (seat, seat, none)
      } else {
        van = trip.journey
      }

      if bike.correction_after(at) is not none { (before, van) = (none, none) }
    }
  }

  found
}

// Every rider whose tour isn't over, with the soonest first.
pub fn open_seats(schedule: Schedule, today: Day) -> List<Seat> {
  claim every seat: Seat { result.has(seat) == is_open(schedule, seat, today) }

  var seats = List<Seat>()
  for id, booking in schedule.bookings {
    invariant every seat: Seat {
      seats.has(seat) == (is_open(schedule, seat, today) and not _rest.has(seat.booking))
    }

    if booking.journey.last < today { continue }
    seats.append(booking.riders.keys().map(rider => Seat { booking: id, rider }))
  }

  seats.sorted_by(seat => schedule.bookings[seat.booking].journey.first)
}

pub spec fn is_open(schedule: Schedule, seat: Seat, today: Day) -> Bool {
  booking = schedule.bookings.get(seat.booking) else return false
  booking.riders.has(seat.rider) and booking.journey.last >= today
}

pub fn without_bike(schedule: Schedule, today: Day) -> List<Seat> {
  // Every rider who has no bike is flagged, and nobody else.
  claim every seat: Seat {
    result.has(seat)
      == (is_open(schedule, seat, today)
        and every _, bike in schedule.bikes { not bike.carries(seat) })
  }

  served = rides(schedule)
  open_seats(schedule, today).filter(seat => not served.has(seat))
}

// Whether a bike of this model stands idle for long enough to make the journey, if a van with no
// limits could bring it and then take it on to its next rider.
pub fn has_idle_bike(schedule: Schedule, model: Model, journey: Journey, today: Day) -> Bool {
  schedule.bikes.any((_, bike) => bike.model == model and has_time_for(bike, journey, today))
}

fn has_time_for(bike: Bike, journey: Journey, today: Day) -> Bool {
  idle = bike.as_of(today)
  var depot = idle.ends_at(), ready_on = idle.free_from() else return false
  for trip in bike.trips[idle.trips.size..].filter(it => it.seat is not none) {
    if can_reach(depot, ready_on, journey, today)
        and can_reach(journey.to, journey.ready_on(), trip.journey, today) {
      return true
    }

    (depot, ready_on) = (trip.journey.to, trip.journey.ready_on())
  }

  can_reach(depot, ready_on, journey, today)
}

// A bike in the van, and the rider who is waiting for it. That's none if they canceled too late to
// stop the van, or if the bike's place was corrected afterwards.
pub data Load { bike: BikeNumber, seat: Seat?, correction: Correction? }

// A run, and what it carries.
pub data Manifest { run: Run, loads: List<Load> }

// One for every run that carries something, past or to come.
pub fn manifests(schedule: Schedule) -> List<Manifest> {
  // No bike that goes by van is left off the list.
  claim every number, bike in schedule.bikes {
    every trip in bike.trips {
      if trip.seat is none {
        any it in result {
          it.run == run_of(trip) and it.loads.any(load => load.bike == number)
        }
      }
    }
  }

  found = van_loads(schedule)
  in_order(found.map((run, loads) => Manifest { run, loads: loads.sorted_by(it => it.bike) }))
}

// Runs are listed by day, and then in the order in which their depots were added.
fn in_order(listed: [Manifest]) -> List<Manifest> {
  listed.sorted_by(it => (it.run.day, Int(it.run.from), Int(it.run.to)))
}

fn van_loads(schedule: Schedule) -> Map<Run, List<Load>> {
  claim every number, bike in schedule.bikes {
    every trip in bike.trips { trip.seat is not none or is_loaded(result, number, trip) }
  }

  var loads = Map<Run, List<Load>>()
  for number, bike in schedule.bikes {
    for at, trip in bike.trips {
      if trip.seat is not none { continue }
      correction = bike.correction_after(at)
      seat = if correction is none { bike.trips.get(at + 1)?.seat } else { none }
      run = Run { day: trip.journey.first, from: trip.journey.from, to: trip.journey.to }
      loads.get_or_insert(run, []).push(Load { bike: number, seat, correction })
    }
  }

  loads
}

spec fn run_of(trip: Trip) -> Run {
  Run { day: trip.journey.first, from: trip.journey.from, to: trip.journey.to }
}

spec fn is_loaded(loads: Map<Run, List<Load>>, number: BikeNumber, trip: Trip) -> Bool {
  loads.get(run_of(trip)) is some(carried) and carried.any(load => load.bike == number)
}

// The bikes that a run carries, in order.
pub fn bikes_on(schedule: Schedule, run: Run) -> List<BikeNumber> {
  claim every number: BikeNumber { result.has(number) == is_on(schedule, number, run) }

  trip = run.trip()
  schedule.bikes.keys().filter(number => schedule.bikes[number].trips.has(trip)).sorted()
}

pub spec fn is_on(schedule: Schedule, number: BikeNumber, run: Run) -> Bool {
  schedule.bikes.get(number) is some(bike) and bike.trips.has(van_trip(run.from, run.to, run.day))
}

// The runs that carry something, and the booked ones that don't but whose day is still to come.
pub fn with_empty_runs(loaded: [Manifest], van: Van, today: Day) -> List<Manifest> {
  empty = van.booked_after(today).filter(run => not loaded.any(it => it.run == run))
  in_order(empty.map(run => Manifest { run, loads: [] }) + loaded)
}

// How many times a bike is still to be put in the van, counting today's.
pub fn van_moves(schedule: Schedule, today: Day) -> Int {
  manifests(schedule).filter(it => it.run.day >= today).sum(it => it.loads.size)
}

// How many riders still have to pick up a bike that an earlier rider leaves at their depot.
pub fn handovers(schedule: Schedule, today: Day) -> Int {
  rides(schedule).count((seat, ride) => {
    schedule.bookings[seat.booking].journey.first >= today
      and ride.before is not none
      and ride.van is none
  })
}

// The bikes that stay at one depot all day.
pub data Stock { ready: Int = 0, cleaning: Int = 0, workshop: Int = 0 }

pub fn Stock.total(self) -> Int { @ready + @cleaning + @workshop }

// Where the whole fleet is on one day.
pub data Census { riding: Int = 0, in_van: Int = 0, depots: Map<DepotId, Stock> = Map() }

pub fn Census.at(self, depot: DepotId) -> Stock { @depots.get(depot) else Stock {} }

pub fn Census.in_depots(self) -> Int { @depots.values().sum(stock => stock.total()) }

pub fn census(schedule: Schedule, day: Day) -> Census {
  // Each bike in the fleet is counted once.
  claim result.total() == schedule.bikes.values().count(bike => is_in_fleet(bike, day))

  var counted = Census {}
  for _, bike in schedule.bikes {
    invariant counted.total() + _rest.entry_list().count(it => is_in_fleet(it.value, day))
      == schedule.bikes.entry_list().count(it => is_in_fleet(it.value, day))

    match bike.place_on(day) {
      :away(trip) => if trip.seat is none { counted.in_van += 1 } else { counted.riding += 1 }
      :ready(depot) => counted.depots.get_or_insert(depot, Stock {}).ready += 1
      :cleaning(depot) => counted.depots.get_or_insert(depot, Stock {}).cleaning += 1
      :workshop(depot) => counted.depots.get_or_insert(depot, Stock {}).workshop += 1
      :not_in_fleet => {}
    }
  }

  counted
}

spec fn Census.total(self) -> Int {
  @riding + @in_van + @depots.values().sum(stock => stock.ready + stock.cleaning + stock.workshop)
}

spec fn is_in_fleet(bike: Bike, day: Day) -> Bool { bike.place_on(day) is not :not_in_fleet }

// Days in a row on which a bike is in the same place.
pub data Stretch { key first: Day, last: Day, place: Place }

pub fn stretches(bike: Bike, first: Day, last: Day) -> List<Stretch> {
  var found = List<Stretch>()
  for day in first..=last {
    place = bike.place_on(day)
    if found.last()?.place == place {
      found[found.size - 1].last = day
    } else {
      found.push(Stretch { first: day, last: day, place })
    }
  }

  found
}

// The other bikes that a rider could have left with on their first day.
pub fn spare_bikes(schedule: Schedule, seat: Seat, today: Day) -> List<BikeNumber> {
  booking = schedule.bookings.get(seat.booking) else return []
  rider = booking.riders.get(seat.rider) else return []
  ride = Trip { journey: booking.journey, seat }

  var spare = List<BikeNumber>()
  for number, bike in schedule.bikes {
    if not rider.fits(bike.model) or not rider.fits(bike.model_for(ride)) { continue }
    if not bike.service.allows_all_of(booking.journey) { continue }
    if bike.as_of(today).can_make(ride) { spare.push(number) }
  }

  spare.sorted()
}
