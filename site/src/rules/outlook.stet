// Reads a schedule the way the office does: by rider, by van run and by depot.
import ./bike { Bike, BikeNumber, Place }
import ./schedule { Schedule }
import ./trips { Day, DepotId, Journey, Seat }

// A rider's bike, and how it reaches them. `before` and `next` are its riders on either side, and
// `van` is the move that brings it.
pub data Ride { bike: BikeNumber, before: Seat?, van: Journey?, next: Seat? }

pub type Rides = Map<Seat, Ride>

pub fn rides(schedule: Schedule) -> Rides {
  var found = Rides()
  for number, bike in schedule.bikes {
    var before: Seat? = none, van: Journey? = none
    for trip in bike.trips {
      seat = trip.seat else {
        van = trip.journey
        continue
      }

      if before is some(earlier) { found[earlier].next = seat }
      found[seat] = Ride { bike: number, before, van, next: none }
      (before, van) = (seat, none)
    }
  }

  found
}

// Every rider whose tour isn't over, with the soonest first.
pub fn open_seats(schedule: Schedule, today: Day) -> List<Seat> {
  var seats = List<Seat>()
  for id, booking in schedule.bookings {
    if booking.journey.last < today { continue }
    for rider, _ in booking.riders { seats.push(Seat { booking: id, rider }) }
  }

  seats.sorted_by(seat => schedule.bookings[seat.booking].journey.first)
}

pub fn without_bike(schedule: Schedule, today: Day) -> List<Seat> {
  served = rides(schedule)
  open_seats(schedule, today).filter(seat => not served.has(seat))
}

// A bike in the van, and the rider who is waiting for it. That's none if they canceled too late to
// stop the van.
pub data Load { bike: BikeNumber, seat: Seat? }
pub data VanRun { day: Day, from: DepotId, to: DepotId, loads: List<Load> }

// Every van run, past or to come, in order of their days.
pub fn van_runs(schedule: Schedule) -> List<VanRun> {
  var loads = Map<(Day, DepotId, DepotId), List<Load>>()
  for number, bike in schedule.bikes {
    for at, trip in bike.trips {
      if trip.seat is not none { continue }
      load = Load { bike: number, seat: bike.trips.get(at + 1)?.seat }
      loads.get_or_insert((trip.journey.first, trip.journey.from, trip.journey.to), []).push(load)
    }
  }

  loads
    .map(((day, from, to), carried) => VanRun {
      day,
      from,
      to,
      loads: carried.sorted_by(it => it.bike),
    })
    .sorted_by(run => (run.day, Int(run.from), Int(run.to)))
}

// How many times a bike is still to be put in the van, counting today's.
pub fn van_moves(schedule: Schedule, today: Day) -> Int {
  van_runs(schedule).filter(run => run.day >= today).sum(run => run.loads.size)
}

// How many riders still have to pick up a bike that an earlier rider leaves at their depot.
pub fn handovers(schedule: Schedule, today: Day) -> Int {
  rides(schedule).count((seat, ride) => {
    schedule.bookings[seat.booking].journey.first >= today
      and ride.before is not none
      and ride.van is none
  })
}

// The bikes that stay at one depot all day.
pub data Stock { ready: Int = 0, cleaning: Int = 0, workshop: Int = 0 }

pub fn Stock.total(self) -> Int { @ready + @cleaning + @workshop }

// Where the whole fleet is on one day.
pub data Census { riding: Int = 0, in_van: Int = 0, depots: Map<DepotId, Stock> = Map() }

pub fn Census.at(self, depot: DepotId) -> Stock { @depots.get(depot) else Stock {} }

pub fn Census.in_depots(self) -> Int { @depots.values().sum(stock => stock.total()) }

pub fn census(schedule: Schedule, day: Day) -> Census {
  var counted = Census {}
  for _, bike in schedule.bikes {
    match bike.place_on(day) {
      :away(trip) => if trip.seat is none { counted.in_van += 1 } else { counted.riding += 1 }
      :ready(depot) => counted.depots.get_or_insert(depot, Stock {}).ready += 1
      :cleaning(depot) => counted.depots.get_or_insert(depot, Stock {}).cleaning += 1
      :workshop(depot) => counted.depots.get_or_insert(depot, Stock {}).workshop += 1
      :not_in_fleet => {}
    }
  }

  counted
}

// Days in a row on which a bike is in the same place.
pub data Stretch { key first: Day, last: Day, place: Place }

pub fn stretches(bike: Bike, first: Day, last: Day) -> List<Stretch> {
  var found = List<Stretch>()
  for day in first..=last {
    place = bike.place_on(day)
    if found.last()?.place == place {
      found[found.size - 1].last = day
    } else {
      found.push(Stretch { first: day, last: day, place })
    }
  }

  found
}

// The other bikes that a rider could have left with on their first day.
pub fn spare_bikes(schedule: Schedule, seat: Seat, today: Day) -> List<BikeNumber> {
  booking = schedule.bookings.get(seat.booking) else return []
  rider = booking.riders.get(seat.rider) else return []
  ride = trips.Trip { journey: booking.journey, seat }

  var spare = List<BikeNumber>()
  for number, bike in schedule.bikes {
    if not rider.fits(bike.model) or not bike.service.allows(today) { continue }
    var idle = bike
    idle.release(today)
    if idle.can_make(ride) { spare.push(number) }
  }

  spare.sorted()
}
