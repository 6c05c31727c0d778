// A small company for tests, with depots in Delft, Gouda and Assen. Gouda is nearer to Delft than
// Assen is.
import ../rules/bike { BikeNumber }
import ../rules/booking { Booking, Rider, Tour, TourId }
import ../rules/change { BikeCount, Change }
import ../rules/depot { Depot, Spot }
import ../rules/register { Register }
import ../rules/sizing { Model }
import ../rules/trips { BookingId, Day, DepotId, Journey, RiderId, Seat }

pub const delft = DepotId(1)
pub const gouda = DepotId(2)
pub const assen = DepotId(3)
pub const city_53 = Model { kind: :city, frame: :m }
pub const city_57 = Model { kind: :city, frame: :l }

// The ids that the first three bookings get.
pub const first_party = BookingId(5)
pub const second_party = BookingId(6)
pub const third_party = BookingId(7)

// Their leaders, for a test that books Ann, Bob and Cy in that order.
pub const ann = leader_of(first_party)
pub const bob = leader_of(second_party)
pub const cy = leader_of(third_party)

pub fn changed(register: Register, changes: [Change], today: Day) -> Register {
  var next = register
  for change in changes { next = next.after(change, today) }
  next
}

// Its bikes are all 53 cm city bikes in Delft, numbered from 1. Cleaning takes a day.
pub fn company(bikes: BikeCount, today: Day = 0) -> Register {
  changed(
    Register(),
    [
      :save_depot(none, Depot { name: "Delft", spot: Spot { x: 80, y: 180 }, cleaning_days: 1 }),
      :save_depot(none, Depot { name: "Gouda", spot: Spot { x: 100, y: 180 }, cleaning_days: 1 }),
      :save_depot(none, Depot { name: "Assen", spot: Spot { x: 230, y: 70 }, cleaning_days: 1 }),
      :save_tour(none, Tour { name: "Cheese Trail", from: delft, to: gouda, days: 7 }),
      :add_bikes(1, bikes, city_53, delft),
    ],
    today,
  )
}

// The company with these bookings, and any other changes, all entered on its first day.
pub fn booked(bikes: BikeCount, changes: [Change], today: Day = 1) -> Register {
  changed(company(bikes, today), changes, today)
}

// Its riders are numbered from 1, and all fit the company's bikes. It's named after the first.
pub fn party(names: [Str], from: DepotId, to: DepotId, first: Day, last: Day) -> Booking {
  var riders = Map<RiderId, Rider>()
  for at, name in names {
    riders[RiderId(at + 1)] = Rider { name, height: 170, kind: :city }
  }

  journey = Journey { from, to, first, last, cleaning_days: 0 }
  Booking { party: "{names[0]}'s party", tour: TourId(4), journey, riders }
}

pub fn book(names: [Str], from: DepotId, to: DepotId, first: Day, last: Day) -> Change {
  :save_booking(none, party(names, from, to, first, last))
}

// A party of one, who needs a City 57 cm.
pub fn book_tall(name: Str, from: DepotId, to: DepotId, first: Day, last: Day) -> Change {
  var booking = party([name], from, to, first, last)
  booking.riders[RiderId(1)].height = 180
  :save_booking(none, booking)
}

pub fn leader_of(booking: BookingId) -> Seat { Seat { booking, rider: RiderId(1) } }

pub fn bike_of(register: Register, seat: Seat) -> BikeNumber? {
  register.schedule.bikes.keys()
    .first_where(number => register.schedule.bikes[number].carries(seat))
}

// A letter for each of the bike's days: Ridden, in the Van, Cleaning or in the Workshop. It's a dot
// when it's ready, and a dash when it isn't in the fleet.
pub fn diary(register: Register, number: BikeNumber, first: Day, last: Day) -> Text {
  var letters = ""
  for day in first..=last {
    letters.add(match register.schedule.bikes[number].place_on(day) {
      :away(trip) => if trip.seat is none { "V" } else { "R" }
      :cleaning(_) => "C"
      :workshop(_) => "W"
      :ready(_) => "."
      :not_in_fleet => "-"
    })
  }

  letters
}
