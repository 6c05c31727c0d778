// Registers on the real calendar, for tests of the page and of the van's weekdays. Their days are
// those of March 2027, which begins on a Monday, and everything is entered on the 1st.
import time
import ../rules/change { BikeCount, Change }
import ../rules/register { Register }
import ../rules/trips { Day, DepotId, RiderId }
import ../rules/van { Limits, Run }
import ./examples { assen, book, book_tall, booked, city_53, city_57, delft, gouda, party }

pub fn march(day: Int) -> Day {
  (time.Date.of(2027, 3, day) else panic("not a date")).day_number()
}

pub fn ride(names: [Str], from: DepotId, to: DepotId, first: Int, last: Int) -> Change {
  book(names, from, to, march(first), march(last))
}

pub fn run_on(day: Int, from: DepotId, to: DepotId) -> Run { Run { day: march(day), from, to } }

pub fn booked_in_march(bikes: BikeCount, changes: [Change]) -> Register {
  booked(bikes, changes, today: march(1))
}

// Three bikes start in Delft.
// - Ann and Al ride two of them to Gouda, from 3 to 9 March.
// - Bob takes one of those back to Delft, from 11 to 17 March.
// - The van takes the other to Assen on 12 March, for Cy, who rides to Delft from 13 to 19 March.
// - Dee is with Cy, but is too tall for any of the bikes.
pub fn spring() -> Register {
  var from_assen = party(["Cy", "Dee"], assen, delft, march(13), march(19))
  from_assen.riders[RiderId(2)].height = 190

  parties = [
    ride(["Ann", "Al"], delft, gouda, 3, 9),
    ride(["Bob"], gouda, delft, 11, 17),
    :save_booking(none, from_assen),
  ]

  booked_in_march(3, parties)
}

// The van takes five bikes from Delft to Gouda on the 5th.
pub fn party_of_five() -> Register {
  booked_in_march(5, [ride(["Ann", "Bob", "Cy", "Dee", "Eve"], gouda, delft, 6, 9)])
}

// Bike 1 is clean in Gouda from the 6th, and Bob needs it in Assen on that day.
pub fn ann_then_bob(bob_leaves: Int) -> Register {
  booked_in_march(1, [
    ride(["Ann"], delft, gouda, 2, 4),
    ride(["Bob"], assen, delft, bob_leaves, bob_leaves + 3),
  ])
}

// There's one run a day. Ann leaves bike 1 in Gouda, and the van brings Cy bike 2 on the 7th.
pub fn ann_and_tall_cy() -> Register {
  booked_in_march(1, [
    :set_limits(Limits { most_runs: 1 }),
    :add_bikes(2, 1, city_57, delft),
    ride(["Ann"], delft, gouda, 2, 5),
    book_tall("Cy", assen, delft, march(8), march(11)),
  ])
}

// All the bikes are away from Delft.
pub fn scattered(in_gouda: BikeCount, in_assen: BikeCount, changes: [Change]) -> Register {
  fleet: List<Change> = [
    :remove_bike(1),
    :add_bikes(1, in_gouda, city_53, gouda),
    :add_bikes(in_gouda + 1, in_assen, city_53, assen),
  ]

  booked_in_march(1, fleet + changes)
}

// There's one run a day, and Ann has the only one that's in time. Bob and Cy are flagged.
pub fn ann_has_the_van() -> Register {
  booked_in_march(3, [
    :set_limits(Limits { most_runs: 1 }),
    ride(["Ann"], gouda, delft, 3, 6),
    ride(["Bob", "Cy"], assen, delft, 3, 6),
  ])
}

// Bike 1 is in Gouda and bike 2 in Assen, and the van brings bike 1 to Delft for Ann on the 9th.
pub fn ann_needs_the_van() -> Register { scattered(1, 1, [ride(["Ann"], delft, gouda, 10, 12)]) }

// A run that's booked for Thursday the 4th takes three bikes to Gouda, for a tour on the 8th.
pub fn trio_on_thursday() -> Register {
  booked_in_march(3, [
    ride(["Ann", "Bob", "Cy"], gouda, delft, 8, 11),
    :move_run(run_on(7, delft, gouda), march(4)),
  ])
}
