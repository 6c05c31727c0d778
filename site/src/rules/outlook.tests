import ../testing/examples {
  assen, book, changed, company, delft, first_party, gouda, leader_of, second_party, third_party,
}
import ./service { Hold }

// Ann and Al ride to Gouda. Bob takes one of their bikes on, and the van brings Cy the other.
fn plan() -> Schedule {
  changed(
    company(3),
    [
      book(["Ann", "Al"], delft, gouda, 10, 16),
      book(["Bob"], gouda, delft, 18, 24),
      book(["Cy"], assen, delft, 20, 26),
    ],
    0,
  ).schedule
}

test "a ride says who has the bike before and after" {
  found = rides(plan())
  bob = found[leader_of(second_party)]
  expect bob.before?.booking == first_party and bob.van is none and bob.next is none
  expect found.count((_, ride) => ride.next is not none) == 2
}

test "a van run lists its bikes and who they're for" {
  [only] = manifests(plan()) else panic("there should be one run")
  expect only.run == Run { day: 19, from: gouda, to: assen }
  expect only.loads.map(load => load.seat) == [leader_of(third_party)]
}

test "every bike is counted once a day" {
  counted = census(plan(), each(0..30))
  expect counted.riding + counted.in_van + counted.in_depots() == 3
}

test "the count tells cleaning from ready, and the van from the road" {
  expect census(plan(), 17).at(gouda) == Stock { cleaning: 2 }
  expect census(plan(), 19) is Census { riding: 1, in_van: 1, .. }
  expect census(plan(), 19).at(delft) == Stock { ready: 1 }
}

test "the spare bikes are those that nobody else left with" {
  taken = rides(plan()).filter((seat, _) => seat.booking == first_party).values().map(it => it.bike)
  expect spare_bikes(plan(), leader_of(first_party), 10)
    == [1, 2, 3].filter(it => not taken.has(it))
}

test "a bike in the workshop is counted there, and isn't offered as a spare" {
  var schedule = plan()
  expect schedule.set_service(3, Hold { reason: :workshop, since: 11, back_on: 14 }, 11)
  expect census(schedule, 12).at(delft) == Stock { workshop: 1 }
  expect spare_bikes(schedule, leader_of(first_party), 12).is_empty()
}

test "a bike that's only planned for a later rider is a spare too" {
  parties = [book(["Ann"], delft, gouda, 10, 16), book(["Bob"], delft, gouda, 12, 18)]
  expect spare_bikes(changed(company(2), parties, 0).schedule, leader_of(first_party), 10) == [2]
}

test "a van move counts until its day is over" {
  expect van_moves(plan(), 19) == 1 and van_moves(plan(), 20) == 0
}
