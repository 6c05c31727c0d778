// The days are those of March, and everything is entered on the 1st.
import json
import ./change { BikeCount, Change }
import ./depot { Depot }
import ./examples {
  assen, bike_of, book, changed, company, delft, diary, first_party, gouda, leader_of, second_party,
  third_party,
}
import ./outlook
import ./register { Register }

const ann = leader_of(first_party)
const bob = leader_of(second_party)
const cy = leader_of(third_party)

fn booked(bikes: BikeCount, parties: [Change]) -> Register {
  changed(company(bikes, 1), parties, 1)
}

fn runs(register: Register) -> List<(Day, DepotId, DepotId)> {
  outlook.van_runs(register.schedule).map(run => (run.day, run.from, run.to))
}

fn place(register: Register, day: Day) -> bike.Place { register.schedule.bikes[1].place_on(day) }

// Ann rides the only bike to Gouda on 2 to 5, and Bob rides it back from the day `first`.
fn handover(first: Day) -> Register {
  booked(1, [book(["Ann"], delft, gouda, 2, 5), book(["Bob"], gouda, delft, first, first + 3)])
}

// The same, but Bob rides from Delft on 8 to 11, so the van takes the bike back on the 7th.
fn by_van() -> Register {
  booked(1, [book(["Ann"], delft, gouda, 2, 5), book(["Bob"], delft, gouda, 8, 11)])
}

test "a bike that's found in another town is cleaned there, and is fetched from there" {
  found = handover(9).after(:correct_place(1, assen), 6)
  expect diary(found, 1, 1, 9) == ".RRRRC.VR"
  expect (place(found, 6), place(found, 7)) == (:cleaning(assen), :ready(assen))
  expect runs(found) == [(8, assen, gouda)] and bike_of(found, bob) == 1
  expect every day in 0..=5 { place(found, day) == place(handover(9), day) }
}

test "a bike's days in the workshop run on where it's found" {
  found = company(1, 1).after(:send_to_workshop(1, 6), 2).after(:correct_place(1, assen), 4)
  expect [3, 4, 5, 6].map(day => place(found, day))
    == [:workshop(delft), :workshop(assen), :workshop(assen), :ready(assen)]
}

test "when the wrong bike was loaded, the rider gets the one that came" {
  planned = booked(2, [book(["Ann"], gouda, delft, 5, 8)])
  one_moved = planned.after(:correct_place(2, gouda), 5)
  expect bike_of(planned, ann) == 1 and bike_of(one_moved, ann) == 1

  both_moved = one_moved.after(:correct_place(1, delft), 5)
  expect bike_of(both_moved, ann) == 2 and place(both_moved, 5) == :ready(delft)
  expect runs(both_moved) == runs(planned)
}

test "a rider who gives up a bike today gets one that's there, though two later riders wanted it" {
  parties = [
    book(["Ann"], delft, delft, 5, 20),
    book(["Bob"], delft, delft, 6, 6),
    book(["Cy"], delft, delft, 8, 9),
  ]

  found = booked(2, parties).after(:correct_place(1, assen), 5)
  expect [ann, bob, cy].map(seat => bike_of(found, seat)) == [2, none, 1]

  slower = booked(2, parties).after(:send_to_workshop(1, 30), 5).after(:correct_place(1, assen), 5)
  expect [ann, bob, cy].map(seat => bike_of(slower, seat)) == [2, none, none]
  expect place(slower, 5) == :workshop(assen)
}

test "a bike comes off today's van wherever it's found, and can leave from there today" {
  depot = each(delft, gouda, assen)
  found = by_van().after(:correct_place(1, depot), 7)
  expect runs(found).is_empty() and place(found, 7) == :ready(depot)
  expect (bike_of(found, bob) == 1) == (depot == delft)
  if depot != delft {
    expect bike_of(found.after(book(["Cy"], depot, gouda, 7, 7), 7), cy) == 1
  }
}

test "a second correction on the same day takes the place of the first" {
  twice = changed(handover(9), [:correct_place(1, assen), :correct_place(1, delft)], 6)
  expect twice == handover(9).after(:correct_place(1, delft), 6)
}

test "a bike can't be put elsewhere while it's out, retired or there already" {
  expect by_van().after(:correct_place(1, assen), each(9, 11)) fails Refusal.out_with(1, bob)
  expect by_van().after(:retire(1), 6).after(:correct_place(1, assen), 6) fails :retired(1)
  expect by_van().after(:correct_place(1, gouda), 6) fails :already_there
  expect by_van().after(:correct_place(1, delft), 8) fails :already_there
  expect by_van().after(:correct_place(2, delft), 6) fails :gone
  expect by_van().after(:correct_place(1, DepotId(99)), 6) fails :gone
}

test "a rider can't have left with a bike that was found at a depot on a later day" {
  riding = booked(2, [book(["Ann"], delft, gouda, 2, 8)]).after(:correct_place(2, assen), 1)
  expect riding.after(:correct_place(2, delft), 2).after(:swap_bike(ann, 2), 4) succeeds

  found = riding.after(:correct_place(2, delft), 3)
  expect found.after(:swap_bike(ann, 2), 4) fails :bike_not_free
  expect outlook.spare_bikes(found.schedule, ann, 4).is_empty()
}

test "a depot where a bike was found has to stay" {
  found = company(1, 1).after(:correct_place(1, assen), 2).after(:correct_place(1, delft), 3)
  expect found.after(:remove_depot(assen), 3) fails :depot_in_use
}

test "a correction that the clock dated too late goes when the date is put right" {
  found = handover(9).after(:correct_place(1, assen), 6)
  expect found.after(:correct_date, 4).schedule == handover(9).schedule
}

// The van takes bikes 1 and 2 to Gouda on the 4th for Ann and Al, and bike 3 to Assen for Bob.
fn two_runs() -> Register {
  booked(3, [book(["Ann", "Al"], gouda, delft, 5, 8), book(["Bob"], assen, delft, 5, 8)])
}

fn depots_on(register: Register, day: Day) -> List<DepotId?> {
  register.schedule.bikes.values().map(bike => bike.depot_on(day))
}

test "a run that didn't go is the same as putting each of its bikes back, and no others" {
  today = each(4, 5)
  stayed = two_runs().after(:correct_run(4, delft, gouda), today)
  expect stayed == changed(two_runs(), [:correct_place(1, delft), :correct_place(2, delft)], today)
  expect depots_on(stayed, 5) == [delft, delft, assen]
  expect (bike_of(stayed, ann), bike_of(stayed, bob)) == (none, 3)
  expect runs(stayed).has((4, delft, gouda)) == (today == 5)
}

test "a bike that has been put back already keeps its new rider when its run is marked" {
  changes = [
    :correct_place(1, delft),
    book(["Cy"], delft, gouda, 5, 6),
    :correct_run(4, delft, gouda),
  ]

  stayed = changed(two_runs(), changes, 5)
  expect bike_of(stayed, cy) == 1 and depots_on(stayed, 5) == [delft, delft, assen]
  expect stayed.after(:correct_run(4, delft, gouda), 5) fails :already_there
}

test "only a run of today or yesterday can be marked, and not if one of its bikes is retired" {
  expect two_runs().after(:correct_run(4, delft, gouda), each(3, 6)) fails :run_not_recent
  expect two_runs().after(:correct_run(4, gouda, delft), 5) fails :gone

  retired = two_runs().after(:retire(2), 4)
  expect retired.after(:correct_run(4, delft, gouda), 5) fails :retired(2)
  expect diary(retired.after(:correct_run(4, delft, gouda), 4), 2, 3, 5) == ".--"
}

test "a corrected register reads back, unless its trips don't follow from its corrections" {
  found = handover(9).after(:correct_place(1, assen), 6)
  text = json.encode(found)
  expect json.try_decode<Register>(text) == found

  damage = each("", `{"day":6,"depot":1}`, `{"day":4,"depot":3},{"day":6,"depot":3}`)
  expect json.try_decode<Register>(text.replace(`{"day":6,"depot":3}`, damage)) is none
}
