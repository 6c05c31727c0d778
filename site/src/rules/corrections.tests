// The days are those of March, and everything is entered on the 1st.
import json
import ../testing/examples {
  ann, assen, bike_of, bob, book, booked, changed, city_53, city_57, company, cy, delft, diary,
  first_party, gouda,
}
import ./change { Change }
import ./depot { Depot }
import ./outlook
import ./register { Register }
import ./van { Run }

fn runs(register: Register) -> List<(Day, DepotId, DepotId)> {
  outlook.manifests(register.schedule).map(it => (it.run.day, it.run.from, it.run.to))
}

fn place(register: Register, day: Day) -> bike.Place { register.schedule.bikes[1].place_on(day) }

// Ann rides the only bike to Gouda on 2 to 5, and Bob rides it back from the day `first`.
fn handover(first: Day) -> Register {
  booked(1, [book(["Ann"], delft, gouda, 2, 5), book(["Bob"], gouda, delft, first, first + 3)])
}

// The same, but Bob rides from Delft on 8 to 11, so the van takes the bike back on the 7th.
fn by_van() -> Register {
  booked(1, [book(["Ann"], delft, gouda, 2, 5), book(["Bob"], delft, gouda, 8, 11)])
}

test "a bike that's found in another town is cleaned there, and is fetched from there" {
  found = handover(9).after(:correct_place(1, assen), 6)
  expect diary(found, 1, 1, 9) == ".RRRRC.VR"
  expect (place(found, 6), place(found, 7)) == (:cleaning(assen), :ready(assen))
  expect runs(found) == [(8, assen, gouda)] and bike_of(found, bob) == 1
  expect every day in 0..=5 { place(found, day) == place(handover(9), day) }
}

test "a bike's days in the workshop run on where it's found" {
  found = company(1, 1).after(:send_to_workshop(1, 6), 2).after(:correct_place(1, assen), 4)
  expect [3, 4, 5, 6].map(day => place(found, day))
    == [:workshop(delft), :workshop(assen), :workshop(assen), :ready(assen)]
}

test "when the wrong bike was loaded, the rider gets the one that came" {
  planned = booked(2, [book(["Ann"], gouda, delft, 5, 8)])
  one_moved = planned.after(:correct_place(2, gouda), 5)
  expect bike_of(planned, ann) == 1 and bike_of(one_moved, ann) == 1

  both_moved = one_moved.after(:correct_place(1, delft), 5)
  expect bike_of(both_moved, ann) == 2 and place(both_moved, 5) == :ready(delft)
  expect runs(both_moved) == runs(planned)
}

test "a rider who gives up a bike today gets one that's there, though two later riders wanted it" {
  parties = [
    book(["Ann"], delft, delft, 5, 20),
    book(["Bob"], delft, delft, 6, 6),
    book(["Cy"], delft, delft, 8, 9),
  ]

  found = booked(2, parties).after(:correct_place(1, assen), 5)
  expect [ann, bob, cy].map(seat => bike_of(found, seat)) == [2, none, 1]

  slower = booked(2, parties).after(:send_to_workshop(1, 30), 5).after(:correct_place(1, assen), 5)
  expect [ann, bob, cy].map(seat => bike_of(slower, seat)) == [2, none, none]
  expect place(slower, 5) == :workshop(assen)
}

test "a bike comes off today's van wherever it's found, and can leave from there today" {
  depot = each(delft, gouda, assen)
  found = by_van().after(:correct_place(1, depot), 7)
  expect runs(found).is_empty() and place(found, 7) == :ready(depot)
  expect (bike_of(found, bob) == 1) == (depot == delft)
  if depot != delft {
    expect bike_of(found.after(book(["Cy"], depot, gouda, 7, 7), 7), cy) == 1
  }
}

test "a second correction on the same day takes the place of the first" {
  twice = changed(handover(9), [:correct_place(1, assen), :correct_place(1, delft)], 6)
  expect twice == handover(9).after(:correct_place(1, delft), 6)
}

test "a bike can't be put elsewhere while it's out, retired or there already" {
  expect by_van().after(:correct_place(1, assen), each(9, 11)) fails Refusal.out_with(1, bob)
  expect by_van().after(:retire(1), 6).after(:correct_place(1, assen), 6) fails :retired(1)
  expect by_van().after(:correct_place(1, gouda), 6) fails :already_there
  expect by_van().after(:correct_place(1, delft), 8) fails :already_there
  expect by_van().after(:correct_place(2, delft), 6) fails :gone
  expect by_van().after(:correct_place(1, DepotId(99)), 6) fails :gone
}

test "a rider can't have left with a bike that was found at a depot on a later day" {
  riding = booked(2, [book(["Ann"], delft, gouda, 2, 8)]).after(:correct_place(2, assen), 1)
  expect riding.after(:correct_place(2, delft), 2).after(:swap_bike(ann, 2), 4) succeeds

  found = riding.after(:correct_place(2, delft), 3)
  expect found.after(:swap_bike(ann, 2), 4) fails :bike_not_free
  expect outlook.spare_bikes(found.schedule, ann, 4).is_empty()
}

test "a depot where a bike was found has to stay" {
  found = company(1, 1).after(:correct_place(1, assen), 2).after(:correct_place(1, delft), 3)
  expect found.after(:remove_depot(assen), 3) fails :depot_in_use
}

test "a correction that the clock dated too late goes when the date is put right" {
  found = handover(9).after(:correct_place(1, assen), 6)
  expect found.after(:correct_date, 4).schedule == handover(9).schedule
}

const to_gouda = Run { day: 4, from: delft, to: gouda }

// The van takes bikes 1 and 2 to Gouda on the 4th for Ann and Al, and bike 3 to Assen for Bob.
fn two_runs() -> Register {
  booked(3, [book(["Ann", "Al"], gouda, delft, 5, 8), book(["Bob"], assen, delft, 5, 8)])
}

fn depots_on(register: Register, day: Day) -> List<DepotId?> {
  register.schedule.bikes.values().map(bike => bike.depot_on(day))
}

test "a run that didn't go is the same as putting each of its bikes back, and no others" {
  today = each(4, 5)
  stayed = two_runs().after(:correct_run(to_gouda), today)
  expect stayed == changed(two_runs(), [:correct_place(1, delft), :correct_place(2, delft)], today)
  expect depots_on(stayed, 5) == [delft, delft, assen]
  expect (bike_of(stayed, ann), bike_of(stayed, bob)) == (none, 3)
  expect runs(stayed).has((4, delft, gouda)) == (today == 5)
}

test "a bike that has been put back already keeps its new rider when its run is marked" {
  changes = [:correct_place(1, delft), book(["Cy"], delft, gouda, 5, 6), :correct_run(to_gouda)]

  stayed = changed(two_runs(), changes, 5)
  expect bike_of(stayed, cy) == 1 and depots_on(stayed, 5) == [delft, delft, assen]
  expect stayed.after(:correct_run(to_gouda), 5) fails :already_there
}

test "only a run of today or yesterday can be marked, and not if one of its bikes is retired" {
  expect two_runs().after(:correct_run(to_gouda), each(3, 6)) fails :run_not_recent
  expect two_runs().after(:correct_run(Run { day: 4, from: gouda, to: delft }), 5) fails :gone

  retired = two_runs().after(:retire(2), 4)
  expect retired.after(:correct_run(to_gouda), 5) fails :retired(2)
  expect diary(retired.after(:correct_run(to_gouda), 4), 2, 3, 5) == ".--"
}

fn late(register: Register, last: Day, to: DepotId, today: Day) -> Register {
  register.after(:correct_return(first_party, last, to), today)
}

test "a party that's still on the road keeps its bike, and the next has it only if it's clean" {
  (last, expected, bobs) = each((6, "RRRRRCRRRR", some(1)), (7, "RRRRRRC...", none))
  register = late(handover(8), last, gouda, 6)
  expect diary(register, 1, 2, 11) == expected
  expect (bike_of(register, ann), bike_of(register, bob)) == (1, bobs)
}

test "a late return strikes out just the trips that couldn't have been made" {
  // Each is made on the 8th, when Bob is to leave.
  (last, to, expected) = each(
    (7, gouda, "RRRRRRC."),
    (6, gouda, "RRRRRC.."),
    (5, assen, "RRRRC..."),
    (6, delft, "RRRRRCRR"),
    (9, delft, "RRRRRRRR"),
  )

  register = late(by_van(), last, to, 8)
  expect diary(register, 1, 2, 9) == expected and runs(register).is_empty()
  expect register.schedule.bikes[1].trips[0].journey.to == to
}

test "a van trip stays if the bike was back in time for it, though it's today's or over" {
  register = booked(1, [book(["Ann"], delft, gouda, 2, 5), book(["Bob"], delft, gouda, 10, 11)])
  corrected = late(register, 7, gouda, each(9, 10))
  expect diary(corrected, 1, 2, 11) == "RRRRRRCVRR" and bike_of(corrected, bob) == 1
}

test "a rider who leaves today gets another bike when the late party still has theirs" {
  register = late(handover(8).after(:add_bikes(2, 1, city_53, gouda), 7), 8, gouda, 8)
  expect (bike_of(register, ann), bike_of(register, bob)) == (1, 2)
}

test "a late party's bikes need the time that the drop-off takes now" {
  (last, to, expected) = each((6, gouda, "RRRRRCCC."), (5, assen, "RRRRC...."))
  register = booked(2, [book(["Ann", "Al"], delft, gouda, 2, 5)])
  slow = register.after(:save_depot(gouda, Depot { ..register.depots[gouda], cleaning_days: 3 }), 9)
  expect diary(late(slow, last, to, 12), each(1, 2), 2, 10) == expected
}

test "a stay or a retirement that would overlap the ride moves with the hand-in" {
  // Ann's ride ended on the 5th. On the 12th it's said to have ended on the 7th, or to run to the
  // 13th.
  (orders, until_7th, until_13th): (List<(Change, Day)>, Str, Str) = each(
    ([(:send_to_workshop(1, 9), 3)], "RRWWW......", "RRRRRRRRWWW"),
    ([(:send_to_workshop(1, 9), 7)], "RRWW.......", "RRRRRRRRWW."),
    ([(:send_to_workshop(1, 11), 9)], "RRCWW......", "RRRRRRRRWW."),
    ([(:send_to_workshop(1, 7), 6), (:send_to_workshop(1, 12), 10)], "RRW.WW.....", "RRRRRRRRWWW"),
    ([(:retire(1), 6)], "RR---------", "RRRRRRRR---"),
    ([(:retire(1), 6), (:return_to_service(1), 10)], "RR--.......", "RRRRRRRRC.."),
    ([(:send_to_workshop(1, 9), 6), (:retire(1), 9)], "RRW--------", "RRRRRRRR---"),
    (
      [(:send_to_workshop(1, 9), 6), (:retire(1), 9), (:return_to_service(1), 11)],
      "RRW--WW....",
      "RRRRRRRRWWW",
    ),
  )

  var register = booked(1, [book(["Ann"], delft, gouda, 2, 5)])
  for (order, day) in orders { register = register.after(order, day) }
  expect diary(late(register, 7, gouda, 12), 1, 6, 16) == until_7th
  expect diary(late(register, 13, gouda, 12), 1, 6, 16) == until_13th
}

test "a stay that was to follow today's tour follows on from the one that a late return moves" {
  (last, expected) = each((7, "RRRWWWWWWWWWWWW...."), (12, "RRRRRRRRWWWWWWW...."))
  parties = [book(["Ann"], delft, gouda, 2, 4), book(["Bob"], gouda, delft, 9, 16)]
  register = booked(1, parties).after(:send_to_workshop(1, 9), 5).after(:send_to_workshop(1, 20), 9)
  expect diary(register, 1, 5, 23) == "WWWWRRRRRRRRWWW...."
  expect diary(late(register, last, gouda, 9), 1, 5, 23) == expected
}

test "a van trip is struck out if the bike was then still in the workshop" {
  register = booked(1, [book(["Ann"], delft, gouda, 2, 5), book(["Bob"], delft, gouda, 10, 11)])
  repaired = register.after(:send_to_workshop(1, 9), 6)
  expect diary(repaired, 1, 5, 11) == "RWWWVRR"
  expect diary(late(repaired, 6, gouda, 10), 1, 5, 11) == "RRWWW.."
}

test "a return can't be corrected once one of its bikes has left again or has been corrected" {
  expect late(by_van(), 7, gouda, each(9, 20)) fails Refusal.left_since(1, bob)
  found = handover(9).after(:correct_place(1, assen), 6)
  expect late(found, 6, gouda, each(6, 8)) fails :corrected_since(1, 6)

  pair = booked(2, [book(["Ann", "Al"], delft, gouda, 2, 5)])
  expect late(pair.after(:correct_place(2, assen), 9), 6, gouda, 9) fails :corrected_since(2, 9)

  // A correction on the morning that they left is before their ride.
  parties = [:correct_place(1, gouda), book(["Ann"], gouda, delft, 1, 5)]
  expect late(booked(1, parties), 6, delft, 9) succeeds
}

test "only the return of a tour that's over can be corrected, and never to an earlier day" {
  expect late(by_van(), 7, gouda, 5) fails :not_over
  expect late(by_van(), 4, assen, 6) fails :not_later
  expect late(by_van(), 5, gouda, 6) fails :already_there
  expect late(by_van(), 91, gouda, 6) succeeds
  expect late(by_van(), 92, gouda, 6) fails :too_long
  expect late(by_van(), 6, DepotId(99), 6) fails :gone
  expect late(company(1, 1), 6, gouda, 6) fails :gone
}

test "a corrected register reads back, unless its trips don't follow from its corrections" {
  found = handover(9).after(:correct_place(1, assen), 6)
  text = json.encode(found)
  expect json.try_decode<Register>(text) == found

  damage = each("", `{"day":6,"depot":1}`, `{"day":4,"depot":3},{"day":6,"depot":3}`)
  expect json.try_decode<Register>(text.replace(`{"day":6,"depot":3}`, damage)) is none
}

test "a bike is left alone during a van trip that a file says takes several days" {
  text = json.encode(booked(1, [book(["Ann"], gouda, delft, 5, 8)]))
  slow = json.decode<Register>(text.replace(`"first":4,"last":4`, `"first":2,"last":4`))
  change: Change = each(:correct_place(1, assen), :change_model(1, city_57))
  expect slow.after(change, 3) fails :bike_not_free
}
