import ../testing/examples {
  ann, assen, bike_of, bob, book, changed, city_53, company, delft, diary, first_party, gouda,
  leader_of, party, second_party,
}
import ./change { BikeCount }
import ./service
import ./trips { RiderId }

const al = Seat { booking: first_party, rider: RiderId(2) }

// Ann rides bike 1 to Gouda on days 10 to 16, and Bob rides it on from there on day 18.
fn handover(bikes: BikeCount) -> Register {
  changed(
    company(bikes),
    [book(["Ann"], delft, gouda, 10, 16), book(["Bob"], gouda, assen, 18, 24)],
    0,
  )
}

fn holds_of_bike_1(register: Register) -> List<(service.Reason, Day, Day?)> {
  register.schedule.bikes[1].service.holds.map(hold => (hold.reason, hold.since, hold.back_on))
}

test "a bike that's due in the workshop is replaced before the tour, but finishes one it's on" {
  before = handover(2).after(:send_to_workshop(1, 40), 9)
  expect (bike_of(before, ann), bike_of(before, bob)) == (2, 2)

  during = handover(2).after(:send_to_workshop(1, 40), 10)
  expect (bike_of(during, ann), bike_of(during, bob)) == (1, 2)
  expect holds_of_bike_1(during) == [(:workshop, 17, 40)]
  expect handover(2).after(:send_to_workshop(1, 17), 10) fails :back_too_soon
}

test "a bike that's due in the workshop gets its days there, though its party stays longer" {
  parties = [book(["Ann"], delft, gouda, 10, 16), book(["Bob"], gouda, assen, 23, 29)]
  broken = changed(company(1), parties, 0).after(:send_to_workshop(1, 21), 11)
  longer = broken.after(:save_booking(first_party, party(["Ann"], delft, gouda, 10, 21)), 12)
  expect holds_of_bike_1(longer) == [(:workshop, 22, 26)] and bike_of(longer, bob) is none
}

test "a bike that's found broken at the pick-up is out of service as soon as it's swapped" {
  (change, expected): (Change, bike.Place) =
    each((:send_to_workshop(1, 21), :workshop(delft)), (:retire(1), :not_in_fleet))
  swapped = changed(handover(2), [change, :swap_bike(ann, 2)], 10)
  expect swapped.schedule.bikes[1].place_on(10) == expected
  expect swapped.after(:swap_bike(ann, 1), 10) fails :bike_not_free
}

test "a rider can't be said to have left with a bike that has been in the workshop since" {
  repaired = handover(2).after(:send_to_workshop(2, 13), 11)
  expect repaired.after(:swap_bike(ann, 2), each(12, 14)) fails :bike_not_free
}

test "a bike that's put back in service was still in the workshop until then" {
  sent = handover(2).after(:send_to_workshop(2, 14), 9)
  back = sent.after(:return_to_service(2), 12)
  expect back.after(:swap_bike(ann, 2), 12) fails :bike_not_free
  expect back.schedule.bikes[2].place_on(11) == :workshop(delft)
  expect back.schedule.bikes[2].place_on(12) == :ready(delft)
}

test "every stay and retirement is remembered, and one that's called off on its day isn't" {
  orders: List<(Change, Day)> = [
    (:send_to_workshop(2, 9), 1),
    (:send_to_workshop(2, 4), 2),
    (:retire(2), 5),
    (:return_to_service(2), 7),
    (:send_to_workshop(2, 30), 8),
    (:return_to_service(2), 8),
    (:send_to_workshop(2, 30), 9),
    (:retire(2), 10),
  ]

  var register = company(2)
  for (order, day) in orders { register = register.after(order, day) }
  expect diary(register, 2, 0, 11) == ".WWW.--..W--"
}

test "a retired bike serves nobody until it's brought back" {
  retired = handover(1).after(:retire(1), 12)
  expect (bike_of(retired, ann), bike_of(retired, bob)) == (1, none)
  expect bike_of(retired.after(:return_to_service(1), 13), bob) == 1
}

test "a longer cleaning time applies to a bike that's still on the road" {
  slow = Depot { ..handover(1).depots[gouda], cleaning_days: 2 }
  register = handover(1).after(:save_depot(gouda, slow), 12)
  expect (bike_of(register, ann), bike_of(register, bob)) == (1, none)
}

test "a new cleaning time applies until the day of the drop-off, and not after it" {
  slow = Change.save_depot(gouda, Depot { ..handover(1).depots[gouda], cleaning_days: 2 })
  expect bike_of(handover(1).after(slow, 16), bob) is none

  too_late = handover(1).after(slow, 17)
  expect bike_of(too_late, bob) == 1
  expect too_late.has_depots_cleaning_times(17) and not too_late.has_depots_cleaning_times(16)
}

test "a booking gets its drop-off depot's cleaning time, whatever it comes with" {
  slow = Change.save_depot(assen, Depot { ..company(1).depots[assen], cleaning_days: 3 })
  hasty = party(["Ann"], delft, assen, 10, 16).with_cleaning(each(0, 2))
  register = changed(company(1), [slow, :save_booking(none, hasty)], 0)
  expect register.schedule.bikes[1].ready_on() == 20
}

test "a register whose depot takes longer than its bookings say is planned again" {
  var hasty = handover(1)
  hasty.depots[gouda].cleaning_days = 3
  expect not hasty.has_depots_cleaning_times(12)

  mended = hasty.mended(12)
  expect (bike_of(mended, ann), bike_of(mended, bob)) == (1, none)
  expect bike_of(hasty.after(:add_bikes(2, 1, city_53, assen), 12), bob) == 2
}

test "a party that has left can change its return, and nothing else" {
  longer = handover(1).after(:save_booking(first_party, party(["Ann"], delft, assen, 10, 20)), 12)
  expect (bike_of(longer, ann), bike_of(longer, bob)) == (1, none)
  expect longer.schedule.bikes[1].ends_at() == assen

  edit_to = [
    (party(["Ann"], delft, gouda, 13, 16), Refusal.has_left),
    (party(["Ann", "Al"], delft, gouda, 10, 16), Refusal.has_left),
    (party(["Ann"], delft, gouda, 10, 11), Refusal.in_the_past),
  ]
  for (booking, refusal) in edit_to {
    _ = handover(1).after(:save_booking(first_party, booking), 12) catch e {
      expect e == refusal
      continue
    }

    expect false
  }
}

test "a booking can be canceled until its first day is over" {
  expect handover(1).after(:cancel(first_party), 10).schedule.bookings.keys() == [second_party]
  expect handover(1).after(:cancel(first_party), 11) fails :has_left
}

test "a bike can be swapped by hand while its tour is on the road" {
  swapped = handover(2).after(:swap_bike(ann, 2), 10)
  expect (bike_of(swapped, ann), bike_of(swapped, bob)) == (2, 2)
  expect swapped.schedule.bikes[1].place_on(10) == :ready(delft)
  expect handover(2).after(:swap_bike(ann, 2), 9) fails :not_started
  expect handover(2).after(:swap_bike(ann, 2), 17) fails :has_ended
  expect handover(2).after(:swap_bike(bob, 2), 18) fails :bike_not_free
}

// Ann and Al left on bikes 1 and 2 on day 10, and bikes 3 and 4 stayed in Delft. Al's bike retires
// when it's back, so the planner wouldn't choose it for him again.
fn pair_on_the_road() -> Register {
  booked = company(4).after(book(["Ann", "Al"], delft, gouda, 10, 16), 0)
  register = booked.after(:retire(2), 10)
  expect (bike_of(register, ann), bike_of(register, al)) == (1, 2)
  register
}

test "a swap leaves the rest of the party on their bikes" {
  swapped = pair_on_the_road().after(:swap_bike(ann, 3), each(10, 12, 16))
  expect (bike_of(swapped, ann), bike_of(swapped, al)) == (3, 2)
  expect pair_on_the_road().after(:swap_bike(ann, 2), 10) fails :bike_not_free
}

test "a rider who joins on the first day gets a spare bike, and the others keep theirs" {
  larger = party(["Ann", "Al", "Amy"], delft, gouda, 10, 16)
  register = pair_on_the_road().after(:save_booking(first_party, larger), 10)
  amy = Seat { booking: first_party, rider: RiderId(3) }
  expect [ann, al, amy].map(seat => bike_of(register, seat)) == [1, 2, 3]
}

test "a height that's corrected on the first day changes only that bike, if it no longer fits" {
  tall_bike = Change.add_bikes(5, 1, Model { kind: :city, frame: :l }, delft)
  (height, expected) = each((174, 1), (175, 5))

  var corrected = party(["Ann", "Al"], delft, gouda, 10, 16)
  corrected.riders[ann.rider].height = height
  register = changed(pair_on_the_road(), [tall_bike, :save_booking(first_party, corrected)], 10)
  expect (bike_of(register, ann), bike_of(register, al)) == (expected, 2)
}

test "a rider who drops out on the first day leaves the others their bikes" {
  var smaller = party(["Ann", "Al"], delft, gouda, 10, 16)
  _ = smaller.riders.swap_remove(ann.rider)
  register = pair_on_the_road().after(:save_booking(first_party, smaller), 10)
  expect (bike_of(register, ann), bike_of(register, al)) == (none, 2)
}

test "a party on the road keeps its return when its tour, depot or bike is changed" {
  before = pair_on_the_road()
  change: Change = each(
    :save_tour(TourId(4), Tour { name: "Cheese Trail", from: delft, to: assen, days: 9 }),
    :save_depot(gouda, Depot { ..before.depots[gouda], cleaning_days: 3 }),
    :send_to_workshop(1, 30),
    :retire(1),
  )

  [ride] = before.after(change, 12).schedule.bikes[1].trips else panic("there should be one trip")
  expect (ride.seat, ride.journey.to, ride.journey.last) == (ann, gouda, 16)
}

test "a party that moves its start to today can't take the bike of one that didn't move" {
  parties = [book(["Ann"], delft, delft, 20, 26), book(["Bob"], delft, delft, 12, 18)]
  before = changed(company(1), parties, 0)
  sooner = before.after(:save_booking(second_party, party(["Bob"], delft, gouda, 10, 22)), 10)
  expect (bike_of(sooner, ann), bike_of(sooner, bob)) == (1, none)

  shorter = before.after(:save_booking(second_party, party(["Bob"], delft, gouda, 10, 16)), 10)
  expect (bike_of(shorter, ann), bike_of(shorter, bob)) == (1, 1)
}

test "a party that hasn't left gives up its place by staying longer" {
  parties = [book(["Ann"], delft, delft, 10, 16), book(["Bob"], delft, gouda, 18, 24)]
  longer = Change.save_booking(first_party, party(["Ann"], delft, delft, 10, 20))
  register = changed(company(1), parties + [longer], 0)
  expect (bike_of(register, ann), bike_of(register, bob)) == (none, 1)
}

test "a rider who asks for another model can't take it from one who had it" {
  var ann_electric = party(["Ann"], delft, gouda, 10, 16)
  var bob_electric = party(["Bob"], delft, gouda, 12, 18)
  ann_electric.riders[ann.rider].kind = :electric
  bob_electric.riders[bob.rider].kind = :electric

  changes = [
    :add_bikes(2, 1, Model { ..city_53, kind: :electric }, delft),
    book(["Ann"], delft, gouda, 10, 16),
    :save_booking(none, bob_electric),
    :save_booking(first_party, ann_electric),
  ]

  register = changed(company(1), changes, 0)
  expect (bike_of(register, ann), bike_of(register, bob)) == (none, 2)
}

test "a new cleaning time doesn't cost a rider their place" {
  changes = [
    book(["Ann"], delft, gouda, 20, 26),
    book(["Bob"], delft, assen, 15, 21),
    :save_depot(gouda, Depot { ..company(1).depots[gouda], cleaning_days: 2 }),
  ]

  register = changed(company(1), changes, 0)
  expect (bike_of(register, ann), bike_of(register, bob)) == (1, none)
}

test "a party that comes back early can hand in its bikes today" {
  back = handover(1).after(:save_booking(first_party, party(["Ann"], delft, delft, 10, 12)), 12)
  expect back.schedule.bikes[1].place_on(13) == :cleaning(delft)
}

test "a change is refused if it names something that another tab has removed" {
  (no_depot, no_tour) = (DepotId(99), TourId(99))
  register = handover(2)
  tour = register.tours[TourId(4)]
  change: Change = each(
    book(["Cy"], no_depot, gouda, 4, 10),
    book(["Cy"], delft, no_depot, 4, 10),
    :save_booking(none, Booking { ..party(["Cy"], delft, gouda, 4, 10), tour: no_tour }),
    :save_booking(BookingId(99), party(["Cy"], delft, gouda, 4, 10)),
    :save_depot(no_depot, Depot { ..register.depots[delft], name: "Edam" }),
    :save_tour(no_tour, tour),
    :save_tour(none, Tour { ..tour, from: no_depot }),
    :save_tour(none, Tour { ..tour, to: no_depot }),
    :add_bikes(3, 1, city_53, no_depot),
    :remove_bike(99),
    :retire(99),
    :swap_bike(leader_of(BookingId(99)), 1),
  )

  expect register.after(change, 0) fails :gone
}

test "removing a tour leaves the others" {
  tour = Tour { name: "Hunebed Way", from: gouda, to: assen, days: 5 }
  register = changed(company(1), [:save_tour(none, tour), :remove_tour(TourId(4))], 0)
  expect register.tours.values() == [tour]
}

test "mistakes are refused" {
  register = handover(2)
  shouted = Depot { ..register.depots[delft], name: "DELFT" }
  expect register.after(:save_depot(none, shouted), 0) fails :name_taken
  expect register.after(:remove_depot(assen), 0) fails :depot_in_use
  expect register.after(:remove_tour(TourId(4)), 0) fails :tour_in_use
  expect register.after(:add_bikes(2, 3, city_53, delft), 0) fails :number_taken
  expect register.after(:add_bikes(99_999, 2, city_53, delft), 0) fails :number_taken
  expect register.after(:remove_bike(1), 10) fails :bike_has_history
  expect register.after(book(["Cy"], delft, gouda, 4, 10), 5) fails :in_the_past
  expect register.after(book(["Cy"], delft, gouda, 4000, 4006), 5) fails :too_far_ahead
  expect register.after(:cancel(BookingId(99)), 0) fails :gone
  expect register.after(:send_to_workshop(1, 4000), 5) fails :too_far_ahead
}

test "a saved register reads back, and is incomplete if it names a depot that it doesn't have" {
  expect json.try_decode<Register>(json.encode(handover(2))) == handover(2)
  expect handover(2).is_complete()

  var damaged = handover(2)
  _ = damaged.depots.swap_remove(assen)
  expect not damaged.is_complete()
}

test "a register is incomplete if a booking's tour is missing, or an id would be given out again" {
  var damaged = handover(2)
  match each("no tour", "depot's id", "tour's id") {
    "no tour" => damaged.tours.clear()
    "depot's id" => damaged.depots[DepotId(damaged.next_id)] = damaged.depots[delft]
    else => damaged.tours[TourId(damaged.next_id)] = damaged.tours[TourId(4)]
  }

  expect not damaged.is_complete()
}
