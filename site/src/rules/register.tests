import ./examples {
  assen, bike_of, book, changed, city_53, company, delft, first_party, gouda, leader_of, party,
  second_party,
}

const ann = leader_of(first_party)
const bob = leader_of(second_party)

// Ann rides bike 1 to Gouda on days 10 to 16, and Bob rides it on from there on day 18.
fn handover(bikes: BikeCount) -> Register {
  changed(
    company(bikes),
    [book(["Ann"], delft, gouda, 10, 16), book(["Bob"], gouda, assen, 18, 24)],
    0,
  )
}

test "a bike that's due in the workshop is replaced before the tour, but finishes one it's on" {
  before = handover(2).after(:send_to_workshop(1, 40), 9)
  expect (bike_of(before, ann), bike_of(before, bob)) == (2, 2)

  during = handover(2).after(:send_to_workshop(1, 40), 10)
  expect (bike_of(during, ann), bike_of(during, bob)) == (1, 2)
  expect during.schedule.bikes[1].service == :workshop(17, 40)
  expect handover(2).after(:send_to_workshop(1, 17), 10) fails :back_too_soon
}

test "a retired bike serves nobody until it's brought back" {
  retired = handover(1).after(:retire(1), 12)
  expect (bike_of(retired, ann), bike_of(retired, bob)) == (1, none)
  expect bike_of(retired.after(:return_to_service(1), 13), bob) == 1
}

test "a longer cleaning time applies to a bike that's still on the road" {
  slow = Depot { ..handover(1).depots[gouda], cleaning_days: 2 }
  register = handover(1).after(:save_depot(gouda, slow), 12)
  expect (bike_of(register, ann), bike_of(register, bob)) == (1, none)
}

test "a party that has left can change its return, and nothing else" {
  longer = handover(1).after(:save_booking(first_party, party(["Ann"], delft, assen, 10, 20)), 12)
  expect (bike_of(longer, ann), bike_of(longer, bob)) == (1, none)
  expect longer.schedule.bikes[1].ends_at() == assen

  edit_to = [
    (party(["Ann"], delft, gouda, 13, 16), Refusal.has_left),
    (party(["Ann", "Al"], delft, gouda, 10, 16), Refusal.has_left),
    (party(["Ann"], delft, gouda, 10, 11), Refusal.in_the_past),
  ]
  for (booking, refusal) in edit_to {
    _ = handover(1).after(:save_booking(first_party, booking), 12) catch e {
      expect e == refusal
      continue
    }

    expect false
  }
}

test "a booking can be canceled until its first day is over" {
  expect handover(1).after(:cancel(first_party), 10).schedule.bookings.keys() == [second_party]
  expect handover(1).after(:cancel(first_party), 11) fails :has_left
}

test "a bike can be swapped by hand while its tour is on the road" {
  swapped = handover(2).after(:swap_bike(ann, 2), 10)
  expect (bike_of(swapped, ann), bike_of(swapped, bob)) == (2, 2)
  expect swapped.schedule.bikes[1].place_on(10) == :ready(delft)
  expect handover(2).after(:swap_bike(ann, 2), 9) fails :not_started
  expect handover(2).after(:swap_bike(ann, 2), 17) fails :has_ended
  expect handover(2).after(:swap_bike(bob, 2), 18) fails :bike_not_free
}

test "mistakes are refused" {
  register = handover(2)
  shouted = Depot { ..register.depots[delft], name: "DELFT" }
  expect register.after(:save_depot(none, shouted), 0) fails :name_taken
  expect register.after(:remove_depot(assen), 0) fails :depot_in_use
  expect register.after(:remove_tour(TourId(4)), 0) fails :tour_in_use
  expect register.after(:add_bikes(2, 3, city_53, delft), 0) fails :number_taken
  expect register.after(:add_bikes(99_999, 2, city_53, delft), 0) fails :number_taken
  expect register.after(:remove_bike(1), 10) fails :bike_has_history
  expect register.after(book(["Cy"], delft, gouda, 4, 10), 5) fails :in_the_past
  expect register.after(book(["Cy"], delft, gouda, 4000, 4006), 5) fails :too_far_ahead
  expect register.after(:cancel(BookingId(99)), 0) fails :gone
}

test "a saved register reads back, and is incomplete if it names a depot that it doesn't have" {
  expect json.try_decode<Register>(json.encode(handover(2))) == handover(2)
  expect handover(2).is_complete()

  var damaged = handover(2)
  _ = damaged.depots.swap_remove(assen)
  expect not damaged.is_complete()
}
