import ../testing/examples { ann, assen, bob, book, booked, city_53, city_57, delft, gouda }
import ./register { Register }
import ./van { Run }

fn asked(register: Register, change: Change, today: Day) -> List<Question> {
  about(change, register.schedule, register.after(change, today).schedule, today)
}

// Ann is to ride the only bike to Gouda on the 5th, and Bob is to ride it back.
fn there_and_back() -> Register {
  booked(1, [book(["Ann"], delft, gouda, 5, 5), book(["Bob"], gouda, delft, 7, 9)])
}

const anns_bike = Handout { bike: 1, seat: ann }

test "a change that harms nobody asks nothing" {
  expect asked(there_and_back(), :add_bikes(2, 1, city_53, assen), each(4, 5)).is_empty()
}

test "a bike that leaves today is asked about before the riders who would have none" {
  change = Change.change_model(1, city_57)
  expect asked(there_and_back(), change, 4) == [:leave_short([ann, bob])]
  expect asked(there_and_back(), change, 5)
    == [:still_at_depot([anns_bike]), :leave_short([ann, bob])]
}

test "a correction asks about each rider once" {
  repaired = there_and_back().after(:send_to_workshop(1, 7), 5)
  expect asked(repaired, :correct_place(1, assen), 5)
    == [:give_up([anns_bike]), :leave_short([bob])]
}

test "a swap doesn't ask about the bike that it takes back" {
  register = there_and_back().after(:add_bikes(2, 1, city_53, delft), 5)
  expect asked(register, :swap_bike(ann, 2), 5).is_empty()
}

test "a run that's moved asks about the bikes that can't follow it" {
  register = booked(1, [book(["Ann"], delft, gouda, 2, 4), book(["Bob"], assen, delft, 12, 15)])
  run = Run { day: 11, from: gouda, to: assen }
  expect asked(register, :move_run(run, 5), 1) == [:leave_behind([1], 5)]
  expect asked(register, :move_run(run, 6), 1).is_empty()
}
