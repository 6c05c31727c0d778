// The van's limits and booked runs. The days are in March 2027, which begins on a Monday.
import ../testing/examples {
  assen, bike_of, book_tall, changed, city_53, city_57, delft, first_party, gouda, leader_of, party,
  second_party, third_party,
}
import ../testing/march {
  ann_and_tall_cy, ann_has_the_van, ann_needs_the_van, ann_then_bob, booked_in_march, march,
  party_of_five, ride, run_on, scattered, trio_on_thursday,
}
import ./change { Change }
import ./depot { Depot, Spot }
import ./impact
import ./outlook
import ./register { Register }
import ./sizing { Model }

fn then(register: Register, change: Change, day: Int = 1) -> Register {
  register.after(change, march(day))
}

fn with_limits(register: Register, limits: Limits) -> Register {
  then(register, :set_limits(limits))
}

// Each listed run's day, its road and how many bikes it carries.
fn runs(register: Register, day: Int = 1) -> List<(Int, DepotId, DepotId, Int)> {
  outlook.with_empty_runs(outlook.manifests(register.schedule), register.van, march(day))
    .map(it => (it.run.day - march(1) + 1, it.run.from, it.run.to, it.loads.size))
}

// Each rider who has no bike, marked if that's because of the van.
fn flagged(register: Register, day: Int = 1) -> List<Text> {
  outlook.without_bike(register.schedule, march(day)).map(seat => {
    booking = register.schedule.bookings[seat.booking]
    rider = booking.riders[seat.rider]
    is_van = register.is_van_to_blame(rider.model(), booking.journey, march(day))
    if is_van { "{rider.name} (van)" } else { "{rider.name}" }
  })
}

test "a load is split over the last days, and a rider is flagged only when those run out" {
  expect runs(party_of_five()) == [(5, delft, gouda, 5)]

  by_twos = with_limits(party_of_five(), Limits { most_bikes: 2 })
  expect runs(by_twos) == [(3, delft, gouda, 1), (4, delft, gouda, 2), (5, delft, gouda, 2)]

  by_ones = with_limits(by_twos, Limits { most_bikes: 1 })
  expect runs(by_ones) == [2, 3, 4, 5].map(day => (day, delft, gouda, 1))
  expect flagged(by_ones) is [rider] and rider.ends_with("(van)")
  expect runs(with_limits(by_ones, Limits { most_bikes: 60 })) == runs(party_of_five())
}

test "a run keeps off the days off, and comes back with a working day" {
  expect runs(ann_then_bob(8)) == [(7, gouda, assen, 1)]

  sundays = Limits { weekdays_off: [:sunday] }
  rested = with_limits(ann_then_bob(8), sundays)
  expect runs(rested) == [(6, gouda, assen, 1)]

  stranded = with_limits(rested, Limits { ..sundays, dates_off: [march(6)] })
  expect runs(stranded).is_empty() and flagged(stranded) == ["Bob (van)"]
  expect with_limits(stranded, sundays) == rested
}

test "a new day off has to be after today, but one that has passed can stay" {
  limits = Limits { dates_off: [march(3)] }
  expect then(ann_then_bob(8), :set_limits(limits), day: 3) fails Refusal.not_after_today
  rested = with_limits(ann_then_bob(8), limits)
  expect then(rested, :set_limits(Limits { ..limits, most_runs: 1 }), day: 3) succeeds
}

test "another run makes way" {
  expect runs(ann_and_tall_cy()) == [(7, delft, assen, 1)]
  register = then(ann_and_tall_cy(), ride(["Bob"], delft, gouda, 8, 11))
  expect runs(register) == [(6, delft, assen, 1), (7, gouda, delft, 1)]
  expect bike_of(register, leader_of(third_party)) == 1 and flagged(register).is_empty()
}

test "a bike comes from another depot, whether the party or the limits came first" {
  trio = ride(["Ann", "Bob", "Cy"], delft, gouda, 3, 6)
  limits = Change.set_limits(Limits { most_bikes: 2, most_runs: 2 })
  register = scattered(3, 1, each([trio, limits], [limits, trio]))
  expect runs(register) == [(2, gouda, delft, 2), (2, assen, delft, 1)]

  tighter = with_limits(register, Limits { most_bikes: 2, most_runs: 1 })
  expect runs(tighter) == [(2, gouda, delft, 2)]
  expect impact.left_short(register.schedule, tighter.schedule, march(1)).size == 1
}

test "the earlier rider keeps the van, though two could have shared it" {
  register = ann_has_the_van()
  expect runs(register) == [(2, delft, gouda, 1)] and flagged(register) == ["Bob (van)", "Cy (van)"]

  canceled = then(register, :cancel(first_party))
  expect runs(canceled) == [(2, delft, assen, 2)] and flagged(canceled).is_empty()
}

const breda = DepotId(5)
const zwolle = DepotId(6)

// The only run of the 2nd takes Ann and Al their bikes from Gouda. Bob and Dee are flagged.
fn full_van() -> Register {
  booked_in_march(2, [
    :save_depot(none, Depot { name: "Breda", spot: Spot { x: 100, y: 230 }, cleaning_days: 1 }),
    :save_depot(none, Depot { name: "Zwolle", spot: Spot { x: 190, y: 125 }, cleaning_days: 1 }),
    :add_bikes(3, 2, city_53, gouda),
    :add_bikes(5, 2, city_53, breda),
    :add_bikes(7, 1, city_57, breda),
    :set_limits(Limits { most_bikes: 2, most_runs: 1 }),
    ride(["Ann", "Al"], zwolle, breda, 3, 4),
    book_tall("Bob", zwolle, gouda, march(3), march(8)),
    ride(["Cy", "Cas"], gouda, gouda, 4, 7),
    ride(["Dee"], delft, breda, 2, 2),
  ])
}

test "a rider who loses a bike gets the place in the van before one who had none" {
  expect flagged(full_van()) == ["Dee", "Bob (van)"]
  expect outlook.bikes_on(full_van().schedule, run_on(2, gouda, zwolle)) == [3, 4]

  register = then(full_van(), :change_model(3, Model { ..city_53, kind: :electric }))
  expect impact.left_short(full_van().schedule, register.schedule, march(1)).is_empty()
  expect outlook.bikes_on(register.schedule, run_on(2, breda, zwolle)) == [5, 6]
  expect flagged(register).has("Bob (van)")
}

test "under limits too, a new booking does the van's job, and gives it back when it's canceled" {
  register =
    booked_in_march(1, [:set_limits(Limits { most_runs: 1 }), ride(["Ann"], gouda, assen, 18, 24)])
  chained = then(register, ride(["Bob"], delft, gouda, 10, 16))
  expect runs(chained).is_empty() and flagged(chained).is_empty()
  expect runs(then(chained, :cancel(second_party))) == [(17, delft, gouda, 1)]
}

test "the van isn't blamed for a bike that's in use, or that no van could bring in time" {
  (first, last) = each((2, 3), (4, 5), (6, 7))
  register = booked_in_march(1, [
    :set_limits(Limits { most_runs: 1 }),
    ride(["Ann"], delft, delft, 3, 4),
    ride(["Bob"], gouda, gouda, first, last),
  ])

  expect flagged(register) == ["Bob"]
}

test "the van is blamed when it can't bring an idle bike back for its next rider" {
  parties = [ride(["Ann"], delft, delft, 9, 10), ride(["Bob"], delft, gouda, 2, 4)]
  expect flagged(booked_in_march(1, parties)).is_empty()

  limits = Change.set_limits(Limits { weekdays_off: [:saturday, :sunday, :monday] })
  expect flagged(booked_in_march(1, [limits] + parties)) == ["Bob (van)"]
}

test "a booked run doesn't make way, even for a rider, until it's released" {
  cys_run = run_on(7, delft, assen)
  booked = then(then(ann_and_tall_cy(), :book_run(cys_run)), ride(["Bob"], delft, gouda, 8, 11))
  expect runs(booked) == [(7, delft, assen, 1)] and flagged(booked) == ["Bob (van)"]

  released = then(booked, :release_run(cys_run))
  expect bike_of(released, leader_of(third_party)) == 1 and flagged(released).is_empty()
  expect then(released, :release_run(cys_run)) fails Refusal.gone
}

test "a run that isn't booked makes way for one that is, though that has nothing to carry" {
  register = then(ann_and_tall_cy(), :book_run(run_on(7, assen, gouda)))
  expect runs(register) == [(6, delft, assen, 1), (7, assen, gouda, 0)]
  expect runs(register, day: 7) == [(6, delft, assen, 1)]
}

// There are two runs a day and Sundays are off. Both runs are booked on the 4th, and one on the
// 5th.
fn much_booked() -> Register {
  booked_in_march(1, [
    :set_limits(Limits { most_runs: 2, weekdays_off: [:sunday] }),
    :book_run(run_on(4, delft, gouda)),
    :book_run(run_on(4, gouda, assen)),
    :book_run(run_on(5, assen, gouda)),
    :book_run(run_on(9, assen, gouda)),
  ])
}

test "a run can't be booked on a day, or moved to one, that has begun, is off or is taken" {
  (day, why) = each(
    (1, Refusal.not_after_today),
    (7, Refusal.day_off(march(7))),
    (4, Refusal.day_fully_booked(march(4))),
    (5, Refusal.already_booked(run_on(5, assen, gouda))),
  )

  change: Change =
    each(:book_run(run_on(day, assen, gouda)), :move_run(run_on(9, assen, gouda), march(day)))
  expect refusal_of(much_booked(), change) == why
}

fn refusal_of(register: Register, change: Change, day: Int = 1) -> Refusal? {
  _ = register.after(change, march(day)) catch refusal { return refusal }
  none
}

test "only a real road can be booked, and only a listed run after today moved or released" {
  expect refusal_of(much_booked(), :book_run(run_on(6, gouda, gouda))) == :no_road
  expect refusal_of(much_booked(), :book_run(run_on(6, gouda, DepotId(9)))) == :gone
  expect refusal_of(much_booked(), :move_run(run_on(6, gouda, delft), march(8))) == :gone

  run = run_on(5, assen, gouda)
  change: Change = each(:move_run(run, march(8)), :release_run(run))
  expect refusal_of(much_booked(), change, day: 4) is none
  expect refusal_of(much_booked(), change, day: 5) == :run_has_begun
}

test "what a booked run to come would break is refused, naming the run" {
  (change, run): (Change, Run) = each(
    (:set_limits(Limits { most_runs: 1 }), run_on(4, gouda, assen)),
    (:set_limits(Limits { weekdays_off: [:friday] }), run_on(5, assen, gouda)),
    (:set_limits(Limits { dates_off: [march(9)] }), run_on(9, assen, gouda)),
    (:remove_depot(assen), run_on(4, gouda, assen)),
  )

  expect refusal_of(much_booked(), change) == :booked_run_in_the_way(run)
  if change != :set_limits(Limits { dates_off: [march(9)] }) {
    expect then(much_booked(), change, day: 9).is_complete()
  }
}

test "a booked run is used even from further away, but never just to fill it" {
  expect runs(ann_needs_the_van()) == [(9, gouda, delft, 1)]
  booked = then(ann_needs_the_van(), :book_run(run_on(5, assen, delft)))
  expect runs(booked) == [(5, assen, delft, 1)] and bike_of(booked, leader_of(first_party)) == 2

  needless = then(booked, each(:cancel(first_party), :add_bikes(3, 1, city_53, delft)))
  expect runs(needless) == [(5, assen, delft, 0)] and runs(needless, day: 6).is_empty()
}

test "a booked run doesn't take the bike of a rider who'd then have none, or need another run" {
  register = then(ann_needs_the_van(), ride(["Bob"], assen, assen, each(2, 8), 14))
  booked = then(register, :book_run(run_on(5, assen, delft)))
  expect runs(booked) == [(5, assen, delft, 0), (9, gouda, delft, 1)] and flagged(booked).is_empty()
}

test "a booked run takes another rider's bike if a booked run can replace it" {
  register = then(ann_needs_the_van(), ride(["Bob"], assen, assen, 8, 14))
  booked = changed(
    register,
    [:book_run(run_on(5, assen, delft)), :book_run(run_on(6, gouda, assen))],
    march(1),
  )

  expect runs(booked) == [(5, assen, delft, 1), (6, gouda, assen, 1)] and flagged(booked).is_empty()
}

test "a run that's moved takes the bikes that can follow, and the rest are planned afresh" {
  register = with_limits(ann_then_bob(12), Limits { weekdays_off: [:sunday] })
  (listed, monday) = (run_on(11, gouda, assen), run_on(8, gouda, assen))
  moved = then(register, :move_run(listed, march(8)))
  expect runs(moved) == [(8, gouda, assen, 1)] and moved.van.booked == [monday]
  expect impact.left_behind(register.schedule, moved.schedule, listed, march(8)).is_empty()

  early = then(moved, :move_run(monday, march(5)))
  expect runs(early) == [(5, gouda, assen, 0), (11, gouda, assen, 1)]
  expect early.van.booked == [run_on(5, gouda, assen)]
  expect impact.left_behind(moved.schedule, early.schedule, monday, march(5)) == [1]
}

test "a run's own bikes follow it, to a day whose run was full or past another booked run" {
  register = with_limits(party_of_five(), Limits { most_bikes: 2 })
  other = then(register, each(:correct_date, :book_run(run_on(2, delft, gouda))))
  (run, day) = (run_on(5, delft, gouda), march(4))
  moved = then(other, :move_run(run, day))
  expect outlook.bikes_on(moved.schedule, Run { ..run, day })
    == outlook.bikes_on(other.schedule, run)
  expect flagged(moved).is_empty()
}

test "new limits leave today's run alone, but hold for its bikes if it didn't go" {
  limits = Limits { most_bikes: 2, weekdays_off: [:saturday, :sunday] }
  register = then(trio_on_thursday(), :set_limits(limits), day: 4)
  expect runs(register, day: 4) == [(4, delft, gouda, 3)] and flagged(register, day: 4).is_empty()

  missed = then(register, :correct_run(run_on(4, delft, gouda)), day: 4)
  expect runs(missed, day: 4) == [(5, delft, gouda, 2)]
  expect flagged(missed, day: 4) is [rider] and rider.ends_with("(van)")
}

test "when the date was wrong, booked runs come back, but for those that the limits now rule out" {
  fridays = Change.set_limits(Limits { weekdays_off: [:friday] })
  register = then(then(much_booked(), fridays, day: 20), :correct_date, day: 4)
  expect runs(register, day: 4) == [(9, assen, gouda, 0)]
}

test "a party that changes its return keeps the van if the old plan still does" {
  register = booked_in_march(2, [
    :set_limits(Limits { most_runs: 1, dates_off: [march(3)] }),
    ride(["Ann"], gouda, delft, 4, 8),
    ride(["Bob"], assen, delft, 3, 8),
  ])

  expect flagged(register) == ["Bob (van)"]
  shorter = party(["Ann"], gouda, delft, march(4), march(7))
  expect flagged(then(register, :save_booking(first_party, shorter))) == ["Bob (van)"]
}
