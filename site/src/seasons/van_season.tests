// Random seasons in which the van has limits and booked runs.
import random { Rng }
import ../rules/change { Change }
import ../rules/depot { Depot, Spot }
import ../rules/outlook
import ../rules/register { Register }
import ../rules/van { Limits }
import ../testing/examples { assen, changed, city_53, city_57, company, gouda, party }
import ./checks { expect_sound }
import ./plan_checks { expect_no_queue_jumping }
import ./play { Season, Turn, play }
import ./steps { busy_step, change_for, days_passed, random_limits, troubled_step, van_change }
import ./van_checks {
  can_drive, expect_booked_runs_stay, expect_flags_are_needed,
  expect_those_who_had_a_bike_come_first, expect_vans_are_well_used, loads_to_come, waiting,
  work_of,
}

// With no `limits`, the office keeps changing them, and books, moves and releases runs.
fn play_with_van(seed: u64, limits: Limits?) -> Season {
  var rng = random.new(seed)
  opening: List<Change> = [
    :add_bikes(3, 1 + rng.below(3), city_53, gouda),
    :add_bikes(6, 2, city_57, assen),
    :set_limits(limits else random_limits(edit rng, 0)),
  ]

  play(changed(company(2), opening, 0), 50, (register, edit today) => {
    step = if rng.below(4) == 0 { troubled_step(edit rng) } else { busy_step(edit rng) }
    today += days_passed(step)
    if limits is none and rng.below(4) == 0 {
      van_change(edit rng, register, today)
    } else {
      change_for(step, register, today)
    }
  })
}

test "over a season, the van can drive every plan, and no rider goes without for nothing" (
  seed: u64,
) {
  set_time_limit(120s)

  for Turn { before, after, change, today } in play_with_van(seed, none).turns {
    expect_sound(before, after, change, today)
    expect can_drive(after.van, loads_to_come(after.schedule.bikes.values(), today), today)
    expect_no_queue_jumping(before, after, change, today)
    expect_booked_runs_stay(before.van, after.van, change)
    expect_flags_are_needed(after, today)
    expect_those_who_had_a_bike_come_first(before, after, change, today)
    expect_vans_are_well_used(after, today)

    // The plan needn't be the best, so planning again may improve it. Otherwise nothing is
    // shuffled.
    again = after.after(:correct_date, today)
    expect again == after or work_of(again, today) < work_of(after, today)
  }
}

// A random season found this one.
test "a booked run is used, though its road is full on a later day" {
  for turn in play_with_van(12247123191786561128, none).turns {
    expect_vans_are_well_used(turn.after, turn.today)
  }
}

test "limits that are never reached cost no rider a bike, and the van no more work" (seed: u64) {
  set_time_limit(120s)

  for Turn { after, today, .. } in play_with_van(seed, Limits { most_bikes: 60 }).turns {
    // Planning again without limits starts from this plan, and keeps it unless there's a better
    // one.
    unlimited = after.after(:set_limits(Limits {}), today)
    expect waiting(unlimited, today) == waiting(after, today)
    expect outlook.van_moves(unlimited.schedule, today) == outlook.van_moves(after.schedule, today)
  }
}

// The bikes are at three of eight depots, and far more riders need the van in the next few days
// than it has room for.
fn crowded(edit rng: Rng) -> Register {
  var register = company(1)
  for name in ["Edam", "Ede", "Epe", "Goes", "Urk"] {
    spot = Spot { x: rng.below(300), y: rng.below(300) }
    register = register.after(:save_depot(none, Depot { name, spot, cleaning_days: 0 }), 0)
  }

  depots = register.depots.keys()
  var changes: List<Change> = [:set_limits(Limits { most_bikes: 2, most_runs: 1 })]
  for number in 2..=32 {
    model = if rng.below(3) == 0 { city_57 } else { city_53 }
    changes.push(:add_bikes(number, 1, model, depots[rng.below(3)]))
  }

  for _ in 0..32 {
    (from, to, first) = (depots[rng.below(8)], depots[rng.below(8)], 2 + rng.below(4))
    names: List<Str> = if rng.below(2) == 0 { ["Ann", "Al"] } else { ["Bob"] }
    var booking = party(names, from, to, first, first + rng.below(3))
    for _, edit rider in booking.riders {
      rider.height = if rng.below(3) == 0 { 175 } else { 170 }
    }

    changes.push(:save_booking(none, booking))
  }

  changed(register, changes, 0)
}

test "when the van is full, whatever is taken away, its room goes first to those who had a bike" (
  seed: u64,
) {
  set_time_limit(120s)

  var rng = random.new(seed)
  before = crowded(edit rng)
  var changes = before.schedule.bookings.keys().map(id => Change.cancel(id))
  for number, bike in before.schedule.bikes {
    changes.push(:change_model(number, if bike.model == city_53 { city_57 } else { city_53 }))
  }

  for day in 1..=4 {
    changes.push(:set_limits(Limits { ..before.van.limits, dates_off: [day] }))
  }

  changes.push(:set_limits(Limits { most_bikes: 1, most_runs: 1 }))
  for change in changes {
    expect_those_who_had_a_bike_come_first(before, before.after(change, 0), change, 0)
  }
}
