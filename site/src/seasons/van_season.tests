// Random seasons in which the van has limits and booked runs.
import json
import random { Rng }
import ../rules/change { Change }
import ../rules/depot { Depot, Spot }
import ../rules/outlook
import ../rules/register { Register }
import ../rules/sizing { Model }
import ../rules/trips { Day }
import ../rules/van { Limits }
import ../testing/examples { assen, changed, city_53, city_57, company, gouda, party }
import ./checks { expect_sound }
import ./plan_checks { expect_no_queue_jumping }
import ./steps { busy_step, change_for, random_limits, troubled_step, van_change }
import ./van_checks {
  can_drive, expect_booked_runs_stay, expect_flags_are_needed,
  expect_those_who_had_a_bike_come_first, expect_vans_are_well_used, loads_to_come, waiting,
  work_of,
}

// Calls `check` with the register before and after each change.
fn play(seed: u64, limits: Limits?, check: fn(Register, Register, Change, Day)) {
  var rng = random.new(seed), today: Day = 0
  opening: List<Change> = [
    :add_bikes(3, 1 + rng.below(3), city_53, gouda),
    :add_bikes(6, 2, Model { kind: :city, frame: :l }, assen),
    :set_limits(limits else random_limits(edit rng, 0)),
  ]

  var register = changed(company(2), opening, 0)
  for _ in 0..50 {
    step = if rng.below(4) == 0 { troubled_step(edit rng) } else { busy_step(edit rng) }
    if step is :next_morning { today += 1 }
    change = if limits is none and rng.below(4) == 0 {
      van_change(edit rng, register, today) else continue
    } else {
      change_for(step, register, today) else continue
    }

    next = register.after(change, today) catch _ { continue }
    check(register, next, change, today)
    register = next
  }

  expect json.try_decode<Register>(json.encode(register)) == register and register.is_complete()
}

test "over a season, the van can drive every plan, and no rider goes without for nothing" (
  seed: u64,
) {
  set_time_limit(120s)

  play(seed, none, (before, next, change, today) => {
    expect_sound(before, next, change, today)
    expect can_drive(next.van, loads_to_come(next.schedule.bikes.values(), today), today)
    expect_no_queue_jumping(before, next, change, today)
    expect_booked_runs_stay(before.van, next.van, change)
    expect_flags_are_needed(next, today)
    expect_those_who_had_a_bike_come_first(before, next, change, today)
    expect_vans_are_well_used(next, today)

    // The plan needn't be the best, so planning again may improve it. Otherwise nothing is
    // shuffled.
    again = next.after(:correct_date, today)
    expect again == next or work_of(again, today) < work_of(next, today)
  })
}

// A random season found this one.
test "a booked run is used, though its road is full on a later day" {
  play(12247123191786561128, none, (_, next, _, today) => expect_vans_are_well_used(next, today))
}

test "limits that are never reached cost no rider a bike, and the van no more work" (seed: u64) {
  set_time_limit(120s)

  play(seed, Limits { most_bikes: 60 }, (before, next, change, today) => {
    // Planning again without limits starts from this plan, and keeps it unless there's a better
    // one.
    unlimited = next.after(:set_limits(Limits {}), today)
    expect waiting(unlimited, today) == waiting(next, today)
    expect outlook.van_moves(unlimited.schedule, today) == outlook.van_moves(next.schedule, today)
  })
}

// The bikes are at three of eight depots, and far more riders need the van in the next few days
// than it has room for.
fn crowded(edit rng: Rng) -> Register {
  var register = company(1)
  for name in ["Edam", "Ede", "Epe", "Goes", "Urk"] {
    spot = Spot { x: rng.below(300), y: rng.below(300) }
    register = register.after(:save_depot(none, Depot { name, spot, cleaning_days: 0 }), 0)
  }

  depots = register.depots.keys()
  var changes: List<Change> = [:set_limits(Limits { most_bikes: 2, most_runs: 1 })]
  for number in 2..=32 {
    model = if rng.below(3) == 0 { city_57 } else { city_53 }
    changes.push(:add_bikes(number, 1, model, depots[rng.below(3)]))
  }

  for _ in 0..32 {
    (from, to, first) = (depots[rng.below(8)], depots[rng.below(8)], 2 + rng.below(4))
    names: List<Str> = if rng.below(2) == 0 { ["Ann", "Al"] } else { ["Bob"] }
    var booking = party(names, from, to, first, first + rng.below(3))
    for _, edit rider in booking.riders {
      rider.height = if rng.below(3) == 0 { 175 } else { 170 }
    }

    changes.push(:save_booking(none, booking))
  }

  changed(register, changes, 0)
}

test "when the van is full, whatever is taken away, its room goes first to those who had a bike" (
  seed: u64,
) {
  set_time_limit(120s)

  var rng = random.new(seed)
  before = crowded(edit rng)
  var changes = before.schedule.bookings.keys().map(id => Change.cancel(id))
  for number, bike in before.schedule.bikes {
    changes.push(:change_model(number, if bike.model == city_53 { city_57 } else { city_53 }))
  }

  for day in 1..=4 {
    changes.push(:set_limits(Limits { ..before.van.limits, dates_off: [day] }))
  }

  changes.push(:set_limits(Limits { most_bikes: 1, most_runs: 1 }))
  for change in changes {
    expect_those_who_had_a_bike_come_first(before, before.after(change, 0), change, 0)
  }
}
