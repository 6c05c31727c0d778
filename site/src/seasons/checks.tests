// The checks that every season shares. They and the files that they come from work out what's right
// for themselves, and must never be merged with the rules that they check.
import ../rules/change { Change }
import ../rules/register { Register }
import ../rules/trips { Day }
import ./correction_checks { expect_correction_does_just_that, expect_the_past_stays }
import ./model_checks { expect_bikes_stay_put, expect_only_the_named_bike_changes }
import ./plan_checks {
  expect_every_bike_turns_up, expect_every_van_is_needed, expect_no_late_bikes,
  expect_spares_can_be_taken, served,
}
import ./service_checks {
  expect_held_bikes_stay_in, expect_held_days_are_remembered, expect_workshop_days_move,
}

// What holds of every change, whatever the van's limits.
pub fn expect_sound(register: Register, next: Register, change: Change, today: Day) {
  expect_every_bike_turns_up(next, today)
  expect_every_van_is_needed(next.schedule, today)
  expect_held_bikes_stay_in(next.schedule, today)
  expect_held_days_are_remembered(register.schedule, next.schedule, change, today)
  expect_workshop_days_move(register.schedule, next.schedule, change, today)
  expect_spares_can_be_taken(next, today)
  expect_no_late_bikes(register, next, change, today)
  if change is :save_booking(none, _) | :add_bikes(_, _, _, _) {
    expect served(register.schedule).all(seat => served(next.schedule).has(seat))
  }

  expect_the_past_stays(register.schedule, next.schedule, change, today)
  expect_only_the_named_bike_changes(register.schedule, next.schedule, change, today)
  expect next.has_sound_models()
  if change is :change_model(_, _) {
    expect_bikes_stay_put(register.schedule, next.schedule, today)
  }

  if change.is_correction() {
    expect_correction_does_just_that(register, next, change, today)
  }
}
