// Random seasons in which the van has no limits.
import random { Rng }
import ../rules/bike { BikeNumber }
import ../rules/change { Change }
import ../rules/register { Register }
import ../rules/trips { Day }
import ../testing/examples { changed, city_53, company, gouda }
import ./checks { expect_sound }
import ./model_checks { expect_a_reason_to_refuse }
import ./plan_checks { expect_no_idle_bike_would_do, expect_no_queue_jumping }
import ./play { Season, Turn, play }
import ./service_checks { rides_with }
import ./steps { Step, busy_step, change_for, days_passed, repair_step, troubled_step }

fn play_steps(start: Register, steps: [Step]) -> Season {
  var taken = 0
  play(start, steps.size, (register, edit today) => {
    step = steps[taken]
    taken += 1
    today += days_passed(step)
    change_for(step, register, today)
  })
}

fn expect_a_sound_season(steps: [Step]) {
  season = play_steps(changed(company(2), [:add_bikes(3, 2, city_53, gouda)], 0), steps)
  for it in season.refusals {
    expect_a_reason_to_refuse(it.register.schedule, it.change, it.today)
  }

  for Turn { before, after, change, today } in season.turns {
    expect_sound(before, after, change, today)
    expect_no_idle_bike_would_do(after.schedule, today)
    expect_no_queue_jumping(before, after, change, today)
  }
}

test "over a season, every bike turns up, and nobody loses one to a newer booking" (
  steps: [Step; 24],
) {
  set_time_limit(120s)
  expect_a_sound_season(steps)
}

test "the same holds in a busy season, when bikes are short" (seed: u64) {
  set_time_limit(120s)

  var rng = random.new(seed)
  expect_a_sound_season(List.filled_by(40, _ => busy_step(edit rng)))
}

test "the same holds in a season that needs many corrections" (seed: u64) {
  set_time_limit(120s)

  var rng = random.new(seed)
  expect_a_sound_season(List.filled_by(60, _ => troubled_step(edit rng)))
}

test "the same holds in a season of repairs and late returns" (seed: u64) {
  set_time_limit(120s)

  var rng = random.new(seed)
  expect_a_sound_season(List.filled_by(60, _ => repair_step(edit rng)))
}

test "after any season, the date can be put back, and every rider still fits their bike" (
  seed: u64,
) {
  set_time_limit(120s)

  var rng = random.new(seed)
  Season { register, today, .. } =
    play_steps(company(4), List.filled_by(40, _ => troubled_step(edit rng)))

  right_day: Day = rng.below(today + 1)
  righted = register.after(:correct_date, right_day)
  expect righted.has_sound_models()
  for number, bike in righted.schedule.bikes {
    was = register.schedule.bikes[number]
    is_ridden = was.trips.any(trip => trip.seat is not none and trip.journey.covers(right_day))
    expect is_ridden or bike.model == was.model
    for trip in bike.trips.filter(it => it.journey.last >= right_day) {
      if trip.seat is some(seat) { expect righted.schedule.rider(seat)?.model() == bike.model }
    }
  }
}

// Mostly repairs, while the clock may jump 20 days ahead, or be put back to any earlier day.
fn change_by_a_wrong_clock(edit rng: Rng, register: Register, edit today: Day) -> Change? {
  step = match rng.below(8) {
    0 => Step.buy(1 + rng.below(6), 1)
    1..=2 => troubled_step(edit rng)
    else => repair_step(edit rng)
  }

  if step is :next_morning {
    today += if rng.below(4) == 0 { 20 } else { 1 }
  }

  if rng.below(8) != 0 { return change_for(step, register, today) }
  today = rng.below(today + 1)
  :correct_date
}

test "however often the clock is wrong, a bike is out of service only by the office's last word" (
  seed: u64,
) {
  set_time_limit(120s)

  var rng = random.new(seed)
  season = play(company(2), 60, (register, edit today) => {
    change_by_a_wrong_clock(edit rng, register, edit today)
  })

  var last_word = Map<BikeNumber, Change>()

  // A stay that ran its course, or that a late return moved, is back if the date goes back.
  var may_be_in_again = Set<BikeNumber>()
  for Turn { before, after, change, today } in season.turns {
    for number, bike in before.schedule.bikes {
      is_over = last_word.get(number) is some(:send_to_workshop(_, _))
        and bike.service.free_from(today) == today
      is_late = change is :correct_return(id, _, _) and rides_with(bike, id)
      if is_over or is_late { may_be_in_again.add(number) }
    }

    match change {
      :send_to_workshop(number, _) | :retire(number) | :return_to_service(number) => {
        last_word[number] = change
      }
      :add_bikes(number, _, _, _) => last_word[number] = :return_to_service(number)
      else => {}
    }

    for number, bike in after.schedule.bikes {
      (word, place) = (last_word.get(number), bike.place_on(today))
      expect (bike.service.retires_on() is not none) == (word is some(:retire(_)))
      expect place is :away(_) or (place is :not_in_fleet) == (word is some(:retire(_)))
      if word is some(:return_to_service(_)) and not may_be_in_again.has(number) {
        expect bike.service.free_from(today) == today
      }
    }
  }
}
