// What the van can drive, and the runs that its driver is booked for.
import json { Json }
import time
import ./change { Change, Refusal }
import ./trips { Day, DepotId, Trip, van_trip }

pub const max_run_size = 60
pub const max_run_count = 10

pub type RunSize = Int where 1 <= it <= max_run_size, "A run takes from 1 to 60 bikes."
pub type RunCount = Int where 1 <= it <= max_run_count, "A day has from 1 to 10 runs."

pub type Weekday = monday | tuesday | wednesday | thursday | friday | saturday | sunday

pub fn weekday_of(day: Day) -> Weekday { Weekday.all[time.Date.from_day_number(day).weekday() - 1] }

// The most bikes on a run and the most runs in a day, where none is no limit, and the days off.
pub data Limits {
  most_bikes: RunSize? = none,
  most_runs: RunCount? = none,
  weekdays_off: List<Weekday> = [],
  dates_off: List<Day> = [],
}

pub fn Limits.is_day_off(self, day: Day) -> Bool {
  @dates_off.has(day) or @weekdays_off.has(weekday_of(day))
}

// Whether there's any limit on the days after today.
pub fn Limits.apply_after(self, today: Day) -> Bool {
  Limits { ..self, dates_off: @dates_off.filter(day => day > today) } != Limits {}
}

// The way from one depot to another. The way back is another road.
pub data Road { from: DepotId, to: DepotId }

// One road, driven once on that day.
pub data Run { day: Day, from: DepotId, to: DepotId }

pub fn Road.on(self, day: Day) -> Run { Run { day, from: @from, to: @to } }

pub fn Run.road(self) -> Road { Road { from: @from, to: @to } }

// The trip that each bike on this run makes.
pub fn Run.trip(self) -> Trip { van_trip(@from, @to, @day) }

// `booked` keeps the runs whose day has come, in case that date turns out to have been wrong.
pub data Van { limits: Limits = Limits {}, booked: List<Run> = [] }
pub Van is Json

pub fn Van.booked_after(self, today: Day) -> List<Run> { @booked.filter(run => run.day > today) }

// Whether the plan has anything to keep to.
pub fn Van.has_a_say(self, today: Day) -> Bool {
  @limits.apply_after(today) or @booked.any(run => run.day > today)
}

// Whether these are the limits and the booked runs to come of `before`, with just this change. To
// say that the date was wrong books no run, but may release some.
pub spec fn Van.follows(self, before: Van, change: Change, today: Day) -> Bool {
  @limits == (if change is :set_limits(limits) { limits } else { before.limits })
    and every run: Run {
      was_booked = before.booked.has(run)
      run.day <= today
        or @booked.has(run) == match change {
          :book_run(named) => was_booked or run == named
          :move_run(named, day) => (was_booked and run != named) or run == Run { ..named, day }
          :release_run(named) => was_booked and run != named
          :correct_date => was_booked and @booked.has(run)
          else => was_booked
        }
    }
}

// A date that's off already may have passed, but a new one has to be after today.
pub fn Van.set_limits(edit self, limits: Limits, today: Day) {
  if limits.dates_off.any(day => day <= today and not @limits.dates_off.has(day)) {
    fail Refusal.not_after_today
  }

  if Van { ..self, limits }.ruled_out(today).min_by(run => run.day) is some(run) {
    fail Refusal.booked_run_in_the_way(run)
  }

  @limits = limits
}

// The booked runs to come that couldn't be booked now, if those before them had been.
pub fn Van.ruled_out(self, today: Day) -> List<Run> {
  var found = List<Run>()
  for at, run in @booked {
    if run.day > today and obstacle_to(run, @booked[..at], @limits) is not none { found.push(run) }
  }

  found
}

// Only a damaged register has any, or one whose limits were set on a date that was wrong.
pub fn Van.release_ruled_out(edit self, today: Day) {
  var kept = List<Run>()
  for run in @booked {
    if run.day <= today or obstacle_to(run, kept, @limits) is none { kept.push(run) }
  }

  @booked = kept
}

fn obstacle_to(run: Run, booked: [Run], limits: Limits) -> Refusal? {
  if run.from == run.to { return :no_road }
  if limits.is_day_off(run.day) { return :day_off(run.day) }
  if booked.has(run) { return :already_booked(run) }
  if limits.most_runs is some(most) and booked.count(it => it.day == run.day) >= most {
    return :day_fully_booked(run.day)
  }

  none
}

pub fn Van.book(edit self, run: Run, today: Day) {
  if run.day <= today { fail Refusal.not_after_today }
  if obstacle_to(run, @booked, @limits) is some(refusal) { fail refusal }
  @booked.push(run)
}

// The run is booked on its new day, whether or not it was on its old one.
pub fn Van.move(edit self, run: Run, day: Day, today: Day) {
  if run.day <= today { fail Refusal.run_has_begun }
  @book(Run { ..run, day }, today)
  if day != run.day { @booked.retain(other => other != run) }
}

pub fn Van.release(edit self, run: Run, today: Day) {
  if run.day <= today { fail Refusal.run_has_begun }
  if not @booked.has(run) { fail Refusal.gone }
  @booked.retain(other => other != run)
}

// Forgets a depot that's being removed, unless a booked run to come needs it.
pub fn Van.leave_depot(edit self, depot: DepotId, today: Day) {
  needing = @booked_after(today).filter(run => run.from == depot or run.to == depot)
  if needing.min_by(run => run.day) is some(run) { fail Refusal.booked_run_in_the_way(run) }
  @booked.retain(run => run.from != depot and run.to != depot)
}
