// What the van can drive, and the runs that its driver is booked for.
import json { Json }
import time
import ./change { Refusal }
import ./trips { Day, DepotId }

pub type RunSize = Int where 1 <= it <= 60, "A run takes from 1 to 60 bikes."
pub type RunCount = Int where 1 <= it <= 10, "A day has from 1 to 10 runs."

pub type Weekday = monday | tuesday | wednesday | thursday | friday | saturday | sunday

pub fn weekday_of(day: Day) -> Weekday { Weekday.all[time.Date.from_day_number(day).weekday() - 1] }

// The most bikes on a run and the most runs in a day, where none is no limit, and the days off.
pub data Limits {
  most_bikes: RunSize? = none,
  most_runs: RunCount? = none,
  weekdays_off: List<Weekday> = [],
  dates_off: List<Day> = [],
}

pub fn Limits.is_day_off(self, day: Day) -> Bool {
  @dates_off.has(day) or @weekdays_off.has(weekday_of(day))
}

// Whether there's any limit on the days after today.
pub fn Limits.apply_after(self, today: Day) -> Bool {
  Limits { ..self, dates_off: @dates_off.filter(day => day > today) } != Limits {}
}

// One road, driven one way, once on that day.
pub data Run { day: Day, from: DepotId, to: DepotId }

pub data Van { limits: Limits = Limits {}, booked: List<Run> = [] }
pub Van is Json

// A date that's off already may have passed, but a new one has to be after today.
pub fn Van.set_limits(edit self, limits: Limits, today: Day) {
  if limits.dates_off.any(day => day <= today and not @limits.dates_off.has(day)) {
    fail Refusal.not_after_today
  }

  @limits = limits
}
