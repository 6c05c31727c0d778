// Whether the van can really drive a plan. This judges the planner, and shares no code with it.
import ./schedule { Schedule }
import ./trips { Day, Trip }
import ./van { Limits, Run, Van, weekday_of }

// From tomorrow on, no run is overloaded or on a day off, and no day has too many runs.
pub spec fn can_be_driven(schedule: Schedule, van: Van, today: Day) -> Bool {
  Limits { most_bikes, most_runs, weekdays_off, dates_off } = van.limits
  every run: Run {
    if run.day > today and is_driven(run, schedule, van) {
      not dates_off.has(run.day)
        and not weekdays_off.has(weekday_of(run.day))
        and (most_bikes is not some(most) or load_of(run, schedule) <= most)
        and (most_runs is not some(most) or has_at_most(most, run.day, schedule, van))
    }
  }
}

spec fn is_driven(run: Run, schedule: Schedule, van: Van) -> Bool {
  van.booked.has(run) or any _, bike in schedule.bikes {
    any trip in bike.trips { run_of(trip) == run }
  }
}

spec fn load_of(run: Run, schedule: Schedule) -> Int {
  schedule.bikes.values().flat_map(bike => bike.trips).count(trip => run_of(trip) == run)
}

// Whether a list that short can hold all the day's runs.
spec fn has_at_most(most: Int, day: Day, schedule: Schedule, van: Van) -> Bool {
  any runs: List<Run> {
    runs.size <= most and every run: Run {
      runs.has(run) or run.day != day or not is_driven(run, schedule, van)
    }
  }
}

// Any list that has all the day's runs will do for `has_at_most`.
proof fn lists_every_run(runs: List<Run>, day: Day, schedule: Schedule, van: Van) {
  claim if every run: Run {
    runs.has(run) or run.day != day or not is_driven(run, schedule, van)
  } {
    every most: Int { runs.size > most or has_at_most(most, day, schedule, van) }
  }
}

// Whether the runs after today, booked or not, keep to the van's limits.
pub fn is_within_limits(schedule: Schedule, van: Van, today: Day) -> Bool {
  claim if result { can_be_driven(schedule, van, today) }

  limits = van.limits
  loads = loads_after(schedule, van, today)
  runs = loads.keys()
  prove every day: Day {
    day <= today or every most: Int {
      runs.count(it => it.day == day) > most or has_at_most(most, day, schedule, van)
    }
  } by {
    lists_every_run(runs.filter(it => it.day == day), day, schedule, van)
  }

  runs.all(run => {
    not limits.is_day_off(run.day)
      and (limits.most_bikes is not some(most) or loads[run] <= most)
      and (limits.most_runs is not some(most) or runs.count(it => it.day == run.day) <= most)
  })
}

// How many bikes each run after today carries.
fn loads_after(schedule: Schedule, van: Van, today: Day) -> Map<Run, Int> {
  claim every run: Run {
    result.has(run) == (run.day > today and is_driven(run, schedule, van))
  }

  claim every run, load in result { load == load_of(run, schedule) }

  var loads = Map.of(van.booked_after(today), run => (run, 0))
  trips = schedule.bikes.values().flat_map(bike => bike.trips)
  for at, trip in trips {
    invariant every run: Run {
      count = trips[..at].count(it => run_of(it) == run)
      loads.get(run)
        == if run.day > today and (van.booked.has(run) or count > 0) { some(count) } else { none }
    }

    if run_of(trip) is some(run) and run.day > today { loads.increment(run) }
  }

  loads
}

fn run_of(trip: Trip) -> Run? {
  if trip.seat is not none { return none }
  Run { day: trip.journey.first, from: trip.journey.from, to: trip.journey.to }
}
