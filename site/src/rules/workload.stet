// Whether the van can really drive a plan. This judges the planner, and shares no code with it.
import ./schedule { Schedule }
import ./trips { Day, Trip }
import ./van { Run, Van }

// Whether the runs after today, booked or not, keep to the van's limits.
pub fn is_within_limits(schedule: Schedule, van: Van, today: Day) -> Bool {
  limits = van.limits
  loads = loads_after(schedule, van, today)
  runs = loads.keys()
  runs.all(run => {
    not limits.is_day_off(run.day)
      and (limits.most_bikes is not some(most) or loads[run] <= most)
      and (limits.most_runs is not some(most) or runs.count(it => it.day == run.day) <= most)
  })
}

// How many bikes each run after today carries.
fn loads_after(schedule: Schedule, van: Van, today: Day) -> Map<Run, Int> {
  var loads = Map.of(van.booked_after(today), run => (run, 0))
  for trip in schedule.bikes.values().flat_map(bike => bike.trips) {
    if run_of(trip) is some(run) and run.day > today { loads.increment(run) }
  }

  loads
}

fn run_of(trip: Trip) -> Run? {
  if trip.seat is not none { return none }
  Run { day: trip.journey.first, from: trip.journey.from, to: trip.journey.to }
}
