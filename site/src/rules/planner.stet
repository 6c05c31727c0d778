// Plans every trip that hasn't started: who rides which bike, and what the van has to carry.
import ./chains { Link }
import ./depot { Depot }
import ./dispatch { Moved }
import ./schedule { Schedule }
import ./trips { Day, DepotId }
import ./van { Road, Van }

// The day of the latest van run that's been planned on each road.
type Runs = Map<Road, Day>

// `last_plan` is the schedule from before the change that calls for a new plan.
pub fn replan(
  edit schedule: Schedule,
  last_plan: Schedule,
  depots: Map<DepotId, Depot>,
  van: Van,
  today: Day,
  moved: Moved? = none,
) {
  // Whatever is proposed, a tour that has started keeps its bikes.
  claim schedule.keeps_started(old schedule, today, none)
  claim schedule.keeps_service(old schedule, today, none)
  claim schedule.keeps_models(old schedule, today, none)
  claim identical(schedule.bookings, old schedule.bookings)
  claim schedule.have_all_joined_by(today)

  schedule.prepare_to_plan(today)

  links = if van.has_a_say(today) {
    dispatch.propose(schedule, last_plan, depots, van, moved, today)
  } else {
    chains.propose(schedule, last_plan, depots, today)
  }

  var runs = Runs()
  for link in links {
    if van_day(schedule, link, edit runs, today) is some(day) {
      if not schedule.send_by_van(link.bike, link.journey.from, day) {
        panic("the van came too soon")
      }
    }

    if not schedule.assign(link.bike, link.seat) { panic("the proposed bike breaks a rule") }
  }
}

// Returns none if the bike needs no van. Unless its day has been settled, it joins the latest run
// on its road if it's free by then, or gets a new run on the last day that will do. The links come
// in order of their first days, so that makes as few runs as these moves can be made in.
fn van_day(schedule: Schedule, link: Link, edit runs: Runs, today: Day) -> Day? {
  bike = schedule.bikes[link.bike]
  road = Road { from: bike.ends_at(), to: link.journey.from }
  if road.from == road.to { return none }
  if link.van_day is some(day) { return day }

  ready_on = bike.free_from() else panic("a retired bike was proposed")
  if runs.get(road) is some(day) and day >= chains.first_van_day(ready_on, today) { return day }
  runs[road] = link.journey.first - 1
  runs[road]
}
