// Works out which bike each rider should get, and on which day the van brings it, when the van has
// limits. It only proposes, and the register has the last word.
//
// No quick way finds the best such plan. So this keeps all of the last plan that can still be
// carried out, and then makes only changes that pay. That's why a rider never loses a bike while
// the last plan would do.
import ./bike { BikeNumber }
import ./chains { Link, Need }
import ./depot { Depot }
import ./exchanges { Step, return_of }
import ./lending
import ./newcomers { Withdrawn }
import ./pool { Pool, Turn }
import ./schedule { Schedule }
import ./sizing { Model }
import ./timetable { Move, Timetable }
import ./trading
import ./trips { Day, DepotId, Journey }
import ./van { Road, Run, Van }

// The office has just moved this run to another day.
pub data Moved { run: Run, day: Day }

// `withdrawn` has what was last taken back from the newcomers, if that has been done.
type Draft { pools: List<Pool>, timetable: Timetable, withdrawn: Withdrawn, today: Day }

// As `chains.propose` does, but each link that needs the van has its day.
pub fn propose(
  schedule: Schedule,
  last_plan: Schedule,
  depots: Map<DepotId, Depot>,
  van: Van,
  moved: Moved?,
  today: Day,
) -> List<Link> {
  // A party that has changed its dates or depots keeps its place only if the whole last plan holds.
  leniently = chains.waiting_riders(schedule, last_plan, :same_model, today)
  strictly = chains.waiting_riders(schedule, last_plan, :same_model_and_journey, today)
  var draft = Draft(leniently, schedule, depots, van, today)
  if not draft.keep(last_plan, moved) and strictly != leniently {
    draft = Draft(strictly, schedule, depots, van, today)
    _ = draft.keep(last_plan, moved)
  }

  for edit pool in draft.pools { trading.settle(edit pool, edit draft.timetable) }
  if draft.is_short() { draft.improve(:those_who_had_one) }
  draft.improve(:everyone)
  while draft.take_back_from_newcomers() { draft.improve(:everyone) }

  draft.pools.flat_map(pool => pool.links(draft.timetable)).sorted_by(link => link.journey.first)
}

// Nobody has a bike yet.
fn Draft.new(
  waiting: Map<Model, List<Need>>,
  schedule: Schedule,
  depots: Map<DepotId, Depot>,
  van: Van,
  today: Day,
) -> Draft {
  var pools = List<Pool>(), loads = 0, until = today
  for model, needs in waiting {
    pools.push(Pool(needs, chains.standing_bikes(schedule, model), loads, depots, today))
    loads += needs.size
    for need in needs { until = max(until, need.journey.first) }
  }

  Draft { pools, timetable: Timetable(van, loads, today, until), withdrawn: Withdrawn(), today }
}

// A rider of the pool at this position, whose bike the van was to bring on `day`.
data Delivery { pool: Size, rider: Size, move: Move, day: Day }

fn Delivery.run(self) -> Run { @move.road.on(@day) }

// Gives each rider who had a bike the source that they had, and its day in the van if that still
// has room. One whose source can't reach them any more is left to be settled. Returns whether
// it could all be kept as it was.
fn Draft.keep(edit self, last_plan: Schedule, moved: Moved?) -> Bool {
  var deliveries = List<Delivery>()
  for at, edit pool in @pools { deliveries.append(keep_chains(edit pool, at, last_plan)) }

  // If a day has too many runs, the fullest keep it. On a run, the soonest riders keep their
  // places.
  var sizes = Map<Run, Int>()
  for it in deliveries { sizes.increment(it.run()) }
  deliveries.sort_by(it => (-sizes[it.run()], it.move.last))
  displaced = deliveries.filter(it => not @timetable.add_on(@load_of(it), it.move, it.day))

  if moved is some(Moved { run, day }) {
    aboard = deliveries.filter(it => it.run() == run)
    @timetable.shift(aboard.map(it => @load_of(it)), day)
  }

  for it in displaced.sorted_by(it => it.move.last) {
    if @timetable.add(@load_of(it), it.move) is not :placed { @pools[it.pool].unsettle(it.rider) }
  }

  @timetable.find_what_is_stuck()
  displaced.is_empty() and @pools.all(pool => pool.is_settled())
}

fn Draft.load_of(self, delivery: Delivery) -> Size { @pools[delivery.pool].load_of(delivery.rider) }

// Returns what the van has to do for the chains that are kept.
fn keep_chains(edit pool: Pool, position: Size, last_plan: Schedule) -> List<Delivery> {
  var latest = Map<BikeNumber, Size>(), deliveries = List<Delivery>()
  for at, source in pool.sources {
    if source.origin is :standing(number) { latest[number] = at }
  }

  for rider, need in copy pool.needs {
    bike = need.promise?.bike else continue
    pool.unsettle(rider)
    step = Step { rider, source: latest.put(bike, return_of(rider)) else continue }
    if not pool.is_in_time(step) { continue }

    if pool.move_for(step) is some(move) {
      van_trip = last_plan.bikes[bike].trips.last_where(trip => {
        Journey { from, to, first, .. } = trip.journey
        trip.seat is none and Road { from, to } == move.road and first <= move.last
      })

      day = van_trip?.journey.first else continue
      deliveries.push(Delivery { pool: position, rider, move, day })
    }

    pool.choose(step)
  }

  deliveries
}

// Goes round the models until none can do better, since what one does can leave room for another.
fn Draft.improve(edit self, turn: Turn) {
  var is_better = true
  while is_better {
    is_better = false
    @timetable.tidy()
    @timetable.find_what_is_stuck()
    for edit pool in @pools {
      if trading.improve(edit pool, edit @timetable, turn) { is_better = true }
    }

    if not is_better { is_better = @use_idle_bikes(turn) }
  }
}

// Returns whether anyone got one.
fn Draft.use_idle_bikes(edit self, turn: Turn) -> Bool {
  var is_better = false
  @timetable.find_what_is_stuck()
  for edit pool in @pools {
    if lending.use_idle_bikes(edit pool, edit @timetable, @withdrawn, turn) { is_better = true }
  }

  is_better
}

// Those who had a bike and have none: how many of them leave today, and how many there are in all.
fn Draft.losses(self) -> (Int, Int) {
  losers = @pools.flat_map(pool => pool.losers())
  (losers.count(need => need.journey.first == @today), losers.size)
}

fn Draft.is_short(self) -> Bool { @losses() != (0, 0) }

// An exchange can leave room in the van that a newcomer takes, though one who had a bike could have
// used it. So this tries the plan without the newcomers, and keeps that if fewer then lose a bike.
fn Draft.take_back_from_newcomers(edit self) -> Bool {
  if not @is_short() { return false }

  var trial = Draft { ..self, withdrawn: Withdrawn() }
  for edit pool in trial.pools { trial.withdrawn.take_from(edit pool, edit trial.timetable) }
  if trial.withdrawn.count() == 0 { return false }

  // The idle bikes go first, before an exchange can use the room for anything else.
  _ = trial.use_idle_bikes(:those_who_had_one)
  trial.improve(:those_who_had_one)
  if trial.losses() >= @losses() { return false }
  self = trial
  true
}
