// Has the riders of one pool trade their sources, for as long as that pays and the van has room.
import ./chains { saving_by_booked_run }
import ./exchanges { Bidder, Offer, Step }
import ./pool { Pool, Turn, Yard }
import ./timetable { Openings, Timetable, later_of }
import ./trips { Day, Journey }
import ./van { Road }

// Gives each rider who has chosen nothing the best source there is, which may be no bike.
pub fn settle(edit pool: Pool, edit timetable: Timetable) {
  var market = Market { turn: :those_who_had_one }
  while not pool.is_settled() {
    if market.trade(edit pool, edit timetable) is :nothing_pays { return }
  }
}

// Makes exchanges until no more pay. Returns whether it made any.
pub fn improve(edit pool: Pool, edit timetable: Timetable, turn: Turn) -> Bool {
  var market = Market { turn }, is_better = false
  loop {
    match market.trade(edit pool, edit timetable) {
      :nothing_pays => return is_better
      :some_made => is_better = true
      :none_made => {}
    }
  }
}

// Working out the `bidders` takes most of the time, so they stand until an exchange has proved one
// wrong. Until then, only the riders who have just `traded` need new ones.
data Market {
  turn: Turn,
  barred: Barred = Barred {},
  bidders: List<Bidder> = [],
  traded: List<Step> = [],
}

type Round = nothing_pays | some_made | none_made

// Finds the exchanges that seem to pay, and tries each.
fn Market.trade(edit self, edit pool: Pool, edit timetable: Timetable) -> Round {
  openings = timetable.openings()
  if @traded.is_empty() {
    @bidders = List.filled_by(pool.needs.size, rider => @bidder(pool, rider, timetable, openings))
  }

  for step in @traded {
    @bidders[step.rider] = @bidder(pool, step.rider, timetable, openings)
  }

  found = exchanges.find(@bidders, pool.in_yards, pool.sources.size)
  if found.is_empty() { return :nothing_pays }
  made = found.filter(steps => @try_exchange(steps, edit pool, edit timetable))
  @traded = if made.size == found.size { made.flat_map(steps => steps) } else { [] }
  if made.is_empty() { :none_made } else { :some_made }
}

// Makes the exchange if the van has room, and it pays as the van then carries it. That may not be
// as it was offered, since two riders can be offered the last place on a booked run. If it isn't
// made, the offers have to change, or it would be found again.
fn Market.try_exchange(
  edit self,
  steps: [Step],
  edit pool: Pool,
  edit timetable: Timetable,
) -> Bool {
  (mark, booked) = (timetable.mark(), timetable.booked_loads())
  if pool.send_vans(steps, edit timetable) is some(snag) {
    // What's newly stuck changes the offers by itself.
    if snag.why is :no_room { @barred.add(pool, snag.step) }
    return false
  }

  gain = (timetable.booked_loads() - booked) * saving_by_booked_run
    + steps.sum(step => gain_by(step, pool, @turn))
  if gain <= 0 and steps.all(step => pool.choice_of(step.rider) is not none) {
    timetable.go_back_to(mark)
    for step in steps { @barred.add(pool, step) }
    return false
  }

  for step in steps { pool.choose(step) }
  true
}

fn gain_by(step: Step, pool: Pool, turn: Turn) -> Int {
  choice = pool.choice_of(step.rider) else return 0
  cost_of(choice, pool, turn) - cost_of(step, pool, turn)
}

// What the rider's having that source costs, apart from what a booked run saves.
fn cost_of(step: Step, pool: Pool, turn: Turn) -> Int {
  need = pool.needs[step.rider]
  if not step.gives_a_bike() {
    return if turn.includes(need) { chains.cost_without_bike(need, pool.today) } else { 0 }
  }

  road = pool.move_for(step)?.road else return 0
  yard = pool.yards.first_where(it => it.depot == road.from) else panic("its source is there")
  chains.cost_by_van(yard.km_to[road.to])
}

// The roads that are no longer offered to the riders who leave on a day, since the van turned out
// to have no room for them along with the rest of an exchange. Each has the first day that was
// tried, and a booked run before that is still offered.
data Barred { first_tried: Map<Approach, Int> = Map() }

// A road to a pick-up, and the day on which its riders leave.
data Approach { road: Road, leaves_on: Day }

fn Approach.to(ride: Journey, road: Road) -> Approach { Approach { road, leaves_on: ride.first } }

// Bars the road that the step needs, if it needs one.
fn Barred.add(edit self, pool: Pool, step: Step) {
  move = pool.move_for(step) else return
  approach = Approach.to(pool.needs[step.rider].journey, move.road)
  edit day = @first_tried.get_or_insert(approach, move.first)
  day = min(day, move.first)
}

// It's none if that road isn't barred for the ride.
fn Barred.tried_from(self, ride: Journey, road: Road) -> Int? {
  @first_tried.get(Approach.to(ride, road))
}

fn Market.bidder(
  self,
  pool: Pool,
  rider: Size,
  timetable: Timetable,
  openings: Openings,
) -> Bidder {
  choice = pool.choice_of(rider)
  saving = if timetable.is_on_booked_run(pool.load_of(rider)) { saving_by_booked_run } else { 0 }
  Bidder {
    source: choice?.source,
    cost: choice.map(it => cost_of(it, pool, @turn) - saving) else 0,
    cost_without_bike: cost_of(Step.without_bike(rider), pool, @turn),
    offers: @offers(pool, rider, timetable, openings),
  }
}

fn Market.offers(
  self,
  pool: Pool,
  rider: Size,
  timetable: Timetable,
  openings: Openings,
) -> List<Offer> {
  (journey, load) = (pool.needs[rider].journey, pool.load_of(rider))
  is_booked = timetable.is_on_booked_run(load)

  var offers = List<Offer>()
  for at, yard in pool.yards {
    road = Road { from: yard.depot, to: journey.from }
    if road.from == road.to {
      offer(edit offers, at, yard, journey.first, 0)
      continue
    }

    tried_from = @barred.tried_from(journey, road)
    cost = chains.cost_by_van(yard.km_to[road.to])
    own_day = timetable.day_freed_by(load, road)
    if tried_from is none {
      any_day = later_of(openings.last_day_before(journey.first, road), own_day)
      offer(edit offers, at, yard, any_day, cost)
    }

    var booked_day = openings.last_booked_day_before(tried_from else journey.first, road)
    if is_booked and tried_from is none { booked_day = later_of(booked_day, own_day) }
    offer(edit offers, at, yard, booked_day, cost - saving_by_booked_run)
  }

  offers
}

// Offers the yard's sources that are ready by that day, if there are any.
fn offer(edit offers: List<Offer>, depot: Size, yard: Yard, ready_by: Int?, cost: Int) {
  last = ready_by else return
  count = yard.ready_on.partition_point(day => day <= last)
  if count > 0 { offers.push(Offer { depot, count, cost }) }
}
