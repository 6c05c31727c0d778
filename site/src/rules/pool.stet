// The riders who need one model of bike, each with the source that they have so far. Every source
// that's at another depot has a ticket in the timetable.
import ./chains { Link, Need, Source, saving_by_booked_run }
import ./depot { Depot }
import ./exchanges { Bidder, Exchange, Offer, Step }
import ./timetable { Move, Openings, Timetable, later_of }
import ./trips { Day, DepotId, Journey }
import ./van { Road }

// The sources at one depot, in the order in which they're ready. `km_to` is how far each depot is.
data Yard { depot: DepotId, ready_on: List<Int>, km_to: Map<DepotId, Int> }

// `sources` begin with the riders' own returns, and a rider who has chosen theirs has no bike. One
// who has chosen nothing has yet to be settled. Rider `n` is the load `first_load + n`.
// `withdrawn` has the sources that newcomers were made to give up.
pub type Pool {
  pub readonly needs: List<Need>,
  pub readonly sources: List<Source>,
  pub readonly first_load: Size,
  chosen: List<Size?>,
  withdrawn: Map<Size, Size> = Map(),
  yards: List<Yard>,
  in_yards: List<List<Size>>,
  today: Day,
}

// Whose wish for a bike counts. A newcomer can get one even before theirs does, if that helps.
pub type Turn = those_who_had_one | everyone

fn Turn.includes(self, need: Need) -> Bool { self is :everyone or need.promise is not none }

// Nobody has a bike yet. `needs` are in order of their first days.
pub fn Pool.new(
  take needs: List<Need>,
  standing: [Source],
  first_load: Size,
  depots: Map<DepotId, Depot>,
  today: Day,
) -> Pool {
  sources = needs.map(chains.left_by) + standing
  var at_depot = Map<DepotId, List<Size>>()
  for at in List.filled_by(sources.size, at => at).sorted_by(at => sources[at].ready_on) {
    at_depot.get_or_insert(sources[at].depot, []).push(at)
  }

  yards = at_depot.map((depot, found) => Yard {
    depot,
    ready_on: found.map(at => sources[at].ready_on),
    km_to: Map.of(depots.keys(), id => (id, depots[depot].spot.km_to(depots[id].spot))),
  })

  chosen: List<Size?> = List.filled_by(needs.size, rider => rider)
  Pool { needs, sources, first_load, chosen, yards, in_yards: at_depot.values(), today }
}

// If the source is at another depot, the caller finds it a ticket.
pub fn Pool.choose(edit self, rider: Size, source: Size?) { @chosen[rider] = source }

// Whether the source could be at the rider's pick-up in time, if the van had no limits.
pub fn Pool.is_in_time(self, step: Step) -> Bool {
  source = @sources[step.source]
  chains.can_reach(source.depot, source.ready_on, @needs[step.rider].journey, @today)
}

// What the van has to do for the rider to have that source, if anything.
pub fn Pool.move_for(self, step: Step) -> Move? {
  (source, journey) = (@sources[step.source], @needs[step.rider].journey)
  if step.source == step.rider or source.depot == journey.from { return none }
  Move {
    road: Road { from: source.depot, to: journey.from },
    first: chains.first_van_day(source.ready_on, @today),
    last: journey.first - 1,
  }
}

pub fn Pool.is_settled(self) -> Bool { not @chosen.has(none) }

// The riders who had a bike and have none.
pub fn Pool.losers(self) -> List<Need> {
  var found = List<Need>()
  for rider, need in @needs {
    if need.promise is not none and @chosen[rider] == rider { found.push(need) }
  }

  found
}

// Takes the bike and the ticket of each rider who had no bike, unless one who had rides it later.
// Returns how many there were.
pub fn Pool.withdraw_newcomers(edit self, edit timetable: Timetable) -> Size {
  takers = exchanges.takers_of(@chosen, @sources.size)
  @withdrawn.clear()
  for rider in reverse 0..@needs.size {
    source = @chosen[rider] else panic("every rider has been settled")
    if source == rider or @needs[rider].promise is not none { continue }
    if takers[rider] is some(next) and not @withdrawn.has(next) { continue }

    @withdrawn[rider] = source
    @choose(rider, rider)
    timetable.remove(@first_load + rider)
  }

  @withdrawn.size
}

// Gives each rider who has chosen nothing the best source there is, which may be no bike.
pub fn Pool.settle(edit self, edit timetable: Timetable) {
  _ = @trade(edit timetable, :those_who_had_one, only_to_settle: true)
}

// Makes exchanges until no more pay. Returns whether it made any.
pub fn Pool.improve(edit self, edit timetable: Timetable, turn: Turn) -> Bool {
  @trade(edit timetable, turn)
}

// Working out the offers takes most of the time, so they stand until one has proved wrong.
fn Pool.trade(
  edit self,
  edit timetable: Timetable,
  turn: Turn,
  only_to_settle: Bool = false,
) -> Bool {
  var barred = Barred(), bidders = List<Bidder>(), traded = List<Step>(), is_better = false
  while not (only_to_settle and @is_settled()) {
    openings = timetable.openings()
    if traded.is_empty() {
      bidders =
        List.filled_by(@needs.size, rider => @bidder(rider, timetable, openings, turn, barred))
    }

    for step in traded {
      bidders[step.rider] = @bidder(step.rider, timetable, openings, turn, barred)
    }

    found = exchanges.find(bidders, @in_yards, @sources.size)
    if found.is_empty() { break }
    made = found.filter(steps => @try_exchange(steps, edit timetable, turn, edit barred))
    if not made.is_empty() { is_better = true }
    traded = if made.size == found.size { made.flat_map(steps => steps) } else { [] }
  }

  is_better
}

// The roads that are no longer offered to the riders who leave on a day, since the van turned out
// to have no room for them along with the rest of an exchange. Each has the first day that was
// tried, and a booked run before that is still offered.
type Barred = Map<(Road, Int), Int>

fn bar(edit barred: Barred, move: Move) {
  edit tried_from = barred.get_or_insert((move.road, move.last + 1), move.first)
  tried_from = min(tried_from, move.first)
}

// Makes the exchange if the van has room, and it pays as the van then carries it. That may not be
// as it was offered, since two riders can be offered the last place on a booked run.
fn Pool.try_exchange(
  edit self,
  steps: [Step],
  edit timetable: Timetable,
  turn: Turn,
  edit barred: Barred,
) -> Bool {
  (mark, known, booked) = (timetable.mark(), timetable.stuck_count(), timetable.booked_loads())
  if @send_vans(steps, edit timetable) is some(move) {
    if timetable.stuck_count() == known { bar(edit barred, move) }
    return false
  }

  gain = (timetable.booked_loads() - booked) * saving_by_booked_run
    + steps.sum(step => @gain_by(step, turn))
  if gain <= 0 and steps.all(step => @chosen[step.rider] is not none) {
    timetable.go_back_to(mark)
    for move in steps.filter_map(step => @move_for(step)) { bar(edit barred, move) }
    return false
  }

  for step in steps { @choose(step.rider, step.source) }
  true
}

fn Pool.gain_by(self, step: Step, turn: Turn) -> Int {
  source = @chosen[step.rider] else return 0
  @cost(Step { ..step, source }, turn) - @cost(step, turn)
}

// What the rider's having that source costs, apart from what a booked run saves.
fn Pool.cost(self, step: Step, turn: Turn) -> Int {
  need = @needs[step.rider]
  if step.source == step.rider {
    return if turn.includes(need) { chains.cost_without_bike(need, @today) } else { 0 }
  }

  road = @move_for(step)?.road else return 0
  yard = @yards.first_where(yard => yard.depot == road.from) else panic("its source is there")
  chains.cost_by_van(yard.km_to[road.to])
}

// Gives the riders the tickets that these steps need, or else changes nothing and returns a move
// that the van has no room for.
fn Pool.send_vans(self, steps: [Step], edit timetable: Timetable) -> Move? {
  mark = timetable.mark()
  for step in steps { timetable.remove(@first_load + step.rider) }
  for step in steps.sorted_by(step => step.rider) {
    move = @move_for(step) else continue
    if not timetable.add(@first_load + step.rider, move) {
      timetable.go_back_to(mark)
      return move
    }
  }

  none
}

fn Pool.bidder(
  self,
  rider: Size,
  timetable: Timetable,
  openings: Openings,
  turn: Turn,
  barred: Barred,
) -> Bidder {
  source = @chosen[rider]
  saving = if timetable.is_on_booked_run(@first_load + rider) { saving_by_booked_run } else { 0 }
  Bidder {
    source,
    cost: source.map(it => @cost(Step { rider, source: it }, turn) - saving) else 0,
    cost_without_bike: @cost(Step { rider, source: rider }, turn),
    offers: @offers(rider, timetable, openings, barred),
  }
}

fn Pool.offers(
  self,
  rider: Size,
  timetable: Timetable,
  openings: Openings,
  barred: Barred,
) -> List<Offer> {
  (journey, load) = (@needs[rider].journey, @first_load + rider)
  is_booked = timetable.is_on_booked_run(load)

  var offers = List<Offer>()
  for at, yard in @yards {
    road = Road { from: yard.depot, to: journey.from }
    if road.from == road.to {
      offer(edit offers, at, yard, journey.first, 0)
      continue
    }

    tried_from = barred.get((road, journey.first))
    cost = chains.cost_by_van(yard.km_to[road.to])
    own_day = timetable.day_freed_by(load, road)
    if tried_from is none {
      any_day = later_of(openings.last_day_before(journey.first, road), own_day)
      offer(edit offers, at, yard, any_day, cost)
    }

    var booked_day = openings.last_booked_day_before(tried_from else journey.first, road)
    if is_booked and tried_from is none { booked_day = later_of(booked_day, own_day) }
    offer(edit offers, at, yard, booked_day, cost - saving_by_booked_run)
  }

  offers
}

// Offers the yard's sources that are ready by that day, if there are any.
fn offer(edit offers: List<Offer>, depot: Size, yard: Yard, ready_by: Int?, cost: Int) {
  last = ready_by else return
  count = yard.ready_on.partition_point(day => day <= last)
  if count > 0 { offers.push(Offer { depot, count, cost }) }
}

// Gives each rider who has no bike one that stands idle, if the van can bring it and then take it
// on to its next rider. An exchange can miss that, when a road has been barred. Returns whether
// anyone got one.
pub fn Pool.use_idle_bikes(edit self, edit timetable: Timetable, turn: Turn) -> Bool {
  var is_better = false, hopeless = Set<Journey>()
  for rider, need in copy @needs {
    if @chosen[rider] != rider or hopeless.has(need.journey) { continue }
    if not turn.includes(need) { continue }
    if @lend_to(rider, edit timetable) { is_better = true } else { hopeless.add(need.journey) }
  }

  is_better
}

fn Pool.lend_to(edit self, rider: Size, edit timetable: Timetable) -> Bool {
  takers = exchanges.takers_of(@chosen, @sources.size)
  for source, next in takers {
    loan = Step { rider, source }
    if (next == source and not @withdrawn.has(source)) or not @is_in_time(loan) { continue }

    var steps: Exchange = [loan]
    if next == source {
      steps.append(@steps_to_restore(source, takers) else continue)
    } else if next is some(later) {
      onward = Step { rider: later, source: rider }
      if not @is_in_time(onward) { continue }
      steps.push(onward)
    }

    if @send_vans(steps, edit timetable) is not none { continue }
    for step in steps { @choose(step.rider, step.source) }
    return true
  }

  false
}

// Gives a newcomer back their bike, along with those who were to ride it before them, so that it
// ends up where they leave it. It's none if that bike has gone to somebody else.
fn Pool.steps_to_restore(self, newcomer: Size, takers: [Size?]) -> Exchange? {
  var steps = List<Step>(), rider = newcomer
  while takers[rider] == rider {
    source = try @withdrawn.get(rider)
    steps.push(Step { rider, source })
    rider = source
  }

  if takers[rider] is none { steps } else { none }
}

pub fn Pool.links(self, timetable: Timetable) -> List<Link> {
  chosen = @chosen.map(source => source else panic("every rider has been settled"))
  loads = Map.of(List.filled_by(@needs.size, it => it), it => (@needs[it].seat, @first_load + it))
  chains.links_for(@needs, @sources, chosen).map(link => Link {
    ..link,
    van_day: timetable.ticket(loads[link.seat]).map(it => Day(it.day)),
  })
}
