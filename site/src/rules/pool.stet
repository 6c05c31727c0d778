// The riders who need one model of bike, each with the source that they have so far. Every source
// that's at another depot has a ticket in the timetable.
import ./chains { Link, Need, Source }
import ./depot { Depot }
import ./exchanges { Step }
import ./timetable { Move, Placing, Timetable }
import ./trips { Day, DepotId }
import ./van { Road }

// The sources at one depot, in the order in which they're ready. `km_to` is how far each depot is.
pub data Yard { depot: DepotId, ready_on: List<Int>, km_to: Map<DepotId, Int> }

// `sources` are the riders' own returns, and then the bikes that are standing. A rider who has
// chosen nothing has yet to be settled. `in_yards` has each yard's sources, in the order of its
// `ready_on`.
pub type Pool {
  pub readonly needs: List<Need>,
  pub readonly sources: List<Source>,
  pub readonly yards: List<Yard>,
  pub readonly in_yards: List<List<Size>>,
  pub readonly today: Day,
  chosen: List<Size?>,
  first_load: Size,
}

// Whose wish for a bike counts. A newcomer can get one even before theirs does, if that helps.
pub type Turn = those_who_had_one | everyone

pub fn Turn.includes(self, need: Need) -> Bool { self is :everyone or need.promise is not none }

// Nobody has a bike yet. `needs` are in order of their first days.
pub fn Pool.new(
  take needs: List<Need>,
  standing: [Source],
  first_load: Size,
  depots: Map<DepotId, Depot>,
  today: Day,
) -> Pool {
  sources = needs.map(chains.left_by) + standing
  var at_depot = Map<DepotId, List<Size>>()
  for at in List.filled_by(sources.size, at => at).sorted_by(at => sources[at].ready_on) {
    at_depot.get_or_insert(sources[at].depot, []).push(at)
  }

  yards = at_depot.map((depot, found) => Yard {
    depot,
    ready_on: found.map(at => sources[at].ready_on),
    km_to: Map.of(depots.keys(), id => (id, depots[depot].spot.km_to(depots[id].spot))),
  })

  chosen: List<Size?> = List.filled_by(needs.size, rider => Step.without_bike(rider).source)
  Pool { needs, sources, first_load, chosen, yards, in_yards: at_depot.values(), today }
}

// The number that the rider's bike has in the timetable, which all the pools share.
pub fn Pool.load_of(self, rider: Size) -> Size { @first_load + rider }

// If the source is at another depot, the caller finds it a ticket.
pub fn Pool.choose(edit self, step: Step) { @chosen[step.rider] = step.source }

pub fn Pool.unsettle(edit self, rider: Size) { @chosen[rider] = none }

// What the rider has chosen. It's none if they have yet to be settled.
pub fn Pool.choice_of(self, rider: Size) -> Step? { Step { rider, source: try @chosen[rider] } }

pub fn Pool.has_no_bike(self, rider: Size) -> Bool {
  @choice_of(rider) is some(choice) and not choice.gives_a_bike()
}

// What becomes of a source. The return of a rider who has no bike is `never_left`.
pub type Fate = spare | goes_to(rider: Size) | never_left(by: Size)

// One for each source.
pub fn Pool.fates(self) -> List<Fate> {
  var fates = List.filled(@sources.size, Fate.spare)
  for rider in 0..@needs.size {
    choice = @choice_of(rider) else continue
    fates[choice.source] = if choice.gives_a_bike() { :goes_to(rider) } else { :never_left(rider) }
  }

  fates
}

// Whether the source could be at the rider's pick-up in time, if the van had no limits.
pub fn Pool.is_in_time(self, step: Step) -> Bool {
  source = @sources[step.source]
  chains.can_reach(source.depot, source.ready_on, @needs[step.rider].journey, @today)
}

// What the van has to do for the rider to have that source, if anything.
pub fn Pool.move_for(self, step: Step) -> Move? {
  (source, journey) = (@sources[step.source], @needs[step.rider].journey)
  if not step.gives_a_bike() or source.depot == journey.from { return none }
  Move {
    road: Road { from: source.depot, to: journey.from },
    first: chains.first_van_day(source.ready_on, @today),
    last: journey.first - 1,
  }
}

pub fn Pool.is_settled(self) -> Bool { not @chosen.has(none) }

// The riders who had a bike and have none.
pub fn Pool.losers(self) -> List<Need> {
  var found = List<Need>()
  for rider, need in @needs {
    if need.promise is not none and @has_no_bike(rider) { found.push(need) }
  }

  found
}

// A step of an exchange whose move got no day in the van, and why.
pub data Snag { step: Step, why: Placing }

// Gives the riders the tickets that these steps need, or else changes no ticket and says what
// stopped it.
pub fn Pool.send_vans(self, steps: [Step], edit timetable: Timetable) -> Snag? {
  mark = timetable.mark()
  for step in steps { timetable.remove(@load_of(step.rider)) }
  for step in steps.sorted_by(step => step.rider) {
    placing = timetable.add(@load_of(step.rider), @move_for(step) else continue)
    if placing is not :placed {
      timetable.go_back_to(mark)
      return Snag { step, why: placing }
    }
  }

  none
}

pub fn Pool.links(self, timetable: Timetable) -> List<Link> {
  chosen = @chosen.map(source => source else panic("every rider has been settled"))
  loads = Map.of(List.filled_by(@needs.size, it => it), it => (@needs[it].seat, @load_of(it)))
  chains.links_for(@needs, @sources, chosen).map(link => Link {
    ..link,
    van_day: timetable.ticket(loads[link.seat]).map(it => Day(it.day)),
  })
}
