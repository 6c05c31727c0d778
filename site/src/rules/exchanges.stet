// Finds the riders of one model who would be better off, all told, if they traded their sources.
//
// In an exchange, each rider takes the source that the next one gives up, and the last takes one
// that's free or that the first gave up. This is the search of Bellman and Ford: it works out what
// it would cost to free each source, and an exchange pays where that's less than nothing.
import ./chains { cost_of_a_change }

// A rider could take any of the first `count` sources at one depot, at this cost.
pub data Offer { depot: Size, count: Size, cost: Int }

// `cost` is what the rider's source costs now. A rider's return is offered only to later riders.
pub data Bidder { source: Size?, cost: Int, cost_without_bike: Int, offers: List<Offer> }

pub data Step { rider: Size, source: Size }
pub type Exchange = List<Step>

// The source that a rider leaves at their drop-off. These come first among the sources, in the
// riders' order.
pub fn return_of(rider: Size) -> Size { rider }

// A rider goes without a bike by taking their own return, so that nobody else can count on it.
pub fn Step.without_bike(rider: Size) -> Step { Step { rider, source: return_of(rider) } }

pub fn Step.gives_a_bike(self) -> Bool { @source != return_of(@rider) }

const unreached = 1 << 52

// For each source: who has it, what it would cost to free, and what its rider would take instead.
// `cheapest[depot][n]` is the cheapest to free of the first `n + 1` sources there.
data Search {
  takers: List<Size?>,
  costs: List<Int>,
  instead: List<Size?>,
  cheapest: List<List<Size>>,
}

// Returns exchanges that have no source in common. While some riders have no source at all, those
// come before any others that end at a free source. `depots` has the sources at each depot.
pub fn find(bidders: [Bidder], depots: [List<Size>], source_count: Size) -> List<Exchange> {
  takers = takers_of(bidders.map(bidder => bidder.source), source_count)
  var search = Search {
    costs: takers.map(taker => if taker is none { 0 } else { unreached }),
    takers,
    instead: List.filled(source_count, none),
    cheapest: depots,
  }

  while search.lower_costs(bidders, depots) {
    rings = search.rings()
    if not rings.is_empty() { return rings }
  }

  var first_steps = List<Step>()
  for rider, bidder in bidders {
    if bidder.source is none {
      first_steps.push(Step { rider, source: search.best_for(rider, bidder).0 })
    }
  }

  search.chains_from(if first_steps.is_empty() { search.steps_that_pay() } else { first_steps })
}

// The rider who has each source, given the source that each rider has.
fn takers_of(chosen: [Size?], source_count: Size) -> List<Size?> {
  var takers: List<Size?> = List.filled(source_count, none)
  for rider, source in chosen { takers[source else continue] = rider }
  takers
}

// Looks once at every rider. Returns false if no source has become cheaper to free.
fn Search.lower_costs(edit self, bidders: [Bidder], depots: [List<Size>]) -> Bool {
  for depot, sources in depots {
    var best = sources.first() else continue
    for at, source in sources {
      if @costs[source] <= @costs[best] { best = source }
      @cheapest[depot][at] = best
    }
  }

  var is_lower = false
  for rider, bidder in reverse bidders {
    source = bidder.source else continue
    (other, cost) = @best_for(rider, bidder)
    total = cost + cost_of_a_change - bidder.cost
    if cost < unreached and total < @costs[source] {
      (@costs[source], @instead[source], is_lower) = (total, other, true)
    }
  }

  is_lower
}

// The rider's cheapest source, and what it costs along with freeing it.
fn Search.best_for(self, rider: Size, bidder: Bidder) -> (Size, Int) {
  var best = return_of(rider), least = min(unreached, bidder.cost_without_bike + @costs[best])
  for offer in bidder.offers {
    source = @cheapest[offer.depot][offer.count - 1]
    cost = offer.cost + @costs[source]
    if cost < least and @costs[source] < unreached { (best, least) = (source, cost) }
  }

  (best, least)
}

// What the rider who has this source would do to free it.
fn Search.step_from(self, source: Size) -> Step? {
  Step { rider: try @takers[source], source: try @instead[source] }
}

// The exchanges that come back to where they began. Each of those pays.
fn Search.rings(self) -> List<Exchange> {
  var rings = List<Exchange>(), reached_from: List<Size?> = List.filled(@costs.size, none)
  for start in 0..@costs.size {
    var source = start
    while reached_from[source] is none {
      reached_from[source] = start
      source = @instead[source] else break
    }

    if reached_from[source] == start and @step_from(source) is some(first) {
      var ring: Exchange = [first], step = first
      while step.source != source {
        step = @step_from(step.source) else panic("a ring has no end")
        ring.push(step)
      }

      rings.push(ring)
    }
  }

  rings
}

fn Search.steps_that_pay(self) -> List<Step> {
  List
    .filled_by(@costs.size, source => source)
    .filter(source => @costs[source] < 0)
    .sorted_by(source => @costs[source])
    .filter_map(source => @step_from(source))
}

// Follows each step on to a free source, unless it meets an earlier chain.
fn Search.chains_from(self, first_steps: [Step]) -> List<Exchange> {
  var found = List<Exchange>(), is_used = List.filled(@costs.size, false), riders = Set<Size>()
  for first in first_steps {
    var chain: Exchange = [first], source = first.source
    while not is_used[source] and @step_from(source) is some(step) {
      chain.push(step)
      source = step.source
    }

    if is_used[source] or chain.any(step => riders.has(step.rider)) { continue }
    for step in chain {
      is_used[step.source] = true
      riders.add(step.rider)
    }

    found.push(chain)
  }

  found
}
