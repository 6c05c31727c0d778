import ./matching

type Cost = Int where 0 <= it <= 9

// Each source is at a depot of its own, so that any table of costs can be offered. Sources 0 to 3
// are the riders' own, and going without costs 100.
fn bidders(costs: [List<Int?>], chosen: [Size?]) -> List<Bidder> {
  List.filled_by(costs.size, rider => {
    var offers = List<Offer>()
    for depot, cost in costs[rider] {
      if depot != rider {
        offers.push(Offer { depot, count: 1, cost: cost else continue })
      }
    }

    cost = chosen[rider].map(source => costs[rider][source] else panic("it was offered")) else 0
    Bidder { source: chosen[rider], cost, cost_without_bike: 100, offers }
  })
}

test "making exchanges until there are none ends at a cheapest matching" (
  table: [[Cost?; 6]; 4],
  starts_without: [Bool; 4],
) {
  // The costs are multiples of 10, so that what a change costs decides nothing.
  var costs = table.map(row => row.map(cost => cost.map(it => Int(it) * 10)))
  for rider in 0..4 {
    costs[rider][rider] = 100
    for later in rider + 1..4 { costs[rider][later] = none }
  }

  var chosen = List.filled_by(4, rider => if starts_without[rider] { Size.of(rider) } else { none })
  depots: List<List<Size>> = List.filled_by(6, source => [source])
  loop {
    found = find(bidders(costs, chosen), depots, 6)
    if found.is_empty() { break }
    for step in found.flat_map(exchange => exchange) { chosen[step.rider] = step.source }
  }

  expect Set.of(chosen.filter_map(source => source)).size == 4
  cheapest = matching.cheapest(costs, 6).map(source => some(source))
  expect bidders(costs, chosen).sum(it => it.cost) == bidders(costs, cheapest).sum(it => it.cost)
}
