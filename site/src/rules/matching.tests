// Tries every way to pair the rows with the columns that aren't `taken`.
fn least_cost(costs: [List<Int?>], taken: [Size]) -> Int? {
  row = costs.first() else return 0
  var least: Int? = none
  for column, cost in row {
    if taken.has(column) { continue }
    own = cost else continue
    total = own + (least_cost(costs[1..], taken + [column]) else continue)
    least = min(least else total, total)
  }

  least
}

test "the first row gives up its cheapest column when the second needs it more" {
  expect cheapest([[1, 2], [1, 9]], 2) == [1, 0]
  expect cheapest([[1, 9], [5, none]], 2) == [1, 0]
  expect cheapest([], 0).is_empty()
}

test "no other way to pair the rows is cheaper" (grid: [[u8?; 6]; 5]) {
  costs: List<List<Int?>> = grid.map(row => row.map(cost => cost.map(it => Int(it))))
  least = least_cost(costs, []) else return
  columns = cheapest(costs, 6)
  expect Set.of(columns).size == 5
  expect List.filled_by(5, row => costs[row][columns[row]] else panic("not allowed")).sum() == least
}
