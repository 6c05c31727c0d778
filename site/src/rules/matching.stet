// The assignment problem, solved by the Hungarian method.

// Gives each row a column of its own, at the least total cost. `costs[row][column]` is none where
// the two can't be paired, and there has to be some way to pair every row.
pub fn cheapest(costs: [List<Int?>], column_count: Size) -> List<Size> {
  var matching = Matching {
    owners: List.filled(column_count, none),
    columns: List.filled(costs.size, 0),
    row_prices: List.filled(costs.size, 0),
    column_prices: List.filled(column_count, 0),
  }

  for row in 0..costs.size { matching.add_row(row, costs) }
  matching.columns
}

// No pair costs less than the prices of its row and its column together, and each pair that has
// been matched costs just that much. That's why no other matching of these rows is cheaper.
data Matching {
  owners: List<Size?>,
  columns: List<Size>,
  row_prices: List<Int>,
  column_prices: List<Int>,
}

const unreached = 1 << 52

// For each column, the least that it's been found to cost to reach, and the row that would take it.
data Search { costs: List<Int>, rows: List<Size>, is_settled: List<Bool> }

// Finds the cheapest chain of rows to move along, so that a new one has a column too. This is
// Dijkstra's search, which ends at the first column that has no owner.
fn Matching.add_row(edit self, new_row: Size, costs: [List<Int?>]) {
  var search = Search {
    costs: List.filled(@owners.size, unreached),
    rows: List.filled(@owners.size, new_row),
    is_settled: List.filled(@owners.size, false),
  }

  var row = new_row, spent = 0
  loop {
    column = @settle_nearest(edit search, row, costs[row], spent)
    spent = search.costs[column]
    row = @owners[column] else {
      @reprice(new_row, search, spent)
      return @shift_along(search, column, new_row)
    }
  }
}

// Looks onward from a row that costs `spent` to reach, and settles the column that's now nearest.
// Many pairs cost the same, so a tie goes to a free column, which ends the search at once.
fn Matching.settle_nearest(
  self,
  edit search: Search,
  row: Size,
  costs: [Int?],
  spent: Int,
) -> Size {
  var nearest = 0, least = unreached
  for column, cost in costs {
    if search.is_settled[column] { continue }
    if cost is some(plain) {
      total = spent + plain - @row_prices[row] - @column_prices[column]
      if total < search.costs[column] { (search.costs[column], search.rows[column]) = (total, row) }
    }

    reach = search.costs[column]
    is_better_tie = reach == least and @owners[column] is none and @owners[nearest] is not none
    if reach < least or is_better_tie { (nearest, least) = (column, reach) }
  }

  if least == unreached { panic("some row can't be paired") }
  search.is_settled[nearest] = true
  nearest
}

fn Matching.reprice(edit self, new_row: Size, search: Search, spent: Int) {
  @row_prices[new_row] += spent
  for column, cost in search.costs {
    if search.is_settled[column] and @owners[column] is some(owner) {
      @row_prices[owner] += spent - cost
      @column_prices[column] -= spent - cost
    }
  }
}

// Each row on the path takes the column that it led to, and leaves its own to the row before it.
fn Matching.shift_along(edit self, search: Search, free_column: Size, new_row: Size) {
  var column = free_column
  loop {
    row = search.rows[column]
    @owners[column] = row
    column = replace(edit @columns[row], column)
    if row == new_row { return }
  }
}
