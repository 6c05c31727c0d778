// The assignment problem, solved by the Hungarian method.

// Gives each row a column of its own, at the least total cost. `costs[row][column]` is none where
// the two can't be paired, and there has to be some way to pair every row.
pub fn cheapest(costs: [List<Int?>], column_count: Size) -> List<Size> {
  var matching = Matching {
    owners: List.filled(column_count, none),
    columns: List.filled(costs.size, 0),
    row_prices: List.filled(costs.size, 0),
    column_prices: List.filled(column_count, 0),
  }

  for row in 0..costs.size { matching.add_row(row, costs) }
  matching.columns
}

// No pair costs less than the prices of its row and its column together, and each pair that has
// been matched costs just that much. That's why no other matching of these rows is cheaper.
data Matching {
  owners: List<Size?>,
  columns: List<Size>,
  row_prices: List<Int>,
  column_prices: List<Int>,
}

// The cheapest way that's been found to free a column: its cost, and the row that would take it.
data Path { cost: Int, row: Size }

// Finds the cheapest chain of rows to move along, so that a new one has a column too. This is
// Dijkstra's search, which ends at the first column that has no owner.
fn Matching.add_row(edit self, new_row: Size, costs: [List<Int?>]) {
  var paths: List<Path?> = List.filled(@owners.size, none)
  var is_settled = List.filled(@owners.size, false)
  var row = new_row, spent = 0

  loop {
    var nearest: (Size, Int)? = none
    for column, cost in costs[row] {
      if is_settled[column] { continue }
      if cost is some(plain) {
        total = spent + plain - @row_prices[row] - @column_prices[column]
        if paths[column] is not some(known) or total < known.cost {
          paths[column] = Path { cost: total, row }
        }
      }

      path = paths[column] else continue
      if nearest is not some((_, least)) or path.cost < least { nearest = (column, path.cost) }
    }

    (column, cost) = nearest else panic("some row can't be paired")
    is_settled[column] = true
    spent = cost
    row = @owners[column] else {
      @reprice(new_row, paths, is_settled, spent)
      return @shift_along(paths, column, new_row)
    }
  }
}

fn Matching.reprice(edit self, new_row: Size, paths: [Path?], is_settled: [Bool], spent: Int) {
  @row_prices[new_row] += spent
  for column, path in paths {
    if is_settled[column] and path is some(found) and @owners[column] is some(owner) {
      @row_prices[owner] += spent - found.cost
      @column_prices[column] -= spent - found.cost
    }
  }
}

// Each row on the path takes the column that it led to, and leaves its own to the row before it.
fn Matching.shift_along(edit self, paths: [Path?], free_column: Size, new_row: Size) {
  var column = free_column
  loop {
    row = paths[column]?.row else panic("a settled column has a path")
    @owners[column] = row
    column = replace(edit @columns[row], column)
    if row == new_row { return }
  }
}
