// Finds the most people that fit under some caps if people could be split into fractions. It works
// in floats and nothing is proved about it, so sharing.stet takes its answer only as a hint.
import ./groups { Cap, Group }

const tolerance = 0.000_000_1

// Rounding could make the method go round in circles, and any answer will do as a hint.
const max_pivots = 500

pub data Hint {
  people: List<F64>,
  // For each cap, how many more people would fit if it allowed one more.
  prices: List<F64>,
}

// Each row says: its variable = its last cell − the sum of each other cell × that column's
// variable. The first variables are the people added to each space, and the rest are the slack in
// each limit. `objective` is such a row for the total that has been added.
type Tableau {
  rows: List<List<F64>>,
  objective: List<F64>,
  row_variables: List<Int>,
  column_variables: List<Int>,
}

// Each space holds from `low` to `high` people, and `low` has to be within the caps.
pub fn solve(caps: [Cap], low: [Int], high: [Int]) -> Hint {
  var tableau = starting_tableau(caps, low, high)
  for _ in 0..max_pivots {
    column = tableau.improving_column() else break
    row = tableau.tightest_row(column) else break
    tableau.pivot(row, column)
  }

  var hint = Hint { people: low.map(count => F64(count)), prices: List.filled(caps.size, 0.0) }
  for row, variable in tableau.row_variables {
    if variable < low.size { hint.people[variable] += tableau.rows[row][low.size] }
  }

  for column, variable in tableau.column_variables {
    cap = variable - low.size
    if 0 <= cap < caps.size { hint.prices[cap] = tableau.objective[column] }
  }

  hint
}

fn starting_tableau(caps: [Cap], low: [Int], high: [Int]) -> Tableau {
  size = low.size
  var rows = caps.map(cap => {
    slack = cap.most - groups.count_inside(cap.group, low)

    // A space that can't change is left out. Otherwise each empty corridor would double the rows
    // that tie, and the method would use up its pivots going from one to another.
    limit_row(size, slack, space => groups.has(cap.group, space) and low[space] < high[space])
  })

  for space in 0..size {
    rows.push(limit_row(size, high[space] - low[space], other => other == space))
  }

  Tableau {
    row_variables: List.filled_by(rows.size, row => size + row),
    column_variables: List.filled_by(size, column => column),
    objective: List.filled_by(size + 1, column => if column < size { -1.0 } else { 0.0 }),
    rows,
  }
}

fn limit_row(size: Size, slack: Int, covers: fn(Int) -> Bool) -> List<F64> {
  var row = List.filled_by(size, space => if covers(space) { 1.0 } else { 0.0 })
  row.push(F64(slack))
  row
}

fn Tableau.improving_column(self) -> Int? {
  @objective[..@column_variables.size].find_where(cell => cell < -tolerance)
}

// The row whose variable is the first to reach zero as this column's grows.
fn Tableau.tightest_row(self, column: Int) -> Int? {
  var tightest: Int? = none, least = 0.0
  for index, row in @rows {
    if row[column] <= tolerance { continue }
    ratio = row[row.size - 1] / row[column]
    if tightest is none or ratio < least { (tightest, least) = (index, ratio) }
  }

  tightest
}

// Swaps a row's variable with a column's.
fn Tableau.pivot(edit self, row: Int, column: Int) {
  factor = @rows[row][column]
  var solved = @rows[row].map(cell => cell / factor)
  solved[column] = 1.0 / factor
  for edit other in @rows { substitute(edit other, column, solved) }
  substitute(edit @objective, column, solved)
  @rows[row] = solved
  @row_variables[row] = replace(edit @column_variables[column], @row_variables[row])
}

fn substitute(edit row: List<F64>, column: Int, solved: [F64]) {
  factor = replace(edit row[column], 0.0)
  if factor == 0.0 { return }
  for index, cell in solved { row[index] -= factor * cell }
}

test "three rooms that are capped in pairs each get half of a cap" {
  caps = [Group(0b011), 0b110, 0b101].map(group => Cap { group, most: 101 })
  hint = solve(caps, [0, 0, 0], [200, 200, 200])
  expect hint.people == [50.5, 50.5, 50.5] and hint.prices == [0.5, 0.5, 0.5]
}

test "a space stays within its own bounds" {
  hint = solve([Cap { group: 0b11, most: 100 }], [0, 80], [500, 90])
  expect hint.people == [20.0, 80.0] and hint.prices == [1.0]
}
