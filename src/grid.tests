// These are on both sides of each edge of a tile.
const rows: List<Int> = [-1, 0, 1, 31, 32, 1000]
const some_columns: List<Size> = [0, 1, 63, 64, 127, 5000]

type Pick = Int where 0 <= it <= 5
type Step = add(Pick, Pick) | add_row(Pick, Pick) | clear_row(Pick)
type Model = Set<(Int, Size)>

fn take_steps(edit grid: Grid, edit model: Model, steps: [Step]) {
  for step in steps {
    match step {
      :add(row, column) => {
        grid.add(rows[row], some_columns[column])
        model.add((rows[row], some_columns[column]))
      }
      :add_row(target, source) => {
        grid.add_row(rows[target], rows[source])
        for column in some_columns {
          if model.has((rows[source], column)) { model.add((rows[target], column)) }
        }
      }
      :clear_row(row) => {
        grid.clear_row(rows[row])
        model.retain(bit => bit.0 != rows[row])
      }
    }
  }
}

test "a grid is a set of pairs, however it came by them" (first: List<Step>, second: List<Step>) {
  var grid = Grid(), model: Model = Set(), other = Grid(), other_model: Model = Set()
  take_steps(edit grid, edit model, first)
  take_steps(edit other, edit other_model, second)
  grid.add_all(other)
  model.add_all(other_model)
  for row in rows {
    expect grid.columns(row).sorted() == some_columns.filter(column => model.has((row, column)))
  }

  var direct = Grid()
  for (row, column) in model { direct.add(row, column) }
  expect grid == direct
}
