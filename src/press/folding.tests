import /test/strip

fn upright(rows: [List<Int>]) -> List<List<Cell>> {
  rows.map(row => row.map(page => Cell { page }))
}

fn table_of(front: [List<Int>], back: [List<Int>]) -> Folding {
  Folding(upright(front), upright(back))
}

test "a table keeps its rows" {
  quarto = table_of([[5, 4], [8, 1]], [[3, 6], [2, 7]])
  expect quarto.size() == 8
  expect quarto.rows(:front) == upright([[5, 4], [8, 1]])
  expect quarto.rows(:back) == upright([[3, 6], [2, 7]])
}

test "both sides have to be the same grid" {
  expect table_of([], []) fails :not_a_grid
  expect table_of([[]], [[]]) fails :not_a_grid
  expect table_of([[4, 1]], [[2], [3]]) fails :not_a_grid
  expect table_of([[5, 4], [1]], [[3, 6], [2]]) fails :not_a_grid
  expect table_of([[4, 1]], [[2, 3], [5, 6]]) fails :not_a_grid
}

test "each page has to be placed once" {
  expect table_of([[4, 1]], [[2, 2]]) fails :not_placed_once(2)
  expect table_of([[4, 0]], [[2, 3]]) fails :no_such_page(0)
  expect table_of([[5, 1]], [[2, 3]]) fails :no_such_page(5)
}

test "the two pages of a leaf have to be on opposite sides" {
  expect table_of([[1, 2]], [[3, 4]]) fails :leaf_on_one_side(1)
  expect table_of([[1, 4, 5, 6]], [[2, 3, 7, 8]]) fails :leaf_on_one_side(5)
}

test "a sheet has at most 64 pages" {
  expect table_of(strip.front(64), strip.back(64)).size() == 64
  expect table_of(strip.front(66), strip.back(66)) fails :too_many_pages
}
