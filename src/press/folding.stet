// Folding tables, which say where each page of a folded sheet lies on the flat sheet.
import json { Json }
import server/store

pub const max_sheet_pages = 64

pub type Side = front | back
pub Side is Json

// Degrees clockwise.
pub type Rotation = Int where it is 0 | 90 | 180 | 270, "must be 0, 90, 180 or 270"

// `page` counts from 1 through the folded sheet, starting from the English cover's side.
pub data Cell { page: Int, rotation: Rotation = 0 }
pub Cell is Json

// Each side lists its cells a row at a time, from the top left.
pub type Folding {
  pub readonly columns: Int,
  pub readonly front: List<Cell>,
  pub readonly back: List<Cell>,
}
  claim 1 <= @columns <= @front.size <= max_sheet_pages / 2 and @back.size == @front.size
  // Each page of the sheet has exactly one cell, and each cell has a page of the sheet.
  claim every cell in @front + @back { 1 <= cell.page <= @front.size + @back.size }
  claim every page in 1..=@front.size + @back.size {
    (@front + @back).count(cell => cell.page == page) == 1
  }

pub Folding is store.Row
pub Folding is Equal

pub type BadTable =
  | not_a_grid
  | too_many_pages
  | no_such_page(Int)
  | not_placed_once(Int)
  | leaf_on_one_side(Int)  // This odd page is on the same side as the page that backs it.

pub fn Folding.new(front_rows: [List<Cell>], back_rows: [List<Cell>]) -> Folding {
  // It's the table that the printer gave, cell for cell and row for row.
  claim if succeeds {
    result.front == front_rows.flat_map(row => row)
      and result.back == back_rows.flat_map(row => row)
      and every row in front_rows + back_rows { row.size == result.columns }
  }

  columns = front_rows.first()?.size else fail BadTable.not_a_grid
  is_grid = front_rows.all(row => row.size == columns) and back_rows.all(row => row.size == columns)
  front = front_rows.flat_map(row => copy row)
  back = back_rows.flat_map(row => copy row)
  if not (is_grid and 1 <= columns <= front.size == back.size) { fail BadTable.not_a_grid }

  size = front.size + back.size
  if size > max_sheet_pages { fail BadTable.too_many_pages }

  cells = front + back
  if cells.first_where(cell => not (1 <= cell.page <= size)) is some(cell) {
    fail BadTable.no_such_page(cell.page)
  }

  for page in 1..size + 1 {
    if cells.count(cell => cell.page == page) != 1 { fail BadTable.not_placed_once(page) }
  }

  for page in 1..size by 2 {
    if front.count(cell => page <= cell.page <= page + 1) != 1 {
      fail BadTable.leaf_on_one_side(page)
    }
  }

  Folding { columns, front, back }
}

// The number of pages on both sides together.
pub fn Folding.size(self) -> Int { @front.size + @back.size }

pub fn Folding.cells(self, side: Side) -> [Cell] {
  match side {
    :front => @front
    :back => @back
  }
}

pub fn Folding.rows(self, side: Side) -> List<List<Cell>> {
  @cells(side).chunks(@columns).map(row => copy row)
}
