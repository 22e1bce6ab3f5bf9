// Sample values that several modules' tests use.
import ./folding { Cell, Folding }

// A negative number is a page that's upside down.
pub fn table_of(front: [List<Int>], back: [List<Int>]) -> Folding {
  Folding(cells(front), cells(back)) catch _ { panic("the sample isn't a folding table") }
}

fn cells(rows: [List<Int>]) -> List<List<Cell>> {
  rows.map(row => row.map(n => Cell { page: n.abs(), rotation: if n < 0 { 180 } else { 0 } }))
}

pub fn folio() -> Folding { table_of([[4, 1]], [[2, 3]]) }

pub fn quarto() -> Folding { table_of([[-5, -4], [8, 1]], [[-3, -6], [2, 7]]) }
