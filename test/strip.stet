// A folding table of any even size, for the scripts here and the tests in src/. It has the odd
// pages in a row on the front, and the even ones on the back.

pub fn front(pages: Int) -> List<List<Int>> { [List.filled_by(pages / 2, i => 2 * i + 1)] }

pub fn back(pages: Int) -> List<List<Int>> { [List.filled_by(pages / 2, i => 2 * i + 2)] }

// The table as the printer sends it.
pub fn as_json(pages: Int) -> Text {
  "\{\"front\":{side_as_json(front(pages))},\"back\":{side_as_json(back(pages))}}"
}

fn side_as_json(rows: [List<Int>]) -> Text {
  "[{rows.map(row => "[{row.map(page => "\{\"page\":{page}}").join(",")}]").join(",")}]"
}
