// Layouts of books in which one plate would fit several sides.
import server/scenarios
import ../scene { add_page, allow, editor, make_plates, printer, shown, sides, with_server }

with scenarios

// A table with the odd pages in a row on the front, and the even ones on the back.
fn supply_strip(name: Str, pages: Int) {
  rows =
    [1, 2].map(first => List.filled_by(pages / 2, i => "\{\"page\":{2 * i + first}}").join(","))
  table = "\{\"front\":[[{rows[0]}]],\"back\":[[{rows[1]}]]}"
  expect printer().put("/foldings/{name}", table).status() == 201
}

test "one blank plate doesn't turn a large sheet into eight small ones" {
  set_time_limit(120s)
  with_server(() => {
    supply_strip("large", 16)
    supply_strip("small", 2)
    created = editor().post("/books", `{"title":"Papyri","foldings":["large","small"]}`)
    book = "/books/{created.text_at("id")}"
    for number in 1..=33 {
      opening = if number == 17 { "&start=any_side" } else { "" }
      expect add_page(book, "e{number}", "&number={number}{opening}").status() == 201
      if number >= 32 { make_plates(book) }
    }

    expect allow(book, "1").status() == 200
    for number in 2..=16 {
      expect editor().delete("{book}/pages/e{number}").status() == 200
    }

    second = List.filled_by(16, i => "e{17 + i}").join(" ")
    expect shown(book).1 == "[e1{" -".repeat(15)}] [{second}] [e33 -]"
    expect editor().get(book).json_at("misnumbered") == "[]"
    expect sides(book, "to_make") == "1-front 1-back"
    expect sides(book, "made") == "2-front 2-back 3-front 3-back"
  })
}
