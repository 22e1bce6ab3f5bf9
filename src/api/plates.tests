import server/scenarios { power_loss, start }
import ../scene {
  report_made, add_page, book_with, correct_page, editor, make_plates, plate_ids, printer,
  report_scrapped, sides, with_server,
}

with scenarios

test "a correction makes one plate obsolete, and its replacement names it" {
  with_server(() => {
    book = book_with("e1 e2 e3 a1 a2 a3")
    expect sides(book, "to_make") == "1-front 1-back 2-front 2-back"
    make_plates(book)
    power_loss()
    start([])
    expect sides(book, "to_make") == ""

    _ = correct_page(book, "a2", 2)
    expect sides(book, "to_make") == "2-back" and sides(book, "obsolete") == "2-back"
    obsolete = plate_ids(book, "obsolete")[0]
    expect report_made(book, plate_ids(book, "to_make")[0]).text_at("replaced.0") == obsolete
    expect sides(book, "made") == "1-front 1-back 2-front 2-back"
    expect plate_ids(book, "obsolete") == [obsolete]
  })
}

test "a correction that's undone needs no plate, even if the old one was replaced" {
  with_server(() => {
    book = book_with("e1")
    make_plates(book)
    for version in [2, 1] { _ = correct_page(book, "e1", version) }
    expect sides(book, "to_make") == ""

    _ = correct_page(book, "e1", 2)
    make_plates(book)
    _ = correct_page(book, "e1", 1)
    expect sides(book, "to_make") == ""
  })
}

test "blanks absorb a removed page and an added one" {
  with_server(() => {
    book = book_with("e1 e2 e3 e4 e5 e6 e7")
    _ = editor().patch("{book}/pages/e5", `{"start":"any_side"}`)
    make_plates(book)
    _ = editor().delete("{book}/pages/e4")
    expect sides(book, "to_make") == "1-front"
    _ = add_page(book, "e9", "&before=e3")
    expect sides(book, "to_make") == "1-front 1-back"
    expect sides(book, "made") == "2-front 2-back"
  })
}

test "a new folding table costs only the plates whose positions change" {
  with_server(() => {
    book = book_with("e1 e2 e3 e4")
    make_plates(book)
    _ = printer()
      .put("/foldings/new", `{"front":[[{"page":4},{"page":1}]],"back":[[{"page":3},{"page":2}]]}`)
    _ = printer().put("{book}/foldings", `{"foldings":["new"]}`)
    expect sides(book, "to_make") == "1-back"
  })
}

test "a download that a correction interrupts stays in its revision, and can't be acknowledged" {
  with_server(() => {
    book = book_with("e1 a1")
    plate = plate_ids(book, "to_make")[0]
    ticket = printer().get("{book}/plates/{plate}")
    expect printer().get(ticket.text_at("rows.0.0.url")).body == "a1 v1"

    for name in ["a1", "e1"] { _ = correct_page(book, name, 2) }
    expect printer().get(ticket.text_at("rows.0.1.url")).body == "e1 v1"
    expect printer().get("{book}/plates/{plate}").status() == 404
    expect report_made(book, plate).status() == 409
    expect sides(book, "made") == ""
  })
}

test "a plate can be acknowledged after an edit elsewhere, and again, and withdrawn" {
  with_server(() => {
    book = book_with("e1 e2")
    plate = plate_ids(book, "to_make")[0]
    _ = correct_page(book, "e2", 2)
    for _ in 0..2 { expect report_made(book, plate).status() == 200 }
    expect sides(book, "made") == "1-front" and sides(book, "obsolete") == ""

    expect printer().delete("{book}/plates/{plate}/acknowledgement").status() == 204
    expect printer().delete("{book}/plates/{plate}/acknowledgement").status() == 404
    expect sides(book, "made") == ""
  })
}

test "one book's plates don't count for another" {
  with_server(() => {
    (first, second) = (book_with("e1"), book_with("e1"))
    make_plates(first)
    expect sides(second, "to_make") == "1-front 1-back"
  })
}

// Its sheets are [e1 e2 e3 e4] and [e5 . . a1], and the printer has all four plates.
fn small_book() -> Text {
  book = book_with("e1 e2 e3 e4 e5 a1")
  make_plates(book)
  book
}

test "an added page that's taken out again needs no plates, though one was made for it" {
  with_server(() => {
    book = small_book()
    first_four = plate_ids(book, "made")
    _ = add_page(book, "x", "&before=e2")
    front = plate_ids(book, "to_make")[0]
    expect report_made(book, front).status() == 200
    _ = editor().delete("{book}/pages/x")
    expect sides(book, "to_make") == ""
    expect plate_ids(book, "made") == first_four and plate_ids(book, "obsolete") == [front]
    expect printer().get("{book}/plates").json_at("obsolete.0.pages") == `["e3","e1"]`

    expect report_scrapped(book, front).status() == 204
    expect sides(book, "obsolete") == ""
    _ = add_page(book, "x", "&before=e2")
    expect sides(book, "to_make") == "1-front 1-back 2-front 2-back"
    expect plate_ids(book, "obsolete").sorted() == first_four.sorted()
  })
}

// Corrects the small book's e2, and makes its plate. Returns the old back of sheet 1, and the new.
fn replace_first_back(book: Str) -> (Text, Text) {
  old_back = plate_ids(book, "made")[1]
  _ = correct_page(book, "e2", 2)
  new_back = plate_ids(book, "to_make")[0]
  expect report_made(book, new_back).json_at("replaced") == "[\"{old_back}\"]"
  expect report_made(book, new_back).json_at("replaced") == "[]"
  expect plate_ids(book, "obsolete") == [old_back]
  (old_back, new_back)
}

test "a replaced plate counts again under its old id, even after a restart" {
  with_server(() => {
    book = small_book()
    (old_back, new_back) = replace_first_back(book)
    power_loss()
    start([])
    _ = correct_page(book, "e2", 1)
    expect sides(book, "to_make") == ""
    expect plate_ids(book, "made")[1] == old_back and plate_ids(book, "obsolete") == [new_back]
  })
}

test "a replaced plate that's withdrawn has to be made again" {
  with_server(() => {
    book = small_book()
    (old_back, new_back) = replace_first_back(book)
    expect report_scrapped(book, old_back).status() == 204
    _ = correct_page(book, "e2", 1)
    expect sides(book, "to_make") == "1-back" and plate_ids(book, "obsolete") == [new_back]
  })
}

test "an acknowledgement names every obsolete plate with its pages, and a repeat names none" {
  with_server(() => {
    book = small_book()
    (first, second) = replace_first_back(book)
    _ = correct_page(book, "e2", 3)
    reply = report_made(book, plate_ids(book, "to_make")[0])
    replaced = List.filled_by(reply.int_at("replaced.size"), at => reply.text_at("replaced.{at}"))
    expect replaced.sorted() == [first, second].sorted()

    expect report_made(book, first).json_at("replaced") == "[]"
    expect plate_ids(book, "obsolete").sorted() == replaced.sorted()
  })
}

test "a new layout uses plates that were replaced" {
  with_server(() => {
    book = book_with("e1 e2 e3 e4 e5 e6 e7 e8")
    make_plates(book)
    first_four = plate_ids(book, "made")
    _ = add_page(book, "x1", "&before=e1")
    next_six = plate_ids(book, "to_make")
    expect next_six.size == 6
    make_plates(book)

    _ = add_page(book, "x2", "&before=e1")
    _ = printer().put("/foldings/leaf", `{"front":[[{"page":1}]],"back":[[{"page":2}]]}`)
    _ = printer().put("{book}/foldings", `{"foldings":["folio","leaf"]}`)
    shown = editor().get(book)
    expect List.filled_by(shown.int_at("sheets.size"), at => shown.json_at("sheets.{at}.pages"))
      == [`["x1","x2"]`, `["e1","e2","e3","e4"]`, `["e5","e6","e7","e8"]`]
    expect sides(book, "to_make") == "1-front 1-back" and plate_ids(book, "made") == first_four
    expect plate_ids(book, "obsolete").sorted() == next_six.sorted()
  })
}

test "`replaced` goes by page names, so only `obsolete` has the plate of a renamed page" {
  with_server(() => {
    book = book_with("e1")
    make_plates(book)
    old_front = plate_ids(book, "made")[0]
    expect editor().delete("{book}/pages/e1").status() == 200
    expect editor().post("{book}/pages?name=title&section=english", "e1 v1", :text).status() == 201
    expect sides(book, "made") == "1-front 1-back"
    expect printer().get("{book}/plates").json_at("made.0.pages") == `[null,"title"]`

    expect correct_page(book, "title", 2).status() == 200
    expect report_made(book, plate_ids(book, "to_make")[0]).json_at("replaced") == "[]"
    expect plate_ids(book, "obsolete") == [old_front]
    expect printer().get("{book}/plates").json_at("obsolete.0.pages") == `[null,"e1"]`
  })
}
