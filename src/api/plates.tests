import server/scenarios { power_loss, start }
import ../scene {
  report_made, add_page, book_with, correct_page, editor, make_plates, plate_ids, printer,
  with_server,
}

with scenarios

// Shows one of the lists, as in "1-front 3-back".
fn sides(book: Str, list: Str) -> Text {
  plates = printer().get("{book}/plates")
  List
    .filled_by(plates.int_at("{list}.size"), at => {
      "{plates.int_at("{list}.{at}.sheet")}-{plates.text_at("{list}.{at}.side")}"
    })
    .join(" ")
}

test "a correction makes one plate obsolete, until the printer replaces it" {
  with_server(() => {
    book = book_with("e1 e2 e3 a1 a2 a3")
    expect sides(book, "to_make") == "1-front 1-back 2-front 2-back"
    make_plates(book)
    power_loss()
    start([])
    expect sides(book, "to_make") == ""

    _ = correct_page(book, "a2", 2)
    expect sides(book, "to_make") == "2-back" and sides(book, "obsolete") == "2-back"
    obsolete = plate_ids(book, "obsolete")[0]
    expect report_made(book, plate_ids(book, "to_make")[0]).text_at("replaced.0") == obsolete
    expect sides(book, "made") == "1-front 1-back 2-front 2-back" and sides(book, "obsolete") == ""
  })
}

test "a correction that's undone needs a plate only if the old one was replaced" {
  with_server(() => {
    book = book_with("e1")
    make_plates(book)
    for version in [2, 1] { _ = correct_page(book, "e1", version) }
    expect sides(book, "to_make") == ""

    _ = correct_page(book, "e1", 2)
    make_plates(book)
    _ = correct_page(book, "e1", 1)
    expect sides(book, "to_make") == "1-front"
  })
}

test "blanks absorb a removed page and an added one" {
  with_server(() => {
    book = book_with("e1 e2 e3 e4 e5 e6 e7")
    _ = editor().patch("{book}/pages/e5", `{"start":"any_side"}`)
    make_plates(book)
    _ = editor().delete("{book}/pages/e4")
    expect sides(book, "to_make") == "1-front"
    _ = add_page(book, "e9", "&before=e3")
    expect sides(book, "to_make") == "1-front 1-back"
    expect sides(book, "made") == "2-front 2-back"
  })
}

test "a new folding table costs only the plates whose positions change" {
  with_server(() => {
    book = book_with("e1 e2 e3 e4")
    make_plates(book)
    _ = printer()
      .put("/foldings/new", `{"front":[[{"page":4},{"page":1}]],"back":[[{"page":3},{"page":2}]]}`)
    _ = printer().put("{book}/foldings", `{"foldings":["new"]}`)
    expect sides(book, "to_make") == "1-back"
  })
}

test "a download that a correction interrupts stays in its revision, and can't be acknowledged" {
  with_server(() => {
    book = book_with("e1 a1")
    plate = plate_ids(book, "to_make")[0]
    ticket = printer().get("{book}/plates/{plate}")
    expect printer().get(ticket.text_at("rows.0.0.url")).body == "a1 v1"

    for name in ["a1", "e1"] { _ = correct_page(book, name, 2) }
    expect printer().get(ticket.text_at("rows.0.1.url")).body == "e1 v1"
    expect printer().get("{book}/plates/{plate}").status() == 404
    expect report_made(book, plate).status() == 409
    expect sides(book, "made") == ""
  })
}

test "a plate can be acknowledged after an edit elsewhere, and again, and withdrawn" {
  with_server(() => {
    book = book_with("e1 e2")
    plate = plate_ids(book, "to_make")[0]
    _ = correct_page(book, "e2", 2)
    for _ in 0..2 { expect report_made(book, plate).status() == 200 }
    expect sides(book, "made") == "1-front" and sides(book, "obsolete") == ""

    expect printer().delete("{book}/plates/{plate}/acknowledgement").status() == 204
    expect printer().delete("{book}/plates/{plate}/acknowledgement").status() == 404
    expect sides(book, "made") == ""
  })
}

test "one book's plates don't count for another" {
  with_server(() => {
    (first, second) = (book_with("e1"), book_with("e1"))
    make_plates(first)
    expect sides(second, "to_make") == "1-front 1-back"
  })
}
