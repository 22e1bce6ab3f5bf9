import server/scenarios { kill, start }
import ../scene {
  add_page, allow, shown, book_with, editor, folio, make_plates, new_book, printer, sides,
  with_server,
}

with scenarios

test "a new book is empty, and is listed" {
  with_server(() => {
    book = printer().get(new_book())
    expect book.int_at("revision") == 1 and book.json_at("sheets") == "[]"
    expect book.json_at("foldings") == `["folio"]` and book.int_at("spare_sheets") == 0
    expect editor().get("/books").text_at("books.0.title") == "Papyri"
    expect editor().get("/books/missing").status() == 404
  })
}

test "a book needs one to four of the printer's tables" {
  with_server(() => {
    _ = printer().put("/foldings/f", folio)
    for names in [`[]`, `["missing"]`, `["f","f","f","f","f"]`] {
      expect editor().post("/books", `{"title":"x","foldings":` + names + "}").status() == 400
    }
  })
}

test "the printer can change a book's tables" {
  with_server(() => {
    book = new_book()
    _ = printer().put("/foldings/leaf", `{"front":[[{"page":1}]],"back":[[{"page":2}]]}`)
    change = `{"foldings":["folio","leaf"]}`
    expect editor().put("{book}/foldings", change).status() == 403
    expect printer().put("{book}/foldings", change).int_at("revision") == 2
    expect editor().get(book).json_at("foldings") == `["folio","leaf"]`
  })
}

fn set_start(book: Str, page: Str, opening: Str) {
  expect editor().patch("{book}/pages/{page}", "\{\"start\":\"{opening}\"}").status() == 200
}

test "a spare sheet saves plates until the printer takes it back" {
  with_server(() => {
    book = book_with("e1 e2 e3 e4")
    expect add_page(book, "e5", "&start=any_side").status() == 201
    for page in 6..=9 { expect add_page(book, "e{page}").status() == 201 }
    expect shown(book) == (10, "[e1 e2 e3 e4] [e5 e6 e7 e8] [e9 - - -]")
    make_plates(book)

    expect editor().delete("{book}/pages/e4").status() == 200
    expect shown(book) == (11, "[e1 e2 e3 e5] [e6 e7 e8 e9]")
    expect sides(book, "to_make") == "1-front 2-front 2-back"

    expect allow(book, "1").int_at("revision") == 12
    expect shown(book) == (12, "[e1 e2 e3 -] [e5 e6 e7 e8] [e9 - - -]")
    expect sides(book, "to_make") == "1-front"

    kill()
    start([])
    expect allow(book, "1").int_at("revision") == 12
    expect printer().put("{book}/foldings", `{"foldings":["folio"]}`).int_at("revision") == 12
    expect editor().get(book).int_at("spare_sheets") == 1

    expect allow(book, "0").status() == 200
    expect shown(book) == (13, "[e1 e2 e3 e5] [e6 e7 e8 e9]")
    expect sides(book, "to_make") == "1-front 2-front 2-back"
  })
}

test "with a spare sheet, relaxing a recto costs no plate" {
  (spare_sheets, plates) = each(("1", 0), ("0", 4))
  with_server(() => {
    book = new_book()
    expect allow(book, spare_sheets).status() == 200
    for page in 1..=8 {
      expect add_page(book, "e{page}", if page == 2 { "&start=recto" } else { "" }).status() == 201
    }

    sheets = "[e1 - e2 e3] [e4 e5 e6 e7] [e8 - - -]"
    expect shown(book).1 == sheets
    make_plates(book)

    set_start(book, "e2", "any_side")
    expect sides(book, "to_make").words().count() == plates
    expect (shown(book).1 == sheets) == (plates == 0)
  })
}

test "spare sheets aren't used without plates to save, and only the printer's 0, 1 or 2 is taken" {
  with_server(() => {
    book = book_with("e1 e2")
    expect add_page(book, "e3", "&start=any_side").status() == 201
    expect add_page(book, "e4").status() == 201
    expect allow(book, "2").status() == 200
    expect shown(book) == (6, "[e1 e2 e3 e4]")

    for value in ["3", "-1", "1.5", "null", `"1"`, "true"] {
      expect allow(book, value).status() == 400
    }

    for body in [
      `{}`,
      `{"foldings":null,"spare_sheets":1}`,
      `{"foldings":["missing"],"spare_sheets":1}`,
      `{"foldings":["folio","folio"],"spare_sheets":null}`,
    ] {
      expect printer().put("{book}/foldings", body).status() == 400
    }

    expect editor().put("{book}/foldings", `{"spare_sheets":1}`).status() == 403
    expect allow("/books/missing", "1").status() == 404
    expect shown(book).0 == 6 and editor().get(book).int_at("spare_sheets") == 2
  })
}

test "tables and spare sheets change in one revision, and either is kept when it's left out" {
  with_server(() => {
    book = book_with("e1")
    _ = printer().put("/foldings/leaf", `{"front":[[{"page":1}]],"back":[[{"page":2}]]}`)
    expect printer().put("{book}/foldings", `{"foldings":["leaf"],"spare_sheets":2}`).status()
      == 200
    expect shown(book) == (3, "[e1 -]")

    expect allow(book, "1").status() == 200
    expect editor().get(book).json_at("foldings") == `["leaf"]`
    expect printer().put("{book}/foldings", `{"foldings":["folio"]}`).status() == 200
    expect shown(book) == (5, "[e1 - - -]") and editor().get(book).int_at("spare_sheets") == 1
  })
}

fn start_book(title: Str) -> Int {
  editor().post("/books", `{"title":"` + title + `","foldings":["folio"]}`).status()
}

test "a title has 1 to 500 characters, and books are listed 50 at a time" {
  with_server(() => {
    _ = printer().put("/foldings/folio", folio)
    expect start_book("") == 400 and start_book("ب".repeat(501)) == 400
    expect start_book("ب".repeat(500)) == 201
    for number in 1..=50 { expect start_book("Volume {number}") == 201 }

    first = editor().get("/books")
    rest = editor().get("/books?from={first.text_at("next")}")
    expect first.int_at("books.size") == 50 and rest.int_at("books.size") == 1
    expect not first.json_at("books").contains(rest.text_at("books.0.id"))
    expect not rest.contains(`"next"`)

    expect editor().get("/books?limit=200").int_at("books.size") == 51
    for limit in [0, 201] { expect editor().get("/books?limit={limit}").status() == 400 }
  })
}
