import server/scenarios
import ../scene { editor, folio, new_book, printer, with_server }

with scenarios

test "a new book is empty, and is listed" {
  with_server(() => {
    book = printer().get(new_book())
    expect book.int_at("revision") == 1 and book.json_at("sheets") == "[]"
    expect book.json_at("foldings") == `["folio"]`
    expect editor().get("/books").text_at("books.0.title") == "Papyri"
    expect editor().get("/books/missing").status() == 404
  })
}

test "a book needs one to four of the printer's tables" {
  with_server(() => {
    _ = printer().put("/foldings/f", folio)
    for names in [`[]`, `["missing"]`, `["f","f","f","f","f"]`] {
      expect editor().post("/books", `{"title":"x","foldings":` + names + "}").status() == 400
    }
  })
}

test "the printer can change a book's tables" {
  with_server(() => {
    book = new_book()
    _ = printer().put("/foldings/leaf", `{"front":[[{"page":1}]],"back":[[{"page":2}]]}`)
    change = `{"foldings":["folio","leaf"]}`
    expect editor().put("{book}/foldings", change).status() == 403
    expect printer().put("{book}/foldings", change).int_at("revision") == 2
    expect editor().get(book).json_at("foldings") == `["folio","leaf"]`
  })
}
