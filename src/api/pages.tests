import server/scenarios { power_loss, start }
import ../scene { add_page, book_with, correct_page, editor, is_error, printer, shown, with_server }

with scenarios

fn sheet(book: Str, at: Int) -> Text { editor().get(book).json_at("sheets.{at}.pages") }

fn file_of(book: Str, page: Str) -> Text {
  printer().get("{book}/files/{editor().get(book).text_at("{page}.sha256")}").body
}

test "uploaded pages are arranged from both covers, and outlast a power failure" {
  with_server(() => {
    book = book_with("e1 a2")
    expect add_page(book, "e2", "&start=recto").status() == 201
    expect add_page(book, "a1", "&before=a2").int_at("revision") == 5
    power_loss()
    start([])
    expect sheet(book, 0) == `["e1",null,"e2",null]` and sheet(book, 1) == `[null,null,"a2","a1"]`
    expect file_of(book, "arabic.0") == "a1 v1"
  })
}

test "a correction replaces a page's file, and the old link still gives the old one" {
  with_server(() => {
    book = book_with("e1")
    old_link = "{book}/files/{editor().get(book).text_at("english.0.sha256")}"
    expect correct_page(book, "e1", 2).int_at("revision") == 3
    expect file_of(book, "english.0") == "e1 v2" and printer().get(old_link).body == "e1 v1"
  })
}

test "uploading the same bytes again isn't a revision" {
  with_server(() => {
    book = book_with("e1")
    expect correct_page(book, "e1", 1).int_at("revision") == 2
    expect file_of(book, "english.0") == "e1 v1"
  })
}

test "a page can be moved, made an opening and removed" {
  with_server(() => {
    book = book_with("e1 e2 e3")
    expect editor().patch("{book}/pages/e3", `{"before":"e1"}`).status() == 200
    expect sheet(book, 0) == `["e3","e1","e2",null]`
    expect editor().patch("{book}/pages/e3", `{"before":null,"start":"recto"}`).status() == 200
    expect editor().delete("{book}/pages/e2").status() == 200
    expect sheet(book, 0) == `["e1",null,"e3",null]`
  })
}

test "a bad edit is refused, and makes no revision" {
  with_server(() => {
    book = book_with("e1 a1")
    expect add_page(book, "e1").text_at("error") == "name_taken"
    expect add_page(book, "e2", "&before=a1").text_at("error") == "no_such_neighbor"
    expect add_page(book, "e2", "&before=").status() == 400
    expect add_page(book, "e2", "&start=verso").status() == 400
    expect add_page("/books/missing", "e2").status() == 404
    expect correct_page(book, "e2", 2).status() == 404
    expect editor().put("{book}/pages/e1", "", :text).text_at("error") == "empty_file"
    expect editor().patch("{book}/pages/e1", "\{}").status() == 400
    expect printer().put("{book}/pages/e1", "e1 v2", :text).status() == 403
    expect editor().get(book).int_at("revision") == 3
  })
}

test "moving a page to where it already is isn't a revision" {
  with_server(() => {
    book = book_with("e1 a1 e2 a2")
    for (name, before) in [("e1", `"e2"`), ("e2", "null"), ("a1", `"a2"`)] {
      moved = editor().patch("{book}/pages/{name}", `{"before":` + before + "}")
      expect moved.int_at("revision") == 5
    }
  })
}

test "a move, a start and a number are refused together, or make one revision" {
  with_server(() => {
    book = book_with("e1 e2 e3 a1")
    refused = editor().patch("{book}/pages/e3", `{"before":"a1","start":"recto","number":3}`)
    expect is_error(refused, 409, "no_such_neighbor")
    unchanged = editor().get(book)
    expect unchanged.int_at("revision") == 5 and unchanged.text_at("english.2.start") == "run_on"
    expect unchanged.json_at("english.2.number") == "null"

    saved = editor().patch("{book}/pages/e3", `{"before":"e2","start":"recto","number":3}`)
    expect saved.body == `{"revision":6,"misnumbered_pages":0}`
    expect shown(book) == (6, "[e1 - e3 e2] [- - - a1]")
  })
}
