// Downloading a page by its name, and by the link in a ticket.
import server/scenarios { Reply, anonymous, kill, start, stored_rows }
import ../scene {
  add_page, book_with, correct_page, editor, hash_of, is_error, make_plates, new_book, plate_ids,
  printer, shown, sides, with_server,
}

with scenarios

// Whether the reply is that whole file, to be saved under just that name.
fn gives(reply: Reply, file: Str, name: Str) -> Bool {
  reply.status() == 200
    and reply.body == file
    and reply.header("content-disposition")
      == "attachment; filename=\"{name}\"; filename*=UTF-8''{name}"
}

fn add_file(book: Str, name: Str, file: Str) {
  expect editor().post("{book}/pages?section=english&name={name}", file, :text).status() == 201
}

// It has e1 to e4, and e2's file is "abcdefgh".
fn lettered_book() -> Text {
  book = book_with("e1")
  add_file(book, "e2", "abcdefgh")
  for name in ["e3", "e4"] { expect add_page(book, name).status() == 201 }
  book
}

fn resume(link: Str, first: Reply) -> Reply {
  editor().with_header("range", "bytes=2-4").with_header("if-range", first.header("etag")).get(link)
}

fn tickets(book: Str, list: Str) -> List<Reply> {
  plate_ids(book, list).map(plate => printer().get("{book}/plates/{plate}"))
}

test "both roles can download a page by its name, and resume the download" {
  with_server(() => {
    book = lettered_book()
    link = "{book}/pages/e2"
    first = editor().get(link)
    expect gives(first, "abcdefgh", "e2") and gives(printer().get(link), "abcdefgh", "e2")
    expect first.header("content-type") == "application/octet-stream"
    expect anonymous().get(link).status() == 401

    part = resume(link, first)
    expect part.status() == 206 and part.body == "cde"
    expect shown(book).0 == 5
  })
}

test "after a correction, the name gives the new file from its start, and the hash the old one" {
  with_server(() => {
    book = lettered_book()
    (link, hash) = ("{book}/pages/e2", editor().get(book).text_at("english.1.sha256"))
    first = editor().get(link)
    expect editor().put(link, "ijklmnop", :text).status() == 200
    expect gives(editor().get(link), "ijklmnop", "e2")
    expect gives(resume(link, first), "ijklmnop", "e2")

    kill()
    start([])
    expect gives(editor().get(link), "ijklmnop", "e2")
    expect gives(editor().get("{book}/files/{hash}"), "abcdefgh", hash)
  })
}

test "a file is saved under its page's name, whatever that looks like" {
  with_server(() => {
    book = new_book()
    names = "p1.pdf P1.PDF p.html p.svg p.exe p.tar.gz p. p..q - _ CON {"n".repeat(64)}"
    for name in names.words() { add_file(book, name, "file of {name}") }
    for name in names.words() {
      reply = printer().get("{book}/pages/{name}")
      expect gives(reply, "file of {name}", name)
      expect reply.header("content-type") == "application/octet-stream"
    }
  })
}

test "a misnumbered page can be downloaded" {
  with_server(() => {
    book = book_with("e1 e2 e3 e4")
    expect editor().patch("{book}/pages/e2", `{"number":7}`).status() == 200
    expect sides(book, "waiting") == "1-back"
    expect gives(editor().get("{book}/pages/e2"), "e2 v1", "e2")
  })
}

test "a page that the book doesn't have gets no_such_page" {
  with_server(() => {
    (book, other) = (book_with("e1 e2 e3 e4"), book_with("e9"))
    expect gives(editor().get("{other}/pages/e9"), "e9 v1", "e9")
    expect editor().delete("{book}/pages/e4").status() == 200
    for name in "e9 e4 E1 .e1 e%201 {"e".repeat(65)}".words() {
      expect is_error(editor().get("{book}/pages/{name}"), 404, "no_such_page")
    }

    expect is_error(editor().get("/books/missing/pages/e1"), 404, "not_found")
  })
}

test "a download stores nothing" {
  with_server(() => {
    book = book_with("e1 a1")
    make_plates(book)
    before = stored_rows()
    for name in ["e1", "a1"] {
      expect gives(printer().get("{book}/pages/{name}"), "{name} v1", name)
    }

    expect gives(printer().get(tickets(book, "made")[0].text_at("rows.0.1.url")), "e1 v1", "e1")
    expect printer().get("{book}/pages/e9").status() == 404
    expect stored_rows() == before
  })
}

test "a ticket's links end in their pages' names, and are the same once its plate is made" {
  with_server(() => {
    book = book_with("e1 e2 e3")
    [front, back] = tickets(book, "to_make") else panic("a sheet has two sides")
    expect front.json_at("rows.0.0") == "null"
    for (ticket, column, name) in [(front, 1, "e1"), (back, 0, "e2"), (back, 1, "e3")] {
      link = ticket.text_at("rows.0.{column}.url")
      expect ticket.text_at("rows.0.{column}.page") == name
      expect link.cut('?').0 == "{book}/pages/{name}"
      expect gives(printer().get(link), "{name} v1", name)
    }

    make_plates(book)
    expect tickets(book, "made").map(ticket => ticket.body) == [front.body, back.body]
  })
}

test "two pages that share a file are each saved under their own name" {
  with_server(() => {
    book = new_book()
    for name in ["p1.pdf", "p2.pdf"] { add_file(book, name, "same") }
    [front, back] = tickets(book, "to_make") else panic("a sheet has two sides")
    expect gives(printer().get(front.text_at("rows.0.1.url")), "same", "p1.pdf")
    expect gives(printer().get(back.text_at("rows.0.0.url")), "same", "p2.pdf")
    expect front.text_at("rows.0.1.sha256") == back.text_at("rows.0.0.sha256")
  })
}

test "a ticket's link keeps its file and name as the page is corrected, removed and added again" {
  with_server(() => {
    book = lettered_book()
    link = tickets(book, "to_make")[1].text_at("rows.0.0.url")
    first = printer().get(link)

    expect correct_page(book, "e2", 2).status() == 200
    expect gives(printer().get(link), "abcdefgh", "e2")
    expect resume(link, first).body == "cde"

    expect editor().delete("{book}/pages/e2").status() == 200
    expect gives(printer().get(link), "abcdefgh", "e2")

    add_file(book, "e2", "ijklmnop")
    kill()
    start([])
    expect gives(printer().get(link), "abcdefgh", "e2")
    expect anonymous().get(link).status() == 401
  })
}

test "a hash that isn't one of the book's files never gives the page's current file" {
  with_server(() => {
    (book, other) = (book_with("e1"), book_with("e9"))
    own = editor().get(book).text_at("english.0.sha256")
    foreign = editor().get(other).text_at("english.0.sha256")
    for query in ["sha256", "sha256=", "sha256={own[..63]}", "sha256={foreign}"] {
      expect is_error(editor().get("{book}/pages/e1?{query}"), 404, "not_found")
      expect is_error(editor().get("{book}/pages/e9?{query}"), 404, "no_such_page")
    }

    expect is_error(editor().get("{book}/pages/.e1?sha256={own}"), 404, "no_such_page")
  })
}

test "a download can't be resumed by a page's name without saying which file it began with" {
  with_server(() => {
    book = book_with("e1")
    add_file(book, "e2", "abcdefgh")
    by_name = "{book}/pages/e2"
    saved = printer().get(by_name)
    expect editor().put(by_name, "IJKLMNOPQRST", :text).status() == 200

    the_rest = printer().with_header("range", "bytes=8-")
    for link in [by_name, tickets(book, "to_make")[1].text_at("rows.0.0.url")] {
      expect is_error(the_rest.get(link), 428, "needs_if_range")
      part = the_rest.with_header("if-range", printer().get(link).header("etag")).get(link)
      expect part.status() == 206 and part.body == "QRST"
      expect gives(
        the_rest.with_header("if-range", saved.header("etag")).get(link),
        "IJKLMNOPQRST",
        "e2",
      )
      expect gives(printer().with_header("range", "bytes=0-").get(link), "IJKLMNOPQRST", "e2")
    }

    hash = editor().get(book).text_at("english.1.sha256")
    expect gives(the_rest.get("{book}/files/{hash}"), "IJKLMNOPQRST", hash)
  })
}

// What a tool ends up with if it has the first bytes of the reply `first`, and asks for the rest.
// One that sends no If-Range takes it that the file is the same, as wget does. It's none if the
// server refuses.
fn resumed(link: Str, first: Reply, bytes: Int, sends_if_range: Bool) -> Text? {
  var tool = printer().with_header("range", "bytes={bytes}-")
  if sends_if_range { tool = tool.with_header("if-range", first.header("etag")) }

  reply = tool.get(link)
  match reply.status() {
    206 => first.body[..bytes] + reply.body
    200 if sends_if_range => reply.body
    200 => first.body[..bytes] + reply.body[bytes..]
    else => none
  }
}

type Meanwhile = nothing | same_file | corrected | added_again

test "a resumed download is the link's whole file, or is refused for want of If-Range" {
  meanwhile = each(Meanwhile.all)
  with_server(() => {
    book = lettered_book()
    by_name = "{book}/pages/e2"
    old_link = tickets(book, "to_make")[1].text_at("rows.0.0.url")
    first = printer().get(by_name)
    match meanwhile {
      :nothing => {}
      :same_file => expect editor().put(by_name, "abcdefgh", :text).status() == 200
      :corrected => expect editor().put(by_name, "IJKLMNOPQRST", :text).status() == 200
      :added_again => {
        expect editor().delete(by_name).status() == 200
        add_file(book, "e2", "IJKLMNOP")
      }
    }

    new_link = "{by_name}?sha256={hash_of(printer().get(by_name).body)}"
    for link in [by_name, old_link, new_link] {
      whole = printer().get(link).body
      for bytes in 0..first.body.size {
        expect resumed(link, first, bytes, sends_if_range: true) == whole
        expect resumed(link, first, bytes, sends_if_range: false)
          == if bytes == 0 { some(whole) } else { none }
      }
    }
  })
}

test "every other Range needs If-Range too, but a 404 comes first and a hash's link needs none" {
  with_server(() => {
    book = lettered_book()
    hash = editor().get(book).text_at("english.1.sha256")
    for range in "bytes=0-3 bytes=0-7 bytes=-4 bytes=0-,4- bytes=00- bytes=99- pages=0- x".words() {
      tool = printer().with_header("range", range)
      expect is_error(tool.get("{book}/pages/e2"), 428, "needs_if_range")
      expect is_error(tool.get("{book}/pages/e9?sha256={hash}"), 428, "needs_if_range")
      expect is_error(tool.get("{book}/pages/e9"), 404, "no_such_page")
      expect is_error(tool.get("{book}/pages/e2?sha256="), 404, "not_found")
      expect is_error(tool.get("/books/missing/pages/e2"), 404, "not_found")
      expect gives(tool.get("{book}/files/{hash}"), "abcdefgh", hash)
    }
  })
}
