// A change refuses If-Match, and any query parameter that its route doesn't take.
import server/scenarios { Reply, TestClient, anonymous, served_routes, stored_rows }
import ../scene {
  add_page, book_with, editor, folio, is_error, plate_ids, printer, report_made, with_server,
}

with scenarios

fn is_refused_for(reply: Reply, name: Str) -> Bool {
  is_error(reply, 400, "unknown_name") and reply.text_at("field") == name
}

test "a mistyped parameter is refused, and changes nothing" {
  with_server(() => {
    book = book_with("e1 e2 e3 e4")
    before = editor().get(book)
    front = "{book}/plates/{plate_ids(book, "to_make")[0]}"

    expect is_refused_for(add_page(book, "x", "&after=e1"), "after")
    expect is_refused_for(editor().put("{book}/pages/e2?start=recto", "e2 v2", :text), "start")
    expect is_refused_for(editor().delete("{book}/pages/e3?dry_run=true"), "dry_run")
    expect is_refused_for(printer().put("{front}/acknowledgement?revision=5", ""), "revision")

    expect before.int_at("revision") == 5 and editor().get(book).body == before.body
    expect plate_ids(book, "to_make").size == 2
    expect editor().get("{book}/plates?x=1").status() == 200
  })
}

// A request that a route would carry out, and the names that its query may have.
data Sample { by_printer: Bool, path: Text, body: Text = "", takes: List<Text> = [] }

// A route that's added later fails the test below until it has a sample here.
fn sample(route: Str, book: Str, made: Str, to_make: Str) -> Sample {
  match route {
    "PUT /foldings/:name" => Sample { by_printer: true, path: "/foldings/other", body: folio }
    "POST /books" => Sample {
      by_printer: false,
      path: "/books",
      body: `{"title":"x","foldings":["folio"]}`,
    }
    "PUT /books/:id/foldings" => Sample {
      by_printer: true,
      path: "{book}/foldings",
      body: `{"foldings":["folio","folio"]}`,
    }
    "POST /books/:id/pages" => Sample {
      by_printer: false,
      path: "{book}/pages?name=e2&section=english&before=e1&start=recto",
      body: "e2 v1",
      takes: ["name", "section", "before", "start", "number"],
    }
    "PUT /books/:id/pages/:name" => Sample {
      by_printer: false,
      path: "{book}/pages/e1",
      body: "e1 v2",
      takes: ["number", "if_sha256"],
    }
    "PATCH /books/:id/pages/:name" => Sample {
      by_printer: false,
      path: "{book}/pages/e1",
      body: `{"start":"recto"}`,
    }
    "DELETE /books/:id/pages/:name" => Sample {
      by_printer: false,
      path: "{book}/pages/e1",
      takes: ["if_sha256"],
    }
    "PUT /books/:id/front_matter" => Sample {
      by_printer: false,
      path: "{book}/front_matter",
      body: `{"english":2}`,
    }
    "PUT /books/:id/plates/:plate/acknowledgement" => Sample {
      by_printer: true,
      path: "{book}/plates/{to_make}/acknowledgement",
    }
    "DELETE /books/:id/plates/:plate/acknowledgement" => Sample {
      by_printer: true,
      path: "{book}/plates/{made}/acknowledgement",
    }
    else => panic("{route} has no sample")
  }
}

// Ways to write a parameter, each with the name that it stands for.
const strays: List<(Text, Text)> = [
  ("dry_run=true", "dry_run"),
  ("force", "force"),
  ("x=&x=", "x"),
  ("id=1", "id"),
  ("name=e3", "name"),
  ("number=1", "number"),
  ("if_sha256=0", "if_sha256"),
  ("st%61rt=recto", "start"),
  ("Before=e1", "Before"),
  ("before+=e1", "before "),
  ("%D8%A8%D8%B9%D8%AF=e1", "بعد"),
]

fn with_query(path: Str, query: Str) -> Text {
  "{path}{if path.has('?') { "&" } else { "?" }}{query}"
}

fn check_refusals(method: Str, pattern: Str) {
  book = book_with("e1")
  [made, to_make] = plate_ids(book, "to_make") else panic("a sheet has two sides")
  expect report_made(book, made).status() == 200

  Sample { by_printer, path, body, takes } = sample("{method} {pattern}", book, made, to_make)
  (right, wrong) = if by_printer { (printer(), editor()) } else { (editor(), printer()) }
  before = stored_rows()
  for (written, name) in strays {
    if takes.has(name) { continue }
    expect is_refused_for(right.call(method, with_query(path, written), body), name)
  }

  expect anonymous().call(method, with_query(path, "x=1"), body).status() == 401
  expect wrong.call(method, with_query(path, "x=1"), body).status() == 403

  // Even the page's current tag is refused, so that nobody comes to rely on the header.
  for tag in [editor().get("{book}/pages/e1").header("etag"), `"old"`, `W/"a", "b"`, "*", " "] {
    reply = right.with_header("If-Match", tag).call(method, path, body)
    expect is_error(reply, 400, "unsupported_condition")
    expect anonymous().with_header("If-Match", tag).call(method, path, body).status() == 401
    expect wrong.with_header("If-Match", tag).call(method, path, body).status() == 403
  }

  expect stored_rows() == before

  // The parameter or the header was all that was wrong. A query with nothing in it has no
  // parameter.
  expect right.call(method, with_query(path, "&"), body).status() < 300
  expect stored_rows() != before
}

test "every route that changes something refuses what it doesn't take, after a wrong caller" {
  set_time_limit(120s)
  with_server(() => {
    writes = served_routes().filter(((method, _)) => method != "GET")
    expect not writes.is_empty()
    for (method, pattern) in writes { check_refusals(method, pattern) }
  })
}

test "every GET route ignores a parameter that it doesn't take" {
  with_server(() => {
    book = book_with("e1")
    for (method, pattern) in served_routes() {
      if method != "GET" { continue }
      path = pattern
        .replace("/books/:id", book)
        .replace("/foldings/:name", "/foldings/folio")
        .replace("/pages/:name", "/pages/e1")
        .replace(":plate", plate_ids(book, "to_make")[0])
        .replace(":sha256", editor().get(book).text_at("english.0.sha256"))
      reply = editor().get("{path}?x=1")
      expect reply.status() == 200 and reply.body == editor().get(path).body
    }
  })
}
