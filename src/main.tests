// Tests of the whole server: who may call it, callers at the same time, and failures.
import tasks
import server/access_test { Customer }
import server/request_search
import server/scenarios { Reply, anonymous }
import ./scene {
  add_page, book_with, correct_page, editor, folio, make_plates, plate_ids, printer, report_made,
  report_scrapped, with_server,
}

with scenarios

// Sends each route a request that works, for the two searches below to start from.
fn set_up_press(name: Str) -> Customer {
  _ = printer().put("/foldings/{name}", folio)
  id = editor().post("/books", `{"title":"` + name + `","foldings":["` + name + `"]}`).text_at("id")
  book = "/books/{id}"
  for page in ["e1", "e2", "a1"] { _ = add_page(book, page) }
  _ = add_page(book, "e3", "&before=e2&start=any_side&number=2")
  for start in ["run_on", "recto"] { _ = add_page(book, "a-{start}", "&start={start}") }
  _ = editor().patch("{book}/pages/e2", `{"before":"e3","start":"recto","number":3}`)
  _ = editor().delete("{book}/pages/e3")
  _ = editor().put("{book}/front_matter", `{"english":0,"arabic":2}`)
  _ = printer().put("{book}/foldings", `{"foldings":["` + name + `"],"spare_sheets":1}`)
  plate = plate_ids(book, "to_make")[0]
  _ = printer().get(printer().get("{book}/plates/{plate}").text_at("rows.0.1.url"))
  _ = editor().get("{book}/pages/e1")
  _ = editor().get("{book}/files/{editor().get(book).text_at("english.0.sha256")}")
  _ = report_made(book, plate)
  _ = printer().delete("{book}/plates/{plate}/acknowledgement")
  make_plates(book)
  _ = editor().put("{book}/pages/e2?number=2", "e2 v2", :text)

  Customer {
    people: [editor(), printer()],
    refused: [
      (editor(), "PUT DELETE /foldings/* /books/:id/foldings /books/:id/plates/*"),
      (printer(), "POST PUT PATCH DELETE /books /books/:id/pages/* /books/:id/front_matter"),
    ],
  }
}

test "each role keeps to its own routes, and a stranger sees nothing" {
  set_time_limit(5m)
  access_test.run(with_server, set_up_press, [:shared("/*")])
}

test "no sequence of requests breaks a rule" (seed: request_search.Seed) {
  request_search.run(with_server, seed, set_up_press)
}

test "the health check needs no token" {
  with_server(() => { expect anonymous().get("/healthz").status() == 200 })
}

test "a token that's in both lists is an editor's" {
  token = "both-0123456789abcdef"
  settings: List<Text> = ["EDITOR_TOKENS=mona:{token}", "PRINTER_TOKENS=bulaq:{token}"]
  scenarios.run(main, settings: settings, () => {
    caller = anonymous().with_header("authorization", "Bearer {token}")
    expect caller.put("/foldings/folio", folio).status() == 403
    started = caller.post("/books", `{"title":"Papyri","foldings":["folio"]}`)
    expect started.status() == 400 and started.text_at("field") == "foldings"
  })
}

test "pages that are added at the same time are all kept, and a name goes to one of them" {
  with_server(() => {
    book = book_with("")
    names = ["e1", "e1", "a1"]
    statuses = simulate(only: [], () => tasks.map_index(3, i => add_page(book, names[i]).status()))
    expect statuses.sorted() == [201, 201, 409]
    expect editor().get(book).json_at("sheets.0.pages") == `["e1",null,null,"a1"]`
  })
}

// Returns the front plate's revision and files, unless it changes before its ticket is read.
fn download_front(book: Str) -> (Int, Text)? {
  ticket = printer().get("{book}/plates/{plate_ids(book, "to_make")[0]}")
  if ticket.status() == 404 { return none }

  files = [0, 1].map(column => printer().get(ticket.text_at("rows.0.{column}.url")).body)
  (ticket.int_at("revision"), files.join(", "))
}

test "a download during corrections has the files of the revision that it names" {
  with_server(() => {
    book = book_with("e1 a1")
    (downloads, _) = simulate(
      only: [],
      () => tasks.all(
        () => List.filled_by(3, _ => download_front(book)),
        () => for name in ["a1", "e1"] { expect correct_page(book, name, 2).status() == 200 },
      ),
    )

    revisions: List<(Int, Text)> = [(3, "a1 v1, e1 v1"), (4, "a1 v2, e1 v1"), (5, "a1 v2, e1 v2")]
    finished = downloads.filter_map(download => download)
    expect not finished.is_empty() and finished.all(download => revisions.has(download))
  })
}

test "an acknowledgement that races a correction never covers the corrected plate" {
  with_server(() => {
    book = book_with("e1")
    plate = plate_ids(book, "to_make")[0]
    (report, _) = simulate(only: [], () => {
      tasks.all(() => report_made(book, plate), () => correct_page(book, "e1", 2))
    })

    expect plate_ids(book, "made").is_empty()
    expect report.status() is 200 | 409
    expect plate_ids(book, "obsolete").has(plate) == (report.status() == 200)
  })
}

fn add_with_key(book: Str) -> Reply {
  keyed = editor().with_header("idempotency-key", "key")
  keyed.post("{book}/pages?name=e2&section=english", "e2 v1", :text)
}

test "whatever fails, what was confirmed is kept, and a retry adds a page once" {
  with_server(() => {
    book = book_with("e1")
    plate = plate_ids(book, "to_make")[0]
    (upload, report) = simulate(() => (add_with_key(book), report_made(book, plate)))
    if upload.end is :status(201) { expect editor().get(book).int_at("english.size") == 2 }
    if report.end is :status(200) { expect plate_ids(book, "made") == [plate] }

    expect add_with_key(book).status() == 201
    saved = editor().get(book)
    expect saved.json_at("sheets.0.pages") == `["e1","e2",null,null]`
    expect printer().get("{book}/files/{saved.text_at("english.1.sha256")}").body == "e2 v1"
  })
}

test "whatever fails, a confirmed correction and a confirmed withdrawal are kept" {
  with_server(() => {
    book = book_with("e1 e2")
    make_plates(book)
    [front, back] = plate_ids(book, "made") else panic("a sheet has two sides")
    (fix, scrap) = simulate(() => (correct_page(book, "e1", 2), report_scrapped(book, back)))

    file = printer().get("{book}/files/{editor().get(book).text_at("english.0.sha256")}").body
    expect file == "e1 v2" or (file == "e1 v1" and fix.end is not :status(200))
    expect plate_ids(book, if file == "e1 v2" { "obsolete" } else { "made" }).has(front)
    if scrap.end is :status(204) { expect plate_ids(book, "to_make").has(back) }
  })
}
