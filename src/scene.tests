// Helpers for tests that run the real server on a simulated network, disk and clock.
import codec
import sha256
import server/scenarios { Reply, TestClient, as_user }
import ./main

pub fn with_server(scene: fn()) {
  settings: List<Text> = [
    "EDITOR_TOKENS=mona:mona-0123456789abcdef,omar:omar-0123456789abcdef",
    "PRINTER_TOKENS=bulaq:bulaq-0123456789abcdef",
  ]
  scenarios.run(main.main, settings: settings, scene)
}

fn signed_in(name: Str) -> TestClient {
  as_user(name).with_header("authorization", "Bearer {name}-0123456789abcdef")
}

pub fn editor() -> TestClient { signed_in("mona") }

pub fn printer() -> TestClient { signed_in("bulaq") }

pub fn is_error(reply: Reply, status: Int, code: Str) -> Bool {
  reply.status() == status and reply.text_at("error") == code
}

pub fn hash_of(file: Str) -> Text { codec.hex(sha256.sha256(file)) }

pub const folio = `{"front":[[{"page":4},{"page":1}]],"back":[[{"page":2},{"page":3}]]}`

// Creates an empty book on four-page sheets, and returns its path.
pub fn new_book() -> Text {
  _ = printer().put("/foldings/folio", folio)
  "/books/{editor().post("/books", `{"title":"Papyri","foldings":["folio"]}`).text_at("id")}"
}

// A page whose name begins with "a" is Arabic. Its file is its name and " v1".
pub fn add_page(book: Str, name: Str, options: Str = "") -> Reply {
  section = if name.starts_with("a") { "arabic" } else { "english" }
  editor().post("{book}/pages?name={name}&section={section}{options}", "{name} v1", :text)
}

pub fn correct_page(book: Str, name: Str, version: Int) -> Reply {
  editor().put("{book}/pages/{name}", "{name} v{version}", :text)
}

pub fn book_with(names: Str) -> Text {
  book = new_book()
  for name in names.words() { expect add_page(book, name).status() == 201 }
  book
}

// The book's revision, and its sheets as in "[e1 e2 e3 -] [e4 - - -]".
pub fn shown(book: Str) -> (Int, Text) {
  reply = editor().get(book)
  sheets = List.filled_by(reply.int_at("sheets.size"), at => reply.json_at("sheets.{at}.pages"))
  picture = sheets.join(" ").replace(`"`, "").replace(",", " ").replace("null", "-")
  (reply.int_at("revision"), picture)
}

pub fn allow(book: Str, spare_sheets: Str) -> Reply {
  printer().put("{book}/foldings", `{"spare_sheets":` + spare_sheets + "}")
}

// `list` is "to_make", "made" or "obsolete".
pub fn plate_ids(book: Str, list: Str) -> List<Text> {
  plates = printer().get("{book}/plates")
  List.filled_by(plates.int_at("{list}.size"), at => plates.text_at("{list}.{at}.id"))
}

// Shows one of those lists or "waiting", as in "1-front 3-back".
pub fn sides(book: Str, list: Str) -> Text {
  plates = printer().get("{book}/plates")
  List
    .filled_by(plates.int_at("{list}.size"), at => {
      "{plates.int_at("{list}.{at}.sheet")}-{plates.text_at("{list}.{at}.side")}"
    })
    .join(" ")
}

pub fn report_made(book: Str, plate: Str) -> Reply {
  printer().put("{book}/plates/{plate}/acknowledgement", "")
}

pub fn report_scrapped(book: Str, plate: Str) -> Reply {
  printer().delete("{book}/plates/{plate}/acknowledgement")
}

pub fn make_plates(book: Str) {
  for plate in plate_ids(book, "to_make") { expect report_made(book, plate).status() == 200 }
}
