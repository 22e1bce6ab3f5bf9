// Helpers for the scripts that run the built server.
import exec
import json
import settings
import web
import ./strip

pub const editor_token = "editor-0123456789abcdef"
pub const printer_token = "printer-0123456789abcdef"
pub const most_pages = 2_000

// Starts the server, and waits until it says that it's ready.
pub fn start() -> exec.Child {
  program = settings.program("PROGRAM") else panic("PROGRAM isn't set")
  options = exec.Start {
    output: :pipe,
    overrides: exec.any_environment(),
    settings: [
      exec.EnvVar { name: "EDITOR_TOKENS", value: "mona:editor-0123456789abcdef" },
      exec.EnvVar { name: "PRINTER_TOKENS", value: "bulaq:printer-0123456789abcdef" },
    ],
  }

  :started(server) = exec.start(program, options) else panic("the server didn't start")
  if Exec.stream(server, :output)?.next() is none { panic("the server didn't start") }
  server
}

pub fn stop(server: exec.Child) {
  if exec.stop(server, :term, 10s) is not :exited(0) { panic("the server didn't stop cleanly") }
}

pub fn client(token: Str) -> web.Client {
  url = settings.url("URL") else panic("URL isn't set")
  web.Client { site: web.site(url), auth: web.bearer_from_secret(copy token, url), timeout: 2m }
}

fn send_json(api: web.Client, method: Str, path: Url, body: Str) -> List<u8> {
  api.request(path, web.Request { method, body: :bytes("application/json", body) }).body
}

// Supplies a strip for each number of pages. The one for 64 is named f64.
pub fn supply_strips(printer: web.Client, sizes: [Int]) {
  for pages in sizes {
    _ = send_json(printer, "PUT", "/foldings/f{pages}", strip.as_json(pages))
  }
}

// Returns the book's id.
pub fn start_book(editor: web.Client, folding: Str) -> Text {
  body = `{"title":"Papyri","foldings":["` + folding + `"]}`
  json.parse(send_json(editor, "POST", "/books", body)).at("id").text()
}

pub fn show_book(editor: web.Client, id: Str) -> json.Doc {
  json.parse(editor.get("/books/{id}").body)
}

// `body` has `foldings`, `spare_sheets` or both.
pub fn refold(printer: web.Client, id: Str, body: Str) {
  _ = send_json(printer, "PUT", "/books/{id}/foldings", body)
}

// Adds a page that may open on either side.
pub fn add_page(
  editor: web.Client,
  id: Str,
  name: Str,
  section: Str,
  file: [u8],
  number: Int? = none,
  before: Str? = none,
) {
  var path: Url = "/books/{id}/pages?name={name}&section={section}&start=any_side"
  if number is some(given) { path = "{path}&number={given}" }
  if before is some(next) { path = "{path}&before={next}" }
  _ = editor.post(path, :bytes("application/pdf", file))
}

pub fn correct_page(editor: web.Client, id: Str, name: Str, file: [u8], if_sha256: Str) {
  request = web.Request { method: "PUT", body: :bytes("application/pdf", file) }
  _ = editor.request("/books/{id}/pages/{name}?if_sha256={if_sha256}", request)
}

// This and the next two return how many pages are misnumbered afterwards.
pub fn patch_page(editor: web.Client, id: Str, name: Str, body: Str) -> Int {
  misnumbered_pages(send_json(editor, "PATCH", "/books/{id}/pages/{name}", body))
}

pub fn remove_page(editor: web.Client, id: Str, name: Str) -> Int {
  misnumbered_pages(send_json(editor, "DELETE", "/books/{id}/pages/{name}", ""))
}

pub fn set_front_matter(editor: web.Client, id: Str, body: Str) -> Int {
  misnumbered_pages(send_json(editor, "PUT", "/books/{id}/front_matter", body))
}

fn misnumbered_pages(reply: [u8]) -> Int { json.parse(reply).at("misnumbered_pages").int() }

pub fn list_plates(printer: web.Client, id: Str) -> json.Doc {
  json.parse(printer.get("/books/{id}/plates").body)
}

// `list` is "to_make", "made" or "obsolete".
pub fn plate_ids(printer: web.Client, id: Str, list: Str) -> List<Text> {
  plates = list_plates(printer, id)
  var ids = List<Text>()
  for plate in plates.at(list).items() { ids.push(plate.at("id").text()) }
  ids
}

// Returns how many there were to make.
pub fn make_plates(printer: web.Client, id: Str) -> Int {
  plates = plate_ids(printer, id, "to_make")
  for plate in plates {
    _ = printer.get("/books/{id}/plates/{plate}")
    _ = send_json(printer, "PUT", "/books/{id}/plates/{plate}/acknowledgement", "")
  }

  plates.size
}
