// Helpers for the scripts that run the built server.
import exec
import json
import settings
import web
import ./strip

pub const editor_token = "editor-0123456789abcdef"
pub const printer_token = "printer-0123456789abcdef"
pub const most_pages = 2_000

// Starts the server, and waits until it says that it's ready.
pub fn start() -> exec.Child {
  program = settings.program("PROGRAM") else panic("PROGRAM isn't set")
  options = exec.Start {
    output: :pipe,
    overrides: exec.any_environment(),
    settings: [
      exec.EnvVar { name: "EDITOR_TOKENS", value: "mona:editor-0123456789abcdef" },
      exec.EnvVar { name: "PRINTER_TOKENS", value: "bulaq:printer-0123456789abcdef" },
    ],
  }

  :started(server) = exec.start(program, options) else panic("the server didn't start")
  if Exec.stream(server, :output)?.next() is none { panic("the server didn't start") }
  server
}

pub fn client(token: Str) -> web.Client {
  url = settings.url("URL") else panic("URL isn't set")
  web.Client { site: web.site(url), auth: web.bearer_from_secret(copy token, url), timeout: 2m }
}

pub fn put_json(api: web.Client, path: Url, body: Str) {
  _ = api.request(path, web.Request { method: "PUT", body: :bytes("application/json", body) })
}

pub fn add_page(editor: web.Client, id: Str, name: Str, section: Str, file: [u8]) {
  path: Url = "/books/{id}/pages?name={name}&section={section}&start=any_side"
  _ = editor.post(path, :bytes("application/pdf", file))
}

// Supplies a strip for each number of pages. The one for 64 is named f64.
pub fn supply_strips(printer: web.Client, sizes: [Int]) {
  for pages in sizes {
    put_json(printer, "/foldings/f{pages}", strip.as_json(pages))
  }
}

// `list` is "to_make", "made" or "obsolete".
pub fn plate_ids(printer: web.Client, id: Str, list: Str) -> List<Text> {
  plates = json.parse(printer.get("/books/{id}/plates").body)
  var ids = List<Text>()
  for plate in plates.at(list).items() { ids.push(plate.at("id").text()) }
  ids
}

// Returns how many there were to make.
pub fn make_plates(printer: web.Client, id: Str) -> Int {
  plates = plate_ids(printer, id, "to_make")
  for plate in plates {
    _ = printer.get("/books/{id}/plates/{plate}")
    put_json(printer, "/books/{id}/plates/{plate}/acknowledgement", "")
  }

  plates.size
}
