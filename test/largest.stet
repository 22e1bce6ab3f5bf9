// Runs the built server at its limits: the longest book, on the tables that make the planner work
// hardest, and the largest file. Tests of behavior are in src/.
import codec
import exec
import json
import settings
import sha256
import web

const editor_token = "editor-0123456789abcdef"
const printer_token = "printer-0123456789abcdef"
const most_pages = 2_000
const largest_file = 256 << 20

// Starts the server, and waits until it says that it's ready.
fn start() -> exec.Child {
  program = settings.program("PROGRAM") else panic("PROGRAM isn't set")
  options = exec.Start {
    output: :pipe,
    overrides: exec.any_environment(),
    settings: [
      exec.EnvVar { name: "EDITOR_TOKENS", value: "mona:editor-0123456789abcdef" },
      exec.EnvVar { name: "PRINTER_TOKENS", value: "bulaq:printer-0123456789abcdef" },
    ],
  }

  :started(server) = exec.start(program, options) else panic("the server didn't start")
  if Exec.stream(server, :output)?.next() is none { panic("the server didn't start") }
  server
}

fn client(token: Str) -> web.Client {
  url = settings.url("URL") else panic("URL isn't set")
  web.Client { site: web.site(url), auth: web.bearer_from_secret(copy token, url), timeout: 2m }
}

fn put_json(api: web.Client, path: Url, body: Str) {
  _ = api.request(path, web.Request { method: "PUT", body: :bytes("application/json", body) })
}

fn add_page(editor: web.Client, id: Str, name: Str, section: Str, file: [u8]) {
  path: Url = "/books/{id}/pages?name={name}&section={section}&start=any_side"
  _ = editor.post(path, :bytes("application/pdf", file))
}

// A table with the odd pages in a row on the front, and the even ones on the back.
fn strip(pages: Int) -> Text {
  rows =
    [1, 2].map(first => List.filled_by(pages / 2, i => "\{\"page\":{2 * i + first}}").join(","))
  "\{\"front\":[[{rows[0]}]],\"back\":[[{rows[1]}]]}"
}

fn to_make(printer: web.Client, id: Str) -> List<Text> {
  plates = json.parse(printer.get("/books/{id}/plates").body)
  var ids = List<Text>()
  for plate in plates.at("to_make").items() { ids.push(plate.at("id").text()) }
  ids
}

fn main() {
  var server = start()
  (editor, printer) = (client(editor_token), client(printer_token))
  for pages in [2, 4, 60, 62, 64] { put_json(printer, "/foldings/f{pages}", strip(pages)) }

  created =
    editor.post("/books", :bytes("application/json", `{"title":"Papyri","foldings":["f4"]}`))
  id = json.parse(created.body).at("id").text()
  for i in 1..most_pages {
    add_page(editor, id, "p{i}", if i % 2 == 0 { "english" } else { "arabic" }, "page {i}")
  }

  put_json(printer, "/books/{id}/foldings", `{"foldings":["f64","f62","f60","f2"]}`)
  plates = to_make(printer, id)
  if plates.size != 64 { panic("the book should fit on 32 sheets") }
  for plate in plates {
    put_json(printer, "/books/{id}/plates/{plate}/acknowledgement", "")
  }

  file = List.filled_by(largest_file, i => u8(i % 251))
  add_page(editor, id, "last", "english", file)

  _ = exec.stop(server, :kill, 0s)
  server = start()
  if to_make(printer, id).size != 1 { panic("the last page should take the one blank") }

  hash = codec.hex(sha256.sha256(file))
  printer.download("/books/{id}/files/{hash}", "downloaded", sha256: hash)
  if json.parse(editor.get("/books/{id}").body).at("revision").int() != most_pages + 2 {
    panic("a revision was lost")
  }

  if exec.stop(server, :term, 10s) is not :exited(0) { panic("the server didn't stop cleanly") }
}
