// Runs the built server at its limits: the longest book, on the tables that make the planner work
// hardest, and the largest file. Tests of behavior are in src/.
import codec
import exec
import json
import sha256
import web
import ./built_server {
  add_page, client, editor_token, make_plates, most_pages, plate_ids, printer_token, put_json,
  start, supply_strips,
}

const largest_file = 256 << 20

fn main() {
  var server = start()
  (editor, printer) = (client(editor_token), client(printer_token))
  supply_strips(printer, [2, 4, 60, 62, 64])

  created =
    editor.post("/books", :bytes("application/json", `{"title":"Papyri","foldings":["f4"]}`))
  id = json.parse(created.body).at("id").text()
  for i in 1..most_pages {
    add_page(editor, id, "p{i}", if i % 2 == 0 { "english" } else { "arabic" }, "page {i}")
  }

  put_json(printer, "/books/{id}/foldings", `{"foldings":["f64","f62","f60","f2"]}`)
  plates = plate_ids(printer, id, "to_make")
  if plates.size != 64 { panic("the book should fit on 32 sheets") }
  for plate in plates {
    put_json(printer, "/books/{id}/plates/{plate}/acknowledgement", "")
  }

  file = List.filled_by(largest_file, i => u8(i % 251))
  add_page(editor, id, "last", "english", file)

  // The same bytes again take the place of the stored copy, and make no revision.
  hash = codec.hex(sha256.sha256(file))
  again = web.Request { method: "PUT", body: :bytes("application/pdf", file) }
  _ = editor.request("/books/{id}/pages/last?if_sha256={hash}", again)

  _ = exec.stop(server, :kill, 0s)
  server = start()
  if plate_ids(printer, id, "to_make").size != 1 {
    panic("the last page should take the one blank")
  }

  printer.download("/books/{id}/files/{hash}", "downloaded", sha256: hash)
  printer.download("/books/{id}/pages/last", "by-name", sha256: hash)
  printer.download("/books/{id}/pages/last?sha256={hash}", "by-link", sha256: hash)
  if json.parse(editor.get("/books/{id}").body).at("revision").int() != most_pages + 2 {
    panic("a revision was lost")
  }

  // With spare sheets, the book keeps its 32 sheets as it shrinks, until 191 slots are spare.
  put_json(printer, "/books/{id}/foldings", `{"foldings":["f64"],"spare_sheets":2}`)
  _ = make_plates(printer, id)
  for i in 1..=143 {
    _ = editor.request("/books/{id}/pages/p{13 * i}", web.Request { method: "DELETE" })
    if make_plates(printer, id) > 2 { panic("a removed page should disturb one sheet at most") }
  }

  put_json(printer, "/books/{id}/foldings", `{"foldings":["f64","f62","f60","f2"]}`)
  if make_plates(printer, id) != 0 { panic("more tables should need no plate") }

  if exec.stop(server, :term, 10s) is not :exited(0) { panic("the server didn't stop cleanly") }
}
