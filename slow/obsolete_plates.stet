// Runs the built server on the longest book with 2,000 obsolete plates. They're all for the same
// pages and differ only in their blanks, which makes the planner work hardest. README.md says how
// to run it.
import exec
import json
import random
import web
import ../test/built_server {
  add_page, client, editor_token, make_plates, most_pages, plate_ids, printer_token, put_json,
  start, supply_strips,
}

const obsolete_plates = 2_000
const varied_pages = 40

fn set_start(editor: web.Client, id: Str, page: Int, opening: Str) {
  body = "\{\"start\":\"{opening}\"}"
  request = web.Request { method: "PATCH", body: :bytes("application/json", body) }
  _ = editor.request("/books/{id}/pages/p{page}", request)
}

fn insert_page(editor: web.Client, id: Str, page: Int, before: Int) {
  path: Url = "/books/{id}/pages?name=p{page}&section=english&start=any_side&before=p{before}"
  _ = editor.post(path, :bytes("application/pdf", "page {page}"))
}

fn main() {
  var server = start()
  (editor, printer) = (client(editor_token), client(printer_token))
  supply_strips(printer, [2, 60, 62, 64])

  created =
    editor.post("/books", :bytes("application/json", `{"title":"Papyri","foldings":["f64"]}`))
  id = json.parse(created.body).at("id").text()
  for page in 0..varied_pages {
    add_page(editor, id, "p{page}", "english", "page {page}")
    set_start(editor, id, page, "run_on")
  }

  var rng = random.new(1), is_recto = List.filled(varied_pages, false), made = 0
  while made < obsolete_plates + 2 {
    page = rng.below(varied_pages)
    is_recto[page] = not is_recto[page]
    set_start(editor, id, page, if is_recto[page] { "recto" } else { "run_on" })
    made += make_plates(printer, id)
  }

  // The book grows in front of those pages, so that their plates fit in many places. They don't fit
  // this table, which makes the uploads quicker.
  put_json(printer, "/books/{id}/foldings", `{"foldings":["f60"]}`)
  for page in 0..varied_pages { set_start(editor, id, page, "any_side") }
  for page in varied_pages..most_pages { insert_page(editor, id, page, before: 0) }

  put_json(printer, "/books/{id}/foldings", `{"foldings":["f64","f62","f60","f2"]}`)
  made += make_plates(printer, id)
  in_use = plate_ids(printer, id, "made")
  obsolete = plate_ids(printer, id, "obsolete")
  if obsolete.size < obsolete_plates or in_use.size + obsolete.size != made {
    panic("a plate was forgotten")
  }

  _ = exec.stop(server, :kill, 0s)
  server = start()
  for spare_sheets in 0..=2 {
    put_json(printer, "/books/{id}/foldings", "\{\"spare_sheets\":{spare_sheets}}")
    _ = make_plates(printer, id)

    page = 1000 + 200 * spare_sheets
    _ = editor.request("/books/{id}/pages/p{page}", web.Request { method: "DELETE" })
    if make_plates(printer, id) == 0 { panic("removing a page should need a plate") }

    insert_page(editor, id, page, before: page + 1)
    if make_plates(printer, id) != 0 { panic("putting the page back should need no plate") }
  }

  // A number that's far ahead, on just the last page, leaves the most layouts to try.
  last: Url = "/books/{id}/pages/p{varied_pages - 1}"
  renumber = web.Request { method: "PATCH", body: :bytes("application/json", `{"number":2180}`) }
  if json.parse(editor.request(last, renumber).body).at("misnumbered_pages").int() != 0 {
    panic("the spare sheets should put the number right")
  }

  if exec.stop(server, :term, 10s) is not :exited(0) { panic("the server didn't stop cleanly") }
}
