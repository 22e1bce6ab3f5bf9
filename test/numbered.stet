// Runs the built server on the longest book with every page numbered, on the largest sheets and
// with the most spare ones.
import exec
import json
import web
import ./built_server {
  client, editor_token, make_plates, most_pages, plate_ids, printer_token, put_json, start,
  supply_strips,
}

const per_section = most_pages / 2

// Each of these returns how many pages are misnumbered afterwards.
fn add_numbered(editor: web.Client, id: Str, section: Str, number: Int) -> Int {
  name = "{section}-{number}"
  path: Url = "/books/{id}/pages?name={name}&section={section}&start=any_side&number={number}"
  misnumbered_pages(editor.post(path, :bytes("application/pdf", name)).body)
}

fn send(editor: web.Client, method: Str, path: Url, body: Str) -> Int {
  request = web.Request { method, body: :bytes("application/json", body) }
  misnumbered_pages(editor.request(path, request).body)
}

fn misnumbered_pages(reply: [u8]) -> Int { json.parse(reply).at("misnumbered_pages").int() }

fn main() {
  var server = start()
  (editor, printer) = (client(editor_token), client(printer_token))
  supply_strips(printer, [2, 60, 62, 64])

  created =
    editor.post("/books", :bytes("application/json", `{"title":"Papyri","foldings":["f64"]}`))
  id = json.parse(created.body).at("id").text()
  for section in ["english", "arabic"] {
    for number in 1..=per_section { _ = add_numbered(editor, id, section, number) }
  }

  put_json(
    printer,
    "/books/{id}/foldings",
    `{"foldings":["f64","f62","f60","f2"],"spare_sheets":2}`,
  )
  if make_plates(printer, id) != 64 { panic("the book should fit on 32 sheets") }

  for section in ["english", "arabic"] {
    if send(editor, "DELETE", "/books/{id}/pages/{section}-500", "") != 0
        or make_plates(printer, id) != 1 {
      panic("a removed page should leave a blank, and cost one plate")
    }
  }

  // Each section's last page can be given a number that's 90 further on, but not 100.
  for (number, wrong) in [(1090, 0), (1100, 1)] {
    for section in ["english", "arabic"] {
      _ = send(editor, "PATCH", "/books/{id}/pages/{section}-1000", "\{\"number\":{number}}")
    }

    shown = json.parse(editor.get("/books/{id}").body)
    if shown.at("misnumbered").items().count() != wrong {
      panic("the spare sheets should be shared")
    }
  }

  // With the wrong front matter, every page is misnumbered and no plate counts.
  if send(editor, "PUT", "/books/{id}/front_matter", `{"english":200,"arabic":200}`)
      != most_pages - 2 {
    panic("no number should be within reach")
  }

  if not plate_ids(printer, id, "made").is_empty() { panic("every side should be waiting") }

  // Once the book is plated, blank sides and all, a harmless edit costs nothing.
  _ = send(editor, "PUT", "/books/{id}/front_matter", `{"english":0,"arabic":0}`)
  _ = make_plates(printer, id)
  made = json.parse(printer.get("/books/{id}/plates").body)
  if not made.at("made").items().any(plate => not plate.at("pages").json().text().has('"')) {
    panic("some sides should be blank")
  }

  _ = send(editor, "PATCH", "/books/{id}/pages/english-1", `{"start":"recto"}`)
  if make_plates(printer, id) != 0 { panic("a page that's on a recto already should stay there") }

  if exec.stop(server, :term, 10s) is not :exited(0) { panic("the server didn't stop cleanly") }
}
