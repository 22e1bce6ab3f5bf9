// Runs the built server on the longest book with every page numbered, on the largest sheets and
// with the most spare ones.
import ./built_server {
  add_page, client, editor_token, list_plates, make_plates, most_pages, patch_page, plate_ids,
  printer_token, refold, remove_page, set_front_matter, show_book, start, start_book, stop,
  supply_strips,
}

const per_section = most_pages / 2

fn main() {
  server = start()
  (editor, printer) = (client(editor_token), client(printer_token))
  supply_strips(printer, [2, 60, 62, 64])

  id = start_book(editor, "f64")
  for section in ["english", "arabic"] {
    for number in 1..=per_section {
      name = "{section}-{number}"
      add_page(editor, id, name, section, file: name, number: number)
    }
  }

  refold(printer, id, `{"foldings":["f64","f62","f60","f2"],"spare_sheets":2}`)
  if make_plates(printer, id) != 64 { panic("the book should fit on 32 sheets") }

  for section in ["english", "arabic"] {
    if remove_page(editor, id, "{section}-500") != 0 or make_plates(printer, id) != 1 {
      panic("a removed page should leave a blank, and cost one plate")
    }
  }

  // Each section's last page can be given a number that's 90 further on, but not 100.
  for (number, wrong) in [(1090, 0), (1100, 1)] {
    for section in ["english", "arabic"] {
      _ = patch_page(editor, id, "{section}-1000", "\{\"number\":{number}}")
    }

    shown = show_book(editor, id)
    if shown.at("misnumbered").items().count() != wrong {
      panic("the spare sheets should be shared")
    }
  }

  // With the wrong front matter, every page is misnumbered and no plate counts.
  if set_front_matter(editor, id, `{"english":200,"arabic":200}`) != most_pages - 2 {
    panic("no number should be within reach")
  }

  if not plate_ids(printer, id, "made").is_empty() { panic("every side should be waiting") }

  // Once the book is plated, blank sides and all, a harmless edit costs nothing.
  _ = set_front_matter(editor, id, `{"english":0,"arabic":0}`)
  _ = make_plates(printer, id)
  made = list_plates(printer, id)
  if not made.at("made").items().any(plate => not plate.at("pages").json().text().has('"')) {
    panic("some sides should be blank")
  }

  _ = patch_page(editor, id, "english-1", `{"start":"recto"}`)
  if make_plates(printer, id) != 0 { panic("a page that's on a recto already should stay there") }

  stop(server)
}
