// Runs the built server on the longest book with 2,000 obsolete plates. They're all for the same
// pages and differ only in their blanks, which makes the planner work hardest. README.md says how
// to run it.
import exec
import random
import web
import ../test/built_server {
  add_page, client, editor_token, make_plates, most_pages, patch_page, plate_ids, printer_token,
  refold, remove_page, start, start_book, stop, supply_strips,
}

const obsolete_plates = 2_000
const varied_pages = 40

fn set_start(editor: web.Client, id: Str, page: Int, opening: Str) {
  _ = patch_page(editor, id, "p{page}", "\{\"start\":\"{opening}\"}")
}

fn insert_page(editor: web.Client, id: Str, page: Int, before: Int) {
  add_page(editor, id, "p{page}", "english", "page {page}", before: "p{before}")
}

fn main() {
  var server = start()
  (editor, printer) = (client(editor_token), client(printer_token))
  supply_strips(printer, [2, 60, 62, 64])

  id = start_book(editor, "f64")
  for page in 0..varied_pages {
    add_page(editor, id, "p{page}", "english", "page {page}")
    set_start(editor, id, page, "run_on")
  }

  var rng = random.new(1), is_recto = List.filled(varied_pages, false), made = 0
  while made < obsolete_plates + 2 {
    page = rng.below(varied_pages)
    is_recto[page] = not is_recto[page]
    set_start(editor, id, page, if is_recto[page] { "recto" } else { "run_on" })
    made += make_plates(printer, id)
  }

  // The book grows in front of those pages, so that their plates fit in many places. They don't fit
  // this table, which makes the uploads quicker.
  refold(printer, id, `{"foldings":["f60"]}`)
  for page in 0..varied_pages { set_start(editor, id, page, "any_side") }
  for page in varied_pages..most_pages { insert_page(editor, id, page, before: 0) }

  refold(printer, id, `{"foldings":["f64","f62","f60","f2"]}`)
  made += make_plates(printer, id)
  in_use = plate_ids(printer, id, "made")
  obsolete = plate_ids(printer, id, "obsolete")
  if obsolete.size < obsolete_plates or in_use.size + obsolete.size != made {
    panic("a plate was forgotten")
  }

  _ = exec.stop(server, :kill, 0s)
  server = start()
  for spare_sheets in 0..=2 {
    refold(printer, id, "\{\"spare_sheets\":{spare_sheets}}")
    _ = make_plates(printer, id)

    page = 1000 + 200 * spare_sheets
    _ = remove_page(editor, id, "p{page}")
    if make_plates(printer, id) == 0 { panic("removing a page should need a plate") }

    insert_page(editor, id, page, before: page + 1)
    if make_plates(printer, id) != 0 { panic("putting the page back should need no plate") }
  }

  // A number that's far ahead, on just the last page, leaves the most layouts to try.
  if patch_page(editor, id, "p{varied_pages - 1}", `{"number":2180}`) != 0 {
    panic("the spare sheets should put the number right")
  }

  stop(server)
}
