// Runs the built server at its limits: the longest book, on the tables that make the planner work
// hardest, and the largest file. Tests of behavior are in src/.
import codec
import exec
import sha256
import ./built_server {
  add_page, client, correct_page, editor_token, make_plates, most_pages, plate_ids, printer_token,
  refold, remove_page, show_book, start, start_book, stop, supply_strips,
}

const largest_file = 256 << 20

fn main() {
  var server = start()
  (editor, printer) = (client(editor_token), client(printer_token))
  supply_strips(printer, [2, 4, 60, 62, 64])

  id = start_book(editor, "f4")
  for i in 1..most_pages {
    add_page(editor, id, "p{i}", if i % 2 == 0 { "english" } else { "arabic" }, "page {i}")
  }

  refold(printer, id, `{"foldings":["f64","f62","f60","f2"]}`)
  if make_plates(printer, id) != 64 { panic("the book should fit on 32 sheets") }

  file = List.filled_by(largest_file, i => u8(i % 251))
  add_page(editor, id, "last", "english", file)

  // The same bytes again take the place of the stored copy, and make no revision.
  hash = codec.hex(sha256.sha256(file))
  correct_page(editor, id, "last", file, if_sha256: hash)

  _ = exec.stop(server, :kill, 0s)
  server = start()
  if plate_ids(printer, id, "to_make").size != 1 {
    panic("the last page should take the one blank")
  }

  printer.download("/books/{id}/files/{hash}", "downloaded", sha256: hash)
  printer.download("/books/{id}/pages/last", "by-name", sha256: hash)
  printer.download("/books/{id}/pages/last?sha256={hash}", "by-link", sha256: hash)
  if show_book(editor, id).at("revision").int() != most_pages + 2 { panic("a revision was lost") }

  // With spare sheets, the book keeps its 32 sheets as it shrinks, until 191 slots are spare.
  refold(printer, id, `{"foldings":["f64"],"spare_sheets":2}`)
  _ = make_plates(printer, id)
  for i in 1..=143 {
    _ = remove_page(editor, id, "p{13 * i}")
    if make_plates(printer, id) > 2 { panic("a removed page should disturb one sheet at most") }
  }

  refold(printer, id, `{"foldings":["f64","f62","f60","f2"]}`)
  if make_plates(printer, id) != 0 { panic("more tables should need no plate") }

  stop(server)
}
