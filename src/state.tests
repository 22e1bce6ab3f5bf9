// These tests break each rule in `State.rules` on purpose, which the routes never do.
import ./press/book { Foldings }
import ./press/samples

fn stocked() -> State {
  var state = State {}
  state.foldings.put("folio", samples.folio())
  state.foldings.put("quarto", samples.quarto())
  book = samples.book_of(samples.manuscript_of("e1"), [samples.folio()])
  state.editions.put("b", edition_of(book))
  state.rack.put(("b", "front"), samples.plates_of(book)[0].forme)
  state.files.put(("b", "file of e1"), attachments.fake_file("e1"))
  state
}

fn edition_of(book: Book) -> Edition { Edition { title: "Papyri", folding_names: ["folio"], book } }

fn revise(edit state: State, words: Str, folding: Folding) {
  _ = state.editions.update("b", edition => {
    edition.book = edition.book.revised(samples.manuscript_of(words), [folding], 0, made: [])
    edition.folding_names = if folding == samples.folio() { ["folio"] } else { ["quarto"] }
  })
}

fn is_allowed(role: Int, make_edit: fn(edit State)) -> Bool {
  before = stocked()
  var after = copy before, tx = saved_state.fake_tx("someone", Moment.epoch(), role)
  make_edit(edit after)
  saved_state.run_rules(before, after, edit tx)
  tx.broken_rule is none
}

test "only the printer adds a folding table, and it never changes" {
  expect is_allowed(printer_role, state => state.foldings.put("new", samples.quarto()))
  expect not is_allowed(editor_role, state => state.foldings.put("new", samples.quarto()))
  expect not is_allowed(printer_role, state => state.foldings.put("folio", samples.quarto()))
  expect not is_allowed(printer_role, state => state.foldings.remove("folio"))
}

test "editors change a book's pages, and the printer its tables" {
  expect is_allowed(editor_role, state => revise(edit state, "", samples.folio()))
  expect not is_allowed(printer_role, state => revise(edit state, "", samples.folio()))
  expect is_allowed(printer_role, state => revise(edit state, "e1", samples.quarto()))
  expect not is_allowed(editor_role, state => revise(edit state, "e1", samples.quarto()))

  empty = edition_of(Book([samples.folio()]))
  expect not is_allowed(printer_role, state => state.editions.put("new", empty))
  expect not is_allowed(editor_role, state => state.editions.remove("b"))
}

test "only an editor sets a book's front matter" {
  book = samples.book_of(samples.manuscript_of("e1"), [samples.folio()])
  var draft = copy book.manuscript
  draft.front_matter.arabic = 2
  later = edition_of(book.revised(draft, book.foldings, 0, made: []))
  expect is_allowed(editor_role, state => state.editions.put("b", later))
  expect not is_allowed(printer_role, state => state.editions.put("b", later))
}

fn with_spare_sheet(book: Book) -> Edition {
  edition_of(book.revised(book.manuscript, book.foldings, 1, made: []))
}

test "only the printer sets a book's spare sheets" {
  roomy = with_spare_sheet(samples.book_of(samples.manuscript_of("e1"), [samples.folio()]))
  expect is_allowed(printer_role, state => state.editions.put("b", roomy))
  expect not is_allowed(editor_role, state => state.editions.put("b", roomy))

  new = with_spare_sheet(Book([samples.folio()]))
  expect not is_allowed(editor_role, state => state.editions.put("new", new))
}

test "a book's tables are the printer's, under their names" {
  right = edition_of(Book([samples.folio()]))
  expect is_allowed(editor_role, state => state.editions.put("new", right))

  for tables in [Foldings([samples.quarto()]), Foldings([samples.folio(), samples.folio()])] {
    expect not is_allowed(editor_role, state => state.editions.put("new", edition_of(Book(tables))))
  }

  expect not is_allowed(printer_role, state => {
    _ = state.editions.update("b", edition => edition.folding_names = ["quarto"])
  })
}

test "each change to a book is a new revision" {
  empty = edition_of(Book([samples.folio()]))
  expect not is_allowed(editor_role, state => state.editions.put("b", empty))
}

test "a file is kept under its hash, and is never removed" {
  file = attachments.fake_file("new")
  expect is_allowed(editor_role, state => state.files.put(("b", file.sha256), file))
  expect not is_allowed(editor_role, state => state.files.put(("b", "another hash"), file))
  expect not is_allowed(editor_role, state => state.files.put(("b", "file of e1"), file))
  expect not is_allowed(editor_role, state => state.files.remove(("b", "file of e1")))
}

test "each page's file is stored" {
  expect not is_allowed(editor_role, state => revise(edit state, "e1 e2", samples.folio()))
}

test "only the printer says which plates exist" {
  held = samples.plates_of(samples.book_of(samples.manuscript_of("e1"), [samples.folio()]))[0]
  expect is_allowed(printer_role, state => state.rack.put(("b", held.id), held.forme))
  expect not is_allowed(editor_role, state => state.rack.put(("b", held.id), held.forme))
}

test "an acknowledged plate never changes" {
  other = samples.plates_of(samples.book_of(samples.manuscript_of("e2"), [samples.folio()]))[0]
  expect is_allowed(printer_role, state => state.rack.remove(("b", "front")))
  expect not is_allowed(editor_role, state => state.rack.remove(("b", "front")))
  expect not is_allowed(printer_role, state => state.rack.put(("b", "front"), other.forme))
}
