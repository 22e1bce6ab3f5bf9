import ./manuscript { Manuscript }
import ./samples { book_of, folio, manuscript_of, plates_of, table_of, to_remake }

fn in_folio(draft: Manuscript) -> Book { book_of(draft, [folio()]) }

const eight_pages = "e1 e2 e3 e4 a1 a2 a3 a4"

test "every side needs a plate until it's acknowledged" {
  book = in_folio(manuscript_of(eight_pages))
  expect to_remake(book, []) == "1-front 1-back 2-front 2-back"
  expect to_remake(book, plates_of(book)[1..3]) == "1-front 2-back"
  expect to_remake(book, plates_of(book)) == ""
}

test "a correction makes just its own plate obsolete" {
  var draft = manuscript_of(eight_pages)
  rack = plates_of(in_folio(draft))
  draft.correct("a2", "new")
  expect to_remake(in_folio(draft), rack) == "2-back"
  expect survey(in_folio(draft), rack).obsolete == [rack[3]]
}

test "a plate is kept when its sheet moves, or its page is renamed" {
  rack = plates_of(in_folio(manuscript_of(eight_pages)))
  var draft = manuscript_of("e1 e2 e3 e4 e5 a0 a2 a3 a4")
  draft.correct("a0", "file of a1")
  expect to_remake(in_folio(draft), rack) == "2-front 2-back"
}

test "the same files in other positions need a new plate" {
  book = in_folio(manuscript_of("e1 e2 e3 e4"))
  turned = book_of(book.manuscript, [table_of([[4, 1]], [[-2, -3]])])
  expect to_remake(turned, plates_of(book)) == "1-back"
  expect to_remake(in_folio(manuscript_of("e4 e2 e3 e1")), plates_of(book)) == "1-front"
}

test "sides that are alike each need a plate, with an id of its own" {
  var draft = manuscript_of(eight_pages)
  for page in copy draft.pages { draft.correct(page.name, "placeholder") }
  book = in_folio(draft)
  all = plates_of(book)
  expect all.map(held => held.id.trim_prefix(all[0].id)) == ["", "-2", "-3", "-4"]

  needed = survey(book, [all[2]]).needed
  expect needed.count(need => need.status is :made) == 1
  expect Set.of(needed.map(need => need.id)) == Set.of(all.map(held => held.id))
}

test "a new plate replaces the obsolete ones that carried its pages" {
  var draft = manuscript_of("e1 e2 e3 a1 a2 a3")
  rack = plates_of(in_folio(draft))
  draft.correct("e1", "new")
  draft.correct("a1", "new")
  found = survey(in_folio(draft), rack)
  expect found.obsolete == [rack[0], rack[2]]
  expect found.replaced_by(found.needed[0].forme) == [rack[0]]
}
