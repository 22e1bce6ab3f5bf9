import ./samples { manuscript_of, page_of }

fn names(pages: [Page]) -> Text { pages.map(page => page.name).join(" ") }

test "the Arabic section is bound from the other cover" {
  draft = manuscript_of("e1 a1 e2 a2 a3")
  expect names(draft.section(:arabic)) == "a1 a2 a3"
  expect names(draft.binding_order()) == "e1 e2 a3 a2 a1"
}

test "a page is added before its neighbor in reading order, or at the end" {
  var draft = manuscript_of("e1 e2 a1 a2")
  draft.add(page_of("a0"), before: "a1")
  draft.add(page_of("e9"), before: none)
  expect names(draft.section(:arabic)) == "a0 a1 a2"
  expect names(draft.section(:english)) == "e1 e2 e9"
}

test "a page moves either way within its section" {
  var draft = manuscript_of("e1 e2 a1 e3 e4")
  draft.move("e1", before: "e4")
  expect names(draft.binding_order()) == "e2 e3 e1 e4 a1"
  draft.move("e4", before: "e2")
  expect names(draft.binding_order()) == "e4 e2 e3 e1 a1"
  draft.move("e2", before: none)
  expect names(draft.binding_order()) == "e4 e3 e1 e2 a1"
}

test "a correction, a new start and a removal each touch one page" {
  var draft = manuscript_of("e1 e2 e3")
  draft.correct("e1", "new")
  draft.set_start("e3", :recto)
  draft.remove("e2")
  expect draft.pages == [Page { ..page_of("e1"), sha256: "new" }, page_of("e3!")]
}

test "a refused edit changes nothing" {
  var draft = manuscript_of("e1 a1")
  expect draft.add(page_of("e1"), before: none) fails :name_taken
  expect draft.add(page_of("e2"), before: "a1") fails :no_such_neighbor
  expect draft.move("e1", before: "e1") fails :no_such_neighbor
  expect draft.move("e1", before: "a1") fails :no_such_neighbor
  expect draft.remove("e2") fails :no_such_page
  expect draft.correct("e2", "new") fails :no_such_page
  expect draft == manuscript_of("e1 a1")
}

test "a book has at most 2,000 pages" {
  var draft = Manuscript()
  for i in 0..2_000 { draft.add(page_of("e{i}"), before: none) }
  expect draft.add(page_of("a1"), before: none) fails :too_many_pages
}
