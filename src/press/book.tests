import ./samples { book_of, folio, manuscript_of, picture }

fn layout_of(words: Str) -> Text { picture(book_of(manuscript_of(words), [folio()]).sheets) }

test layout_of {
  ""                  => ""
  "e1"                => "e1 . . ."
  "a1"                => ". . . a1"
  "e1 e2 a1 a2"       => "e1 e2 a2 a1"
  "e1 e2 a1 a2 a3"    => "e1 e2 . . | . a3 a2 a1"
  "e1 e2! e3? a1 a2!" => "e1 . e2 e3 | . a2 . a1"
}

test "only a change makes a new revision" {
  first = Book([folio()])
  second = first.revised(manuscript_of("e1"), [folio()], 0, made: [])
  expect first.revision == 1 and second.revision == 2
  expect second.revised(manuscript_of("e1"), [folio()], 0, made: []) == second
}

test "a new number of spare sheets is a new revision, and the same number isn't" {
  first = book_of(manuscript_of("e1"), [folio()])
  second = first.revised(first.manuscript, first.foldings, 1, made: [])
  expect first.spare_sheets == 0 and second.spare_sheets == 1
  expect second.revision == first.revision + 1 and second.sheets == first.sheets
  expect second.revised(first.manuscript, first.foldings, 1, made: []) == second
}

// Whether the pages may take this many four-page sheets.
fn may_take(words: Str, sheets: Int, spare_sheets: SpareSheets) -> Bool {
  sheet = Sheet { folding: folio(), slots: [none, none, none, none] }
  is_within_allowance(manuscript_of(words), [folio()], spare_sheets, List.filled(sheets, sheet))
}

test "the allowance ends one slot short of a further sheet, and leaves out a recto's blank" {
  spare = each(0, 1, 2)
  expect may_take("e1", 1 + spare, spare) and not may_take("e1", 2 + spare, spare)
  expect not may_take("e1 e2 a1 a2", 2 + spare, spare)
  expect may_take("e1 e2 a1 a2!", 2 + spare, spare)
  expect not may_take("e1 e2 e3! a1!", 2 + spare, spare)
}
