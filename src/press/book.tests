import ./samples { book_of, folio, manuscript_of, picture }

fn layout_of(words: Str) -> Text { picture(book_of(manuscript_of(words), [folio()]).sheets) }

test layout_of {
  ""                  => ""
  "e1"                => "e1 . . ."
  "a1"                => ". . . a1"
  "e1 e2 a1 a2"       => "e1 e2 a2 a1"
  "e1 e2 a1 a2 a3"    => "e1 e2 . . | . a3 a2 a1"
  "e1 e2! e3? a1 a2!" => "e1 . e2 e3 | . a2 . a1"
}

test "only a change makes a new revision" {
  first = Book([folio()])
  second = first.revised(manuscript_of("e1"), [folio()], made: [])
  expect first.revision == 1 and second.revision == 2
  expect second.revised(manuscript_of("e1"), [folio()], made: []) == second
}
