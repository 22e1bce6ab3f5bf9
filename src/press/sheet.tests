import ./samples { folio, page_of }

// A dot is a blank.
fn folios(words: Str) -> List<Sheet> {
  slots: List<Page?> =
    words.words().map(word => if word == "." { none } else { some(page_of(word)) })
  slots.chunks(4).map(four => Sheet { folding: folio(), slots: copy four })
}

test "blanks may lie between the sections and before an opening" {
  expect is_well_spaced(folios("e1 . . a1"))
  expect is_well_spaced(folios("e1 . e2! . . e3? e4 ."))
  expect is_well_spaced(folios(". a4 a3? . . a2! . a1"))
}

test "a blank may not cover a section or interrupt running text" {
  for words in [". e1? . .", ". . a1? .", "e1 . e2 .", ". a2 . a1"] {
    expect not is_well_spaced(folios(words))
  }
}

test "a recto is counted from the section's own cover" {
  expect not is_well_spaced(folios("e1 e2! . ."))
  expect not is_well_spaced(folios(". . a2! a1"))
}
