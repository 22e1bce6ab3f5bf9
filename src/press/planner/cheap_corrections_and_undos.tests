// A correction costs one plate, and undoing the latest edit costs none.
import ../book { Book }
import ../rack { survey }
import ../samples {
  Stock, after_plating, book_of, folio, formes_in, manuscript_of, plates_of, tables, to_remake,
}
import ./small_books { Changes, Repeats, before_and_after }

fn check_each_correction(book: Book) {
  for page in book.manuscript.pages {
    var draft = copy book.manuscript
    draft.correct(page.name, "late")
    found = survey(book.corrected(draft), plates_of(book))
    expect found.needed.count(need => need.status is not :made) == 1 and found.obsolete.size == 1
  }
}

test "a correction costs one plate, whatever came before" (stock: Stock, changes: Changes) {
  (before, after) = before_and_after(changes)
  check_each_correction(after_plating(book_of(before, tables(stock)), after))
}

test "a correction doesn't move pages to use one blank plate twice" {
  first = book_of(manuscript_of("a3? a6!"), [folio()])
  check_each_correction(after_plating(first, manuscript_of("a1! a2! a3? a4? a5! a6!")))

  second = book_of(manuscript_of("e1 e2! e3 e4 e5! e6!"), tables(:folios_and_leaves))
  check_each_correction(after_plating(second, manuscript_of("e1 e2! e3 e4 e6!")))
}

test "undoing an edit leaves nothing to remake" (stock: Stock, changes: Changes) {
  (before, after) = before_and_after(changes)
  book = book_of(before, tables(stock))
  rack = plates_of(book)
  undone = after_plating(book, after).revised(before, book.foldings, 0, formes_in(rack))
  expect to_remake(undone, rack) == ""
}

test "an undo remakes nothing when pages share files" (stock: Stock, repeats: Repeats) {
  (before, after) = repeats.before_and_after()
  book = book_of(before, tables(stock))
  rack = plates_of(book)
  undone = after_plating(book, after).revised(before, book.foldings, 0, formes_in(rack))
  expect to_remake(undone, rack) == ""
}
