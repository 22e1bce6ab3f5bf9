import codec
import random
import sha256
import ./book { Book, Foldings }
import ./rack { Held, survey }
import ./sheet { SpareSheets }
import ./samples {
  acknowledged, after_plating, book_of, folio, formes_in, manuscript_of, outlay, page_of, picture,
  plates_of, quarto, sharing, strip_of, table_of, to_remake,
}

// The printer makes every plate of `before`, and then the book becomes `after`. Returns the new
// layout, and the sides to remake.
fn revise(
  foldings: Foldings,
  before: Str,
  after: Str,
  spare_sheets: SpareSheets = 0,
) -> (Text, Text) {
  book = book_of(manuscript_of(before), foldings)
  revised = after_plating(book, manuscript_of(after), spare_sheets)
  (picture(revised.sheets), to_remake(revised, plates_of(book)))
}

test "an added page takes the blank before the next chapter" {
  expect revise([folio()], "e1 e2 e3 e4! e5 a1 a2", "e1 e2 e9 e3 e4! e5 a1 a2")
    == ("e1 e2 e9 e3 | e4 e5 a2 a1", "1-front 1-back")
}

test "an added page takes a blank from between the sections" {
  expect revise([folio()], "e1 e2 e3 e4 a1 a2 a3", "e1 e2 e3 e4 a1 a2 a3 a4")
    == ("e1 e2 e3 e4 | a4 a3 a2 a1", "2-front")
}

test "a removed page leaves a blank at the end of its chapter, so later chapters stay put" {
  expect revise([folio()], "e1 e2 e3 e4 e5? e6 e7 e8", "e1 e2 e3 e5? e6 e7 e8")
    == ("e1 e2 e3 . | e5 e6 e7 e8", "1-front")
  expect revise([folio()], "a1 a2 a3 a4 a5! a6 a7 a8", "a1 a2 a5! a6 a7 a8")
    == ("a8 a7 a6 a5 | . . a2 a1", "2-front 2-back")
}

test "a full book gets a new sheet where it disturbs the least" {
  expect revise([folio()], "e1 e2 e3 e4 e5! e6 e7 e8", "e1 e2 e3 e4 e9 e5! e6 e7 e8")
    == ("e1 e2 e3 e4 | e9 . . . | e5 e6 e7 e8", "2-front 2-back")
}

test "a smaller sheet is added when it will do" {
  expect revise([quarto(), folio()], "e1 e2 e3 e4 e5 e6 e7 e8", "e1 e2 e3 e4 e5 e6 e7 e8 a1")
    == ("e1 e2 e3 e4 e5 e6 e7 e8 | . . . a1", "2-front 2-back")
}

test "with no spare sheets, a whole sheet of blanks isn't kept to save plates" {
  expect revise([folio()], "e1 e2 e3 e4 a1 a2 a3 a4", "e1 e2 a1 a2")
    == ("e1 e2 a2 a1", "1-front 1-back")
}

test "spare sheets are used as far as they're allowed, and only to save plates" {
  before = "e1 e2 e3 e4 e5? e6 e7 e8 e9 e10 e11 e12 e13? e14 e15 e16 e17? e18 e19 e20 e21 e22"
  after = "e1 e5? e6 e7 e8 e9 e10 e11 e12 e13? e17? e18 e19 e20 e21 e22"
  outcomes = [0, 1, 2].map(spare_sheets => revise([folio()], before, after, spare_sheets))
  expect outcomes.map(((layout, _)) => layout.count("|") + 1) == [4, 5, 6]
  expect outcomes.map(((_, sides)) => sides.words().count()) == [8, 6, 4]
  expect revise([folio()], "", after, spare_sheets: 2) == revise([folio()], "", after)
}

test "a spare sheet isn't taken to use one blank plate twice" {
  (before, after) = ("e1 e2 e3? e4! e5 e6 e7!", "e3? e4! e5 e6 e7!")
  expect revise([folio()], before, after, spare_sheets: each(1, 2))
    == revise([folio()], before, after)
}

test "the last spare slot that's allowed is used to save plates, and no more" {
  spare_sheets = each(0, 1, 2)
  rectos = List.filled_by(4 * (1 + spare_sheets), i => "e{i}!").join(" ")
  relaxed = rectos.replace("!", "?")
  expect revise([folio()], "{rectos} e99", "{relaxed} e99", spare_sheets).1 == ""
  expect revise([folio()], rectos, relaxed, spare_sheets).1 != ""
}

test "removing a page from a book of 321 costs two plates if it may keep its sheet" {
  octavo = table_of([[-5, -12, -9, -8], [4, 13, 16, 1]], [[-7, -10, -11, -6], [2, 15, 14, 3]])
  words = List.filled_by(321, i => if i % 24 == 0 { "e{i + 1}?" } else { "e{i + 1}" })
  (before, after) = (words.join(" "), words.filter(word => word != "e20").join(" "))
  expect revise([octavo], before, after, spare_sheets: 0).1.words().count() == 38
  expect revise([octavo], before, after, spare_sheets: each(1, 2)).1 == "2-front 2-back"
}

test "a renamed page keeps its plate" {
  book = book_of(manuscript_of("e1 e2 e3 e4 e5? e6"), [folio()])
  var draft = manuscript_of("e1 e2 e3 e7? e6")
  draft.correct("e7", "file of e5")
  revised = after_plating(book, draft)
  expect to_remake(revised, plates_of(book)) == "1-front"
}

test "a renamed page keeps its plate, even if another page has the same file" {
  first = book_of(sharing(manuscript_of("e1 e2 a1 a2? a3? a4"), "a1 a3"), [folio()])
  draft = sharing(manuscript_of("e1 e2 a1 a3? a4"), "a1 a3")
  book = after_plating(first, draft)
  expect picture(book.sheets) == "e1 e2 . . | a4 a3 . a1"

  renamed = sharing(manuscript_of("e1 e2 a1 a9? a4"), "a1 a9")
  revised = after_plating(book, renamed)
  expect to_remake(revised, plates_of(book)) == ""
}

test "a plate that was made for one page is used for another with the same file" {
  book = book_of(sharing(manuscript_of("e1 e2 e3? e4 e5 e6"), "e1 e5"), [folio()])
  draft = sharing(manuscript_of("e1 e2 e9 e3? e4 e5 e6"), "e1 e5")
  revised = after_plating(book, draft)
  expect to_remake(revised, plates_of(book)) == "1-back 2-front"
  expect picture(revised.sheets) == "e1 e2 e9 . | e3 e4 e5 e6"
}

test "a book in which every page has the same file is planned quickly" {
  words = List.filled_by(300, i => if i % 7 == 0 or i % 11 == 0 { "e{i}!" } else { "e{i}?" })
  var draft = manuscript_of(words.join(" "))
  for page in copy draft.pages { draft.correct(page.name, "placeholder") }

  book = book_of(draft, [strip_of(64)])
  draft.remove("e5")
  revised = after_plating(book, draft)
  expect outlay(revised, plates_of(book)).plates == 1
}

// 2,000 plates for the same 40 pages, which differ only in their blanks. The pages that `shared`
// names have one file.
fn plates_with_other_blanks(shared: Str) -> List<Held> {
  var rng = random.new(1), rack = List<Held>()
  while rack.size < 2_000 {
    words = List.filled_by(40, i => if rng.below(2) == 0 { "e{i}!" } else { "e{i}" })
    rack += plates_of(book_of(sharing(manuscript_of(words.join(" ")), shared), [strip_of(64)]))
  }

  rack
}

test "a book with 2,000 plates that differ only in their blanks is planned quickly" {
  shared = List.filled_by(each(0, 40), i => "e{i}").join(" ")
  rack = plates_with_other_blanks(shared)

  // With 40 more pages in front, those plates fit wherever a leaf could end.
  draft = sharing(manuscript_of(List.filled_by(80, i => "e{(i + 40) % 80}?").join(" ")), shared)
  foldings: Foldings = [strip_of(64), strip_of(62), strip_of(60), strip_of(2)]
  book = Book(foldings).revised(draft, foldings, 0, formes_in(rack))
  expect to_remake(book, rack) == "1-front 1-back"
}

test "a number far ahead is reached quickly, even past 2,000 such plates" {
  rack = plates_with_other_blanks("")
  section = each("e", "a")
  var draft = manuscript_of(List.filled_by(80, i => "{section}{(i + 40) % 80}?").join(" "))
  draft.set_number("{section}39", 260)
  foldings: Foldings = [strip_of(64), strip_of(62), strip_of(60), strip_of(2)]
  book = Book(foldings).revised(draft, foldings, 2, formes_in(rack))
  expect book.misnumbered().is_empty()
}

// A long series of edits to a book with no numbers, as the layout and the plates' ids after each.
// Some books have only a few files, and many have layouts that cost the same.
fn unnumbered_story(seed: u64) -> Text {
  var rng = random.new(seed)
  foldings = Foldings(List.filled_by(1 + rng.below(3), _ => strip_of(2 + 2 * rng.below(5))))
  (files, spare_sheets) = ([3, 8, 100_000][rng.below(3)], rng.below(3))
  var draft = manuscript_of(""), book = Book(foldings), rack = List<Held>(), story = ""
  for step in 0..40 {
    if step > 15 and rng.below(3) == 0 {
      draft.remove(draft.pages[rng.below(draft.pages.size)].name)
    } else {
      page = page_of("{["e", "a"][rng.below(2)]}{step}{["", "?", "!"][rng.below(3)]}")
      section = draft.section(page.section)
      draft.add(page, before: section.get(rng.below(section.size + 1))?.name)
      draft.correct(page.name, "file {rng.below(files)}")
    }

    book = book.revised(draft, foldings, spare_sheets, formes_in(rack))
    story.add(picture(book.sheets))
    for need in survey(book, rack).needed {
      story.add(need.id)
      if step % 3 == 0 and not rack.any(held => held.id == need.id) {
        rack.push(acknowledged(need))
      }
    }
  }

  story
}

// The other tests accept any of the cheapest layouts. This one pins which it is.
test "a book with no numbers gets the same layouts and ids in each release, even in a tie" {
  set_time_limit(120s)
  stories = List.filled_by(100, seed => unnumbered_story(u64(seed))).join("\n")
  expect codec.hex(sha256.sha256(stories)[..8]) == "2d0edb98e79b486e"
}
