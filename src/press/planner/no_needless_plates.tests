// An edit never costs more because the printer holds a blank plate, or more than leaving every page
// where it lies. The planner can miscount where one plate fits several sides, so these books have
// many blank sides and few files.
import random
import ../book { Book, Foldings }
import ../manuscript { Manuscript, Number, Page, Section, Start }
import ../folding { Side }
import ../plate { plate_for }
import ../rack { Held, survey }
import ../samples {
  Outlay, Stock, acknowledged, folio, formes_in, is_waiting, leaf, outlay, page_of, paper_in,
  quarto, slots_needed, tables, wrong_pages,
}
import ../sheet { SpareSheets, bind, is_well_spaced }

// What an edit asks for.
data Asked { draft: Manuscript, foldings: Foldings, spare_sheets: SpareSheets }

fn Asked.of(book: Book) -> Asked {
  Asked { draft: book.manuscript, foldings: book.foldings, spare_sheets: book.spare_sheets }
}

fn Asked.applied_to(self, book: Book, rack: [Held]) -> Book {
  book.revised(@draft, @foldings, @spare_sheets, formes_in(rack))
}

fn one_of<T: Copy + Owned>(edit rng: random.Rng, choices: [T]) -> T {
  choices[rng.below(choices.size)]
}

fn any_tables(edit rng: random.Rng) -> Foldings {
  if rng.below(3) == 0 { [quarto(), folio(), leaf()] } else { tables(one_of(edit rng, Stock.all)) }
}

// An edit of any kind that keeps the same pages in the same order.
fn any_setting(edit rng: random.Rng, book: Book, has_numbers: Bool) -> Asked {
  var asked = Asked.of(book)
  page = one_of(edit rng, book.manuscript.pages)
  match rng.below(if has_numbers { 7 } else { 4 }) {
    0 => asked.foldings = any_tables(edit rng)
    1 => asked.spare_sheets = rng.below(3)
    2 => asked.draft.front_matter.english = 2 * rng.below(2)
    3 => asked.draft.set_start(page.name, one_of(edit rng, Start.all))
    else => {
      var slots = book.sheets.flat_map(sheet => copy sheet.slots)
      if page.section is :arabic { slots.reverse() }
      at = slots.find(page) else panic("each page has a slot")
      asked.draft.set_number(page.name, Number.of(at + one_of(edit rng, [1, 1, 3, 8, -99])))
    }
  }

  asked
}

// Makes 40 edits, and calls `check` with the book and the printer's plates before each. The printer
// usually keeps up.
fn play(seed: u64, check: fn(Book, Asked, [Held])) {
  var rng = random.new(seed)
  (files, has_numbers) = (one_of(edit rng, [1, 2, 3, 100_000]), rng.below(2) == 0)
  var book = Book(any_tables(edit rng)), rack = List<Held>()
  for step in 0..40 {
    var asked = Asked.of(book)
    pages = book.manuscript.pages
    if pages.size < 3 or rng.below(4) == 0 {
      section = one_of(edit rng, ["e", "e", "a"])
      page = page_of("{section}{step}{one_of(edit rng, ["", "?", "?", "!"])}")
      next = book.manuscript.section(page.section).get(rng.below(pages.size + 1))
      asked.draft.add(Page { ..page, sha256: "file {rng.below(files)}" }, before: next?.name)
    } else if rng.below(8) == 0 {
      asked.draft.remove(one_of(edit rng, pages).name)
    } else {
      asked = any_setting(edit rng, book, has_numbers)
    }

    check(book, asked, rack)
    book = asked.applied_to(book, rack)
    for need in survey(book, rack).needed {
      if need.status is :to_make and rng.below(8) > 0 { rack.push(acknowledged(need)) }
    }
  }
}

test "holding blank plates never makes an edit cost more" (seed: u64) {
  set_time_limit(120s)
  play(seed, (book, asked, rack) => {
    printed = rack.filter(held => held.forme.pages.any(page => page is not none))
    expect outlay(asked.applied_to(book, rack), rack)
      <= outlay(asked.applied_to(book, printed), printed)
  })
}

// What `outlay` would be if every page stayed where it lies. It's none if the edit rules that out.
fn outlay_of_staying(book: Book, asked: Asked, rack: [Held]) -> Outlay? {
  pages = asked.draft.binding_order()
  if pages.map(page => page.name) != book.manuscript.binding_order().map(page => page.name) {
    return none
  }

  sheets = bind(pages, book.sheets.map(sheet => sheet.plan()))
  slots = paper_in(sheets)
  spare = slots - Section.all.sum(section => slots_needed(asked.draft.section(section)))
  if not is_well_spaced(sheets)
      or not sheets.all(sheet => asked.foldings.has(sheet.folding))
      or asked.foldings.all(folding => spare >= (1 + asked.spare_sheets) * folding.size()) {
    return none
  }

  wrong = wrong_pages(sheets, slots, asked.draft.front_matter)
  var unused = rack.map(held => held.forme.plate), plates = 0
  for sheet in sheets {
    for side in Side.all {
      if not is_waiting(sheet, side, wrong) and unused.find(plate_for(sheet, side)) is some(at) {
        _ = unused.swap_remove(at)
      } else {
        plates += 1
      }
    }
  }

  Outlay { misnumbered: wrong.size, plates }
}

test "an edit that could leave every page where it lies does no worse than that" (seed: u64) {
  set_time_limit(120s)
  play(seed, (book, asked, rack) => {
    staying = outlay_of_staying(book, asked, rack) else return
    expect outlay(asked.applied_to(book, rack), rack) <= staying
  })
}
