// Sample values that several modules' tests use.
import /test/strip
import ./book { Book, Foldings }
import ./folding { Cell, Folding, Side }
import ./manuscript { FrontMatter, Manuscript, Page }
import ./name { Name }
import ./plate { Forme, Plate, pages_on }
import ./rack { Held, Needed, survey }
import ./sheet { Sheet, SpareSheets }

// A negative number is a page that's upside down.
pub fn table_of(front: [List<Int>], back: [List<Int>]) -> Folding {
  Folding(cells(front), cells(back)) catch _ { panic("the sample isn't a folding table") }
}

fn cells(rows: [List<Int>]) -> List<List<Cell>> {
  rows.map(row => row.map(n => Cell { page: n.abs(), rotation: if n < 0 { 180 } else { 0 } }))
}

pub fn folio() -> Folding { table_of([[4, 1]], [[2, 3]]) }

pub fn quarto() -> Folding { table_of([[-5, -4], [8, 1]], [[-3, -6], [2, 7]]) }

pub fn strip_of(pages: Int) -> Folding { table_of(strip.front(pages), strip.back(pages)) }

pub type Stock = folios | sextos | folios_and_leaves | sextos_and_folios

pub fn leaf() -> Folding { table_of([[1]], [[2]]) }

pub fn tables(stock: Stock) -> Foldings {
  sexto = table_of([[5, -4, 1]], [[2, -3, 6]])
  match stock {
    :folios => [folio()]
    :sextos => [sexto]
    :folios_and_leaves => [folio(), leaf()]
    :sextos_and_folios => [sexto, folio()]
  }
}

// "e3" is an English page and "a3" an Arabic one. "e3!" opens on a recto, and "e3?" on either side.
pub fn page_of(word: Str) -> Page {
  name = Name.of(word.trim_suffix("!").trim_suffix("?")) else panic("{word} isn't a page")
  Page {
    name,
    section: if word.starts_with("a") { :arabic } else { :english },
    sha256: "file of {name}",
    start: if word.ends_with("!") {
      :recto
    } else if word.ends_with("?") {
      :any_side
    } else {
      :run_on
    },
  }
}

pub fn manuscript_of(words: Str) -> Manuscript {
  var draft = Manuscript()
  for word in words.words() {
    draft.add(page_of(word), before: none) catch _ { panic("{word} can't be added") }
  }

  draft
}

// Gives each of the named pages the same file, as for an ornament or a picture in both sections.
pub fn sharing(take draft: Manuscript, names: Str) -> Manuscript {
  for name in names.words() {
    draft.correct(name, "shared file") catch _ { panic("there's no {name}") }
  }

  draft
}

// The slots that a section takes if it has no more blanks than its rectos need.
pub fn slots_needed(section: [Page]) -> Int {
  var count = 0
  for page in section {
    count += if page.start is :recto { 1 + count % 2 } else { 1 }
  }

  count
}

// The number of the slot at an index, for a page of this section in a book of `total` slots. It's
// below 1 in the front matter.
pub fn slot_number(page: Page, at: Int, total: Int, front_matter: FrontMatter) -> Int {
  if page.section is :english {
    at + 1 - front_matter.english
  } else {
    total - at - front_matter.arabic
  }
}

// The names of the misnumbered pages on the first sheets of a book of `total` slots.
pub fn wrong_pages(sheets: [Sheet], total: Int, front_matter: FrontMatter) -> List<Name> {
  var names = List<Name>(), at = 0
  for sheet in sheets {
    for slot in sheet.slots {
      if slot is some(page)
          and page.number is some(number)
          and number != slot_number(page, at, total, front_matter) {
        names.push(page.name)
      }

      at += 1
    }
  }

  names
}

// Whether the side has one of the `wrong` pages.
pub fn is_waiting(sheet: Sheet, side: Side, wrong: [Name]) -> Bool {
  pages_on(sheet, side).any(slot => slot is some(page) and wrong.has(page.name))
}

// The models don't use `Plate.is_blank`, since the planner does.
pub fn is_blank(plate: Plate) -> Bool { plate.prints.all(print => print is none) }

pub fn book_of(draft: Manuscript, foldings: Foldings) -> Book {
  Book(foldings).revised(draft, foldings, 0, made: [])
}

// Shows the pages in binding order, with a dot for a blank and a bar between sheets.
pub fn picture(sheets: [Sheet]) -> Text {
  sheets.map(sheet => sheet.slots.map(slot => "{slot?.name else "."}").join(" ")).join(" | ")
}

// The plate that the printer holds after acknowledging this side.
pub fn acknowledged(need: Needed) -> Held { Held { id: need.id, forme: need.forme } }

// The rack of a printer who has made every plate of this revision.
pub fn plates_of(book: Book) -> List<Held> { survey(book, []).needed.map(acknowledged) }

// The planner is given a rack's plates without their ids.
pub fn formes_in(rack: [Held]) -> List<Forme> { rack.map(held => held.forme) }

// The revision that follows `book`, once the printer has made all of its plates.
pub fn after_plating(book: Book, draft: Manuscript, spare_sheets: SpareSheets = 0) -> Book {
  book.revised(draft, book.foldings, spare_sheets, formes_in(plates_of(book)))
}

// The misnumbered pages, and the sides that are waiting or to make, as the printer is told them. So
// each side needs a plate of its own, even a blank one.
pub data Outlay { misnumbered: Int, plates: Int }
pub Outlay is Ordered

pub fn outlay(book: Book, rack: [Held]) -> Outlay {
  plates = survey(book, rack).needed.count(need => need.status is not :made)
  Outlay { misnumbered: book.misnumbered().size, plates }
}

pub fn paper_in(sheets: [Sheet]) -> Int { sheets.sum(sheet => sheet.slots.size) }

// Shows the sides that have no plate, as in "1-front 3-back".
pub fn to_remake(book: Book, rack: [Held]) -> Text {
  missing = survey(book, rack).needed.filter(need => need.status is not :made)
  missing.map(need => "{need.forme.sheet}-{need.forme.side.name}").join(" ")
}
