// Checks the layout after each of a series of edits, for each number of spare sheets. A spare sheet
// seldom helps a book that's small enough for exhaustive.tests, so the model here works a sheet at
// a time, and tries every way to fill each one.
import ./book { Book, Foldings }
import ./folding { Folding, Side }
import ./manuscript { Manuscript, Page, Section, Start }
import ./plate { Forme, Plate, plate_for }
import ./rack { Held, survey }
import ./samples { Stock, book_of, page_of, sharing, slots_needed, tables }
import ./sheet { Sheet, SpareSheets, is_well_spaced }

// Each u8 chooses a page or a place. Removing several pages is what leaves sheets to spare.
type Edit = add(u8, Start) | set_start(u8, Start) | remove_one(u8) | remove_three(u8)

// The printer makes a revision's plates before each edit, apart from the side `unmade`, if there's
// one with that number.
data History { stock: Stock, english: u8, starts: [Start; 22], edits: [Edit; 5], unmade: u8 }

fn Manuscript.chosen(self, choice: u8) -> Page { @pages[Int(choice) * 7 % @pages.size] }

fn edited(take draft: Manuscript, change: Edit, new_name: Str) -> Manuscript {
  match change {
    :add(place, start) => {
      next = draft.chosen(place)
      draft.add(Page { ..page_of(new_name), section: next.section, start }, next.name)
    }
    :set_start(page, start) => draft.set_start(draft.chosen(page).name, start)
    :remove_one(page) => draft.remove(draft.chosen(page).name)
    :remove_three(page) => {
      first = Int(page) * 7 % (draft.pages.size - 2)
      for removed in copy draft.pages[first..first + 3] { draft.remove(removed.name) }
    }
  }

  draft
}

// Calls `check` with each revision that's been laid out again, and the plates that were held then.
// The printer only makes the plates that `keeps` accepts, and the pages in `shared` have one file.
fn History.play(
  self,
  spare_sheets: SpareSheets,
  keeps: fn(Plate) -> Bool,
  check: fn(Book, [Forme]),
  shared: Str = "",
) {
  var draft = Manuscript()
  for at, start in @starts {
    section: Section = if at < Int(@english) % (@starts.size + 1) { :english } else { :arabic }
    draft.add(Page { ..page_of("p{at}"), section, start }, none)
  }

  draft = sharing(draft, shared)
  var book = book_of(draft, tables(@stock)), made = List<Forme>()
  for number, change in @edits {
    for at, need in survey(book, made.map(forme => Held { id: "", forme })).needed {
      if need.status is not :made and at != @unmade and keeps(need.forme.plate) {
        made.push(need.forme)
      }
    }

    draft = edited(draft, change, "new{number}")
    next = book.revised(draft, book.foldings, spare_sheets, made)
    if next.revision > book.revision { check(next, made) }
    book = next
  }
}

fn is_blank(plate: Plate) -> Bool { plate.prints.all(print => print is none) }

// The plates to make, the paper, the sheets, and how far the pages are from their covers. No plate
// may be blank, so none can fit two sides.
fn cost_of(sheets: [Sheet], made: [Forme]) -> (Int, Int, Int, Int) {
  plates = sheets.flat_map(sheet => Side.all.map(side => plate_for(sheet, side)))
  slots = sheets.flat_map(sheet => copy sheet.slots)
  var distance = 0
  for at, slot in slots {
    page = slot else continue
    distance += if page.section is :english { at } else { slots.size - 1 - at }
  }

  (plates.count(plate => not made.any(it => it.plate == plate)), slots.size, sheets.size, distance)
}

// Whether a blank may lie just after the first `placed` pages, in binding order.
fn allows_blank(pages: [Page], placed: Int) -> Bool {
  if pages.get(placed) is some(next) and next.section is :english {
    return placed > 0 and next.start is not :run_on
  }

  if pages.get(placed - 1) is some(last) and last.section is :arabic {
    return placed < pages.size and last.start is not :run_on
  }

  true
}

// A sheet that has the pages after the first `placed` in the slots that `filled` has a bit for, and
// how many are placed then. It's none if the rules don't allow that.
fn fill(folding: Folding, filled: Int, pages: [Page], placed: Int) -> (Sheet, Int)? {
  var slots = List<Page?>(), next = placed
  for slot in 0..folding.size() {
    if ((filled >> slot) & 1) == 0 {
      if not allows_blank(pages, next) { return none }
      slots.push(none)
    } else {
      page = try pages.get(next)
      if page.start is :recto and slot % 2 != Int(page.section is :arabic) { return none }
      slots.push(page)
      next += 1
    }
  }

  (Sheet { folding, slots }, next)
}

fn cheapest_layout(book: Book, made: [Forme]) -> List<Sheet> {
  pages = book.manuscript.binding_order()
  needed = Section.all.sum(section => slots_needed(book.manuscript.section(section)))
  largest = book.foldings.map(folding => folding.size()).max() else panic("there's no table")
  too_many = needed + (1 + book.spare_sheets) * largest

  // The cheapest sheets for each number of slots and of pages. What follows can't depend on more.
  var best = Map<(Int, Int), List<Sheet>>()
  best[(0, 0)] = []
  for slots in 0..too_many by 2 {
    for placed in 0..=pages.size {
      sheets = copy best.get((slots, placed)) else continue
      for folding in book.foldings {
        if slots + folding.size() >= too_many { continue }
        for filled in 0..(1 << folding.size()) {
          (sheet, next) = fill(folding, filled, pages, placed) else continue
          key = (slots + folding.size(), next)
          longer = sheets + [sheet]
          if best.get(key) is some(rival) and cost_of(rival, made) <= cost_of(longer, made) {
            continue
          }

          best[key] = longer
        }
      }
    }
  }

  finished = List.filled_by(too_many, slots => best.get((slots, pages.size))).filter_map(it => it)
  finished.min_by(sheets => cost_of(sheets, made)) else panic("a tight layout always fits")
}

fn check_cheapest(book: Book, made: [Forme]) {
  cheapest = cheapest_layout(book, made)
  expect is_well_spaced(cheapest)
  expect cost_of(book.sheets, made) == cost_of(cheapest, made)
}

test "with no shared file and no blank plate, the layout is the cheapest" (history: History) {
  set_time_limit(120s)
  for spare_sheets in 0..=2 {
    history.play(spare_sheets, plate => not is_blank(plate), check_cheapest)
  }
}

// Here each side needs a plate of its own, even a blank one.
fn plates_and_paper(book: Book, made: [Forme]) -> (Int, Int) {
  needed = survey(book, made.map(forme => Held { id: "", forme })).needed
  (needed.count(need => need.status is not :made), book.sheets.sum(sheet => sheet.slots.size))
}

fn check_against_less_paper(book: Book, made: [Forme]) {
  tighter = book.revised(book.manuscript, book.foldings, book.spare_sheets - 1, made)
  expect plates_and_paper(book, made) <= plates_and_paper(tighter, made)
}

test "a spare sheet never costs a plate or wastes paper, even if sides are alike" (
  history: History,
) {
  set_time_limit(120s)
  for spare_sheets in 1..=2 {
    history.play(spare_sheets, _ => true, check_against_less_paper)
  }
}

test "a spare sheet isn't taken only to leave a blank plate unused" {
  var starts: [Start; 22] = [:run_on; 22]
  for at in [6, 7, 13, 14, 15, 16] { starts[at] = :recto }
  for at in [12, 17] { starts[at] = :any_side }
  edits: [Edit; 5] = [
    :add(5, :any_side),
    :remove_one(2),
    :remove_three(0),
    :remove_one(3),
    :add(0, :any_side),
  ]
  history = History { stock: :folios_and_leaves, english: 1, starts, edits, unmade: 0 }
  history.play(each(1, 2), _ => true, check_against_less_paper)
}
