// For each number of spare sheets, the layout is the cheapest, and no worse than with one fewer. A
// spare sheet seldom helps a book that's small enough for no_cheaper_layout.tests, so the model
// here works a sheet at a time, and tries every way to fill each one.
import ../book { Book, Foldings }
import ../folding { Folding, Side }
import ../manuscript { FrontMatter, Manuscript, Number, Page, Section, Start }
import ../plate { Plate, plate_for }
import ../rack { Held, survey }
import ../samples {
  Stock, acknowledged, book_of, formes_in, is_blank, is_waiting, outlay, page_of, paper_in, sharing,
  slots_needed, tables, wrong_pages,
}
import ../sheet { Sheet, SpareSheets, is_well_spaced }

// Each u8 chooses a page or a place. Removing several pages is what leaves sheets to spare.
type Edit = add(u8, Start) | set_start(u8, Start) | remove_one(u8) | remove_three(u8)

// The printer makes a revision's plates before each edit, apart from the side `unmade`, if there's
// one with that number.
data History { stock: Stock, english: u8, starts: [Start; 22], edits: [Edit; 5], unmade: u8 }

// How far a page's number is from the one before it.
type Step = unnumbered | same | next | over_one | over_two | over_five

// After each edit that `corrects` marks, the editors put the numbers right.
data Numbering {
  steps: [Step; 22] = [:unnumbered; 22],
  has_front_matter: (Bool, Bool) = (false, false),
  corrects: [Bool; 5] = [false; 5],
}

fn Numbering.applied_to(self, take draft: Manuscript) -> Manuscript {
  (english, arabic) = @has_front_matter
  draft.front_matter = FrontMatter { english: 2 * Int(english), arabic: 2 * Int(arabic) }
  var last = [-2 * Int(english), -2 * Int(arabic)]
  for at, page in copy draft.pages {
    edit number = last[Int(page.section)]
    number += match @steps[at] {
      :same => 0
      :unnumbered | :next => 1
      :over_one => 2
      :over_two => 3
      :over_five => 6
    }

    if @steps[at] is not :unnumbered { draft.set_number(page.name, Number.of(number)) }
  }

  draft
}

fn with_numbers_corrected(book: Book) -> Book {
  var draft = copy book.manuscript
  for entry in book.misnumbered() {
    draft.set_number(entry.page, if entry.needs is some(needs) { Number.of(needs) } else { none })
  }

  book.corrected(draft)
}

fn Manuscript.chosen(self, choice: u8) -> Page { @pages[Int(choice) * 7 % @pages.size] }

fn edited(take draft: Manuscript, change: Edit, new_name: Str) -> Manuscript {
  match change {
    :add(place, start) => {
      next = draft.chosen(place)
      draft.add(Page { ..page_of(new_name), section: next.section, start }, next.name)
    }
    :set_start(page, start) => draft.set_start(draft.chosen(page).name, start)
    :remove_one(page) => draft.remove(draft.chosen(page).name)
    :remove_three(page) => {
      first = Int(page) * 7 % (draft.pages.size - 2)
      for removed in copy draft.pages[first..first + 3] { draft.remove(removed.name) }
    }
  }

  draft
}

// Calls `check` with each revision that's been laid out again, and the plates that were held then.
// The printer only makes the plates that `keeps` accepts, and the pages in `shared` have one file.
fn History.play(
  self,
  spare_sheets: SpareSheets,
  keeps: fn(Plate) -> Bool,
  check: fn(Book, [Held]),
  shared: Str = "",
  numbering: Numbering = Numbering {},
) {
  var draft = Manuscript()
  for at, start in @starts {
    section: Section = if at < Int(@english) % (@starts.size + 1) { :english } else { :arabic }
    draft.add(Page { ..page_of("p{at}"), section, start }, none)
  }

  draft = numbering.applied_to(sharing(draft, shared))
  var book = book_of(draft, tables(@stock)), rack = List<Held>()
  for number, change in @edits {
    for at, need in survey(book, rack).needed {
      if need.status is :to_make and at != @unmade and keeps(need.forme.plate) {
        rack.push(acknowledged(need))
      }
    }

    draft = edited(book.manuscript, change, "new{number}")
    next = book.revised(draft, book.foldings, spare_sheets, formes_in(rack))
    if next.revision > book.revision { check(next, rack) }
    book = if numbering.corrects[number] { with_numbers_corrected(next) } else { next }
  }
}

// From the most important to the least. `distance` is how far the pages are from their covers.
data Cost {
  misnumbered: Int = 0,
  plates: Int = 0,
  paper: Int = 0,
  sheets: Int = 0,
  distance: Int = 0,
}

Cost is Ordered

data Layout { cost: Cost = Cost {}, sheets: List<Sheet> = [] }

// These are the first sheets of a book of `total` slots. No plate may be blank, so none can fit two
// sides.
fn cost_of(sheets: [Sheet], total: Int, front_matter: FrontMatter, rack: [Held]) -> Cost {
  wrong = wrong_pages(sheets, total, front_matter)
  plates = sheets.sum(sheet => Side.all.count(side => {
    plate = plate_for(sheet, side)
    is_waiting(sheet, side, wrong) or not rack.any(held => held.forme.plate == plate)
  }))

  slots = sheets.flat_map(sheet => copy sheet.slots)
  var distance = 0
  for at, slot in slots {
    page = slot else continue
    distance += if page.section is :english { at } else { total - 1 - at }
  }

  Cost { misnumbered: wrong.size, plates, paper: slots.size, sheets: sheets.size, distance }
}

// Whether a blank may lie just after the first `placed` pages, in binding order.
fn allows_blank(pages: [Page], placed: Int) -> Bool {
  if pages.get(placed) is some(next) and next.section is :english {
    return placed > 0 and next.start is not :run_on
  }

  if pages.get(placed - 1) is some(last) and last.section is :arabic {
    return placed < pages.size and last.start is not :run_on
  }

  true
}

// A sheet that has the pages after the first `placed` in the slots that `filled` has a bit for, and
// how many are placed then. It's none if the rules don't allow that.
fn fill(folding: Folding, filled: Int, pages: [Page], placed: Int) -> (Sheet, Int)? {
  var slots = List<Page?>(), next = placed
  for slot in 0..folding.size() {
    if ((filled >> slot) & 1) == 0 {
      if not allows_blank(pages, next) { return none }
      slots.push(none)
    } else {
      page = try pages.get(next)
      if page.start is :recto and slot % 2 != Int(page.section is :arabic) { return none }
      slots.push(page)
      next += 1
    }
  }

  (Sheet { folding, slots }, next)
}

// The cheapest layout that has exactly `total` slots.
fn cheapest_of_size(book: Book, rack: [Held], total: Int) -> Layout? {
  pages = book.manuscript.binding_order()

  // The cheapest sheets for each number of slots and of pages. What follows can't depend on more.
  var best = Map<(Int, Int), Layout>()
  best[(0, 0)] = Layout {}
  for slots in 0..total by 2 {
    for placed in 0..=pages.size {
      sheets = copy best.get((slots, placed))?.sheets else continue
      for folding in book.foldings {
        for filled in 0..(1 << folding.size()) {
          (sheet, next) = fill(folding, filled, pages, placed) else continue
          end = slots + folding.size()
          if total - end < pages.size - next { continue }

          longer = sheets + [sheet]
          cost = cost_of(longer, total, book.manuscript.front_matter, rack)
          if best.get((end, next)) is some(rival) and rival.cost <= cost { continue }
          best[(end, next)] = Layout { cost, sheets: longer }
        }
      }
    }
  }

  best.get((total, pages.size))
}

fn cheapest_layout(book: Book, rack: [Held]) -> Layout {
  needed = Section.all.sum(section => slots_needed(book.manuscript.section(section)))
  largest = book.foldings.map(folding => folding.size()).max() else panic("there's no table")
  List
      .filled_by((1 + book.spare_sheets) * largest, spare => needed + spare)
      .filter(total => total % 2 == 0)
      .filter_map(total => cheapest_of_size(book, rack, total))
      .min_by(layout => layout.cost)
    else panic("a tight layout always fits")
}

fn Book.cost(self, rack: [Held]) -> Cost {
  cost_of(@sheets, paper_in(@sheets), @manuscript.front_matter, rack)
}

fn check_cheapest(book: Book, rack: [Held]) {
  cheapest = cheapest_layout(book, rack)
  expect is_well_spaced(cheapest.sheets)
  expect book.cost(rack) == cheapest.cost
}

test "with no shared file and no blank plate, the layout is the cheapest" (history: History) {
  set_time_limit(120s)
  for spare_sheets in 0..=2 {
    history.play(spare_sheets, plate => not is_blank(plate), check_cheapest)
  }
}

test "so is the layout of a book with numbers" (history: History, numbering: Numbering) {
  set_time_limit(120s)
  for spare_sheets in 0..=2 {
    history.play(spare_sheets, plate => not is_blank(plate), check_cheapest, numbering: numbering)
  }
}

fn check_against_less_paper(book: Book, rack: [Held]) {
  tighter = book.revised(book.manuscript, book.foldings, book.spare_sheets - 1, formes_in(rack))
  expect (outlay(book, rack), paper_in(book.sheets))
    <= (outlay(tighter, rack), paper_in(tighter.sheets))
}

test "a spare sheet never costs a plate or wastes paper, even if sides are alike" (
  history: History,
) {
  set_time_limit(120s)
  for spare_sheets in 1..=2 {
    history.play(spare_sheets, _ => true, check_against_less_paper)
  }
}

test "shared files and blank plates never cost a misnumbered page" (
  history: History,
  numbering: Numbering,
) {
  set_time_limit(120s)
  shared = List.filled_by(11, i => "p{2 * i}").join(" ")
  for spare_sheets in 1..=2 {
    history.play(
      spare_sheets,
      _ => true,
      shared: shared,
      numbering: numbering,
      check: (book, rack) => {
        expect book.cost([]).misnumbered == cheapest_layout(book, []).cost.misnumbered
        check_against_less_paper(book, rack)
      },
    )
  }
}

test "a spare sheet isn't taken only to leave a blank plate unused" {
  var starts: [Start; 22] = [:run_on; 22]
  for at in [6, 7, 13, 14, 15, 16] { starts[at] = :recto }
  for at in [12, 17] { starts[at] = :any_side }
  edits: [Edit; 5] = [
    :add(5, :any_side),
    :remove_one(2),
    :remove_three(0),
    :remove_one(3),
    :add(0, :any_side),
  ]
  history = History { stock: :folios_and_leaves, english: 1, starts, edits, unmade: 0 }
  history.play(each(1, 2), _ => true, check_against_less_paper)
}
