// No layout of a small book is cheaper than the planner's. A slow search here tries every one.
import ../book { Book, Foldings }
import ../folding { Folding, Side }
import ../manuscript { FrontMatter, Manuscript, Number, Page, Section, Start }
import ../planner
import ../plate { Plate, plate_for }
import ../rack { Held }
import ../samples {
  Stock, book_of, formes_in, is_blank, is_waiting, leaf, manuscript_of, page_of, paper_in,
  plates_of, slots_needed, tables, wrong_pages,
}
import ../sheet { Sheet, bind, is_well_spaced }
import ./small_books { Changes, Repeats, before_and_after }

// Every way to mix that many blanks with the pages.
fn spacings(pages: [Page], blanks: Int) -> List<List<Page?>> {
  if pages.is_empty() and blanks == 0 { return [[]] }

  var found = List<List<Page?>>()
  if pages.last() is some(page) {
    found += spacings(pages[..pages.size - 1], blanks).map(slots => slots + [some(page)])
  }

  if blanks > 0 {
    found += spacings(pages, blanks - 1).map(slots => slots + [none])
  }

  found
}

// Every way to cut the slots into sheets.
fn cuttings(slots: [Page?], foldings: [Folding]) -> List<List<Sheet>> {
  if slots.is_empty() { return [[]] }

  foldings.filter(folding => folding.size() <= slots.size).flat_map(folding => {
    first: List<Sheet> = [Sheet { folding, slots: copy slots[..folding.size()] }]
    cuttings(slots[folding.size()..], foldings).map(rest => first + rest)
  })
}

fn plates_on(sheets: [Sheet]) -> List<Plate> {
  sheets.flat_map(sheet => Side.all.map(side => plate_for(sheet, side)))
}

// From the most important to the least. `plates` counts the sides that are waiting or to make.
data Cost { misnumbered: Int, plates: Int, blank_plates_reused: Int, paper: Int, sheets: Int }
Cost is Ordered

// A plate counts for every side that it fits.
fn cost_of(sheets: [Sheet], front_matter: FrontMatter, made: [Plate]) -> Cost {
  paper = paper_in(sheets)
  wrong = wrong_pages(sheets, paper, front_matter)
  plates = sheets.sum(sheet => Side.all.count(side => {
    is_waiting(sheet, side, wrong) or not made.has(plate_for(sheet, side))
  }))

  blank_plates_reused = plates_on(sheets).count(plate => made.has(plate) and is_blank(plate))
  Cost { misnumbered: wrong.size, plates, blank_plates_reused, paper, sheets: sheets.size }
}

fn lowest_cost(all: [List<Sheet>], front_matter: FrontMatter, made: [Plate]) -> Cost {
  all.map(layout => cost_of(layout, front_matter, made)).min() else panic("there's no layout")
}

fn layouts(draft: Manuscript, foldings: Foldings) -> List<List<Sheet>> {
  needed = Section.all.sum(section => slots_needed(draft.section(section)))
  largest = foldings.map(folding => folding.size()).max() else panic("there's no table")
  var found = List<List<Sheet>>()
  for size in needed.round_up(2)..needed + largest by 2 {
    for slots in spacings(draft.binding_order(), size - draft.pages.size) {
      if is_well_spaced(cuttings(slots, [leaf()])[0]) { found += cuttings(slots, foldings) }
    }
  }

  found
}

// The sides that a plate would fit, if another side weren't using it.
fn shortfall(sheets: [Sheet], made: [Plate]) -> Int {
  plates = plates_on(sheets)
  Set.of(made)
    .keys()
    .sum(plate => max(0, plates.count(it => it == plate) - made.count(it => it == plate)))
}

// The plates to make, given that each side needs its own.
fn plates_needed(sheets: [Sheet], front_matter: FrontMatter, made: [Plate]) -> Int {
  cost_of(sheets, front_matter, made).plates + shortfall(sheets, made)
}

fn planned(draft: Manuscript, foldings: Foldings, rack: [Held]) -> List<Sheet> {
  sheets = bind(draft.binding_order(), planner.plan(draft, foldings, 0, formes_in(rack)))
  expect is_well_spaced(sheets)
  sheets
}

// The planner's layout has to be the cheapest. But if that one is so short of blank plates that it
// needs more plates than the cheapest with no blank ones, it has to be the latter.
fn check_plan(draft: Manuscript, foldings: Foldings, rack: [Held]) {
  sheets = planned(draft, foldings, rack)
  (all, front_matter) = (layouts(draft, foldings), draft.front_matter)
  made = rack.map(held => held.forme.plate)
  lowest = lowest_cost(all, front_matter, made)
  is_cheapest = cost_of(sheets, front_matter, made) == lowest
  if is_cheapest and shortfall(sheets, made) == 0 { return }

  printed = made.filter(plate => not is_blank(plate))
  without_blanks = lowest_cost(all, front_matter, printed)
  if is_cheapest {
    expect plates_needed(sheets, front_matter, made) <= without_blanks.plates
  } else {
    expect cost_of(sheets, front_matter, printed) == without_blanks
    cheapest = all.filter(layout => cost_of(layout, front_matter, made) == lowest)
    expect cheapest.any(layout => plates_needed(layout, front_matter, made) > without_blanks.plates)
  }
}

test "no layout is cheaper than the planner's" (stock: Stock, changes: Changes, unmade: u8) {
  set_time_limit(120s)
  (before, after) = before_and_after(changes)
  book = book_of(before, tables(stock))
  var rack = plates_of(book)
  if unmade < rack.size { _ = rack.remove(unmade) }

  check_plan(after, tables(stock), rack)
}

// How far each page's number is beyond its place in its section, if it has one.
type Lead = Int where -2 <= it <= 4

fn with_numbers(take draft: Manuscript, leads: [Lead?]) -> Manuscript {
  for section in Section.all {
    for at, page in draft.section(section) {
      lead = leads[at] else continue
      draft.set_number(page.name, Number.of(at + 1 + lead))
    }
  }

  draft
}

test "no layout is cheaper when pages have numbers" (
  stock: Stock,
  changes: Changes,
  leads: [Lead?; 7],
  has_front_matter: (Bool, Bool),
) {
  set_time_limit(120s)
  (before, after) = before_and_after(changes)
  rack = plates_of(book_of(before, tables(stock)))
  var draft = with_numbers(after, leads)
  draft.front_matter = FrontMatter {
    english: 2 * Int(has_front_matter.0),
    arabic: 2 * Int(has_front_matter.1),
  }

  check_plan(draft, tables(stock), rack)
}

test "one blank plate isn't counted on for four sides" {
  foldings = tables(:folios_and_leaves)
  var draft = manuscript_of("e1 e3!")
  draft.set_number("e3", 5)
  rack = plates_of(book_of(manuscript_of("e2"), foldings))
  check_plan(draft, foldings, rack)
}

test "no layout is cheaper when pages share files" (stock: Stock, repeats: Repeats) {
  set_time_limit(120s)
  (before, after) = repeats.before_and_after()
  rack = plates_of(book_of(before, tables(stock)))
  sheets = planned(after, tables(stock), rack)
  (all, front_matter) = (layouts(after, tables(stock)), after.front_matter)
  made = rack.map(held => held.forme.plate)
  lowest = lowest_cost(all, front_matter, made)

  // NOTES.md makes an exception where one plate would fit two sides.
  cheapest = all.filter(layout => cost_of(layout, front_matter, made) == lowest)
  if cheapest.any(layout => shortfall(layout, made) > 0) { return }

  expect cost_of(sheets, front_matter, made) == lowest and shortfall(sheets, made) == 0
}

// One revision's version of a page: left out, or with how it starts and which of two files it has.
type Version = absent | present(Start, Bool)
data Story { section: Section, versions: [Version; 4] }
type Stories = List<Story> where it.size <= 6

fn draft_at(stories: Stories, revision: Int) -> Manuscript {
  var draft = Manuscript()
  for at, story in stories {
    :present(start, is_corrected) = story.versions[revision] else continue
    page = Page { ..page_of("p{at}"), section: story.section, start }
    draft.add(page, none)
    if is_corrected { draft.correct(page.name, "corrected {at}") }
  }

  draft
}

test "a layout counts the plates of every earlier revision" (stock: Stock, stories: Stories) {
  set_time_limit(120s)
  var rack = List<Held>()
  for revision in 0..3 {
    rack += plates_of(book_of(draft_at(stories, revision), tables(stock)))
  }

  check_plan(draft_at(stories, 3), tables(stock), rack)
}
