// Chooses a book's sheets, and where its blanks go, so that the fewest pages are misnumbered,
// and then so that the printer makes the fewest plates.
import ./folding { Folding }
import ./manuscript { Manuscript }
import ./planner/plate_index { Matching }
import ./planner/price { Priced }
import ./planner/room { Room, rooms_for }
import ./planner/search { fewest_misnumbered, search }
import ./plate { Forme }
import ./sheet { Sheet, SheetPlan, SpareSheets, bind, is_well_spaced }

// Of the layouts that have less than 1 + `spare_sheets` largest sheets to spare, this prefers the
// one with the fewest misnumbered pages, then the fewest plates to make, then the least paper, then
// the fewest sheets, and then the one whose pages are nearest to their covers. A side with a
// misnumbered page counts as a plate to make.
//
// The search doesn't track how often it uses one plate, though each side needs its own. So among
// layouts with as many plates to make, it relies on as few blank plates as it can. It can still
// miscount, but the layout never needs more plates than if the printer had no blank ones, or than
// the book's `present` sheets would, if those are still allowed.
pub fn plan(
  manuscript: Manuscript,
  foldings: [Folding],
  spare_sheets: SpareSheets,
  made: [Forme],
  present: [Sheet] = [],
) -> List<SheetPlan> {
  require not foldings.is_empty()
  claim every planned in result { foldings.has(planned.folding) }

  rooms = rooms_for(manuscript, foldings, spare_sheets)

  // With no blank plate and no shared file, the search can't miscount.
  has_blank_plate = made.any(forme => forme.plate.is_blank())
  if spare_sheets == 0 and not has_blank_plate and not needs_search_by_file(manuscript, made) {
    return cheapest(manuscript, foldings, rooms, made, :by_page)[0]
  }

  found = proposals(manuscript, foldings, rooms, made)
  without_blanks = if has_blank_plate and not found.are_best {
    printed = made.filter(forme => not forme.plate.is_blank())
    proposals(manuscript, foldings, rooms, printed).layouts
  } else {
    []
  }

  staying =
    staying_put(manuscript, foldings, present).map(sheets => Priced(manuscript, sheets, made))

  // A search that miscounts, or that avoids a blank plate, may take a sheet that saves no plate, so
  // each allowance has to beat the lower ones. The other layouts only win if they save a plate,
  // since a book with no numbers is otherwise laid out as it always was.
  var best = copy found.layouts[0]
  for spare, layout in found.layouts {
    if (layout.cost.down_to(:plates), layout.cost.count(:paper))
        < (best.cost.down_to(:plates), best.cost.count(:paper)) {
      best = layout
    }

    if staying is some(other)
        and other.cost.down_to(:plates) < best.cost.down_to(:plates)
        and rooms[spare].fits(other.sheets) {
      best = other
    }

    if without_blanks.get(spare) is some(other)
        and other.cost.down_to(:plates) < best.cost.down_to(:plates) {
      best = Priced(manuscript, other.sheets, made)
    }
  }

  best.sheets
}

// The layout that leaves each page where it lies, unless the pages, their starts or the tables rule
// that out. It may have too many spare slots.
fn staying_put(manuscript: Manuscript, foldings: [Folding], present: [Sheet]) -> List<SheetPlan>? {
  claim if result is some(layout) {
    every planned in layout { foldings.has(planned.folding) }
  }

  pages = manuscript.binding_order()
  names = present.flat_map(sheet => sheet.slots.filter_map(slot => slot?.name))
  if names != pages.map(page => page.name) { return none }

  layout = present.map(sheet => sheet.plan())
  has_tables = layout.all(planned => foldings.has(planned.folding))
  if has_tables and is_well_spaced(bind(pages, layout)) { layout } else { none }
}

// A layout for each number of spare sheets. If they `are_best`, no other is cheaper down to
// the plates.
data Proposals { layouts: List<Priced>, are_best: Bool }

// A search by page overlooks a plate that would do for other pages. One by file doesn't, but it may
// count on one plate for two sides that are alike. So either layout may be the cheaper.
fn proposals(
  manuscript: Manuscript,
  foldings: [Folding],
  rooms: [Room],
  made: [Forme],
) -> Proposals {
  claim every layout in result.layouts {
    every planned in layout.sheets { foldings.has(planned.folding) }
  }

  matching: Matching = if needs_search_by_file(manuscript, made) { :by_file } else { :by_page }
  hopeful = cheapest(manuscript, foldings, rooms, made, matching)
    .map(sheets => Priced(manuscript, sheets, made))

  // That search counted every plate that fits, so if it counted none twice, nothing can beat it.
  are_best = hopeful.size == rooms.size and not hopeful.any(layout => layout.runs_short)
  if are_best or matching is :by_page { return Proposals { layouts: hopeful, are_best } }

  var layouts = cheapest(manuscript, foldings, rooms, made, :by_page)
    .map(sheets => Priced(manuscript, sheets, made))
  for spare, other in hopeful {
    if other.cost.down_to(:paper) <= layouts[spare].cost.down_to(:paper) { layouts[spare] = other }
  }

  Proposals { layouts, are_best }
}

// Otherwise a search by page would find the same.
fn needs_search_by_file(manuscript: Manuscript, made: [Forme]) -> Bool {
  not made.is_empty()
    and Set.of(manuscript.pages.map(page => page.sha256)).size < manuscript.pages.size
}

// Returns a layout for each of the rooms, but stops short of those
// for which the search gives up. Only one by file does.
fn cheapest(
  manuscript: Manuscript,
  foldings: [Folding],
  rooms: [Room],
  made: [Forme],
  matching: Matching,
) -> List<List<SheetPlan>> {
  claim every layout in result {
    every planned in layout { foldings.has(planned.folding) }
  }

  // Where numbers can be right depends on the allowance, so each may need a search of its own. The
  // lowest goes first, since it's the quickest to give up.
  if manuscript.has_numbers() {
    tightest = search(manuscript, foldings, rooms[0], made, matching) else return []
    var layouts = List<List<SheetPlan>>()
    for spare in reverse 1..rooms.size {
      if layouts.last() is some(higher) and will_do(higher, manuscript, foldings, rooms, spare) {
        layouts.push(higher)
      } else if search(manuscript, foldings, rooms[spare], made, matching) is some(found) {
        layouts.push(found.best_layout(foldings, rooms[spare]))
      } else {
        layouts.clear()
      }
    }

    layouts.push(tightest.best_layout(foldings, rooms[0]))
    return layouts.reversed()
  }

  for most in reverse 0..rooms.size {
    found = search(manuscript, foldings, rooms[most], made, matching) else continue
    return List.filled_by(most + 1, spare => found.best_layout(foldings, rooms[spare]))
  }

  []
}

// Whether the layout for one more spare sheet can stand in for that of `spare`. It can if it
// doesn't use that sheet, or if any layout without it would lose by misnumbering more pages.
fn will_do(
  higher: [SheetPlan],
  manuscript: Manuscript,
  foldings: [Folding],
  rooms: [Room],
  spare: Int,
) -> Bool {
  rooms[spare].fits(higher)
    or fewest_misnumbered(manuscript, foldings, rooms[spare])
      > fewest_misnumbered(manuscript, foldings, rooms[spare + 1])
}
