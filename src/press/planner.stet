// Chooses a book's sheets, and where its blanks go, so that the fewest pages are misnumbered,
// and then so that the printer makes the fewest plates.
import ./folding { Folding }
import ./manuscript { Manuscript }
import ./planner/proposals { Job }
import ./planner/room { rooms_for }
import ./plate { Forme }
import ./sheet { Sheet, SheetPlan, SpareSheets, bind, is_well_spaced }

// Of the layouts that have less than 1 + `spare_sheets` largest sheets to spare, this prefers the
// one with the fewest misnumbered pages, then the fewest plates to make, then the least paper, then
// the fewest sheets, and then the one whose pages are nearest to their covers. A side with a
// misnumbered page counts as a plate to make.
//
// The search doesn't track how often it uses one plate, though each side needs its own. So among
// layouts with as many plates to make, it relies on as few blank plates as it can. It can still
// miscount, but the layout never needs more plates than if the printer had no blank ones, or than
// the book's `present` sheets would, if those are still allowed.
pub fn plan(
  manuscript: Manuscript,
  foldings: [Folding],
  spare_sheets: SpareSheets,
  made: [Forme],
  present: [Sheet] = [],
) -> List<SheetPlan> {
  require not foldings.is_empty()
  claim every planned in result { foldings.has(planned.folding) }

  rooms = rooms_for(manuscript, foldings, spare_sheets)
  job = Job { manuscript, foldings, rooms, made }

  // With no blank plate and no shared file, the search can't miscount.
  if spare_sheets == 0 and not job.has_blank_plate() and not job.needs_search_by_file() {
    return job.search_rooms(:by_page)[0]
  }

  found = job.proposals()
  without_blanks = if job.has_blank_plate() and not found.are_best {
    printed = made.filter(forme => not forme.plate.is_blank())
    Job { ..job, made: printed }.proposals().layouts
  } else {
    []
  }

  staying = staying_put(manuscript, foldings, present).map(sheets => job.priced(sheets))

  // A search that miscounts, or that avoids a blank plate, may take a sheet that saves no plate, so
  // each allowance has to beat the lower ones. The other layouts only win if they save a plate,
  // since a book with no numbers is otherwise laid out as it always was.
  var best = copy found.layouts[0]
  for spare, layout in found.layouts {
    if (layout.cost.down_to(:plates), layout.cost.count(:paper))
        < (best.cost.down_to(:plates), best.cost.count(:paper)) {
      best = layout
    }

    if staying is some(other)
        and other.cost.down_to(:plates) < best.cost.down_to(:plates)
        and rooms[spare].fits(other.sheets) {
      best = other
    }

    if without_blanks.get(spare) is some(other)
        and other.cost.down_to(:plates) < best.cost.down_to(:plates) {
      best = job.priced(other.sheets)
    }
  }

  best.sheets
}

// The layout that leaves each page where it lies, unless the pages, their starts or the tables rule
// that out. It may have too many spare slots.
fn staying_put(manuscript: Manuscript, foldings: [Folding], present: [Sheet]) -> List<SheetPlan>? {
  claim if result is some(layout) {
    every planned in layout { foldings.has(planned.folding) }
  }

  pages = manuscript.binding_order()
  names = present.flat_map(sheet => sheet.slots.filter_map(slot => slot?.name))
  if names != pages.map(page => page.name) { return none }

  layout = present.map(sheet => sheet.plan())
  has_tables = layout.all(planned => foldings.has(planned.folding))
  if has_tables and is_well_spaced(bind(pages, layout)) { layout } else { none }
}
