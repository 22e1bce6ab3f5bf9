// Chooses a book's sheets, and where its blanks go.
//
// This module only chooses among layouts. In planner/, cost.stet has the order of preference,
// proposals.stet runs the searches that find layouts, and price.stet says what each really costs.
import ./folding { Folding }
import ./manuscript { Manuscript }
import ./planner/price { Priced }
import ./planner/proposals { Job }
import ./planner/room { rooms_for }
import ./plate { Forme }
import ./sheet { Sheet, SheetPlan, SpareSheets, bind, is_well_spaced }

// Looks for the cheapest layout that has less than 1 + `spare_sheets` largest sheets to spare.
// `made` has the printer's plates, and `present` the sheets that the book has now.
pub fn plan(
  manuscript: Manuscript,
  foldings: [Folding],
  spare_sheets: SpareSheets,
  made: [Forme],
  present: [Sheet] = [],
) -> List<SheetPlan> {
  require not foldings.is_empty()
  claim every planned in result { foldings.has(planned.folding) }

  rooms = rooms_for(manuscript, foldings, spare_sheets)
  job = Job { manuscript, foldings, rooms, made }

  // Nothing can beat the only proposal, so this saves pricing it.
  if spare_sheets == 0 and not job.may_miscount() { return job.search_rooms(:by_page)[0] }

  choose(job, present).sheets
}

// A search can miscount where one plate fits several sides, so its layout isn't always the best.
// Each of the three steps here keeps a promise that limits the harm. They're taken for each number
// of spare sheets in turn, so a higher one starts from the choice for the one below.
fn choose(job: Job, present: [Sheet]) -> Priced {
  claim every planned in result.sheets { job.foldings.has(planned.folding) }

  searched = job.proposals()
  staying = staying_put(job, present)
  without_blanks = if searched.are_best { [] } else { ignoring_blank_plates(job) }

  var best = copy searched.layouts[0]
  for spare, layout in searched.layouts {
    // A spare sheet is only taken to put a number right or to save a plate.
    if is_worth_its_paper(layout, best) { best = layout }

    // An edit that could leave every page where it lies never does worse than that.
    if staying is some(other) and job.rooms[spare].fits(other.sheets) and beats(other, best) {
      best = other
    }

    // Holding a blank plate never makes an edit cost more plates. This layout was priced without
    // the blank ones, and may cost less with them.
    if without_blanks.get(spare) is some(other) and beats(other, best) {
      best = job.priced(other.sheets)
    }
  }

  best
}

// Whether the layout misnumbers fewer pages, or as many and needs fewer plates. A tie doesn't
// count, so that the search's own layout settles it.
fn beats(layout: Priced, best: Priced) -> Bool {
  layout.cost.down_to(:plates) < best.cost.down_to(:plates)
}

// This skips `blank_plates_reused`, since leaving a blank plate unused isn't worth a sheet.
fn is_worth_its_paper(layout: Priced, best: Priced) -> Bool {
  (layout.cost.down_to(:plates), layout.cost.count(:paper))
    < (best.cost.down_to(:plates), best.cost.count(:paper))
}

// The layout that leaves each page where it lies, unless the pages, their starts or the tables rule
// that out. It may have too many spare slots.
fn staying_put(job: Job, present: [Sheet]) -> Priced? {
  claim if result is some(layout) {
    every planned in layout.sheets { job.foldings.has(planned.folding) }
  }

  pages = job.manuscript.binding_order()
  names = present.flat_map(sheet => sheet.slots.filter_map(slot => slot?.name))
  if names != pages.map(page => page.name) { return none }

  layout = present.map(sheet => sheet.plan())
  has_tables = layout.all(planned => job.foldings.has(planned.folding))
  if has_tables and is_well_spaced(bind(pages, layout)) { job.priced(layout) } else { none }
}

// The layout for each room that would be proposed if the printer withdrew every blank plate. There
// are none if the printer has no such plate.
fn ignoring_blank_plates(job: Job) -> List<Priced> {
  claim every layout in result {
    every planned in layout.sheets { job.foldings.has(planned.folding) }
  }

  if not job.has_blank_plate() { return [] }

  printed = job.made.filter(forme => not forme.plate.is_blank())
  Job { ..job, made: printed }.proposals().layouts
}
