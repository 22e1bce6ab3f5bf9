// One revision of a book: its manuscript, and the sheets that it's laid out on.
import server/store
import ./folding { Folding }
import ./manuscript { Manuscript }
import ./planner
import ./plate { Forme }
import ./sheet { Sheet, SheetPlan, bind, is_well_spaced, keeps_spacing_rules, pages_in }

pub const max_foldings = 4

// The tables that a book's sheets may use, such as one for 16 pages and one for 8.
pub type Foldings = List<Folding> where 1 <= it.size <= max_foldings

pub type Book {
  pub readonly revision: Int,
  pub readonly manuscript: Manuscript,
  pub readonly foldings: Foldings,
  pub readonly sheets: List<Sheet>,
}
  // The sheets have the manuscript's pages and no others, in order from each cover.
  claim pages_in(@sheets)
    == @manuscript.pages.filter(page => page.section is :english)
      + @manuscript.pages.filter(page => page.section is :arabic).reversed()
  claim keeps_spacing_rules(@sheets)
  claim every sheet in @sheets { @foldings.has(sheet.folding) }

pub Book is store.Row
pub Book is Equal

pub fn Book.new(foldings: Foldings) -> Book { laid_out(1, Manuscript(), foldings, plan: []) }

// Returns the next revision, or this one if nothing has changed. A correction leaves every page
// where it is. After any other change, the layout keeps as many of the plates in `made` as it can.
pub fn Book.revised(self, take draft: Manuscript, foldings: Foldings, made: [Forme]) -> Book {
  claim if draft.reads_the_same_as(@manuscript) and foldings == @foldings {
    result == self
  } else {
    result.manuscript == draft and result.foldings == foldings and result.revision == @revision + 1
  }

  // Each sheet keeps its table and its blanks, so each page keeps its slot.
  claim if foldings == @foldings and draft.differs_only_in_files(@manuscript) {
    result.sheets.map(sheet => sheet.plan()) == @sheets.map(sheet => sheet.plan())
  }

  if foldings == @foldings and draft.reads_the_same_as(@manuscript) { return self }

  plan = if foldings == @foldings and draft.differs_only_in_files(@manuscript) {
    @sheets.map(sheet => sheet.plan())
  } else {
    planner.plan(draft, foldings, made)
  }

  laid_out(@revision + 1, draft, foldings, plan)
}

fn laid_out(revision: Int, take draft: Manuscript, foldings: Foldings, plan: [SheetPlan]) -> Book {
  proved require every planned in plan { foldings.has(planned.folding) }

  sheets = bind(draft.binding_order(), plan)
  if not is_well_spaced(sheets) {
    panic("the plan puts a blank or an opening in the wrong place")
  }

  Book { revision, manuscript: draft, foldings: copy foldings, sheets }
}
