// One revision of a book: its manuscript, and the sheets that it's laid out on.
import server/store
import ./folding { Folding }
import ./manuscript { Manuscript }
import ./planner
import ./sheet { Sheet, bind, is_well_spaced, pages_in }

pub type Book {
  pub readonly revision: Int,
  pub readonly manuscript: Manuscript,
  pub readonly folding: Folding,
  pub readonly sheets: List<Sheet>,
}
  // The sheets have the manuscript's pages and no others, in order from each cover.
  claim pages_in(@sheets)
    == @manuscript.pages.filter(page => page.section is :english)
      + @manuscript.pages.filter(page => page.section is :arabic).reversed()
  claim is_well_spaced(@sheets)

pub Book is store.Row
pub Book is Equal

pub fn Book.new(folding: Folding) -> Book { laid_out(1, Manuscript(), folding) }

// Returns the next revision, or this one if nothing has changed.
pub fn Book.revised(self, draft: Manuscript, folding: Folding) -> Book {
  claim result.manuscript == draft and result.folding == folding

  if draft == @manuscript and folding == @folding { return self }
  laid_out(@revision + 1, draft, folding)
}

fn laid_out(revision: Int, draft: Manuscript, folding: Folding) -> Book {
  sheets = bind(draft.binding_order(), planner.plan(draft, folding))
  if not is_well_spaced(sheets) {
    panic("the plan puts a blank or an opening in the wrong place")
  }

  Book { revision, manuscript: draft, folding, sheets }
}
