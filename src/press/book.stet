// One revision of a book: its manuscript, and the sheets that it's laid out on.
import server/store
import ./folding { Folding }
import ./manuscript { Manuscript, Page }
import ./numbering { Misnumbered }
import ./planner
import ./plate { Forme }
import ./sheet {
  Sheet, SheetPlan, SpareSheets, bind, is_well_spaced, keeps_spacing_rules, pages_in,
}

pub const max_foldings = 4

// The tables that a book's sheets may use, such as one for 16 pages and one for 8.
pub type Foldings = List<Folding> where 1 <= it.size <= max_foldings

pub type Book {
  pub readonly revision: Int,
  pub readonly manuscript: Manuscript,
  pub readonly foldings: Foldings,
  pub readonly spare_sheets: SpareSheets = 0,
  pub readonly sheets: List<Sheet>,
}
  // The sheets have the manuscript's pages and no others, in order from each cover.
  claim pages_in(@sheets)
    == @manuscript.pages.filter(page => page.section is :english)
      + @manuscript.pages.filter(page => page.section is :arabic).reversed()
  claim keeps_spacing_rules(@sheets)
  claim every sheet in @sheets { @foldings.has(sheet.folding) }

pub Book is store.Row
pub Book is Equal

pub fn Book.new(foldings: Foldings) -> Book { laid_out(1, Manuscript(), foldings, 0, plan: []) }

// Returns the next revision, or this one if nothing has changed. The book is laid out again, to
// misnumber the fewest pages, and then to keep as many of the plates in `made` as it can.
pub fn Book.revised(
  self,
  take draft: Manuscript,
  foldings: Foldings,
  spare_sheets: SpareSheets,
  made: [Forme],
) -> Book {
  claim result.foldings == foldings and result.spare_sheets == spare_sheets
  claim result == self
    or is_within_allowance(result.manuscript, foldings, spare_sheets, result.sheets)
  claim if draft.reads_the_same_as(@manuscript)
      and foldings == @foldings
      and spare_sheets == @spare_sheets {
    result == self
  } else {
    result.manuscript == draft and result.revision == @revision + 1
  }

  same_paper = foldings == @foldings and spare_sheets == @spare_sheets
  if same_paper and draft.reads_the_same_as(@manuscript) { return self }

  plan = planner.plan(draft, foldings, spare_sheets, made, @sheets)
  laid_out(@revision + 1, draft, foldings, spare_sheets, plan)
}

// Like `revised`, but leaves every page where it is.
pub fn Book.corrected(self, take draft: Manuscript) -> Book {
  require draft.differs_only_in_files_and_numbers(@manuscript)
  claim result.foldings == @foldings and result.spare_sheets == @spare_sheets
  claim result == self
    or is_within_allowance(result.manuscript, @foldings, @spare_sheets, result.sheets)
  claim if draft.reads_the_same_as(@manuscript) {
    result == self
  } else {
    result.manuscript == draft and result.revision == @revision + 1
  }

  // Each sheet keeps its table and its blanks, so each page keeps its slot.
  claim result.sheets.map(sheet => sheet.plan()) == @sheets.map(sheet => sheet.plan())

  if draft.reads_the_same_as(@manuscript) { return self }

  laid_out(@revision + 1, draft, @foldings, @spare_sheets, @sheets.map(sheet => sheet.plan()))
}

pub fn Book.misnumbered(self) -> List<Misnumbered> {
  numbering.misnumbered(@sheets, @manuscript.front_matter)
}

fn laid_out(
  revision: Int,
  take draft: Manuscript,
  foldings: Foldings,
  spare_sheets: SpareSheets,
  plan: [SheetPlan],
) -> Book {
  proved require every planned in plan { foldings.has(planned.folding) }

  sheets = bind(draft.binding_order(), plan)
  if not is_well_spaced(sheets) {
    panic("the plan puts a blank or an opening in the wrong place")
  }

  if not is_within_allowance(draft, foldings, spare_sheets, sheets) {
    panic("the plan has more spare slots than the printer allows")
  }

  Book { revision, manuscript: draft, foldings: copy foldings, spare_sheets, sheets }
}

// A slot is spare if the book could do without it, so a blank that a recto needs doesn't count.
fn is_within_allowance(
  manuscript: Manuscript,
  foldings: [Folding],
  spare_sheets: SpareSheets,
  sheets: [Sheet],
) -> Bool {
  needed = slots_needed(manuscript.section(:english)) + slots_needed(manuscript.section(:arabic))
  spare = sheets.sum(sheet => sheet.slots.size) - needed
  foldings.any(folding => spare < (1 + spare_sheets) * folding.size())
}

fn slots_needed(section: [Page]) -> Int {
  var count = 0
  for page in section { count += 1 + Int(page.start is :recto and count % 2 == 1) }
  count
}
