// Folded sheets with pages on them, and the rules for where a book's pages may lie.
import ./folding { Folding }
import ./manuscript { Page, Section }

// `slots` are the pages of the folded sheet in binding order, where none is a blank.
pub data Sheet { folding: Folding, slots: List<Page?> } where slots.size == folding.size()

// A proposal for one sheet. It names no pages, so it can't lose, repeat or reorder them.
pub data SheetPlan { folding: Folding, is_filled: List<Bool> }
  where is_filled.size == folding.size()

pub fn Sheet.plan(self) -> SheetPlan {
  SheetPlan { folding: @folding, is_filled: @slots.map(slot => slot is not none) }
}

// Deals the pages, in order, into the slots that the plan fills.
pub fn bind(pages: [Page], plan: [SheetPlan]) -> List<Sheet> {
  claim pages_in(result) == pages

  var sheets = List<Sheet>(), dealt = 0
  for planned in plan {
    invariant 0 <= dealt <= pages.size and pages_in(sheets) == pages[..dealt]

    slots = deal(pages[dealt..], planned.is_filled)
    sheets.push(Sheet { folding: planned.folding, slots })
    dealt += planned.is_filled.count(is_filled => is_filled)
  }

  if dealt != pages.size { panic("the plan has too few slots") }
  sheets
}

fn deal(pages: [Page], is_filled: [Bool]) -> List<Page?> {
  claim result.size == is_filled.size
  claim is_filled.count(it => it) <= pages.size
  claim result.filter_map(slot => slot) == pages[..is_filled.count(it => it)]

  var slots = List<Page?>(), dealt = 0
  for gets_page in is_filled {
    if gets_page {
      slots.push(pages[dealt])
      dealt += 1
    } else {
      slots.push(none)
    }
  }

  slots
}

// The pages that someone meets as they leaf through from the English cover.
pub spec fn pages_in(sheets: [Sheet]) -> [Page] {
  sheets.flat_map(sheet => sheet.slots.filter_map(slot => slot))
}

// Whether each section begins at its cover, no blank interrupts running text, and each recto
// opening is on a recto.
pub fn is_well_spaced(sheets: [Sheet]) -> Bool {
  slots = sheets.flat_map(sheet => copy sheet.slots)
  reads_well(slots, :english) and reads_well(slots.reversed(), :arabic)
}

// `slots` start at the section's own cover, so its rectos are the even ones.
fn reads_well(slots: [Page?], section: Section) -> Bool {
  for at, slot in slots {
    page = slot else continue
    if page.section != section or at == 0 { continue }
    if slots[0] is none { return false }
    if page.start is :run_on and slots[at - 1] is none { return false }
    if page.start is :recto and at % 2 == 1 { return false }
  }

  true
}
