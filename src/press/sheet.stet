// Folded sheets with pages on them, and the rules for where a book's pages may lie.
import ./folding { Folding }
import ./manuscript { Page, Section }

// How many more sheets' worth of blanks the printer allows a book, if they put page numbers right
// or save plates.
pub type SpareSheets = Int where 0 <= it <= 2, "must be 0, 1 or 2"

// `slots` are the pages of the folded sheet in binding order, where none is a blank.
pub data Sheet { folding: Folding, slots: List<Page?> } where slots.size == folding.size()

// A proposal for one sheet. It names no pages, so it can't lose, repeat or reorder them.
pub data SheetPlan { folding: Folding, is_filled: List<Bool> }
  where is_filled.size == folding.size()

pub fn Sheet.plan(self) -> SheetPlan {
  SheetPlan { folding: @folding, is_filled: @slots.map(slot => slot is not none) }
}

// The number of slots on all of the sheets.
pub fn paper_for(plan: [SheetPlan]) -> Int { plan.sum(planned => planned.folding.size()) }

// Deals the pages, in order, into the slots that the plan fills.
pub fn bind(pages: [Page], plan: [SheetPlan]) -> List<Sheet> {
  claim pages_in(result) == pages
  claim result.map(sheet => sheet.plan()) == plan

  var sheets = List<Sheet>(), dealt = 0
  for planned in plan {
    invariant 0 <= dealt <= pages.size and pages_in(sheets) == pages[..dealt]

    slots = deal(pages[dealt..], planned.is_filled)
    sheets.push(Sheet { folding: planned.folding, slots })
    dealt += planned.is_filled.count(is_filled => is_filled)
  }

  if dealt != pages.size { panic("the plan has too few slots") }
  sheets
}

fn deal(pages: [Page], is_filled: [Bool]) -> List<Page?> {
  claim result.size == is_filled.size
  claim result.map(slot => slot is not none) == is_filled
  claim is_filled.count(it => it) <= pages.size
  claim result.filter_map(slot => slot) == pages[..is_filled.count(it => it)]

  var slots = List<Page?>(), dealt = 0
  for gets_page in is_filled {
    if gets_page {
      slots.push(pages[dealt])
      dealt += 1
    } else {
      slots.push(none)
    }
  }

  slots
}

// The pages that someone meets as they leaf through from the English cover.
pub spec fn pages_in(sheets: [Sheet]) -> [Page] {
  sheets.flat_map(sheet => sheet.slots.filter_map(slot => slot))
}

// Each section begins at its cover, no blank interrupts running text, and each recto opening is on
// a recto.
pub spec fn keeps_spacing_rules(sheets: [Sheet]) -> Bool {
  slots = sheets.flat_map(sheet => sheet.slots)
  every at in 0..slots.size { may_lie_at(slots, at) }
}

spec fn may_lie_at(slots: [Page?], at: Int) -> Bool {
  page = (slots.get(at) else none) else return true
  (cover, previous) = if page.section is :english { (0, at - 1) } else { (slots.size - 1, at + 1) }
  if at == cover { return true }

  slots[cover] is not none and match page.start {
    :run_on => slots[previous] is not none
    :any_side => true
    :recto => at % 2 == cover % 2
  }
}

pub fn is_well_spaced(sheets: [Sheet]) -> Bool {
  claim result == keeps_spacing_rules(sheets)

  slots = sheets.flat_map(sheet => copy sheet.slots)
  reads_well(slots, :english) and reads_well(slots.reversed(), :arabic)
}

// `slots` start at the section's own cover, so its rectos are the even ones.
fn reads_well(slots: [Page?], section: Section) -> Bool {
  claim result == every at, slot in slots {
    if slot is some(page) and page.section == section and at > 0 {
      slots[0] is not none
        and (page.start is not :run_on or slots[at - 1] is not none)
        and (page.start is not :recto or at % 2 == 0)
    }
  }

  for at, slot in slots {
    page = slot else continue
    if page.section != section or at == 0 { continue }
    if slots[0] is none { return false }
    if page.start is :run_on and slots[at - 1] is none { return false }
    if page.start is :recto and at % 2 == 1 { return false }
  }

  true
}
