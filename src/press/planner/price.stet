// Works out what a finished layout costs. Unlike the search, this gives each side a plate of its
// own.
import ../folding { Side }
import ../manuscript { Manuscript }
import ../numbering { misnumbered }
import ../plate { Forme, Plate, pages_on, plate_for }
import ../sheet { SheetPlan, bind, paper_for }
import ./cost { Cost }

// `cost` only goes down to the paper. A layout `runs_short` if the printer has a plate for only
// some of its sides that are alike, which means that the search counted one twice.
pub data Priced { sheets: List<SheetPlan>, cost: Cost, runs_short: Bool }

pub fn Priced.new(manuscript: Manuscript, layout: [SheetPlan], made: [Forme]) -> Priced {
  claim result.sheets == layout

  sheets = bind(manuscript.binding_order(), layout)
  wrong = Set.of(misnumbered(sheets, manuscript.front_matter).map(entry => entry.page))
  var unused = Map<Plate, Int>()
  for forme in made { unused.increment(forme.plate) }

  var cost = Cost(), runs_short = false
  cost.add(:misnumbered_pages, wrong.size)
  cost.add(:paper, paper_for(layout))
  for sheet in sheets {
    for side in Side.all {
      plate = plate_for(sheet, side)
      if pages_on(sheet, side).any(slot => slot is some(page) and wrong.has(page.name)) {
        cost.add(:plates)
      } else if edit unused.get(plate) is some(count) and count > 0 {
        count -= 1
        if plate.is_blank() { cost.add(:blank_plates_reused) }
      } else {
        cost.add(:plates)
        if unused.has(plate) { runs_short = true }
      }
    }
  }

  Priced { sheets: copy layout, cost, runs_short }
}
