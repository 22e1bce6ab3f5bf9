// How far a book's pages may stray from where tight packing puts them.
import ../folding { Folding }
import ../manuscript { Manuscript, Page }
import ../sheet { SheetPlan, SpareSheets, paper_for }

// The slots that one number of spare sheets allows. `packed` is the book's `packed_positions`, and
// `latest[n]` is the last slot at which a draft that has placed n pages could still be finished.
pub type Room {
  pub readonly spare_sheets: Int,
  pub readonly packed: List<Int>,
  pub readonly latest: List<Int>,
  pub readonly max_slots: Int,
}

// A room for each number of spare sheets, from 0 up to the book's.
pub fn rooms_for(manuscript: Manuscript, foldings: [Folding], most: SpareSheets) -> List<Room> {
  packed = packed_positions(manuscript)
  largest_sheet = foldings.map(folding => folding.size()).max() else panic("there's no table")
  List.filled_by(most + 1, spare_sheets => {
    max_spare = (1 + spare_sheets) * largest_sheet - 1
    latest = packed.map(at => at + max_spare + 1)
    Room { spare_sheets, packed, latest, max_slots: packed[packed.size - 1] + max_spare }
  })
}

pub fn Room.packed_size(self) -> Int { @packed[@packed.size - 1] }

pub fn Room.fits(self, layout: [SheetPlan]) -> Bool { paper_for(layout) <= @max_slots }

// Each page's slot if the book had no more blanks than it needs, and then that book's size.
fn packed_positions(manuscript: Manuscript) -> List<Int> {
  slots = packed(manuscript.section(:english)) + packed(manuscript.section(:arabic)).reversed()
  var positions = List<Int>()
  for at, is_filled in slots {
    if is_filled { positions.push(at) }
  }

  positions.push(slots.size)
  positions
}

// Which slots a tightly packed section fills, counting from its cover.
fn packed(section: [Page]) -> List<Bool> {
  var is_filled = List<Bool>()
  for page in section {
    if page.start is :recto and is_filled.size % 2 == 1 { is_filled.push(false) }
    is_filled.push(true)
  }

  is_filled
}
