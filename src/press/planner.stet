// Chooses a book's sheets, and where its blanks go.
import ./folding { Folding }
import ./manuscript { Manuscript, Page }
import ./sheet { SheetPlan }

// Packs each section toward its cover, and leaves the spare slots blank between the two.
pub fn plan(draft: Manuscript, folding: Folding) -> List<SheetPlan> {
  english = packed(draft.section(:english))
  arabic = packed(draft.section(:arabic))
  needed = english.size + arabic.size
  spare = List.filled(needed.round_up(folding.size()) - needed, false)
  slots = english + spare + arabic.reversed()
  slots.chunks(folding.size()).map(is_filled => SheetPlan { folding, is_filled: copy is_filled })
}

// Which slots a section fills, counting from its cover, if it has no more blanks than it needs.
fn packed(section: [Page]) -> List<Bool> {
  var is_filled = List<Bool>()
  for page in section {
    if page.start is :recto and is_filled.size % 2 == 1 { is_filled.push(false) }
    is_filled.push(true)
  }

  is_filled
}
