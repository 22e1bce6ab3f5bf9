// Compares the plates that a book needs with the rack: those that the printer has acknowledged.
import ./book { Book }
import ./folding { Side }
import ./plate { Forme, Plate, pages_on, plate_for }

// `forme` is as it was when the printer acknowledged the plate.
pub data Held { id: Text, forme: Forme }

pub data Needed { id: Text, forme: Forme, is_made: Bool }

// `needed` has each side of the book, and `obsolete` the rack's plates that no side uses.
pub data Survey { needed: List<Needed>, obsolete: List<Held> }

pub fn survey(book: Book, rack: [Held]) -> Survey {
  claim result.needed.size == 2 * book.sheets.size
  claim every at, need in result.needed {
    need.forme.plate == plate_for(book.sheets[at / 2], if at % 2 == 0 { :front } else { :back })
  }

  // A side only counts as made if the rack has that very plate.
  claim every need in result.needed {
    if need.is_made {
      rack.any(held => held.id == need.id and held.forme.plate == need.forme.plate)
    }
  }

  // Each of the rack's plates serves one side, or else is obsolete.
  claim every plate: Plate {
    count_made(result.needed, plate) + count_held(result.obsolete, plate) == count_held(rack, plate)
  }

  // No side is remade while a plate that would do goes unused.
  claim every need in result.needed {
    need.is_made or count_held(result.obsolete, need.forme.plate) == 0
  }

  var needed = List<Needed>(), unused = copy rack, ids = NewIds(rack)
  for at in 0..2 * book.sheets.size {
    forme = forme_for(book, at / 2, if at % 2 == 0 { :front } else { :back })
    if unused.find_where(held => held.forme.plate == forme.plate) is some(found) {
      needed.push(Needed { id: unused.remove(found).id, forme, is_made: true })
    } else {
      needed.push(Needed { id: ids.next(forme.plate), forme, is_made: false })
    }
  }

  Survey { needed, obsolete: unused }
}

spec fn count_made(needed: [Needed], plate: Plate) -> Int {
  needed.count(need => need.is_made and need.forme.plate == plate)
}

spec fn count_held(rack: [Held], plate: Plate) -> Int {
  rack.count(held => held.forme.plate == plate)
}

fn forme_for(book: Book, index: Int, side: Side) -> Forme {
  sheet = book.sheets[index]
  pages = pages_on(sheet, side).map(slot => slot?.name)
  Forme { plate: plate_for(sheet, side), revision: book.revision, sheet: index + 1, side, pages }
}

// A plate's id is its fingerprint. Sides that are alike, such as blank ones, each need a plate, so
// the later copies add "-2", "-3" and so on.
type NewIds { in_rack: Set<Text>, last_copy: Map<Text, Int> = Map() }

fn NewIds.new(rack: [Held]) -> NewIds { NewIds { in_rack: Set.of(rack.map(held => held.id)) } }

fn NewIds.next(edit self, plate: Plate) -> Text {
  fingerprint = plate.fingerprint()
  edit number = @last_copy.get_or_insert(fingerprint, 0)
  loop {
    number += 1
    id = if number == 1 { copy fingerprint } else { "{fingerprint}-{number}" }
    if not @in_rack.has(id) { return id }
  }
}

// The obsolete plates that a new one takes the place of: those that carried any of its pages.
pub fn Survey.replaced_by(self, new: Forme) -> List<Held> {
  claim every held in result { @obsolete.has(held) }

  @obsolete.filter(held => held.forme.pages.any(page => page is not none and new.pages.has(page)))
}
