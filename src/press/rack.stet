// Compares the plates that a book needs with the rack: those that the printer has acknowledged.
import ./book { Book }
import ./folding { Side }
import ./name { Name }
import ./numbering { is_misnumbered }
import ./plate { Forme, Plate, pages_on, plate_for }
import ./sheet { Sheet }

// `forme` is as it was when the printer acknowledged the plate.
pub data Held { id: Text, forme: Forme }

// A side is waiting while it has a misnumbered page.
pub type Status = to_make | made | waiting

// A waiting side's id isn't for the printer. It's only set aside, so that it doesn't pass to a side
// that's alike.
pub data Needed { id: Text, forme: Forme, status: Status }

// `needed` has each side of the book, and `obsolete` the rack's plates that no side uses.
pub data Survey { needed: List<Needed>, obsolete: List<Held> }

pub fn survey(book: Book, rack: [Held]) -> Survey {
  claim result.needed.size == 2 * book.sheets.size
  claim every at, need in result.needed {
    need.forme.sheet == at / 2 + 1 and (need.forme.side is :front) == (at % 2 == 0)
  }

  claim every need in result.needed { is_side_of(book, need.forme) }
  claim every sheet in 1..=book.sheets.size {
    every side: Side {
      result.needed.count(need => need.forme.sheet == sheet and need.forme.side == side) == 1
    }
  }

  claim every need in result.needed {
    (need.status is :waiting) == has_misnumbered_page(book, need.forme.pages)
  }

  // A side only counts as made if the rack has that very plate.
  claim every need in result.needed {
    if need.status is :made {
      rack.any(held => held.id == need.id and held.forme.plate == need.forme.plate)
    }
  }

  // Each of the rack's plates serves one side, or else is obsolete.
  claim every plate: Plate {
    count_made(result.needed, plate) + count_held(result.obsolete, plate) == count_held(rack, plate)
  }

  // Each of them is listed once, under its own id.
  claim every held in result.obsolete { rack.has(held) }
  claim every id: Text {
    result.needed.count(need => need.status is :made and need.id == id)
        + count_id(result.obsolete, id)
      == count_id(rack, id)
  }

  // A side that isn't made has an id that no other has, which begins with its fingerprint.
  claim every need in result.needed {
    need.status is :made or need.id.starts_with(need.forme.plate.fingerprint())
  }

  claim every id: Text {
    result.needed.count(need => need.status is not :made and need.id == id)
      <= Int(count_id(rack, id) == 0)
  }

  // No side is remade while a plate that would do goes unused.
  claim every need in result.needed {
    every held in result.obsolete {
      need.status is not :to_make or held.forme.plate != need.forme.plate
    }
  }

  misnumbered = Set.of(book.misnumbered().map(entry => entry.page))
  var needed = List<Needed>(), unused = copy rack, ids = NewIds(rack)
  for at in 0..2 * book.sheets.size {
    invariant every id: Text {
      needed.count(need => need.status is not :made and need.id == id) + Int(count_id(rack, id) > 0)
        == Int(ids.taken.has(id))
    }

    forme = forme_for(book, at / 2, if at % 2 == 0 { :front } else { :back })
    if forme.pages.any(slot => slot is some(name) and misnumbered.has(name)) {
      needed.push(Needed { id: ids.next(forme.plate), forme, status: :waiting })
    } else if unused.find_where(held => held.forme.plate == forme.plate) is some(found) {
      needed.push(Needed { id: unused.remove(found).id, forme, status: :made })
    } else {
      needed.push(Needed { id: ids.next(forme.plate), forme, status: :to_make })
    }
  }

  proof each_side_once(needed, book.sheets.size)
  Survey { needed, obsolete: unused }
}

proof fn each_side_once(needed: [Needed], sheets: Int) {
  require needed.size == 2 * sheets
  require every at, need in needed {
    need.forme.sheet == at / 2 + 1 and (need.forme.side is :front) == (at % 2 == 0)
  }

  claim every sheet in 1..=sheets {
    every side: Side {
      needed.count(need => need.forme.sheet == sheet and need.forme.side == side) == 1
    }
  } by {
    at = 2 * sheet - 1 - Int(side is :front)
    count_differs_at(
      needed,
      at,
      need => need.forme.sheet == sheet and need.forme.side == side,
      _ => false,
    )
  }
}

// Whether the forme has just what this revision puts on the side that the forme names.
pub spec fn is_side_of(book: Book, forme: Forme) -> Bool {
  forme.revision == book.revision
    and book.sheets.get(forme.sheet - 1) is some(sheet)
    and forme.plate == plate_for(sheet, forme.side)
    and forme.pages == names_on(sheet, forme.side)
}

pub spec fn names_on(sheet: Sheet, side: Side) -> [Name?] {
  cells = if side is :front { sheet.folding.front } else { sheet.folding.back }
  cells.map(cell => (sheet.slots.get(cell.page - 1) else none)?.name)
}

pub spec fn has_misnumbered_page(book: Book, pages: [Name?]) -> Bool {
  any slot in pages {
    slot is some(name) and is_misnumbered(book.sheets, book.manuscript.front_matter, name)
  }
}

spec fn count_id(rack: [Held], id: Str) -> Int { rack.count(held => held.id == id) }

spec fn count_made(needed: [Needed], plate: Plate) -> Int {
  needed.count(need => need.status is :made and need.forme.plate == plate)
}

spec fn count_held(rack: [Held], plate: Plate) -> Int {
  rack.count(held => held.forme.plate == plate)
}

fn forme_for(book: Book, index: Int, side: Side) -> Forme {
  claim is_side_of(book, result) and result.sheet == index + 1 and result.side == side

  sheet = book.sheets[index]
  pages = pages_on(sheet, side).map(slot => slot?.name)
  Forme { plate: plate_for(sheet, side), revision: book.revision, sheet: index + 1, side, pages }
}

// A plate's id is its fingerprint. Sides that are alike, such as blank ones, each need a plate, so
// the later copies add "-2", "-3" and so on.
type NewIds { taken: Set<Text>, last_copy: Map<Text, Int> = Map() }

fn NewIds.new(rack: [Held]) -> NewIds {
  claim every id: Text { result.taken.has(id) == (count_id(rack, id) > 0) }

  NewIds { taken: Set.of(rack.map(held => held.id)) }
}

fn NewIds.next(edit self, plate: Plate) -> Text {
  claim not (old @taken).has(result) and result.starts_with(plate.fingerprint())
  claim every id: Text { @taken.has(id) == (id == result or (old @taken).has(id)) }

  fingerprint = plate.fingerprint()
  edit number = @last_copy.get_or_insert(fingerprint, 0)
  loop {
    number += 1
    id = if number == 1 { copy fingerprint } else { "{fingerprint}-{number}" }
    if not @taken.has(id) {
      @taken.add(id)
      return id
    }
  }
}

// The side that the printer knows by this id.
pub fn Survey.side_with(self, id: Str) -> Needed? {
  @needed.first_where(need => need.id == id and need.status is not :waiting)
}

// The obsolete plates that a new one takes the place of: those that carried any of its pages.
pub fn Survey.replaced_by(self, new: Forme) -> List<Held> {
  claim result == @obsolete.filter(held => share_a_page(held.forme.pages, new.pages))

  @obsolete.filter(held => held.forme.pages.any(page => page is not none and new.pages.has(page)))
}

pub spec fn share_a_page(one: [Name?], other: [Name?]) -> Bool {
  any slot in one {
    slot is some(name) and any same in other { same == name }
  }
}
