// The routes for a book's plates. Each reply is worked out from one snapshot of the store.
part proofs/plates

import error
import json { Json }
import server/http { Request, Response, SignedIn }
import server/verbs { Verbs }
import ../access { Printer, check_printer, printer_role }
import ../press/book { Book }
import ../press/folding { Rotation, Side }
import ../press/name { Name }
import ../press/plate { Forme, Plate, plate_for }
import ../press/rack {
  Held, Needed, Status, Survey, has_misnumbered_page, is_side_of, names_on, share_a_page, survey,
}
import ../press/sheet { Sheet }
import ../state { State, database }

pub fn add_routes(edit router: http.Router<Text>) {
  router.read("GET /books/:id/plates", list)
  router.read("GET /books/:id/plates/:plate", download)
  router.write("PUT /books/:id/plates/:plate/acknowledgement", acknowledge)
  router.write("DELETE /books/:id/plates/:plate/acknowledgement", withdraw)
}

// This copies the row, since a proof doesn't know what `Table.read` gives.
fn book_of(state: State, id: Str) -> Book { error.found(state.editions.get(id)).book }

fn survey_of(state: State, id: Str) -> Survey {
  claim if succeeds {
    every plate: Text { result.needed.count(need => need.id == plate) <= 1 }
  }

  survey(book_of(state, id), state.rack_of(id))
}

data PlateView { id: Text, revision: Int, sheet: Int, side: Side, pages: List<Name?> }

fn view(id: Str, forme: Forme) -> PlateView {
  PlateView {
    id,
    revision: forme.revision,
    sheet: forme.sheet,
    side: forme.side,
    pages: forme.pages,
  }
}

data WaitingView { sheet: Int, side: Side, pages: List<Name?> }

data Plates is Json {
  revision: Int,
  to_make: List<PlateView>,
  made: List<PlateView>,
  waiting: List<WaitingView>,
  obsolete: List<PlateView>,
}

fn list(_: SignedIn<Text>, request: Request, id: Str) -> Plates {
  claim before lists_for(_, book_id) { book_id == id }
  claim if succeeds { lists_for returned result }

  database.read(request, state => lists_for(state, id))
}

fn lists_for(state: State, id: Str) -> Plates {
  claim succeeds == (state.editions.row(id) is not none)

  // The claims about tickets and acknowledgements need this, as they start from the same survey.
  claim if succeeds {
    identical(result, Plates(result.revision, survey_of(state, id)))
  }

  // Each side of the book is in `to_make`, `made` or `waiting`, once.
  claim if succeeds and state.editions.row(id) is some(edition) {
    result.revision == edition.book.revision and every sheet in 1..=edition.book.sheets.size {
      every side: Side {
        count_side(result.to_make, sheet, side)
            + count_side(result.made, sheet, side)
            + count_waiting(result.waiting, sheet, side)
          == 1
      }
    }
  }

  // It's `waiting` just when it has a misnumbered page.
  claim if succeeds and state.editions.row(id) is some(edition) {
    every listed in result.to_make + result.made {
      not has_misnumbered_page(edition.book, listed.pages)
    }
  }

  claim if succeeds and state.editions.row(id) is some(edition) {
    every listed in result.waiting {
      has_misnumbered_page(edition.book, listed.pages)
        and edition.book.sheets.get(listed.sheet - 1) is some(sheet)
        and listed.pages == names_on(sheet, listed.side)
    }
  }

  // Each acknowledged plate is in `made` or `obsolete`, once, and no two plates share an id.
  claim every plate: Text {
    if succeeds {
      is_held = state.rack.row((id, plate)) is not none
      count_id(result.made, plate) + count_id(result.obsolete, plate) == Int(is_held)
        and count_id(result.to_make, plate) <= Int(not is_held)
    }
  }

  // A side is only `made` if the plate with its id has its files in their positions.
  claim if succeeds and state.editions.row(id) is some(edition) {
    every listed in result.made {
      state.rack.row((id, listed.id)) is some(held) and fits(held.plate, edition.book, listed)
    }
  }

  // No side is `to_make` while an obsolete plate would do.
  claim if succeeds and state.editions.row(id) is some(edition) {
    every listed in result.to_make {
      every unused in result.obsolete {
        state.rack.row((id, unused.id)) is some(held) and not fits(held.plate, edition.book, listed)
      }
    }
  }

  // A side is listed with its pages, and an obsolete plate as it was acknowledged.
  claim if succeeds and state.editions.row(id) is some(edition) {
    every listed in result.to_make + result.made {
      listed.revision == result.revision
        and edition.book.sheets.get(listed.sheet - 1) is some(sheet)
        and listed.pages == names_on(sheet, listed.side)
    }
  }

  claim if succeeds {
    every unused in result.obsolete {
      state.rack.row((id, unused.id)) is some(held)
        and (unused.revision, unused.sheet, unused.side) == (held.revision, held.sheet, held.side)
        and unused.pages == held.pages
    }
  }

  book = book_of(state, id)
  Plates(book.revision, survey(book, state.rack_of(id)))
}

fn Plates.new(revision: Int, found: Survey) -> Plates {
  claim every sheet: Int {
    every side: Side {
      count_side(result.to_make, sheet, side)
          + count_side(result.made, sheet, side)
          + count_waiting(result.waiting, sheet, side)
        == found.needed.count(need => need.forme.sheet == sheet and need.forme.side == side)
    }
  } by {
    count_by_status(found.needed, sheet, side)
    prove count_side(result.to_make, sheet, side) == count_with(found.needed, :to_make, sheet, side)
    prove count_side(result.made, sheet, side) == count_with(found.needed, :made, sheet, side)
    prove count_waiting(result.waiting, sheet, side)
      == count_with(found.needed, :waiting, sheet, side)
  }

  claim every plate: Text {
    count_id(result.to_make, plate)
        == found.needed.count(need => need.status is :to_make and need.id == plate)
      and count_id(result.made, plate)
        == found.needed.count(need => need.status is :made and need.id == plate)
      and count_id(result.obsolete, plate) == found.obsolete.count(held => held.id == plate)
  }

  Plates {
    revision,
    to_make: found.needed
      .filter(need => need.status is :to_make)
      .map(need => view(need.id, need.forme)),
    made: found.needed.filter(need => need.status is :made).map(need => view(need.id, need.forme)),
    waiting: found.needed.filter(need => need.status is :waiting).map(need => {
      WaitingView { sheet: need.forme.sheet, side: need.forme.side, pages: need.forme.pages }
    }),
    obsolete: found.obsolete.map(held => view(held.id, held.forme)),
  }
}

spec fn count_side(views: [PlateView], sheet: Int, side: Side) -> Int {
  views.count(listed => listed.sheet == sheet and listed.side == side)
}

spec fn count_waiting(views: [WaitingView], sheet: Int, side: Side) -> Int {
  views.count(listed => listed.sheet == sheet and listed.side == side)
}

spec fn count_id(views: [PlateView], plate: Str) -> Int {
  views.count(listed => listed.id == plate)
}

// Whether the plate has just the files and positions of the side that's listed.
spec fn fits(plate: Plate, book: Book, listed: PlateView) -> Bool {
  book.sheets.get(listed.sheet - 1) is some(sheet) and plate == plate_for(sheet, listed.side)
}

// All that's needed to make one plate. A null position is blank. Each link's path ends in its
// page's name. Its query has the file's hash, so the printer gets this revision's files however
// long they take to fetch them.
data Ticket is Json { id: Text, revision: Int, sheet: Int, side: Side, rows: List<List<Position?>> }
data Position { page: Name, rotation: Rotation, sha256: Text, url: Text }

fn download(_: SignedIn<Text>, request: Request, id: Str, plate: Str) -> Ticket {
  claim before ticket_for(_, book_id, plate_id) { book_id == id and plate_id == plate }
  claim if succeeds { ticket_for returned result }

  database.read(request, state => ticket_for(state, id, plate))
}

fn ticket_for(state: State, id: Str, plate: Str) -> Ticket {
  // The ticket is one side of the stored revision, laid out as its sheet's folding table says.
  claim if succeeds {
    state.editions.row(id) is some(edition)
      and result.revision == edition.book.revision
      and edition.book.sheets.get(result.sheet - 1) is some(sheet)
      and shows(result.rows, sheet, result.side, id)
  }

  // There's a ticket for just the ids in `to_make` and `made`, and it's for the side listed there.
  claim if lists_for(state, id) returns lists {
    succeeds == (count_id(lists.to_make, plate) + count_id(lists.made, plate) > 0)
  }

  claim if succeeds and lists_for(state, id) returns lists {
    result.id == plate and every listed in lists.to_make + lists.made {
      if listed.id == plate { listed.sheet == result.sheet and listed.side == result.side }
    }
  }

  found = survey_of(state, id)
  need = found.side_with(plate) else fail not_current(404)
  proof listed_as(found, need)
  Forme { revision, sheet, side, .. } = need.forme
  Ticket { id: plate, revision, sheet, side, rows: rows_of(need.forme, id) }
}

// Whether the rows are those of the sheet's folding table, and each cell has its page's name, file
// and link, and the table's rotation.
spec fn shows(rows: [List<Position?>], sheet: Sheet, side: Side, book_id: Str) -> Bool {
  cells = if side is :front { sheet.folding.front } else { sheet.folding.back }
  positions = rows.flat_map(row => row)
  has_rows_of(rows, sheet.folding.columns)
    and positions.size == cells.size
    and every at, cell in cells {
      match (positions[at], sheet.slots.get(cell.page - 1) else none) {
        (some(position), some(page)) => position.page == page.name
          and position.sha256 == page.sha256
          and position.url == "/books/{book_id}/pages/{page.name}?sha256={page.sha256}"
          and position.rotation == cell.rotation
        (position, page) => position is none and page is none
      }
    }
}

spec fn has_rows_of(rows: [List<Position?>], columns: Int) -> Bool {
  every at, row in rows {
    row.size == columns or (at == rows.size - 1 and 0 < row.size < columns)
  }
}

fn rows_of(forme: Forme, book_id: Str) -> List<List<Position?>> {
  claim has_rows_of(result, forme.plate.columns)
  claim result.flat_map(row => row).size == forme.pages.size
  claim every at, position in result.flat_map(row => row) {
    forme.plate.prints.get(at) is some(slot) and match (position, slot) {
      (some(shown), some(print)) => shown.page == forme.pages[at]
        and shown.sha256 == print.sha256
        and shown.url == "/books/{book_id}/pages/{shown.page}?sha256={print.sha256}"
        and shown.rotation == print.rotation
      else => position is none and slot is none
    }
  }

  positions = List.filled_by(forme.pages.size, at => {
    forme.plate.prints[at].map(print => Position {
      page: forme.name_at(at),
      rotation: print.rotation,
      sha256: print.sha256,
      url: "/books/{book_id}/pages/{forme.name_at(at)}?sha256={print.sha256}",
    })
  })

  positions.chunks(forme.plate.columns).map(row => copy row)
}

// `replaced` is only for the printer's information. Those plates count until they're withdrawn.
data Acknowledged is Json { replaced: List<Text> }

// The id stands for the plate's files and positions, so a printer who made it before a correction
// can't acknowledge the corrected plate by mistake.
fn acknowledge(printer: Printer, request: Request, id: Str, plate: Str) -> Response {
  claim before record_made(_, book_id, plate_id) { book_id == id and plate_id == plate }

  database.write(request, printer.caller, (state, tx) => {
    claim if succeeds { state.rack.row((id, plate)) is not none }
    claim if tx.role == printer_role { succeeds == (record_made returned _) }

    check_printer(tx.role)
    http.json_of(200, record_made(edit state, id, plate))
  })
}

fn record_made(edit state: State, id: Str, plate: Str) -> Acknowledged {
  spec is_repeat = (old state).rack.row((id, plate)) is not none

  // It changes no book and no other plate, and a repeat changes nothing.
  claim identical(state.editions, (old state).editions)
  claim if succeeds and not is_repeat {
    state.rack.differs_only_at((old state).rack, (id, plate))
  } else {
    identical(state, old state)
  }

  claim if is_repeat { succeeds and result.replaced.is_empty() }

  // Otherwise it takes just the ids in `to_make`, and stores the side that's listed there.
  claim if not is_repeat and lists_for(old state, id) returns lists {
    succeeds == (count_id(lists.to_make, plate) > 0)
  }

  claim if succeeds and not is_repeat {
    state.editions.row(id) is some(edition)
      and state.rack.row((id, plate)) is some(held)
      and is_side_of(edition.book, held)
      and not has_misnumbered_page(edition.book, held.pages)
      and plate.starts_with(held.plate.fingerprint())
  }

  claim if succeeds and not is_repeat and lists_for(old state, id) returns lists {
    state.rack.row((id, plate)) is some(held) and every listed in lists.to_make {
      if listed.id == plate { listed.sheet == held.sheet and listed.side == held.side }
    }
  }

  // `replaced` has just the obsolete plates with any of its pages.
  claim if succeeds and not is_repeat and lists_for(old state, id) returns lists {
    state.rack.row((id, plate)) is some(held)
      and result.replaced
        == lists.obsolete.filter(it => share_a_page(it.pages, held.pages)).map(it => it.id)
  }

  if state.rack.has((id, plate)) { return Acknowledged { replaced: [] } }

  found = survey_of(state, id)
  need = found.side_with(plate) else fail not_current(409)
  proof listed_as(found, need)
  proof replaced_as_listed(found.obsolete, need.forme)
  replaced = found.replaced_by(need.forme).map(held => held.id)
  state.add_plate(id, plate, need.forme)
  Acknowledged { replaced }
}

// For a plate that was damaged or scrapped.
fn withdraw(printer: Printer, request: Request, id: Str, plate: Str) -> Response {
  claim before State.withdraw_plate(_, book_id, plate_id) { book_id == id and plate_id == plate }

  database.write(request, printer.caller, (state, tx) => {
    claim succeeds == (tx.role == printer_role and (old state).rack.row((id, plate)) is not none)
    claim if succeeds { state.rack.row((id, plate)) is none }

    check_printer(tx.role)
    if not state.rack.has((id, plate)) { fail error.not_found() }

    state.withdraw_plate(id, plate)
    http.empty(204)
  })
}

fn not_current(status: u16) -> error.Error {
  error.new(status, "The book's current revision has no such plate.", code: "not_current")
}
