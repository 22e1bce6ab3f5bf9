// The routes for a book's plates. Each reply is worked out from one snapshot of the store.
import error
import json { Json }
import server/http { Request, Response, SignedIn }
import server/verbs { Verbs }
import ../access { Printer }
import ../press/folding { Rotation, Side }
import ../press/name { Name }
import ../press/plate { Forme }
import ../press/rack { Survey, survey }
import ../state { State, database }

pub fn add_routes(edit router: http.Router<Text>) {
  router.read("GET /books/:id/plates", list)
  router.read("GET /books/:id/plates/:plate", download)
  router.write("PUT /books/:id/plates/:plate/acknowledgement", acknowledge)
  router.write("DELETE /books/:id/plates/:plate/acknowledgement", withdraw)
}

fn survey_of(state: State, id: Str) -> Survey {
  error.found(state.editions.read(id, edition => survey(edition.book, state.rack_of(id))))
}

data PlateView { id: Text, revision: Int, sheet: Int, side: Side, pages: List<Name?> }

fn view(id: Str, forme: Forme) -> PlateView {
  PlateView {
    id,
    revision: forme.revision,
    sheet: forme.sheet,
    side: forme.side,
    pages: forme.pages,
  }
}

data Plates is Json {
  revision: Int,
  to_make: List<PlateView>,
  made: List<PlateView>,
  obsolete: List<PlateView>,
}

fn list(_: SignedIn<Text>, request: Request, id: Str) -> Plates {
  database.read(request, state => {
    found = survey_of(state, id)
    Plates {
      revision: error.found(state.editions.read(id, edition => edition.book.revision)),
      to_make: found.needed.filter(need => not need.is_made).map(need => view(need.id, need.forme)),
      made: found.needed.filter(need => need.is_made).map(need => view(need.id, need.forme)),
      obsolete: found.obsolete.map(held => view(held.id, held.forme)),
    }
  })
}

// All that's needed to make one plate. A null position is blank. Each link names a file by its
// hash, so the printer gets this revision's files however long they take to fetch them.
data Ticket is Json { id: Text, revision: Int, sheet: Int, side: Side, rows: List<List<Position?>> }
data Position { page: Name, rotation: Rotation, sha256: Text, url: Text }

fn download(_: SignedIn<Text>, request: Request, id: Str, plate: Str) -> Ticket {
  database.read(request, state => {
    found = survey_of(state, id)
    need = found.needed.first_where(need => need.id == plate) else fail not_current(404)
    Forme { revision, sheet, side, .. } = need.forme
    Ticket { id: plate, revision, sheet, side, rows: rows_of(need.forme, id) }
  })
}

fn rows_of(forme: Forme, book_id: Str) -> List<List<Position?>> {
  positions = List.filled_by(forme.pages.size, at => {
    forme.plate.prints[at].map(print => Position {
      page: forme.name_at(at),
      rotation: print.rotation,
      sha256: print.sha256,
      url: "/books/{book_id}/files/{print.sha256}",
    })
  })

  positions.chunks(forme.plate.columns).map(row => copy row)
}

// `replaced` is only for the printer's information. Those plates count until they're withdrawn.
data Acknowledged is Json { replaced: List<Text> }

// The id stands for the plate's files and positions, so a printer who made it before a correction
// can't acknowledge the corrected plate by mistake.
fn acknowledge(printer: Printer, request: Request, id: Str, plate: Str) -> Response {
  database.write(request, printer.caller, (state, _) => {
    if state.rack.has((id, plate)) { return http.json_of(200, Acknowledged { replaced: [] }) }

    found = survey_of(state, id)
    need = found.needed.first_where(need => need.id == plate) else fail not_current(409)
    replaced = found.replaced_by(need.forme).map(held => held.id)
    state.add_plate(id, plate, need.forme)
    http.json_of(200, Acknowledged { replaced })
  })
}

// For a plate that was damaged or scrapped.
fn withdraw(printer: Printer, request: Request, id: Str, plate: Str) -> Response {
  database.write(request, printer.caller, (state, _) => {
    if not state.rack.has((id, plate)) { fail error.not_found() }

    state.withdraw_plate(id, plate)
    http.empty(204)
  })
}

fn not_current(status: u16) -> error.Error {
  error.new(status, "The book's current revision has no such plate.", code: "not_current")
}
