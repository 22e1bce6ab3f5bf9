// The routes for books as a whole.
import error
import json { Json }
import server/http { Request, Response, SignedIn }
import server/verbs { Verbs }
import ../access { Editor, Printer, check_editor, check_printer }
import ../press/book { Book, Foldings, max_foldings }
import ../press/manuscript { FrontMatter, Page }
import ../press/name { Name }
import ../press/numbering { Misnumbered }
import ../press/sheet { SpareSheets }
import ../state { Edition, State, Title, database }
import ./paging { Wanted }

// For the routes that lay a book out again. That usually takes a few milliseconds, but the longest
// book on the largest sheets can need more than the default limit.
pub const planning = http.Options { cpu: 10s }

pub fn add_routes(edit router: http.Router<Text>) {
  router.read("GET /books", list)
  router.write("POST /books", create)
  router.read("GET /books/:id", show)
  router.with(planning, group => group.write("PUT /books/:id/foldings", refold))
}

data Summary is Json { id: Text, title: Text, revision: Int, pages: Int }
data Summaries is Json { books: List<Summary>, next: Text? }

fn list(_: SignedIn<Text>, request: Request, wanted: Wanted) -> Summaries {
  database.read(request, state => {
    page =
      state.editions.all().page(wanted.from, wanted.limit, (id, edition) => summary(id, edition))
    Summaries { books: page.items, next: page.next }
  })
}

fn summary(id: Str, edition: Edition) -> Summary {
  pages = edition.book.manuscript.pages.size
  Summary { id, title: edition.title, revision: edition.book.revision, pages }
}

data NewBook is Json { title: Title, foldings: List<Name> }

fn create(editor: Editor, request: Request, new: NewBook) -> Response {
  database.write(request, editor.caller, (state, tx) => {
    check_editor(tx.role)
    id = tx.new_id()
    book = Book(find_foldings(state, new.foldings))
    edition = Edition { title: new.title, folding_names: new.foldings, book }
    state.editions.insert(id, edition)
    http.json_of(201, summary(id, edition))
  })
}

// Each of `sheets` has its pages' names in binding order, with null for a blank.
data BookView is Json {
  id: Text,
  title: Text,
  revision: Int,
  foldings: List<Name>,
  spare_sheets: SpareSheets,
  front_matter: FrontMatter,
  english: List<Page>,
  arabic: List<Page>,
  sheets: List<SheetView>,
  misnumbered: List<Misnumbered>,
}

data SheetView { sheet: Int, folding: Name, pages: List<Name?> }

fn show(_: SignedIn<Text>, request: Request, id: Str) -> BookView {
  database.read(request, state => {
    Edition { title, folding_names, book } = error.found(state.editions.get(id))
    sheets = List.filled_by(book.sheets.size, at => {
      sheet = book.sheets[at]
      used = book.foldings.find(sheet.folding) else panic("a sheet uses one of its book's tables")
      pages = sheet.slots.map(slot => slot?.name)
      SheetView { sheet: at + 1, folding: folding_names[used], pages }
    })

    BookView {
      id,
      title,
      revision: book.revision,
      foldings: folding_names,
      spare_sheets: book.spare_sheets,
      front_matter: book.manuscript.front_matter,
      english: book.manuscript.section(:english),
      arabic: book.manuscript.section(:arabic),
      sheets,
      misnumbered: book.misnumbered(),
    }
  })
}

// A field that's left out stays as it is.
data Refolding { foldings: List<Name>?, spare_sheets: SpareSheets? }
Refolding is Json { null_is_none = false }

fn refold(printer: Printer, request: Request, id: Str, change: Refolding) -> Response {
  if change.foldings is none and change.spare_sheets is none {
    fail error.bad_request("Give `foldings`, `spare_sheets` or both.")
  }

  database.write(request, printer.caller, (state, tx) => {
    check_printer(tx.role)
    var edition = error.found(state.editions.get(id))
    var foldings = copy edition.book.foldings
    if change.foldings is some(names) {
      foldings = find_foldings(state, names)
      edition.folding_names = names
    }

    spare_sheets = change.spare_sheets else edition.book.spare_sheets
    made = state.plates_made(id)
    edition.book = edition.book.revised(copy edition.book.manuscript, foldings, spare_sheets, made)
    state.editions.put(id, edition)
    http.json_of(200, summary(id, edition))
  })
}

fn find_foldings(state: State, names: [Name]) -> Foldings {
  found = names.map(name => {
    error.check_field("foldings", state.foldings.get(name), "has a table that doesn't exist")
  })

  Foldings.of(found) else fail error.bad_request("A book needs 1 to {max_foldings} folding tables.")
}
