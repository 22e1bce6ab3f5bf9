// The routes for the printer's folding tables.
import error
import json { Json }
import server/http { Request, Response, SignedIn }
import server/verbs { Verbs }
import ../access { Printer, check_printer }
import ../press/folding { BadTable, Cell, Folding, max_sheet_pages }
import ../press/name { Name }
import ../state { database }
import ./paging { Wanted }

pub fn add_routes(edit router: http.Router<Text>) {
  router.read("GET /foldings", list)
  router.read("GET /foldings/:name", show)
  router.write("PUT /foldings/:name", supply)
}

data Summary is Json { name: Text, pages: Int }
data Summaries is Json { foldings: List<Summary>, next: Text? }

fn list(_: SignedIn<Text>, request: Request, wanted: Wanted) -> Summaries {
  database.read(request, state => {
    page = state.foldings.all()
      .page(wanted.from, wanted.limit, (name, found) => { Summary { name, pages: found.size() } })

    Summaries { foldings: page.items, next: page.next }
  })
}

data Table is Json { front: List<List<Cell>>, back: List<List<Cell>> }

fn show(_: SignedIn<Text>, name: Name) -> Table {
  found = error.found(database.state().foldings.get(name))
  Table { front: found.rows(:front), back: found.rows(:back) }
}

fn supply(printer: Printer, request: Request, name: Name, given: Table) -> Response {
  supplied = Folding(given.front, given.back) catch problem { fail refusal(problem) }

  database.write(request, printer.caller, (state, tx) => {
    check_printer(tx.role)
    if state.foldings.get(name) is some(existing) {
      if existing != supplied {
        fail error.conflict("A table can't change. Give the new one another name.", code: "taken")
      }

      return http.json_of(200, given)
    }

    state.foldings.insert(name, supplied)
    http.json_of(201, given)
  })
}

fn refusal(problem: BadTable) -> error.Error {
  error.bad_request(
    reason: match problem {
      :not_a_grid =>
        "Both sides need the same number of rows, and all rows the same number of cells."
      :too_many_pages => "A sheet has at most {max_sheet_pages} pages."
      :no_such_page(page) => "The sheet has no page {page}."
      :not_placed_once(page) => "Page {page} has to be placed exactly once."
      :leaf_on_one_side(page) => "Pages {page} and {page + 1} have to be on opposite sides."
    },
    code: "bad_table",
  )
}
