// The routes for the printer's folding tables.
import error
import json { Json }
import server/http { Request, Response }
import server/verbs { Verbs }
import ../access { Printer }
import ../press/folding { BadTable, Cell, Folding, max_sheet_pages }
import ../press/name { Name }
import ../state { database }

pub fn add_routes(edit router: http.Router<Text>) { router.write("PUT /foldings/:name", supply) }

data Table is Json { front: List<List<Cell>>, back: List<List<Cell>> }

fn supply(printer: Printer, request: Request, name: Name, given: Table) -> Response {
  supplied = Folding(given.front, given.back) catch problem { fail refusal(problem) }

  database.write(request, printer.caller, (state, _) => {
    if state.foldings.get(name) is some(existing) {
      if existing != supplied {
        fail error.conflict("A table can't change. Give the new one another name.", code: "taken")
      }

      return http.json_of(200, given)
    }

    state.foldings.insert(name, supplied)
    http.json_of(201, given)
  })
}

fn refusal(problem: BadTable) -> error.Error {
  error.bad_request(
    reason: match problem {
      :not_a_grid =>
        "Both sides need the same number of rows, and all rows the same number of cells."
      :too_many_pages => "A sheet has at most {max_sheet_pages} pages."
      :no_such_page(page) => "The sheet has no page {page}."
      :not_placed_once(page) => "Page {page} has to be placed exactly once."
      :leaf_on_one_side(page) => "Pages {page} and {page + 1} have to be on opposite sides."
    },
    code: "bad_table",
  )
}
