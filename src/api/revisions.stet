// Turns an editor's change to a manuscript into the book's next revision.
import error
import json { Json }
import server/http { Request, Response }
import ../access { Editor, check_editor }
import ../press/manuscript { Manuscript, Refusal }
import ../state { State, database }
import ./refusals { explained }

// Saves an edit that brings no file, and lays the book out again.
pub fn save_edit<Q>(
  editor: Editor<Q>,
  request: Request,
  id: Str,
  change: pure fn(edit Manuscript) fails Refusal,
) -> Response {
  database.write(request, editor.caller, (state, tx) => {
    check_editor(tx.role)
    http.json_of(200, revise(edit state, id, :lay_out_again, change))
  })
}

// Only a change to pages' files and numbers can keep the layout.
pub type Layout = lay_out_again | keep_layout

pub data Revised is Json { revision: Int, misnumbered_pages: Int }

pub fn revise(
  edit state: State,
  id: Str,
  layout: Layout,
  change: fn(edit Manuscript) fails Refusal,
) -> Revised {
  var edition = error.found(state.editions.get(id))
  var draft = copy edition.book.manuscript
  change(edit draft) catch refusal { fail explained(refusal) }

  book = edition.book
  edition.book = match layout {
    :lay_out_again => book.revised(draft, book.foldings, book.spare_sheets, state.plates_made(id))
    :keep_layout => book.corrected(draft)
  }

  revised = Revised {
    revision: edition.book.revision,
    misnumbered_pages: edition.book.misnumbered().size,
  }

  state.editions.put(id, edition)
  revised
}
