// The routes that edit a book's pages. Each edit makes the book's next revision.
import error
import json { Json }
import server/http { Request, Response, Stream }
import server/verbs { Verbs }
import ../access { Editor }
import ../press/manuscript { Number, Page, Section, Start }
import ../press/name { Name }
import ../state { database }
import ./books { planning }
import ./revisions { save_edit }
import ./uploads { upload, uploading }

pub fn add_routes(edit router: http.Router<Text>) {
  router.with(uploading, group => {
    group.write_stream("POST /books/:id/pages", add)
    group.write_stream("PUT /books/:id/pages/:name", correct)
  })

  router.with(planning, group => {
    group.write("PATCH /books/:id/pages/:name", rearrange)
    group.write("DELETE /books/:id/pages/:name", remove)
  })
}

data NewPage {
  name: Name,
  section: Section,
  before: Name?,
  start: Start = :run_on,
  number: Number?,
}

NewPage is http.Query { null_is_none = false }

fn add(editor: Editor<NewPage>, edit out: Stream, request: Request, id: Str, new: NewPage) {
  upload(editor, edit out, request, id, 201, :lay_out_again, (draft, sha256) => {
    NewPage { name, section, before, start, number } = new
    draft.add(Page { name, section, sha256, start, number }, before)
  })
}

// Without a `number`, the page keeps the one that it has. `if_sha256` is the hash of the file that
// the editor worked from.
data Correction { number: Number?, if_sha256: Text? }
Correction is http.Query { null_is_none = false }

fn correct(
  editor: Editor<Correction>,
  edit out: Stream,
  request: Request,
  id: Str,
  name: Name,
  given: Correction,
) {
  // The upload may take an hour, and other editors don't wait for it.
  began =
    database.state().editions.read(id, edition => edition.book.manuscript.page(name)) else none
  upload(editor, edit out, request, id, 200, :keep_layout, (draft, sha256) => {
    draft.check_unchanged(name, began)
    if given.if_sha256 is some(expected) { draft.check_file(name, expected) }
    draft.correct(name, sha256)
    if given.number is some(number) { draft.set_number(name, number) }
  })
}

// A field that's left out stays as it is. A null `before` is the end of the section, and a null
// `number` is none.
data Rearrangement is Json { before: Name??, start: Start?, number: Number?? }

fn rearrange(
  editor: Editor,
  request: Request,
  id: Str,
  name: Name,
  change: Rearrangement,
) -> Response {
  if change.before is none and change.start is none and change.number is none {
    fail error.bad_request("Give at least one of `before`, `start` and `number`.")
  }

  save_edit(editor, request, id, draft => {
    if change.before is some(before) { draft.move(name, before) }
    if change.start is some(start) { draft.set_start(name, start) }
    if change.number is some(number) { draft.set_number(name, number) }
  })
}

data Removal { if_sha256: Text? }
Removal is http.Query { null_is_none = false }

fn remove(
  editor: Editor<Removal>,
  request: Request,
  id: Str,
  name: Name,
  given: Removal,
) -> Response {
  save_edit(editor, request, id, draft => {
    if given.if_sha256 is some(expected) { draft.check_file(name, expected) }
    draft.remove(name)
  })
}
