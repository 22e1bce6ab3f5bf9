// Receives a page's file, for an edit that brings one.
import error
import server/attachments { File }
import server/http { Request, Stream }
import server/rules
import ../access { Editor, check_editor }
import ../press/manuscript { Manuscript, Refusal }
import ../state { State, database }
import ./books { planning }
import ./revisions { Layout, revise }

const max_file_bytes = 256 << 20

// For the routes that call `upload`.
pub const uploading = http.Options {
  ..planning,
  max_body: max_file_bytes,
  stream_body: true,
  time_limit: 1h,
}

// Stores the request's body, and saves the revision that uses it in the same change. `status`
// is that of the reply.
pub fn upload<Q>(
  editor: Editor<Q>,
  edit out: Stream,
  request: Request,
  id: Str,
  status: u16,
  layout: Layout,
  use_file: pure fn(edit Manuscript, Str) fails Refusal,
) {
  attachments.receive(
    request,
    rules.caller(editor.caller),
    database.upload_folder(),
    max_file_bytes,
    edit out,
    database,
    (state, _) => if state.editions.has(id) { copy id } else { fail error.not_found() },
    (state, tx, file) => {
      // Once an upload is confirmed, its link reads the very copy that has just arrived.
      claim if succeeds {
        state.files.row((id, file.sha256)) is some(kept) and identical(kept, file)
      }

      check_editor(tx.role)
      keep_file(edit state, id, file)
      revised = revise(edit state, id, layout, draft => use_file(edit draft, file.sha256))
      http.json_of(status, revised)
    },
  )
}

fn keep_file(edit state: State, id: Str, file: File) {
  if file.blob.size == 0 {
    fail error.bad_request("The file is empty.", code: "empty_file")
  }

  // This takes the place of any earlier copy, which the disk may have damaged.
  state.files.put((id, file.sha256), file)
}
