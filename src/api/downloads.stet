// The routes that send a book's files, by a page's name or by a hash.
import error
import server/attachments { File }
import server/http { Request, SignedIn, Stream }
import server/verbs { Verbs }
import ../press/name { Name }
import ../state { State, database }
import ./refusals { explained }

pub fn add_routes(edit router: http.Router<Text>) {
  router.stream("GET /books/:id/pages/:name", download_page)
  router.stream("GET /books/:id/files/:sha256", download_file)
}

// A ticket's links have a `sha256`. Without one, it's the file that the page has now.
data WantedFile { sha256: Text? }
WantedFile is http.Query { null_is_none = false }

// `name` isn't a `Name`, so that one which no page could have gets `no_such_page` too.
fn download_page(
  _: SignedIn<Text>,
  edit out: Stream,
  request: Request,
  id: Str,
  name: Str,
  wanted: WantedFile,
) {
  claim before send_file(_, _, book_id, sent, save_as) {
    book_id == id and save_as == name and (wanted.sha256 is none or wanted.sha256 == sent)
  }

  sha256 = file_for(database.state(), id, name, wanted.sha256)
  check_range(request)
  send_file(edit out, request, id, sha256, name)
}

// What a caller has saved under a page's name may be another of its files. Sending the whole file
// wouldn't help, since wget then skips as many bytes as it has.
fn check_range(request: Request) {
  if request.header_bytes("if-range") is not none { return }
  if request.header_bytes("range") is some(range) and range != "bytes=0-".bytes {
    fail error.new(428, "To resume, send the file's ETag in If-Range.", code: "needs_if_range")
  }
}

fn file_for(state: State, id: Str, name: Str, wanted: Text?) -> Text {
  // Whatever has become of the page, a ticket's link leads to its own file, and never to another.
  claim if wanted is some(sha256) {
    succeeds == (Name.of(name) is not none and state.files.row((id, sha256)) is not none)
      and if succeeds { result == sha256 }
  }

  if wanted is some(sha256) and Name.of(name) is not none and state.files.has((id, sha256)) {
    return sha256
  }

  current = error.found(state.editions.read(id, edition => {
    edition.book.manuscript.file_of(name) catch refusal { fail explained(refusal) }
  }))

  if wanted is not none { fail error.not_found() }

  current
}

fn download_file(_: SignedIn<Text>, edit out: Stream, request: Request, id: Str, sha256: Str) {
  send_file(edit out, request, id, sha256, sha256)
}

fn send_file(edit out: Stream, request: Request, id: Str, sha256: Str, save_as: Str) {
  claim before attachments.send(_, _, _, _, name, _) { name == save_as }

  folder = database.upload_folder()
  loop {
    file = stored_copy(id, sha256)
    attachments.send(request, folder, file, "application/octet-stream", save_as, edit out) catch e {
      // An upload of the same bytes may have freed this copy before it could be opened.
      if out.status() == 0 and stored_copy(id, sha256).blob != file.blob { continue }
      fail e
    }

    return
  }
}

fn stored_copy(id: Str, sha256: Str) -> File {
  error.found(database.state().files.get((id, sha256)))
}
