// What a file's link gives after the disk has damaged the stored copy.
import codec
import json
import sha256
import server/scenarios {
  Reply, kill, read_file_bytes, remove_file, start, stored_rows, write_file,
}
import ../scene { book_with, correct_page, editor, make_plates, plate_ids, printer, with_server }

with scenarios

fn hash_of(file: Str) -> Text { codec.hex(sha256.sha256(file)) }

fn download(book: Str, file: Str) -> Reply { printer().get("{book}/files/{hash_of(file)}") }

// Where the store keeps this book's copy of the file.
fn stored_path(book: Str, file: Str) -> Text {
  row = stored_rows("files")
      .first_where(row => row.key == "\"{book.trim_prefix("/books/")}\", \"{hash_of(file)}\"")
    else panic("the book has no such file")
  "data/blobs/{json.parse(row.value).at("blob").at("blob$").text()}"
}

type Damage = altered | cut_short | missing

fn damage(book: Str, file: Str, how: Damage) {
  path = stored_path(book, file)
  var stored = read_file_bytes(path) else panic("the copy is already missing")
  match how {
    :altered => {
      stored[stored.find_bytes(file) else panic("the copy is already damaged")] ^= 1
      write_file(path, stored)
    }
    :cut_short => write_file(path, stored[..stored.size / 2])
    :missing => remove_file(path)
  }
}

test "correcting a page with its own file mends the copy, and changes no revision or plate" {
  how = each(Damage.all)
  with_server(() => {
    book = book_with("e1 e2 e3 e4")
    make_plates(book)
    made = plate_ids(book, "made")
    damage(book, "e2 v1", how)
    expect download(book, "e2 v1").status() == 503

    reply = correct_page(book, "e2", 1)
    expect reply.status() == 200 and reply.int_at("revision") == 5
    expect download(book, "e2 v1").body == "e2 v1"

    kill()
    start([])
    expect download(book, "e2 v1").body == "e2 v1"
    expect made.size == 2 and plate_ids(book, "made") == made
  })
}

test "adding a page with a damaged file mends it for both pages" {
  with_server(() => {
    book = book_with("e1 e2 e3 e4")
    damage(book, "e2 v1", :cut_short)
    expect editor().post("{book}/pages?name=e5&section=english", "e2 v1", :text).status() == 201

    for page in [1, 4] {
      hash = editor().get(book).text_at("english.{page}.sha256")
      expect printer().get("{book}/files/{hash}").body == "e2 v1"
    }
  })
}
