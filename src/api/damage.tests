// What a file's link gives after the disk has damaged the stored copy.
import json
import tasks
import server/scenarios {
  Reply, kill, power_loss, read_file_bytes, remove_file, start, stored_rows, write_file,
}
import ../scene {
  book_with, correct_page, editor, hash_of, is_error, make_plates, plate_ids, printer, with_server,
}

with scenarios

fn download(book: Str, file: Str) -> Reply { printer().get("{book}/files/{hash_of(file)}") }

// Where the store keeps this book's copy of the file.
fn stored_path(book: Str, file: Str) -> Text {
  row = stored_rows("files")
      .first_where(row => row.key == "\"{book.trim_prefix("/books/")}\", \"{hash_of(file)}\"")
    else panic("the book has no such file")
  "data/blobs/{json.parse(row.value).at("blob").at("blob$").text()}"
}

type Damage = altered | cut_short | missing

fn damage(book: Str, file: Str, how: Damage) {
  path = stored_path(book, file)
  var stored = read_file_bytes(path) else panic("the copy is already missing")
  match how {
    :altered => {
      stored[stored.find_bytes(file) else panic("the copy is already damaged")] ^= 1
      write_file(path, stored)
    }
    :cut_short => write_file(path, stored[..stored.size / 2])
    :missing => remove_file(path)
  }
}

test "correcting a page with its own file mends the copy, and changes no revision or plate" {
  how = each(Damage.all)
  with_server(() => {
    book = book_with("e1 e2 e3 e4")
    make_plates(book)
    made = plate_ids(book, "made")
    damage(book, "e2 v1", how)
    expect download(book, "e2 v1").status() == 503

    reply = correct_page(book, "e2", 1)
    expect reply.status() == 200 and reply.int_at("revision") == 5
    expect download(book, "e2 v1").body == "e2 v1"

    kill()
    start([])
    expect download(book, "e2 v1").body == "e2 v1"
    expect made.size == 2 and plate_ids(book, "made") == made
  })
}

test "a damaged file can't be downloaded by its page's name either, until it's mended" {
  how = each(Damage.all)
  with_server(() => {
    book = book_with("e1 e2 e3 e4")
    links: List<Text> = ["{book}/pages/e2", "{book}/pages/e2?sha256={hash_of("e2 v1")}"]
    damage(book, "e2 v1", how)
    for link in links { expect editor().get(link).status() == 503 }
    expect correct_page(book, "e2", 1).status() == 200
    for link in links { expect editor().get(link).body == "e2 v1" }
  })
}

test "adding a page with a damaged file mends it for both pages" {
  with_server(() => {
    book = book_with("e1 e2 e3 e4")
    damage(book, "e2 v1", :cut_short)
    expect editor().post("{book}/pages?name=e5&section=english", "e2 v1", :text).status() == 201

    for page in [1, 4] {
      hash = editor().get(book).text_at("english.{page}.sha256")
      expect printer().get("{book}/files/{hash}").body == "e2 v1"
    }
  })
}

// Two books each begin with the same two files, and every later upload repeats one of them.
data Stored { book: Bit, file: Bit }
type Bit = Int where 0 <= it <= 1
type Step = add(Stored) | correct(Stored) | damage(Stored, Damage) | lose_power

test "a link gives its file unless the disk has damaged it since its last upload" (
  steps: [Step; 8],
) {
  set_time_limit(120s)
  with_server(() => {
    (books, files) = ([book_with("e1 e2"), book_with("e1 e2")], ["e1 v1", "e2 v1"])
    var is_whole = [[true, true], [true, true]]
    for number, step in steps {
      match step {
        :add(Stored { book, file }) => {
          path = "{books[book]}/pages?name=p{number}&section=english"
          expect editor().post(path, files[file], :text).status() == 201
          is_whole[book][file] = true
        }
        :correct(Stored { book, file }) => {
          expect editor().put("{books[book]}/pages/e1", files[file], :text).status() == 200
          is_whole[book][file] = true
        }
        :damage(Stored { book, file }, how) => if is_whole[book][file] {
          damage(books[book], files[file], how)
          is_whole[book][file] = false
        }
        :lose_power => {
          power_loss()
          start([])
        }
      }

      for book in 0..2 {
        for file in 0..2 {
          reply = download(books[book], files[file])
          expect if is_whole[book][file] {
            reply.body == files[file]
          } else {
            reply.status() == 503
          }
        }
      }
    }
  })
}

test "whatever fails, a confirmed upload mends its file, and no upload spoils a good one" {
  with_server(() => {
    book = book_with("e1 e2")
    damage(book, "e1 v1", :altered)
    (mend, _) = simulate(() => (correct_page(book, "e1", 1), correct_page(book, "e2", 1)))

    mended = download(book, "e1 v1")
    expect mended.body == "e1 v1" or (mended.status() == 503 and mend.end is not :status(200))
    expect download(book, "e2 v1").body == "e2 v1"
  })
}

test "a download gets its file while editors upload the same one again" {
  by_name = each(false, true)
  with_server(() => {
    book = book_with("e1")
    link = if by_name { "{book}/pages/e1" } else { "{book}/files/{hash_of("e1 v1")}" }
    (downloads, _) = simulate(
      only: [],
      () => tasks.all(
        () => tasks.map_index(2, _ => List.filled_by(3, _ => printer().get(link).body)),
        () => tasks.map_index(2, _ => { expect correct_page(book, "e1", 1).status() == 200 }),
      ),
    )

    expect downloads.all(bodies => bodies.all(body => body == "e1 v1"))
  })
}

test "neither a repeat under a key nor a refused upload mends a file" {
  with_server(() => {
    book = book_with("e1")
    link = "{book}/pages/e1"
    keyed = editor().with_header("idempotency-key", "key")
    first = keyed.put(link, "e1 v2", :text)
    expect first.int_at("revision") == 3
    damage(book, "e1 v2", :missing)
    expect editor().get(link).status() == 503

    repeat = keyed.put(link, "e1 v2", :text)
    expect repeat.status() == 200 and repeat.body == first.body
    expect editor().get(link).status() == 503

    added = editor().post("{book}/pages?name=e1&section=english", "e1 v2", :text)
    expect is_error(added, 409, "name_taken")
    expect editor().get(link).status() == 503

    expect correct_page(book, "e1", 2).int_at("revision") == 3
    expect editor().get(link).body == "e1 v2"
  })
}
