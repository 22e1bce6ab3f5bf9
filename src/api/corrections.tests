// Corrections that overlap other edits.
import tasks
import server/scenarios { Reply, kill, start, wait }
import ../scene { add_page, book_with, correct_page, editor, new_book, shown, with_server }

with scenarios

// Begins a correction, and finishes its upload once `meanwhile` is done.
fn correct_slowly(path: Str, file: Str, meanwhile: concurrent fn()) -> Reply {
  (reply, _) = tasks.all(
    () => editor().with_slow_body(40s).put(path, file, :text),
    () => {
      wait(1s)
      meanwhile()
    },
  )

  reply
}

fn is_page_changed(reply: Reply) -> Bool {
  reply.status() == 409 and reply.text_at("error") == "page_changed"
}

test "a slow correction doesn't overwrite a newer one, or take on its number" {
  with_server(() => {
    book = new_book()
    for number in 1..=4 {
      expect add_page(book, "e{number}", "&number={number}").status() == 201
    }

    expect add_page(book, "x", "&before=e4").status() == 201

    link = "{book}/pages/e4"
    expect is_page_changed(correct_slowly(link, "prints 4", () => {
      expect editor().put("{link}?number=5", "prints 5", :text).int_at("revision") == 7
    }))

    for _ in 0..2 {
      expect shown(book).0 == 7 and editor().get(link).body == "prints 5"
      expect editor().get(book).int_at("english.4.number") == 5
      kill()
      start([])
    }
  })
}

test "a slow correction outlasts edits to other pages, but not another page taking its name" {
  with_server(() => {
    book = book_with("e1 e2 e3 e4")
    link = "{book}/pages/e2"
    first = correct_slowly(link, "e2 v2", () => {
      expect correct_page(book, "e3", 2).status() == 200 and add_page(book, "e5").status() == 201
    })

    expect first.status() == 200 and first.int_at("revision") == 8

    expect is_page_changed(correct_slowly(link, "e2 v3", () => {
      expect editor().delete(link).status() == 200
      expect editor().post("{book}/pages?name=e2&section=arabic", "Arabic", :text).status() == 201
    }))

    expect editor().get(link).body == "Arabic"
  })
}
