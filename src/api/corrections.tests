// Edits to a page that may have changed since its editor saw it.
import json { Json }
import tasks
import server/scenarios { Reply, kill, start, stored_rows, wait }
import ../scene {
  add_page, allow, book_with, correct_page, editor, hash_of, is_error, make_plates, new_book,
  plate_ids, printer, shown, with_server,
}

with scenarios

// Begins a correction, and finishes its upload once `meanwhile` is done.
fn correct_slowly(path: Str, file: Str, meanwhile: concurrent fn()) -> Reply {
  (reply, _) = tasks.all(
    () => editor().with_slow_body(40s).put(path, file, :text),
    () => {
      wait(1s)
      meanwhile()
    },
  )

  reply
}

test "a slow correction doesn't overwrite a newer one, or take on its number" {
  with_server(() => {
    book = new_book()
    for number in 1..=4 {
      expect add_page(book, "e{number}", "&number={number}").status() == 201
    }

    expect add_page(book, "x", "&before=e4").status() == 201

    link = "{book}/pages/e4"
    slow = correct_slowly(link, "prints 4", () => {
      expect editor().put("{link}?number=5", "prints 5", :text).int_at("revision") == 7
    })

    expect is_error(slow, 409, "page_changed")

    for _ in 0..2 {
      expect shown(book).0 == 7 and editor().get(link).body == "prints 5"
      expect editor().get(book).int_at("english.4.number") == 5
      kill()
      start([])
    }
  })
}

test "a slow correction outlasts edits to other pages, but not another page taking its name" {
  with_server(() => {
    book = book_with("e1 e2 e3 e4")
    link = "{book}/pages/e2"
    first = correct_slowly(link, "e2 v2", () => {
      expect correct_page(book, "e3", 2).status() == 200 and add_page(book, "e5").status() == 201
    })

    expect first.status() == 200 and first.int_at("revision") == 8

    second = correct_slowly(link, "e2 v3", () => {
      expect editor().delete(link).status() == 200
      expect editor().post("{book}/pages?name=e2&section=arabic", "Arabic", :text).status() == 201
    })

    expect is_error(second, 409, "page_changed")
    expect editor().get(link).body == "Arabic"
  })
}

// There are so few files and numbers that a page is often changed back to what it was.
type Few = Int where 1 <= it <= 2
type Language = english | arabic

// All but the last three are done to e1.
type Step =
  | correct(Few, Few?)
  | set_number(Few?)
  | remove
  | add_again(Language, Few, Few?)
  | move_and_open
  | edit_another
  | set_front_matter
  | print

type Steps = List<Step> where it.size <= 3

fn number_query(number: Few?) -> Text { number.map(given => "&number={given}") else "" }

fn Step.run(self, book: Str) {
  link = "{book}/pages/e1"
  reply = match self {
    :correct(file, number) => editor().put("{link}?{number_query(number)}", "e1 v{file}", :text)
    :set_number(number) => editor().patch(link, `{"number":` + json.encode(number) + "}")
    :remove => editor().delete(link)
    :add_again(language, file, number) => {
      _ = editor().delete(link)
      query = "name=e1&section={language.name}{number_query(number)}"
      editor().post("{book}/pages?{query}", "e1 v{file}", :text)
    }
    :move_and_open => editor().patch(link, `{"before":null,"start":"recto"}`)
    :edit_another => editor().put("{book}/pages/e2?number=2", "e2 v2", :text)
    :set_front_matter => editor().put("{book}/front_matter", `{"english":2}`)
    :print => {
      make_plates(book)
      allow(book, "1")
    }
  }

  expect reply.status() < 300 or editor().get(link).status() == 404
}

data ShownPage { name: Text, section: Language, sha256: Text, number: Int? }
data ShownBook is Json { english: List<ShownPage>, arabic: List<ShownPage> }

fn e1_in(book: Reply) -> ShownPage? {
  ShownBook { english, arabic } = json.decode<ShownBook>(book.body)
  (english + arabic).first_where(page => page.name == "e1")
}

test "a correction is saved just when its page ends up as it was when the request began" (
  earlier: Step?,
  meanwhile: Steps,
  number: Few?,
) {
  set_time_limit(120s)
  with_server(() => {
    book = book_with("e1 e2")
    if earlier is some(step) { step.run(book) }

    began = e1_in(editor().get(book))
    (reply, last_seen) = tasks.all(
      () => editor()
        .with_slow_body(40s)
        .put("{book}/pages/e1?{number_query(number)}", "slow", :text),
      () => {
        wait(1s)
        for step in meanwhile { step.run(book) }
        editor().get(book)
      },
    )

    ended = e1_in(last_seen)
    if began is some(page) and ended == page {
      expect reply.status() == 200
      expect e1_in(editor().get(book))
        == ShownPage { ..page, sha256: hash_of("slow"), number: number else page.number }
    } else {
      expect editor().get(book).body == last_seen.body
      expect editor().get("{book}/files/{hash_of("slow")}").status() == 404
      expect if ended is none {
        reply.status() == 404
      } else {
        is_error(reply, 409, "page_changed")
      }
    }
  })
}

test "of corrections that overlap, just one is saved" {
  with_server(() => {
    book = book_with("e1")
    link = "{book}/pages/e1"
    replies = simulate(only: [], () => tasks.map_index(3, i => {
      editor().with_slow_body(40s).put("{link}?number={i + 1}", "prints {i + 1}", :text)
    }))

    expect replies.count(reply => is_error(reply, 409, "page_changed")) == 2 and shown(book).0 == 3
    saved = 1 + (replies.find_where(reply => reply.status() == 200) else panic("none was saved"))
    expect editor().get(link).body == "prints {saved}"
    expect editor().get(book).int_at("english.0.number") == saved
  })
}

test "a repeat that overlaps its own correction gets the first reply" {
  with_server(() => {
    book = book_with("e1")
    keyed = editor().with_header("idempotency-key", "key")
    replies = tasks.map([20s, 40s], time => {
      keyed.with_slow_body(time).put("{book}/pages/e1", "e1 v2", :text)
    })

    expect replies.all(reply => reply.status() == 200 and reply.int_at("revision") == 3)
  })
}

test "If-Match is refused on an edit, and doesn't just seem to protect it" {
  with_server(() => {
    book = book_with("e1 e2")
    link = "{book}/pages/e1"
    tag = editor().get(link).header("etag")
    expect editor().put(link, "newer", :text).status() == 200

    (careful_editor, careful_printer) =
      (editor().with_header("if-match", tag), printer().with_header("if-match", tag))
    plate = plate_ids(book, "to_make")[0]
    for reply in [
      careful_editor.put(link, "older", :text),
      careful_editor.patch(link, `{"number":1}`),
      careful_editor.delete(link),
      careful_printer.put("{book}/plates/{plate}/acknowledgement", ""),
    ] {
      expect is_error(reply, 400, "unsupported_condition")
    }

    expect plate_ids(book, "to_make").has(plate)
    expect careful_printer.put(link, "older", :text).status() == 403
    expect careful_editor.get(link).status() == 412
    expect shown(book).0 == 4 and editor().get(link).body == "newer"
  })
}

test "a correction or a removal can depend on the file that the editor worked from" {
  with_server(() => {
    book = new_book()
    expect editor().post("{book}/pages?name=e1&section=english", "first", :text).status() == 201
    expect add_page(book, "e2").status() == 201

    link = "{book}/pages/e1?if_sha256="
    corrected = editor().put("{link}{hash_of("first")}", "second", :text)
    expect corrected.status() == 200 and corrected.int_at("revision") == 4

    before = stored_rows()
    current = hash_of("second")
    others: List<Text> = [
      hash_of("first"),
      "",
      hash_of("e2 v1"),
      hash_of("third"),
      current[..63],
      "{current}0",
      current.upper_ascii(),
      "%22{current}%22",
      "*",
    ]
    for other in others {
      expect is_error(editor().put("{link}{other}", "third", :text), 409, "page_changed")
      expect is_error(editor().put("{link}{other}&number=1", "second", :text), 409, "page_changed")
      expect is_error(editor().delete("{link}{other}"), 409, "page_changed")
    }

    expect editor().delete("{link}%FF").status() == 400  // as for any query that can't be decoded
    missing = "{book}/pages/e9?if_sha256={hash_of("first")}"
    for reply in [editor().put(missing, "third", :text), editor().delete(missing)] {
      expect is_error(reply, 404, "no_such_page")
    }

    expect stored_rows() == before
    removed = editor().delete("{link}{current}")
    expect removed.status() == 200 and removed.int_at("revision") == 5
  })
}

test "a repeat gets its first reply, though its if_sha256 is now out of date" {
  with_server(() => {
    book = book_with("e1")
    link = "{book}/pages/e1?if_sha256="
    for _ in 0..2 {
      corrector = editor().with_header("idempotency-key", "correct")
      for _ in 0..2 {
        expect corrector.put("{link}{hash_of("e1 v1")}", "e1 v2", :text).int_at("revision") == 3
      }

      remover = editor().with_header("idempotency-key", "remove")
      expect remover.delete("{link}{hash_of("e1 v2")}").int_at("revision") == 4
    }

    expect shown(book) == (4, "")
  })
}

test "of editors who worked from the same file, just one succeeds" {
  with_server(() => {
    book = book_with("e1")
    link = "{book}/pages/e1?if_sha256={hash_of("e1 v1")}"
    statuses = simulate(only: [], () => tasks.map_index(3, i => {
      (if i == 0 { editor().delete(link) } else { editor().put(link, "by {i}", :text) }).status()
    }))

    expect statuses == [200, 404, 404] or statuses == [409, 200, 409] or statuses == [409, 409, 200]
    expect shown(book).0 == 3
  })
}

test "If-Match is refused even on a repeat, and a change ignores the other conditions" {
  with_server(() => {
    link = "{book_with("e1")}/pages/e1"
    keyed = editor().with_header("idempotency-key", "key")
    first = keyed.put(link, "second", :text)
    expect first.status() == 200 and first.int_at("revision") == 3

    conditional = keyed.with_header("if-match", "*").put(link, "second", :text)
    expect is_error(conditional, 400, "unsupported_condition")
    repeat = keyed.put(link, "second", :text)
    expect repeat.status() == 200 and repeat.body == first.body

    if_absent = editor().with_header("if-none-match", "*")
    expect if_absent.put(link, "third", :text).int_at("revision") == 4
    if_old = editor().with_header("if-unmodified-since", "Sat, 01 Jan 2000 00:00:00 GMT")
    expect if_old.put(link, "fourth", :text).int_at("revision") == 5
  })
}
