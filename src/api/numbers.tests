// The page numbers that are printed in the files.
import tasks
import server/scenarios { Reply, kill, start }
import ../scene {
  add_page, allow, book_with, correct_page, editor, is_error, make_plates, new_book, plate_ids,
  printer, report_scrapped, report_made, shown, sides, with_server,
}

with scenarios

// Adds pages that have the number in their name, so e7 has 7. a0 and x1 have none. "e3!" opens on a
// recto, and "e3?" on either side.
fn add_numbered(book: Str, words: Str) {
  for word in words.words() {
    name = word.trim_suffix("!").trim_suffix("?")
    var options = if name.starts_with("x") or name == "a0" { "" } else { "&number={name[1..]}" }
    if word.ends_with("!") { options.add("&start=recto") }
    if word.ends_with("?") { options.add("&start=any_side") }
    expect add_page(book, name, options).status() == 201
  }
}

fn numbered_book(words: Str) -> Text {
  book = new_book()
  add_numbered(book, words)
  book
}

fn patch_number(book: Str, name: Str, number: Str) -> Reply {
  editor().patch("{book}/pages/{name}", `{"number":` + number + "}")
}

fn correct_number(book: Str, name: Str, version: Int, number: Str) -> Reply {
  editor().put("{book}/pages/{name}?number={number}", "{name} v{version}", :text)
}

// The English pages' numbers, as in "1 null 3".
fn numbers(book: Str) -> Text {
  reply = editor().get(book)
  List.filled_by(reply.int_at("english.size"), at => reply.json_at("english.{at}.number")).join(" ")
}

test "a page has the number that it was last given, and only a new one is a revision" {
  with_server(() => {
    book = numbered_book("e1 x e3")
    expect numbers(book) == "1 null 3"
    expect correct_page(book, "e1", 2).int_at("revision") == 5 and numbers(book) == "1 null 3"

    for _ in 0..2 {
      expect correct_number(book, "x", 1, "9999").int_at("revision") == 6
    }

    for _ in 0..2 {
      expect patch_number(book, "e1", "null").int_at("revision") == 7
    }

    for _ in 0..2 { expect patch_number(book, "e3", "1").int_at("revision") == 8 }
    expect editor().patch("{book}/pages/e3", `{"start":"recto"}`).int_at("revision") == 9
    expect numbers(book) == "null 9999 1"
    expect patch_number(book, "missing", "1").status() == 404
  })
}

test "an invalid number is refused, and changes nothing" {
  with_server(() => {
    book = numbered_book("e1 e2 e3 e4")
    before = editor().get(book)
    for number in ["0", "10000", "1.5", "iv", `"iv"`, `"2"`, "-1", ""] {
      expect add_page(book, "e5", "&number={number.percent_encode()}").status() == 400
      expect correct_number(book, "e2", 2, number.percent_encode()).status() == 400
      expect patch_number(book, "e2", number).status() == 400
    }

    expect correct_number(book, "e2", 2, "null").status() == 400
    expect editor().patch("{book}/pages/e2", `{"before":"e1","number":0}`).status() == 400
    expect before.int_at("revision") == 5 and editor().get(book).body == before.body
  })
}

fn put_front_matter(book: Str, body: Str) -> Reply { editor().put("{book}/front_matter", body) }

test "a section's front matter stays until it's given, and only a new value is a revision" {
  with_server(() => {
    book = new_book()
    expect editor().get(book).json_at("front_matter") == `{"english":0,"arabic":0}`
    for _ in 0..2 {
      expect put_front_matter(book, `{"arabic":200}`).int_at("revision") == 2
    }

    expect put_front_matter(book, `{"english":4}`).int_at("revision") == 3
    expect editor().get(book).json_at("front_matter") == `{"english":4,"arabic":200}`

    expect put_front_matter(book, `{"english":0,"arabic":2}`).int_at("revision") == 4
    expect editor().get(book).json_at("front_matter") == `{"english":0,"arabic":2}`
    expect put_front_matter("/books/missing", `{"english":2}`).status() == 404
  })
}

test "invalid front matter is refused, and changes nothing" {
  with_server(() => {
    book = numbered_book("e1 e2 e3 e4")
    before = editor().get(book)
    for body in [
      `{"english":3}`,
      `{"english":-2}`,
      `{"arabic":202}`,
      `{"arabic":null}`,
      `{}`,
      `{"english":2,"arabic":null}`,
      `{"english":2,"french":2}`,
      `{"english":"2"}`,
    ] {
      expect put_front_matter(book, body).status() == 400
    }

    expect printer().put("{book}/front_matter", `{"english":2}`).status() == 403
    expect put_front_matter(book, `{"english":0}`).status() == 200
    expect before.int_at("revision") == 5 and editor().get(book).body == before.body
  })
}

test "new front matter or a patched number lays the book out again, and a correction doesn't" {
  is_front_matter = each(true, false)
  with_server(() => {
    book = numbered_book("x1 x2 x3 x4 x5? x6 x7")
    make_plates(book)
    expect editor().delete("{book}/pages/x4").status() == 200
    for plate in plate_ids(book, "made") { expect report_scrapped(book, plate).status() == 204 }

    // The plates that the blank was there to save are gone.
    expect correct_number(book, "x1", 1, "1").status() == 200
    expect shown(book).1 == "[x1 x2 x3 -] [x5 x6 x7 -]"
    _ = if is_front_matter {
      put_front_matter(book, `{"arabic":2}`)
    } else {
      patch_number(book, "x2", "2")
    }

    expect shown(book).1 == "[x1 x2 x3 x5] [x6 x7 - -]"
  })
}

// The misnumbered pages, each with the number that it needs, as in "e7:8 e1:null".
fn needs(book: Str) -> Text {
  reply = editor().get(book)
  List
    .filled_by(reply.int_at("misnumbered.size"), at => {
      "{reply.text_at("misnumbered.{at}.page")}:{reply.json_at("misnumbered.{at}.needs")}"
    })
    .join(" ")
}

test "each section is numbered from its own cover, after its front matter" {
  with_server(() => {
    book = numbered_book("e1 e2 a0 a1! a2")
    expect shown(book).1 == "[e1 e2 - -] [a2 a1 - a0]" and needs(book) == "a1:3 a2:4"
    expect editor().get(book).json_at("misnumbered.0") == `{"page":"a1","number":1,"needs":3}`

    expect put_front_matter(book, `{"arabic":2}`).body == `{"revision":7,"misnumbered_pages":0}`
    expect shown(book).1 == "[e1 e2 - -] [a2 a1 - a0]" and needs(book) == ""

    make_plates(book)
    add_numbered(book, "e3 e4 e5")
    expect shown(book).1 == "[e1 e2 e3 e4] [e5 - - -] [a2 a1 - a0]" and needs(book) == ""
    expect sides(book, "made") == "3-front 3-back"

    expect put_front_matter(book, `{"english":2}`).int_at("misnumbered_pages") == 5
    expect editor().get(book).json_at("front_matter") == `{"english":2,"arabic":2}`
    expect needs(book) == "e1:null e2:null e3:1 e4:2 e5:3"

    _ = put_front_matter(book, `{"arabic":8}`)
    expect needs(book) == "e1:null e2:null e3:1 e4:2 e5:3 a1:null a2:null"
  })
}

test "each edit's reply counts the book's misnumbered pages, even if it changed nothing" {
  with_server(() => {
    book = numbered_book("e1 e2 e3")
    expect add_page(book, "x", "&before=e2").int_at("misnumbered_pages") == 2
    expect correct_page(book, "x", 1).int_at("misnumbered_pages") == 2
    expect correct_number(book, "e2", 2, "3").int_at("misnumbered_pages") == 1
    expect patch_number(book, "e1", "2").int_at("misnumbered_pages") == 2
    expect editor().delete("{book}/pages/e3").int_at("misnumbered_pages") == 1
  })
}

fn plated_book(words: Str) -> Text {
  book = numbered_book(words)
  make_plates(book)
  book
}

const eight_pages = "e1 e2 e3 e4 e5 e6 e7 e8"

test "the sides of pages that have moved wait until their numbers are corrected" {
  with_server(() => {
    book = plated_book(eight_pages)
    added = add_page(book, "x", "&before=e7")
    expect added.status() == 201 and added.body == `{"revision":10,"misnumbered_pages":2}`

    sheets = "[e1 e2 e3 e4] [e5 e6 x e7] [e8 - - -]"
    for _ in 0..2 {
      expect shown(book) == (10, sheets) and needs(book) == "e7:8 e8:9"
      expect sides(book, "waiting") == "2-front 3-front"
        and sides(book, "to_make") == "2-back 3-back"
      expect sides(book, "made") == "1-front 1-back" and plate_ids(book, "obsolete").size == 2
      kill()
      start([])
    }

    expect printer().get("{book}/plates").json_at("waiting.1")
      == `{"sheet":3,"side":"front","pages":[null,"e8"]}`

    _ = correct_number(book, "e7", 2, "8")
    expect sides(book, "to_make") == "2-front 2-back 3-back"
    _ = correct_page(book, "e8", 2)
    expect numbers(book) == "1 2 3 4 5 6 null 8 8" and needs(book) == "e8:9"
    _ = correct_number(book, "e8", 2, "9")
    expect shown(book) == (13, sheets) and needs(book) == "" and sides(book, "waiting") == ""
    expect plate_ids(book, "to_make").size == 4
  })
}

test "a plate that fits a waiting side is obsolete until the side stops waiting" {
  with_server(() => {
    book = plated_book(eight_pages)
    first_ids = plate_ids(book, "made")
    for page in 1..=4 { _ = add_page(book, "x{page}", "&before=e5") }
    expect shown(book).1 == "[e1 e2 e3 e4] [x1 x2 x3 x4] [e5 e6 e7 e8]"
    expect needs(book) == "e5:9 e6:10 e7:11 e8:12"
    expect sides(book, "to_make") == "2-front 2-back" and sides(book, "waiting") == "3-front 3-back"
    for plate in first_ids[2..] {
      expect is_error(printer().get("{book}/plates/{plate}"), 404, "not_current")
      expect report_made(book, plate).body == `{"replaced":[]}`
    }

    expect plate_ids(book, "obsolete").sorted() == first_ids[2..].sorted()
    for page in 1..=4 { _ = editor().delete("{book}/pages/x{page}") }
    expect plate_ids(book, "made") == first_ids
  })
}

test "an id isn't current while its side waits" {
  with_server(() => {
    book = numbered_book("e1 e2 e3 e4")
    back = plate_ids(book, "to_make")[1]
    expect patch_number(book, "e2", "7").int_at("revision") == 6
    expect needs(book) == "e2:2" and sides(book, "waiting") == "1-back"
    expect is_error(report_made(book, back), 409, "not_current")
    expect is_error(printer().get("{book}/plates/{back}"), 404, "not_current")

    expect patch_number(book, "e2", "null").int_at("revision") == 7
    expect plate_ids(book, "to_make")[1] == back and report_made(book, back).status() == 200
    expect patch_number(book, "e2", "null").int_at("revision") == 7
  })
}

test "a side that's alike takes a waiting side's plate, but not the id of one that's unmade" {
  with_server(() => {
    book = numbered_book("e1 e2 e3 e4")
    for page in 1..=4 {
      _ = editor().put("{book}/pages/e{page}", "placeholder", :text)
    }

    [front, back] = plate_ids(book, "to_make") else panic("a sheet has two sides")
    _ = patch_number(book, "e1", "2")
    expect plate_ids(book, "to_make") == [back]
      and is_error(report_made(book, front), 409, "not_current")

    _ = patch_number(book, "e1", "1")
    expect report_made(book, front).status() == 200 and sides(book, "made") == "1-front"
    _ = patch_number(book, "e1", "2")
    expect sides(book, "made") == "1-back" and plate_ids(book, "made") == [front]
  })
}

test "an acknowledgement that races a wrong number never leaves the side made" {
  with_server(() => {
    book = numbered_book("e1")
    plate = plate_ids(book, "to_make")[0]
    (report, _) = simulate(only: [], () => {
      tasks.all(() => report_made(book, plate), () => patch_number(book, "e1", "2"))
    })

    expect sides(book, "made") == "" and sides(book, "waiting") == "1-front"
    expect report.status() is 200 | 409
    expect plate_ids(book, "obsolete").has(plate) == (report.status() == 200)
  })
}

test "a blank goes before an opening if that puts its number right" {
  with_server(() => {
    book = numbered_book("e1 e2 e4?")
    expect shown(book).1 == "[e1 e2 - e4]" and needs(book) == ""
    _ = patch_number(book, "e4", "null")
    expect shown(book).1 == "[e1 e2 e4 -]"
  })
}

test "a spare sheet is taken to put numbers right, though it costs plates" {
  with_server(() => {
    book = numbered_book("e1 e2 e5? e6")
    expect shown(book).1 == "[e1 e2 e5 e6]" and needs(book) == "e5:3 e6:4"
    expect sides(book, "waiting") == "1-front 1-back" and sides(book, "to_make") == ""

    expect allow(book, "1").status() == 200
    expect shown(book).1 == "[e1 e2 - -] [e5 e6 - -]" and needs(book) == ""
    expect plate_ids(book, "to_make").size == 4
  })
}

test "pages aren't moved further to save plates that their numbers rule out" {
  with_server(() => {
    book = plated_book("e1 e2 e3 e4 e5? e6 e7 e8")
    _ = add_page(book, "x", "&before=e5")
    expect shown(book).1 == "[e1 e2 e3 e4] [x e5 e6 e7] [e8 - - -]"
    expect needs(book) == "e5:6 e6:7 e7:8 e8:9"
    expect sides(book, "to_make") == "3-back" and sides(book, "waiting") == "2-front 2-back 3-front"

    unnumbered = book_with("e1 e2 e3 e4")
    _ = add_page(unnumbered, "e5", "&start=any_side")
    for page in 6..=8 { _ = add_page(unnumbered, "e{page}") }
    make_plates(unnumbered)
    _ = add_page(unnumbered, "x", "&before=e5")
    expect shown(unnumbered).1 == "[e1 e2 e3 e4] [x - - -] [e5 e6 e7 e8]"
  })
}

test "the Arabic section's blanks put its numbers right, whatever the English one needs" {
  with_server(() => {
    book = numbered_book("e1 e3? a1 a2 a6? a7")
    expect shown(book).1 == "[e1 - e3 -] [a7 a6 a2 a1]" and needs(book) == "a6:3 a7:4"
    _ = allow(book, "1")
    expect shown(book).1 == "[e1 - e3 -] [- a7 a6 -] [- - a2 a1]" and needs(book) == ""
  })
}

test "an opening can take a recto's blank to put its number right, even in a full book" {
  (section, sheets) = each(("e", "[e1 e2 - e4] [e5 e6 e7 e8]"), ("a", "[a8 a7 a6 a5] [a4 - a2 a1]"))
  with_server(() => {
    book = numbered_book("e1 e2 e4? e5! e6 e7 e8".replace("e", section))
    expect shown(book).1 == sheets and needs(book) == ""
  })
}

test "a correction's new number can leave a side waiting until the next layout" {
  with_server(() => {
    book = book_with("e1")
    expect add_page(book, "e2", "&start=any_side").status() == 201
    expect correct_number(book, "e2", 2, "3").status() == 200
    for _ in 0..2 {
      expect shown(book) == (4, "[e1 e2 - -]")
      expect needs(book) == "e2:2" and sides(book, "waiting") == "1-back"
      expect patch_number(book, "e2", "3").status() == 200
    }

    expect patch_number(book, "e1", "1").status() == 200
    expect shown(book) == (5, "[e1 - e2 -]")
    expect needs(book) == "" and sides(book, "waiting") == ""
  })
}
