// An edit never costs more because the printer holds a blank plate, or more than leaving every page
// where it lies. In these books, one plate would fit several sides.
import server/scenarios
import /test/strip
import ../scene {
  add_page, allow, editor, make_plates, new_book, plate_ids, printer, shown, sides, with_server,
}

with scenarios

test "one blank plate doesn't turn a large sheet into eight small ones" {
  set_time_limit(120s)
  with_server(() => {
    expect printer().put("/foldings/large", strip.as_json(16)).status() == 201
    expect printer().put("/foldings/small", strip.as_json(2)).status() == 201
    created = editor().post("/books", `{"title":"Papyri","foldings":["large","small"]}`)
    book = "/books/{created.text_at("id")}"
    for number in 1..=33 {
      opening = if number == 17 { "&start=any_side" } else { "" }
      expect add_page(book, "e{number}", "&number={number}{opening}").status() == 201
      if number >= 32 { make_plates(book) }
    }

    expect allow(book, "1").status() == 200
    for number in 2..=16 {
      expect editor().delete("{book}/pages/e{number}").status() == 200
    }

    second = List.filled_by(16, i => "e{17 + i}").join(" ")
    expect shown(book).1 == "[e1{" -".repeat(15)}] [{second}] [e33 -]"
    expect editor().get(book).json_at("misnumbered") == "[]"
    expect sides(book, "to_make") == "1-front 1-back"
    expect sides(book, "made") == "2-front 2-back 3-front 3-back"
  })
}

test "a harmless edit moves no page in a finished book whose pages share a file" {
  (path, body) = each(
    ("pages/e1", `{"number":1}`),
    ("foldings", `{"spare_sheets":1}`),
    ("front_matter", `{"english":2}`),
    ("pages/x", `{"start":"any_side"}`),
  )

  with_server(() => {
    book = new_book()
    for query in [
      "e1", "e2&start=any_side", "e3&start=any_side", "e4&start=any_side", "x&before=e2",
    ] {
      file = if query.starts_with("e2") { "own" } else { "shared" }
      expect editor().post("{book}/pages?section=english&name={query}", file, :text).status() == 201
      if query.starts_with("e4") or query.starts_with("x") { make_plates(book) }
    }

    expect shown(book) == (6, "[e1 x - e2] [- e3 e4 -]")

    caller = if path == "foldings" { printer() } else { editor() }
    method = if path.starts_with("pages") { "PATCH" } else { "PUT" }
    expect caller.call(method, "{book}/{path}", body).status() == 200
    expect shown(book) == (7, "[e1 x - e2] [- e3 e4 -]")
    expect plate_ids(book, "to_make").is_empty() and plate_ids(book, "made").size == 4
  })
}
