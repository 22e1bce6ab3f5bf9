// Query parameters that a route doesn't take.
import server/scenarios { Reply }
import ../scene { add_page, book_with, editor, plate_ids, printer, with_server }

with scenarios

fn is_refused_for(reply: Reply, name: Str) -> Bool {
  reply.status() == 400
    and reply.text_at("error") == "unknown_name"
    and reply.text_at("field") == name
}

test "a mistyped parameter is refused, and changes nothing" {
  with_server(() => {
    book = book_with("e1 e2 e3 e4")
    before = editor().get(book)
    front = "{book}/plates/{plate_ids(book, "to_make")[0]}"

    expect is_refused_for(add_page(book, "x", "&after=e1"), "after")
    expect is_refused_for(editor().put("{book}/pages/e2?start=recto", "e2 v2", :text), "start")
    expect is_refused_for(editor().delete("{book}/pages/e3?dry_run=true"), "dry_run")
    expect is_refused_for(printer().put("{front}/acknowledgement?revision=5", ""), "revision")

    expect before.int_at("revision") == 5 and editor().get(book).body == before.body
    expect plate_ids(book, "to_make").size == 2
    expect editor().get("{book}/plates?x=1").status() == 200
  })
}
