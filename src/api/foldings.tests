import server/scenarios { anonymous, kill, start }
import ../scene { editor, folio, printer, with_server }

with scenarios

test "a table is saved once, and can't be changed" {
  with_server(() => {
    expect printer().put("/foldings/folio", folio).status() == 201
    kill()
    start([])
    expect printer().put("/foldings/folio", folio).status() == 200

    turned = folio.replace(`"page":4`, `"page":4,"rotation":180`)
    expect printer().put("/foldings/folio", turned).status() == 409
  })
}

test "an editor can list and read the tables" {
  with_server(() => {
    for name in ["a", "b"] {
      expect printer().put("/foldings/{name}", folio).status() == 201
    }

    first = editor().get("/foldings?limit=1")
    expect first.json_at("foldings") == `[{"name":"a","pages":4}]`
    expect editor().get("/foldings?from={first.text_at("next")}").text_at("foldings.0.name") == "b"
    expect editor().get("/foldings/a").json_at("back.0.1") == `{"page":3,"rotation":0}`
    expect editor().get("/foldings/c").status() == 404
  })
}

test "only the printer supplies tables" {
  with_server(() => {
    expect editor().put("/foldings/folio", folio).status() == 403
    expect anonymous().put("/foldings/folio", folio).status() == 401
  })
}

test "a bad table is refused with the reason" {
  with_server(() => {
    twice = printer().put("/foldings/bad", folio.replace("3", "2"))
    expect twice.status() == 400
    expect twice.text_at("message") == "Page 2 has to be placed exactly once."

    askew = printer().put("/foldings/bad", folio.replace(`"page":4`, `"page":4,"rotation":45`))
    expect askew.status() == 400 and askew.text_at("field") == "front[0][0].rotation"
  })
}
