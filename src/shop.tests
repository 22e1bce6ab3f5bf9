// Plays random editors against a printer who makes plates from the downloads alone. At the end the
// printer prints and folds the sheets, and the book has to read as the editors left it.
import server/scenarios { kill, start }
import ./scene { editor, plate_ids, printer, report_made, report_scrapped, with_server }

with scenarios

const quarto = `{"front":[[{"page":5},{"page":4}],[{"page":8},{"page":1}]],`
  + `"back":[[{"page":3},{"page":6}],[{"page":2},{"page":7}]]}`

// Where pages 1 to 8 of the folded sheet are, if the back's four positions follow the front's.
const fold: List<Int> = [3, 6, 4, 1, 0, 5, 7, 2]

type Language = english | arabic
type Opening = run_on | any_side | recto

// A file is one of only a few texts, so that plates are sometimes alike.
type Wording = Int where 0 <= it < 4

type Action =
  | add(Language, u8, Opening, Wording)
  | correct(Language, u8, Wording)
  | remove(Language, u8)
  | make_plate(u8)
  | make_all
  | scrap_plate(u8)
  | crash

type Actions = List<Action> where it.size <= 12

// Each section has its pages' names and files. `plates` has all that the printer has made and not
// scrapped, with a file at each position, or "".
type Shop {
  book: Text,
  sections: List<List<(Text, Text)>> = [[], []],
  pages_added: Int = 0,
  plates: Map<Text, List<Text>> = Map(),
}

fn Shop.open() -> Shop {
  _ = printer().put("/foldings/quarto", quarto)
  id = editor().post("/books", `{"title":"Papyri","foldings":["quarto"]}`).text_at("id")
  Shop { book: "/books/{id}" }
}

fn Shop.act(edit self, action: Action) {
  match action {
    :add(language, choice, opening, text) => {
      @pages_added += 1
      name = "p{@pages_added}"
      edit section = @sections[Int(language)]
      at = Int(choice) % (section.size + 1)
      before = if section.get(at) is some((next, _)) { "&before={next}" } else { "" }
      path = "{@book}/pages?name={name}&section={language.name}&start={opening.name}{before}"
      expect editor().post(path, "{language.name} {text}", :text).status() == 201
      section.insert(at, (name, "{language.name} {text}"))
    }
    :correct(language, choice, text) => {
      edit section = @sections[Int(language)]
      if section.is_empty() { return }
      edit page = section[Int(choice) % section.size]
      page.1 = "{language.name} {text}"
      expect editor().put("{@book}/pages/{page.0}", page.1, :text).status() == 200
    }
    :remove(language, choice) => {
      edit section = @sections[Int(language)]
      if section.is_empty() { return }
      (name, _) = section.remove(Int(choice) % section.size)
      expect editor().delete("{@book}/pages/{name}").status() == 200
    }
    :make_plate(choice) => {
      ids = plate_ids(@book, "to_make")
      if not ids.is_empty() { @make(ids[Int(choice) % ids.size]) }
    }
    :make_all => for id in plate_ids(@book, "to_make") { @make(id) }
    :scrap_plate(choice) => {
      if @plates.is_empty() { return }
      id = copy @plates.key_at(Int(choice) % @plates.size)
      expect report_scrapped(@book, id).status() == 204
      _ = @plates.swap_remove(id)
    }
    :crash => {
      kill()
      start([])
    }
  }
}

// Returns the plate's place among the book's sides, and its files.
fn Shop.download(self, id: Str) -> (Int, List<Text>) {
  ticket = printer().get("{@book}/plates/{id}")
  files = List.filled_by(4, at => {
    position = "rows.{at / 2}.{at % 2}"
    if ticket.json_at(position) == "null" {
      ""
    } else {
      printer().get(ticket.text_at("{position}.url")).body
    }
  })

  (2 * ticket.int_at("sheet") + Int(ticket.text_at("side") == "back"), files)
}

fn Shop.make(edit self, id: Str) {
  @plates[id] = @download(id).1
  expect report_made(@book, id).status() == 200
}

fn Shop.check_lists(self) {
  (made, obsolete) = (plate_ids(@book, "made"), plate_ids(@book, "obsolete"))
  expect (made + obsolete).sorted() == @plates.keys().sorted()
  for id in made { expect @plates.get(id) == @download(id).1 }
  for id in plate_ids(@book, "to_make") {
    files = @download(id).1
    expect obsolete.all(unused => @plates.get(unused) != files)
  }
}

fn Shop.print_and_fold(self) -> List<Text> {
  sides = plate_ids(@book, "made").map(id => (@download(id).0, id)).sorted()
  positions = sides.flat_map(((_, id)) => @plates.get(id) else panic("the printer has no {id}"))
  positions.chunks(8).list().flat_map(sheet => fold.map(at => sheet[at])).filter(file => file != "")
}

test "the printed book reads as the editors left it" (actions: Actions) {
  set_time_limit(120s)
  with_server(() => {
    var shop = Shop.open()
    for text in 0..4 {
      for language in Language.all { shop.act(:add(language, u8(text), :run_on, text)) }
    }

    shop.act(:make_all)
    for action in actions {
      shop.act(action)
      shop.check_lists()
    }

    shop.act(:make_all)
    expected = shop.sections[0] + shop.sections[1].reversed()
    expect shop.print_and_fold() == expected.map(((_, file)) => file)
  })
}
