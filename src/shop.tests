// Plays random editors against a printer who makes plates from the downloads alone. After each step
// the server has to agree with what they know. At the end the printer prints and folds the sheets,
// and the book has to read as the editors left it. None of this uses the server's types or code.
import json { Json }
import server/scenarios { Reply, kill, start }
import ./scene { editor, plate_ids, printer, report_made, report_scrapped, with_server }

with scenarios

data Cell { page: Int, rotation: Int = 0 }
data Table is Json { front: List<List<Cell>>, back: List<List<Cell>> }

// `turned` differs from `quarto` only in one rotation, and `oblong` only in where its rows end.
type Stock = quarto | turned | oblong | leaf

fn Stock.table(self) -> Table {
  front: List<Cell> = [cell(5, 180), cell(4, 180), cell(8, 0), cell(1, 0)]
  back: List<Cell> = [cell(3, 180), cell(6, 180), cell(2, 0), cell(7, 0)]
  match self {
    :quarto => Table { front: in_pairs(front), back: in_pairs(back) }
    :turned => Table { front: in_pairs(front), back: in_pairs(back[..3] + [cell(7, 90)]) }
    :oblong => Table { front: [front], back: [back] }
    :leaf => Table { front: [[cell(1, 90)]], back: [[cell(2, 270)]] }
  }
}

fn cell(page: Int, rotation: Int) -> Cell { Cell { page, rotation } }

fn in_pairs(cells: [Cell]) -> List<List<Cell>> { cells.chunks(2).map(row => copy row) }

type Language = english | arabic
type Opening = run_on | any_side | recto

// A file is one of only a few texts, so that plates are sometimes alike.
type Wording = Int where 0 <= it < 4

type Spare = Int where 0 <= it <= 2

type Numeral = Int where 1 <= it <= 8

// Each u8 chooses a page, a place or a plate.
type Action =
  | add(Language, u8, Opening, Wording)
  | correct(Language, u8, Wording)
  | remove(Language, u8)
  | move(Language, u8, u8, Opening?)
  | set_start(Language, u8, Opening)
  | set_number(Language, u8, Numeral?)
  | correct_numbers
  | set_front_matter(Language, Bool)
  | refold(Stock, Stock?)
  | allow(Spare)
  | make_plate(u8)
  | make_all
  | scrap_plate(u8)
  | crash

type Actions = List<Action> where it.size <= 12

// The parts of the server's replies that are checked.
data ShownPage { name: Text, start: Opening, number: Int? }
data Misnumbered { page: Text, number: Int, needs: Int? }
data ShownSheet { folding: Stock, pages: List<Text?> }

data ShownBook is Json {
  revision: Int,
  spare_sheets: Int,
  english: List<ShownPage>,
  arabic: List<ShownPage>,
  sheets: List<ShownSheet>,
  misnumbered: List<Misnumbered>,
}

data Position { page: Text, rotation: Int, url: Text }
data Ticket is Json { revision: Int, sheet: Int, side: Text, rows: List<List<Position?>> }
data Listed { id: Text, sheet: Int, side: Text, pages: List<Text?> }
data Waiting { sheet: Int, side: Text, pages: List<Text?> }

data Lists is Json {
  to_make: List<Listed>,
  made: List<Listed>,
  waiting: List<Waiting>,
  obsolete: List<Listed>,
}

data Acknowledged is Json { replaced: List<Text> }

fn decoded<T: Json + Owned>(reply: Reply) -> T {
  expect reply.status() == 200
  json.decode<T>(reply.body)
}

data Page { name: Text, file: Text, opening: Opening, number: Int? = none }

// `image` has a file and its rotation at each position that isn't blank.
data Plate { image: List<List<(Text, Int)?>>, names: List<Text?> }

// `plates` has all that the printer has made and not scrapped.
type Shop {
  book: Text,
  sections: List<List<Page>> = [[], []],
  front_matter: [Int; 2] = [0, 0],
  stocks: List<Stock> = [:quarto],
  spare_sheets: Int = 0,
  pages_added: Int = 0,
  plates: Map<Text, Plate> = Map(),
}

fn Shop.open() -> Shop {
  for stock in Stock.all {
    expect printer().put("/foldings/{stock.name}", json.encode(stock.table())).status() == 201
  }

  id = editor().post("/books", `{"title":"Papyri","foldings":["quarto"]}`).text_at("id")
  Shop { book: "/books/{id}" }
}

fn Shop.act(edit self, action: Action) {
  match action {
    :add(language, choice, opening, text) => {
      @pages_added += 1
      page = Page { name: "p{@pages_added}", file: "{language.name} {text}", opening }
      edit section = @sections[Int(language)]
      at = Int(choice) % (section.size + 1)
      before = if section.get(at) is some(next) { "&before={next.name}" } else { "" }
      query = "name={page.name}&section={language.name}&start={opening.name}{before}"
      expect editor().post("{@book}/pages?{query}", page.file, :text).status() == 201
      section.insert(at, page)
    }
    :correct(language, choice, text) => {
      edit section = @sections[Int(language)]
      if section.is_empty() { return }
      edit page = section[Int(choice) % section.size]
      page.file = "{language.name} {text}"
      expect editor().put("{@book}/pages/{page.name}", page.file, :text).status() == 200
    }
    :remove(language, choice) => {
      edit section = @sections[Int(language)]
      if section.is_empty() { return }
      page = section.remove(Int(choice) % section.size)
      expect editor().delete("{@book}/pages/{page.name}").status() == 200
    }
    :move(language, choice, place, opening) => {
      edit section = @sections[Int(language)]
      if section.is_empty() { return }
      var page = section.remove(Int(choice) % section.size)
      page.opening = opening else page.opening
      at = Int(place) % (section.size + 1)
      before = if section.get(at) is some(next) { json.quote(next.name) } else { "null" }
      also = if opening is some(given) { ",\"start\":\"{given.name}\"" } else { "" }
      body = "\{\"before\":{before}{also}}"
      expect editor().patch("{@book}/pages/{page.name}", body).status() == 200
      section.insert(at, page)
    }
    :set_start(language, choice, opening) => {
      edit section = @sections[Int(language)]
      if section.is_empty() { return }
      edit page = section[Int(choice) % section.size]
      page.opening = opening
      body = json.object().put("start", opening.name).finish()
      expect editor().patch("{@book}/pages/{page.name}", body).status() == 200
    }
    :set_number(language, choice, number) => {
      edit section = @sections[Int(language)]
      if section.is_empty() { return }
      edit page = section[Int(choice) % section.size]
      page.number = number
      body = `{"number":` + json.encode(page.number) + "}"
      expect editor().patch("{@book}/pages/{page.name}", body).status() == 200
    }
    :correct_numbers => @correct_numbers()
    :set_front_matter(language, has_some) => {
      @front_matter[Int(language)] = 2 * Int(has_some)
      body = json.object().put(language.name, 2 * Int(has_some)).finish()
      expect editor().put("{@book}/front_matter", body).status() == 200
    }
    :refold(first, second) => {
      @stocks = [first]
      if second is some(stock) { @stocks.push(stock) }
      body = json.object().put("foldings", @stocks.map(stock => "{stock.name}")).finish()
      expect printer().put("{@book}/foldings", body).status() == 200
    }
    :allow(spare_sheets) => {
      @spare_sheets = spare_sheets
      body = json.object().put("spare_sheets", @spare_sheets).finish()
      expect printer().put("{@book}/foldings", body).status() == 200
    }
    :make_plate(choice) => {
      ids = plate_ids(@book, "to_make")
      if not ids.is_empty() { @make(ids[Int(choice) % ids.size]) }
    }
    :make_all => for id in plate_ids(@book, "to_make") { @make(id) }
    :scrap_plate(choice) => {
      if @plates.is_empty() { return }
      id = copy @plates.key_at(Int(choice) % @plates.size)
      expect report_scrapped(@book, id).status() == 204
      _ = @plates.swap_remove(id)
    }
    :crash => {
      kill()
      start([])
    }
  }
}

// The number that a reader counts for the page, unless it's in the front matter.
fn Shop.counted(self, shown: ShownBook, language: Language, name: Str) -> Int? {
  var slots = shown.sheets.flat_map(sheet => copy sheet.pages)
  if language is :arabic { slots.reverse() }
  slots.remove_range(0, min(@front_matter[Int(language)], slots.size))
  slots.find_where(slot => slot == name).map(at => at + 1)
}

// Gives each page after the front matter the number of its slot, by corrections.
fn Shop.correct_numbers(edit self) {
  shown = @shown()
  for language in Language.all {
    for at, page in copy @sections[Int(language)] {
      number = @counted(shown, language, page.name) else continue
      if page.number == number { continue }
      @sections[Int(language)][at].number = number
      expect editor().put("{@book}/pages/{page.name}?number={number}", page.file, :text).status()
        == 200
    }
  }
}

fn Shop.misnumbered(self, shown: ShownBook) -> List<Misnumbered> {
  Language.all.flat_map(language => @sections[Int(language)].filter_map(page => {
    number = try page.number
    needs = @counted(shown, language, page.name)
    if needs == number { none } else { some(Misnumbered { page: page.name, number, needs }) }
  }))
}

fn Shop.shown(self) -> ShownBook { decoded<ShownBook>(editor().get(@book)) }

fn Shop.lists(self) -> Lists { decoded<Lists>(printer().get("{@book}/plates")) }

fn Shop.ticket(self, id: Str) -> Ticket { decoded<Ticket>(printer().get("{@book}/plates/{id}")) }

fn Shop.page(self, name: Str) -> Page {
  @sections.flat_map(section => copy section).first_where(page => page.name == name)
    else panic("the editors have no page {name}")
}

fn Shop.plate(self, id: Str) -> Plate { @plates.get(id) else panic("the printer has no {id}") }

// The file has to arrive under the page's name, whether a tool goes by the path or the header.
fn Position.download(self) -> Text {
  reply = printer().get(@url)
  expect @url.cut('?').0.ends_with("/{@page}")
  expect reply.header("content-disposition").contains("filename=\"{@page}\"")
  reply.body
}

fn Ticket.download(self) -> Plate {
  Plate {
    image: @rows.map(row => row.map(at => at.map(it => (it.download(), it.rotation)))),
    names: @rows.flat_map(row => row.map(at => at?.page)),
  }
}

fn Shop.make(edit self, id: Str) {
  plate = @ticket(id).download()
  superseded = plate_ids(@book, "obsolete")
    .filter(other => @plate(other).names.any(name => name is not none and plate.names.has(name)))
  expect decoded<Acknowledged>(report_made(@book, id)).replaced.sorted() == superseded.sorted()
  @plates[id] = plate
}

// What the folding table says belongs on one side of a sheet.
fn Shop.plate_for(self, sheet: ShownSheet, side: Str) -> Plate {
  rows = if side == "front" { sheet.folding.table().front } else { sheet.folding.table().back }
  Plate {
    image: rows.map(row => {
      row.map(at => sheet.pages[at.page - 1].map(name => (@page(name).file, at.rotation)))
    }),
    names: rows.flat_map(row => row.map(at => sheet.pages[at.page - 1])),
  }
}

// `slots` start at the section's own cover.
fn check_reading(slots: [Text?], section: [Page]) {
  var earlier = -1
  for number, page in section {
    at = slots.find(page.name) else panic("{page.name} is on no sheet")
    expect at > earlier
    expect at == earlier + 1 or (number > 0 and page.opening is not :run_on)
    expect at % 2 == 0 or page.opening is not :recto
    earlier = at
  }
}

fn fewest_slots(section: [Page]) -> Int {
  var count = 0
  for page in section {
    count = 1 + if page.opening is :recto { count.round_up(2) } else { count }
  }

  count
}

fn Stock.pages(self) -> Int {
  if self is :leaf { 2 } else { 8 }
}

fn Shop.check_layout(self, shown: ShownBook) {
  expect [shown.english, shown.arabic] == @sections.map(it => it.map(page => ShownPage {
    name: page.name,
    start: page.opening,
    number: page.number,
  }))

  expect shown.misnumbered == @misnumbered(shown)
  expect shown.sheets.all(sheet => @stocks.has(sheet.folding))

  slots = shown.sheets.flat_map(sheet => copy sheet.pages)
  expect slots.count(slot => slot is not none) == @sections.sum(section => section.size)
  check_reading(slots, @sections[0])
  check_reading(slots.reversed(), @sections[1])

  spare = slots.size - @sections.sum(section => fewest_slots(section))
  expect shown.spare_sheets == @spare_sheets
  expect @stocks.any(stock => spare < (1 + @spare_sheets) * stock.pages())
}

fn Shop.check_plates(self, shown: ShownBook) {
  Lists { to_make, made, waiting, obsolete } = @lists()
  expect (made + obsolete).map(it => it.id).sorted() == @plates.keys().sorted()
  expect obsolete.all(it => it.pages == @plate(it.id).names)
  sides = (to_make + made).map(it => (it.sheet, it.side == "back"))
    + waiting.map(it => (it.sheet, it.side == "back"))
  expect sides.sorted() == List.filled_by(2 * shown.sheets.size, at => (at / 2 + 1, at % 2 == 1))

  wrong = @misnumbered(shown)
  for listed in waiting {
    expect listed.pages == @plate_for(shown.sheets[listed.sheet - 1], listed.side).names
    expect wrong.any(entry => listed.pages.has(entry.page))
  }

  for listed in to_make + made {
    expect not wrong.any(entry => listed.pages.has(entry.page))
    ticket = @ticket(listed.id)
    expect (ticket.revision, ticket.sheet, ticket.side)
      == (shown.revision, listed.sheet, listed.side)

    wanted = @plate_for(shown.sheets[listed.sheet - 1], listed.side)
    expect ticket.download() == wanted and listed.pages == wanted.names
    if made.has(listed) {
      expect @plate(listed.id).image == wanted.image
    } else {
      expect obsolete.all(unused => @plate(unused.id).image != wanted.image)
    }
  }
}

fn Shop.act_and_check(edit self, action: Action) {
  (earlier, sections, stocks) = (@shown(), copy @sections, copy @stocks)
  front_matter = @front_matter
  @act(action)
  shown = @shown()
  is_changed = @sections != sections
    or @front_matter != front_matter
    or @stocks != stocks
    or @spare_sheets != earlier.spare_sheets
  revisions = if action is :correct_numbers {
    @sections.flat_map(it => copy it).count(page => not sections.any(it => it.has(page)))
  } else {
    Int(is_changed)
  }

  expect shown.revision == earlier.revision + revisions
  if action is :correct(..) | :correct_numbers or not is_changed {
    expect shown.sheets == earlier.sheets
  }

  @check_layout(shown)
  @check_plates(shown)
}

// Returns the files from the English cover on. Folding turns each cell by the table's rotation.
fn Shop.print_and_fold(self) -> List<Text> {
  sheets = @shown().sheets
  var printed = List<(Int, Int, Text)>()
  for listed in @lists().made {
    folding = sheets[listed.sheet - 1].folding.table()
    for row, cells in if listed.side == "front" { folding.front } else { folding.back } {
      for column, at in cells {
        (file, rotation) = @plate(listed.id).image[row][column] else continue
        expect rotation == at.rotation
        printed.push((listed.sheet, at.page, file))
      }
    }
  }

  printed.sorted().map(((_, _, file)) => file)
}

fn play(actions: [Action]) {
  with_server(() => {
    var shop = Shop.open()
    for text in 0..4 {
      for language in Language.all { shop.act(:add(language, u8(text), :run_on, text)) }
    }

    shop.act(:make_all)
    for action in actions { shop.act_and_check(action) }

    // The editors have to deal with the misnumbered pages before the book can be printed.
    while shop.shown().misnumbered.first() is some(entry) {
      expect editor().patch("{shop.book}/pages/{entry.page}", `{"number":null}`).status() == 200
    }

    shop.act(:make_all)
    expected = shop.sections[0] + shop.sections[1].reversed()
    expect shop.print_and_fold() == expected.map(page => page.file)
  })
}

test "the printed book reads as the editors left it" (actions: Actions) {
  set_time_limit(120s)
  play(actions)
}

test "the printed book is right after a move, a new start and each change of tables" {
  set_time_limit(120s)
  play([
    :move(:english, 3, 3, none),
    :refold(:turned, none),
    :make_all,
    :refold(:oblong, none),
    :move(:arabic, 0, 2, :recto),
    :set_start(:english, 1, :recto),
    :refold(:quarto, :leaf),
    :make_all,
    :correct(:arabic, 1, 0),
    :make_plate(0),
    :scrap_plate(0),
  ])
}

test "the printed book is right as spare sheets are allowed, used and taken back" {
  set_time_limit(120s)
  play([
    :refold(:leaf, none),
    :allow(2),
    :set_start(:english, 1, :recto),
    :set_start(:arabic, 1, :recto),
    :make_all,
    :remove(:english, 3),
    :set_start(:arabic, 1, :any_side),
    :crash,
    :allow(1),
    :allow(0),
  ])
}

test "the printed book is right as pages get numbers, move and are renumbered" {
  set_time_limit(120s)
  play([
    :correct_numbers,
    :set_start(:arabic, 2, :any_side),
    :add(:english, 1, :run_on, 0),
    :make_all,
    :remove(:arabic, 1),
    :set_front_matter(:english, true),
    :crash,
    :correct_numbers,
    :set_number(:arabic, 2, 8),
    :set_number(:english, 0, none),
    :allow(1),
  ])
}
