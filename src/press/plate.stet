// What's printed on one side of a sheet.
import codec
import sha256
import ./folding { Cell, Rotation, Side }
import ./manuscript { Page }
import ./name { Name }
import ./sheet { Sheet }

pub data Print { sha256: Text, rotation: Rotation }

// Files and their positions, a row at a time, and nothing else. So two plates are equal exactly
// when one could be used for the other, whichever sheet, table or revision each was made for.
pub data Plate { columns: Int, prints: List<Print?> }

pub fn Plate.is_blank(self) -> Bool { @prints.all(print => print is none) }

// A plate, and the side of a revision that it's for. Sheets count from 1 at the English cover.
pub data Forme { plate: Plate, revision: Int, sheet: Int, side: Side, pages: List<Name?> }

// The name of the page at a position that isn't blank.
pub fn Forme.name_at(self, position: Int) -> Name {
  @pages[position] else panic("each print is of a page")
}

// The page in each of the side's cells.
pub fn pages_on(sheet: Sheet, side: Side) -> List<Page?> {
  sheet.folding.cells(side).map(cell => sheet.slots[cell.page - 1])
}

// Between them, a sheet's two sides print each of its pages and blanks exactly once.
pub proof fn sides_print_each_slot_once(sheet: Sheet) {
  claim is_permutation(pages_on(sheet, :front) + pages_on(sheet, :back), sheet.slots)

  cells = sheet.folding.front + sheet.folding.back
  numbers = cells.map(cell => cell.page)
  in_order = range_list(1, sheet.slots.size + 1)
  prove every number in numbers + in_order {
    numbers.count_of(number) == in_order.count_of(number)
  } by {
    count_of_page(cells, number)
    count_in_range(sheet.slots.size + 1, number)
  }

  permutation_map(numbers, in_order, number => sheet.slots.get(number - 1) else none)
  prove in_order.map(number => sheet.slots.get(number - 1) else none) == sheet.slots
  prove numbers.map(number => sheet.slots.get(number - 1) else none)
    == pages_on(sheet, :front) + pages_on(sheet, :back)
}

proof fn count_of_page(cells: [Cell], number: Int) {
  claim cells.map(cell => cell.page).count_of(number) == cells.count(cell => cell.page == number)
}

proof fn count_in_range(end: Int, number: Int) {
  claim range_list(1, end).count_of(number) == Int(1 <= number < end)
}

pub fn plate_for(sheet: Sheet, side: Side) -> Plate {
  spec cells = if side is :front { sheet.folding.front } else { sheet.folding.back }
  claim result.columns == sheet.folding.columns and result.prints.size == cells.size
  claim every at, cell in cells {
    result.prints[at]?.sha256 == sheet.slots[cell.page - 1]?.sha256
      and if result.prints[at] is some(print) { print.rotation == cell.rotation }
  }

  prints = sheet.folding.cells(side).map(cell => {
    sheet.slots[cell.page - 1].map(page => Print { sha256: page.sha256, rotation: cell.rotation })
  })

  Plate { columns: sheet.folding.columns, prints }
}

// A name for the plate that changes whenever the plate does. Printers keep these, so a later
// release has to give the same ones.
pub fn Plate.fingerprint(self) -> Text {
  var description = "{@columns}"
  for position in @prints {
    description.add(if position is some(print) { " {print.sha256}@{print.rotation}" } else { " -" })
  }

  codec.hex(sha256.sha256(description)[..16])
}
