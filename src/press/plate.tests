import ./folding { Folding }
import ./samples { book_of, folio, manuscript_of, quarto, table_of }

fn sheet_of(words: Str, folding: Folding) -> Sheet {
  book_of(manuscript_of(words), [folding]).sheets[0]
}

fn print_of(name: Str, rotation: Rotation) -> Print? {
  Print { sha256: "file of {name}", rotation }
}

test "a plate has each file where the folding table puts it" {
  sheet = sheet_of("e1 e2 e3 e4 a1 a2", quarto())
  front: List<Print?> = [none, print_of("e4", 180), print_of("a1", 0), print_of("e1", 0)]
  back: List<Print?> = [print_of("e3", 180), none, print_of("e2", 0), print_of("a2", 0)]
  expect plate_for(sheet, :front) == Plate { columns: 2, prints: front }
  expect plate_for(sheet, :back) == Plate { columns: 2, prints: back }
}

test "a different file, position, rotation or grid gives a different fingerprint" {
  sheets = [
    sheet_of("e1", folio()),
    sheet_of("e2", folio()),
    sheet_of("a1", folio()),
    sheet_of("e1", table_of([[1, 4]], [[3, 2]])),
    sheet_of("e1", table_of([[4, -1]], [[2, 3]])),
    sheet_of("e1", table_of([[4], [1]], [[2], [3]])),
  ]

  expect Set.of(sheets.map(sheet => plate_for(sheet, :front).fingerprint())).size == sheets.size
}

test "fingerprints don't change between releases" {
  expect plate_for(sheet_of("e1", folio()), :front).fingerprint()
    == "0c6f094324ace5ee81fe17908c9f3b38"
}

// Every list of that many positions, with two files at each rotation, and blanks.
fn all_prints(size: Int) -> List<List<Print?>> {
  if size == 0 { return [[]] }

  rotations: List<Rotation> = [0, 90, 180, 270]
  var choices: List<Print?> = [none]
  for name in ["e1", "e2"] {
    choices += rotations.map(rotation => print_of(name, rotation))
  }

  all_prints(size - 1).flat_map(rest => choices.map(choice => rest + [choice]))
}

test "no two small plates share a fingerprint" {
  plates = [(1, 1), (1, 2), (2, 2), (1, 4), (2, 4), (4, 4)].flat_map(((columns, size)) => {
    all_prints(size).map(prints => Plate { columns, prints })
  })

  expect Set.of(plates.map(plate => plate.fingerprint())).size == plates.size
}
