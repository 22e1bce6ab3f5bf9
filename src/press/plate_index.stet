// Tells the planner, as it fills a sheet slot by slot, whether each side can still come out as a
// plate that the printer has. It's a trie of each plate's files, in the order of their slots.
import ./folding { Folding, Side }
import ./manuscript { Page }
import ./plate { Plate }

// A number for each of the book's files, since those are quicker to look up than hashes.
pub type FileNumber = Int
pub const blank: FileNumber = 0

// The plates that agree with the slots that have been filled so far.
pub type Matches = Int
pub const no_matches: Matches = 0

pub type PlateIndex {
  files: Map<Text, FileNumber>,
  children: Map<(Matches, FileNumber), Matches> = Map(),
  node_count: Int = 0,
}

pub fn PlateIndex.new(pages: [Page]) -> PlateIndex {
  var files = Map<Text, FileNumber>()
  for at, page in pages { files[page.sha256] = at + 1 }
  PlateIndex { files }
}

pub fn PlateIndex.file_of(self, page: Page) -> FileNumber {
  @files.get(page.sha256) else panic("the page isn't one of the book's")
}

// Adds the plates that could print this side, and returns them as the matches for an empty sheet.
pub fn PlateIndex.add_side(edit self, folding: Folding, side: Side, plates: [Plate]) -> Matches {
  @node_count += 1
  root = @node_count
  for plate in plates {
    var node = root
    for file in @files_by_slot(plate, folding, side) else continue {
      if not @children.has((node, file)) {
        @node_count += 1
        @children[(node, file)] = @node_count
      }

      node = @narrowed(node, file)
    }
  }

  root
}

// The matches that are left once the side's next slot has this file.
pub fn PlateIndex.narrowed(self, matches: Matches, file: FileNumber) -> Matches {
  if matches == no_matches { no_matches } else { @children.get((matches, file)) else no_matches }
}

// Returns none if the plate doesn't fit this side, or has a file that's no longer in the book.
fn PlateIndex.files_by_slot(self, plate: Plate, folding: Folding, side: Side) -> List<FileNumber>? {
  cells = folding.cells(side)
  if plate.columns != folding.columns or plate.prints.size != cells.size { return none }

  var numbered = List<(Int, FileNumber)>()
  for at, cell in cells {
    if plate.prints[at] is some(print) {
      if print.rotation != cell.rotation { return none }
      numbered.push((cell.page, try @files.get(print.sha256)))
    } else {
      numbered.push((cell.page, blank))
    }
  }

  numbered.sorted().map(((_, file)) => file)
}
