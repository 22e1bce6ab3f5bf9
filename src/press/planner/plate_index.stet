// Tells the planner, as it fills a sheet slot by slot, whether each side can still come out as a
// plate that the printer has. It's a trie of each plate's pages, in the order of their slots.
import ../folding { Folding, Side }
import ../manuscript { Page }
import ../plate { Forme }

// A page's place in binding order, counting from 0 and leaving out blanks.
pub type Place = Int
pub const blank: Place = -1

// The plates that agree with the slots that have been filled so far.
pub type Matches = Int
pub const no_matches: Matches = 0

// Which pages a plate's print can stand for. The two only differ if pages share a file.
pub type Matching =
  | by_page  // just the one that it was made for, so only a blank plate fits in two places
  | by_file  // any that has its file

// `keys` has each page's key in the trie. Pages that can stand for each other have the same one.
pub type PlateIndex {
  keys: List<Place> = [],
  by_name_and_file: Map<(Text, Text), Place> = Map(),
  by_file: Map<Text, Place> = Map(),
  children: Map<(Matches, Place), Matches> = Map(),
  nodes: List<Node> = [Node {}],  // by their `Matches`, starting with `no_matches`
}

// What may come next. `key_bits` has the bit for each of the node's keys in `children`. Several
// keys share a bit, but it rules out most pages without a lookup.
data Node { after_blank: Matches = no_matches, key_bits: u64 = 0 }

fn bit_for(key: Place) -> u64 { u64(1) << (key & 63) }

pub fn PlateIndex.new(binding_order: [Page], matching: Matching) -> PlateIndex {
  var index = PlateIndex {}
  for place, page in binding_order {
    index.by_name_and_file[(page.name, page.sha256)] = place
    index.by_file[page.sha256] = place
  }

  index.keys = List.filled_by(binding_order.size, place => match matching {
    :by_page => place
    :by_file => index.by_file[binding_order[place].sha256]
  })

  index
}

// Adds the plates that could print this side, and returns them as the matches for an empty sheet.
pub fn PlateIndex.add_side(edit self, folding: Folding, side: Side, made: [Forme]) -> Matches {
  root = @add_node()
  for forme in made {
    pages = @pages_by_slot(forme, folding, side) else continue
    var node = root
    for page in pages {
      if @narrowed(node, page) == no_matches {
        child = @add_node()
        if page == blank {
          @nodes[node].after_blank = child
        } else {
          @nodes[node].key_bits |= bit_for(@keys[page])
          @children[(node, @keys[page])] = child
        }
      }

      node = @narrowed(node, page)
    }
  }

  root
}

pub fn PlateIndex.node_count(self) -> Int { @nodes.size }

fn PlateIndex.add_node(edit self) -> Matches {
  @nodes.push(Node {})
  @nodes.size - 1
}

// The matches that are left once the side's next slot has this page.
pub inline fn PlateIndex.narrowed(self, matches: Matches, page: Place) -> Matches {
  node = @nodes[matches]
  if page == blank { return node.after_blank }
  if (node.key_bits & bit_for(@keys[page])) == 0 { return no_matches }
  @children.get((matches, @keys[page])) else no_matches
}

// Returns none if the plate doesn't fit this side, or has a file that's no longer in the book.
fn PlateIndex.pages_by_slot(self, forme: Forme, folding: Folding, side: Side) -> List<Place>? {
  cells = folding.cells(side)
  if forme.plate.columns != folding.columns or forme.plate.prints.size != cells.size { return none }

  var by_slot = List<(Int, Place)>()
  for at, cell in cells {
    if forme.plate.prints[at] is some(print) {
      if print.rotation != cell.rotation { return none }
      by_slot.push((cell.page, try @page_with(print.sha256, forme.name_at(at))))
    } else {
      by_slot.push((cell.page, blank))
    }
  }

  by_slot.sorted().map(((_, page)) => page)
}

// The page that a file was printed for, or else another that has the file now.
fn PlateIndex.page_with(self, sha256: Str, name: Str) -> Place? {
  @by_name_and_file.get((name, sha256)) else @by_file.get(sha256)
}
