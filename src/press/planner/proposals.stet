// Runs the searches that it takes to propose a layout for each number of spare sheets.
import ../folding { Folding }
import ../manuscript { Manuscript }
import ../plate { Forme }
import ../sheet { SheetPlan }
import ./plate_index { Matching }
import ./price { Priced }
import ./room { Room }
import ./search { Found, fewest_misnumbered, search }

// A book to lay out, and the printer's plates. `rooms[n]` is the room with n spare sheets.
pub data Job { manuscript: read Manuscript, foldings: [Folding], rooms: [Room], made: [Forme] }

pub fn Job.priced(self, layout: [SheetPlan]) -> Priced {
  claim result.sheets == layout

  Priced(@manuscript, layout, @made)
}

pub fn Job.has_blank_plate(self) -> Bool { @made.any(forme => forme.plate.is_blank()) }

// Otherwise a search by page would find the same.
fn Job.needs_search_by_file(self) -> Bool {
  not @made.is_empty()
    and Set.of(@manuscript.pages.map(page => page.sha256)).size < @manuscript.pages.size
}

// Whether a search could count one plate for two sides, or overlook one that fits.
pub fn Job.may_miscount(self) -> Bool { @has_blank_plate() or @needs_search_by_file() }

// A layout for each room. If they `are_best`, no other has fewer misnumbered pages or plates.
pub data Proposals { layouts: List<Priced>, are_best: Bool }

// A search by page overlooks a plate that would do for other pages. One by file doesn't, but it may
// count on one plate for two sides that are alike. So either layout may be the cheaper.
pub fn Job.proposals(self) -> Proposals {
  claim every layout in result.layouts {
    every planned in layout.sheets { @foldings.has(planned.folding) }
  }

  matching: Matching = if @needs_search_by_file() { :by_file } else { :by_page }
  hopeful = @search_rooms(matching).map(layout => @priced(layout))

  // That search counted every plate that fits, so if it counted none twice, nothing can beat it.
  are_best = hopeful.size == @rooms.size and not hopeful.any(layout => layout.runs_short)
  if are_best or matching is :by_page { return Proposals { layouts: hopeful, are_best } }

  var layouts = @search_rooms(:by_page).map(layout => @priced(layout))
  for spare, other in hopeful {
    if other.cost.down_to(:paper) <= layouts[spare].cost.down_to(:paper) { layouts[spare] = other }
  }

  Proposals { layouts, are_best }
}

// Returns a layout for each room, but stops short of those in which the search gives up. Only one
// by file does.
pub fn Job.search_rooms(self, matching: Matching) -> List<List<SheetPlan>> {
  claim every layout in result {
    every planned in layout { @foldings.has(planned.folding) }
  }

  if @manuscript.has_numbers() {
    @search_each_room(matching)
  } else {
    @search_largest_room(matching)
  }
}

// In a book with no numbers, the search of one room also finds the best layout in each smaller one.
fn Job.search_largest_room(self, matching: Matching) -> List<List<SheetPlan>> {
  claim every layout in result {
    every planned in layout { @foldings.has(planned.folding) }
  }

  for most in reverse 0..@rooms.size {
    found = @search_in(@rooms[most], matching) else continue
    return @rooms[..most + 1].map(room => found.best_layout(@foldings, room))
  }

  []
}

// Where numbers can be right depends on the room, so each may need a search of its own. The
// smallest goes first, since it's the quickest to give up.
fn Job.search_each_room(self, matching: Matching) -> List<List<SheetPlan>> {
  claim every layout in result {
    every planned in layout { @foldings.has(planned.folding) }
  }

  tightest = @search_in(@rooms[0], matching) else return []
  var layouts = List<List<SheetPlan>>()
  for spare in reverse 1..@rooms.size {
    if layouts.last() is some(roomier) and @can_skip_search(spare, roomier) {
      layouts.push(roomier)
    } else if @search_in(@rooms[spare], matching) is some(found) {
      layouts.push(found.best_layout(@foldings, @rooms[spare]))
    } else {
      layouts.clear()
    }
  }

  layouts.push(tightest.best_layout(@foldings, @rooms[0]))
  layouts.reversed()
}

// `roomier` is the layout for one more spare sheet. It can stand in for this room's if it doesn't
// use that sheet, or if any layout without that sheet would lose to it by misnumbering more pages.
fn Job.can_skip_search(self, spare: Int, roomier: [SheetPlan]) -> Bool {
  @rooms[spare].fits(roomier)
    or fewest_misnumbered(@manuscript, @foldings, @rooms[spare])
      > fewest_misnumbered(@manuscript, @foldings, @rooms[spare + 1])
}

fn Job.search_in(self, room: Room, matching: Matching) -> Found? {
  search(@manuscript, @foldings, room, @made, matching)
}
