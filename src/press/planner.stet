// Chooses a book's sheets, and where its blanks go, so that the fewest pages are misnumbered,
// and then so that the printer makes the fewest plates.
//
// It's a shortest-path search from the English cover to the Arabic one. Each slot gets the next
// page or a blank, and of two drafts that would go on alike, the cheaper is kept. No page can stray
// more than three sheets from where tight packing puts it, so few drafts are alive at a time, apart
// from those that still match one of the printer's plates.
part pile, targets

import ./folding { Folding, Side }
import ./manuscript { Manuscript, Page, max_pages }
import ./planner/cost { Cost }
import ./planner/price { Priced }
import ./planner/room { Room, rooms_for }
import ./plate { Forme }
import ./plate_index { Matches, Matching, PageNumber, PlateIndex, blank, no_matches }
import ./sheet { Sheet, SheetPlan, SpareSheets, bind, is_well_spaced }

// Plates whose files are all over the book, as a placeholder is, fit in too many ways to try. So a
// search by file gives up if it has more drafts than this at one slot, for each sheet that pages
// may stray.
const max_drafts_by_file = 256

// Of the layouts that have less than 1 + `spare_sheets` largest sheets to spare, this prefers the
// one with the fewest misnumbered pages, then the fewest plates to make, then the least paper, then
// the fewest sheets, and then the one whose pages are nearest to their covers. A side with a
// misnumbered page counts as a plate to make.
//
// The search doesn't track how often it uses one plate, though each side needs its own. So among
// layouts with as many plates to make, it relies on as few blank plates as it can. It can still
// miscount, but the layout never needs more plates than if the printer had no blank ones, or than
// the book's `present` sheets would, if those are still allowed.
pub fn plan(
  manuscript: Manuscript,
  foldings: [Folding],
  spare_sheets: SpareSheets,
  made: [Forme],
  present: [Sheet] = [],
) -> List<SheetPlan> {
  require not foldings.is_empty()
  claim every planned in result { foldings.has(planned.folding) }

  rooms = rooms_for(manuscript, foldings, spare_sheets)

  // With no blank plate and no shared file, the search can't miscount.
  has_blank_plate = made.any(forme => forme.plate.is_blank())
  if spare_sheets == 0 and not has_blank_plate and not needs_search_by_file(manuscript, made) {
    return cheapest(manuscript, foldings, rooms, made, :by_page)[0]
  }

  found = proposals(manuscript, foldings, rooms, made)
  without_blanks = if has_blank_plate and not found.are_best {
    printed = made.filter(forme => not forme.plate.is_blank())
    proposals(manuscript, foldings, rooms, printed).layouts
  } else {
    []
  }

  staying =
    staying_put(manuscript, foldings, present).map(sheets => Priced(manuscript, sheets, made))

  // A search that miscounts, or that avoids a blank plate, may take a sheet that saves no plate, so
  // each allowance has to beat the lower ones. The other layouts only win if they save a plate,
  // since a book with no numbers is otherwise laid out as it always was.
  var best = copy found.layouts[0]
  for spare, layout in found.layouts {
    if (layout.cost.down_to(:plates), layout.cost.count(:paper))
        < (best.cost.down_to(:plates), best.cost.count(:paper)) {
      best = layout
    }

    if staying is some(other)
        and other.cost.down_to(:plates) < best.cost.down_to(:plates)
        and rooms[spare].fits(other.sheets) {
      best = other
    }

    if without_blanks.get(spare) is some(other)
        and other.cost.down_to(:plates) < best.cost.down_to(:plates) {
      best = Priced(manuscript, other.sheets, made)
    }
  }

  best.sheets
}

// The layout that leaves each page where it lies, unless the pages, their starts or the tables rule
// that out. It may have too many spare slots.
fn staying_put(manuscript: Manuscript, foldings: [Folding], present: [Sheet]) -> List<SheetPlan>? {
  claim if result is some(layout) {
    every planned in layout { foldings.has(planned.folding) }
  }

  pages = manuscript.binding_order()
  names = present.flat_map(sheet => sheet.slots.filter_map(slot => slot?.name))
  if names != pages.map(page => page.name) { return none }

  layout = present.map(sheet => sheet.plan())
  has_tables = layout.all(planned => foldings.has(planned.folding))
  if has_tables and is_well_spaced(bind(pages, layout)) { layout } else { none }
}

// A layout for each number of spare sheets. If they `are_best`, no other is cheaper down to
// the plates.
data Proposals { layouts: List<Priced>, are_best: Bool }

// A search by page overlooks a plate that would do for other pages. One by file doesn't, but it may
// count on one plate for two sides that are alike. So either layout may be the cheaper.
fn proposals(
  manuscript: Manuscript,
  foldings: [Folding],
  rooms: [Room],
  made: [Forme],
) -> Proposals {
  claim every layout in result.layouts {
    every planned in layout.sheets { foldings.has(planned.folding) }
  }

  matching: Matching = if needs_search_by_file(manuscript, made) { :by_file } else { :by_page }
  hopeful = cheapest(manuscript, foldings, rooms, made, matching)
    .map(sheets => Priced(manuscript, sheets, made))

  // That search counted every plate that fits, so if it counted none twice, nothing can beat it.
  are_best = hopeful.size == rooms.size and not hopeful.any(layout => layout.runs_short)
  if are_best or matching is :by_page { return Proposals { layouts: hopeful, are_best } }

  var layouts = cheapest(manuscript, foldings, rooms, made, :by_page)
    .map(sheets => Priced(manuscript, sheets, made))
  for spare, other in hopeful {
    if other.cost.down_to(:paper) <= layouts[spare].cost.down_to(:paper) { layouts[spare] = other }
  }

  Proposals { layouts, are_best }
}

// Otherwise a search by page would find the same.
fn needs_search_by_file(manuscript: Manuscript, made: [Forme]) -> Bool {
  not made.is_empty()
    and Set.of(manuscript.pages.map(page => page.sha256)).size < manuscript.pages.size
}

// Returns a layout for each of the rooms, but stops short of those
// for which the search gives up. Only one by file does.
fn cheapest(
  manuscript: Manuscript,
  foldings: [Folding],
  rooms: [Room],
  made: [Forme],
  matching: Matching,
) -> List<List<SheetPlan>> {
  claim every layout in result {
    every planned in layout { foldings.has(planned.folding) }
  }

  // Where numbers can be right depends on the allowance, so each may need a search of its own. The
  // lowest goes first, since it's the quickest to give up.
  if manuscript.has_numbers() {
    tightest = search(manuscript, foldings, rooms[0], made, matching) else return []
    var layouts = List<List<SheetPlan>>()
    for spare in reverse 1..rooms.size {
      if layouts.last() is some(higher) and will_do(higher, manuscript, foldings, rooms, spare) {
        layouts.push(higher)
      } else if search(manuscript, foldings, rooms[spare], made, matching) is some(found) {
        layouts.push(found.best_layout(foldings, rooms[spare]))
      } else {
        layouts.clear()
      }
    }

    layouts.push(tightest.best_layout(foldings, rooms[0]))
    return layouts.reversed()
  }

  for most in reverse 0..rooms.size {
    found = search(manuscript, foldings, rooms[most], made, matching) else continue
    return List.filled_by(most + 1, spare => found.best_layout(foldings, rooms[spare]))
  }

  []
}

// Whether the layout for one more spare sheet can stand in for that of `spare`. It can if it
// doesn't use that sheet, or if any layout without it would lose by misnumbering more pages.
fn will_do(
  higher: [SheetPlan],
  manuscript: Manuscript,
  foldings: [Folding],
  rooms: [Room],
  spare: Int,
) -> Bool {
  rooms[spare].fits(higher)
    or fewest_misnumbered(manuscript, foldings, rooms[spare])
      > fewest_misnumbered(manuscript, foldings, rooms[spare + 1])
}

// `ending_at[n]` has the best drafts whose sheets end at slot n.
data Found { ending_at: List<List<Draft>>, targets: Targets }

// Returns none if it gives up.
fn search(
  manuscript: Manuscript,
  foldings: [Folding],
  room: Room,
  made: [Forme],
  matching: Matching,
) -> Found? {
  var index = PlateIndex(manuscript.binding_order(), matching)
  var tables = foldings.map(folding => Table(folding, made, edit index))
  max_drafts = if matching is :by_file {
    some((1 + room.spare_sheets) * max_drafts_by_file)
  } else {
    none
  }

  targets = Targets(manuscript, foldings, room)
  queue = queue_of(manuscript)
  outlook = if manuscript.has_numbers() { some(Outlook(queue, targets, room)) } else { none }

  rules = Search { queue, targets, outlook, room, index, max_drafts }

  var ending_at = List.filled(room.max_slots() + 1, List<Draft>())
  ending_at[0].push(Draft {})
  var shorter = Map<Int, Int>(), pile = Pile(rules.index)
  for start in 0..room.max_slots() by 2 {
    ended = rules.worth_extending(ending_at[start], edit shorter)
    if ended.is_empty() and not targets.has_anchor() { continue }
    for number in 0..tables.size {
      end = start + tables[number].size
      if end > room.max_slots() { continue }
      for draft in try rules.add_sheet(ended, start, edit tables[number], edit pile) {
        offer(edit ending_at[end], Draft { ..draft, table: number })
      }
    }
  }

  Found { ending_at, targets }
}

// Whatever can follow a draft can also follow a shorter one with the same pages, on less paper. So
// unless that could misnumber a page, the longer one is only worth extending if it's cheaper in
// what counts for more than paper. `shorter` has that cost for the shorter drafts, by how many
// pages they've placed.
fn Search.worth_extending(self, drafts: [Draft], edit shorter: Map<Int, Int>) -> List<Draft> {
  var kept = List<Draft>()
  for draft in drafts {
    if @targets.is_free(draft.placed) {
      cost = draft.cost.down_to(:blank_plates_reused)
      if shorter.get(draft.placed) is some(lowest) and lowest <= cost { continue }
      shorter[draft.placed] = cost
    }

    kept.push(draft)
  }

  kept
}

// `matches` are the plates that fit the whole side.
fn pay_for_side(edit cost: Cost, matches: Matches, is_blank: Bool) {
  if matches == no_matches { cost.add(:plates) } else if is_blank { cost.add(:blank_plates_reused) }
}

// A layout of the first `placed` pages. The fields after `cost` are about its last sheet.
data Draft {
  placed: Int = 0,
  cost: Cost = Cost(),
  table: Int = 0,
  filled: u64 = 0,  // a bit for each slot that has a page
  front: Matches = no_matches,
  back: Matches = no_matches,
}

// Whether the two would go on alike, so that only the cheaper is worth keeping.
fn Draft.is_like(self, other: Draft) -> Bool {
  @placed == other.placed and @front == other.front and @back == other.back
}

// A folding table, with a bit for each slot that's on the back, and the plates that fit each side.
// For each slot, `at_anchor` has the best drafts that have reached the anchor there, on any sheet
// that the search has tried so far.
data Table {
  size: Int,
  back_slots: u64,
  front: Matches,
  back: Matches,
  at_anchor: List<List<Draft>>,
}

fn Table.new(folding: Folding, made: [Forme], edit index: PlateIndex) -> Table {
  var back_slots: u64 = 0
  for cell in folding.back { back_slots |= u64(1) << (cell.page - 1) }
  front = index.add_side(folding, :front, made)
  back = index.add_side(folding, :back, made)
  at_anchor = List.filled(folding.size(), List<Draft>())
  Table { size: folding.size(), back_slots, front, back, at_anchor }
}

// The pages in binding order. `allows_blank` has one more item, for after the last page.
data Queue { pages: List<Queued>, allows_blank: List<Bool> }
data Queued { is_english: Bool, needs_recto: Bool }

// Every sheet has an even number of slots, so the Arabic section's rectos are the odd ones.
fn Queued.may_lie_at(self, position: Int) -> Bool {
  not @needs_recto or (position % 2 == 0) == @is_english
}

fn queue_of(manuscript: Manuscript) -> Queue {
  pages = manuscript.binding_order()
    .map(page => Queued { is_english: page.section is :english, needs_recto: page.start is :recto })

  between_sections: List<Bool> = [true]
  allows_blank = openings(manuscript.section(:english))
    + between_sections
    + openings(manuscript.section(:arabic)).reversed()
  Queue { pages, allows_blank }
}

// Whether a blank may come before each page, in reading order. None may come before the first.
fn openings(section: [Page]) -> List<Bool> {
  List.filled_by(section.size, at => at > 0 and section[at].start is not :run_on)
}

data Search {
  queue: Queue,
  targets: Targets,
  outlook: Outlook?,
  room: Room,
  index: PlateIndex,
  max_drafts: Int?,
}

// Extends the drafts that end at the slot `start` by one sheet, in each way that's worth keeping.
fn Search.add_sheet(
  self,
  ended: [Draft],
  start: Int,
  edit table: Table,
  edit pile: Pile,
) -> List<Draft>? {
  var drafts =
    ended.map(draft => Draft { ..draft, filled: 0, front: table.front, back: table.back })
  for slot in 0..table.size {
    side: Side = if has_slot(table.back_slots, slot) { :back } else { :front }
    position = start + slot
    for group in drafts.chunks_by(draft => draft.placed) {
      placed = group[0].placed
      if @queue.allows_blank[placed] and position < @room.latest_slot(placed) {
        for draft in group { pile.offer(@printed(draft, side, blank)) }
      }

      if placed == @queue.pages.size { continue }
      if placed == @targets.anchor {
        for draft in group { offer(edit table.at_anchor[slot], draft) }
      } else if @queue.pages[placed].may_lie_at(position) {
        for draft in group { pile.offer(@with_next_page(draft, side, slot, position)) }
      }
    }

    pile.empty_into(edit drafts)

    // Those from an earlier sheet skip ahead to this one.
    for draft in table.at_anchor[slot] {
      if position >= @room.latest_slot(draft.placed)
          or not @queue.pages[draft.placed].may_lie_at(position) {
        break
      }

      offer(edit drafts, @with_next_page(draft, side, slot, position))
    }

    if @outlook is some(outlook) { drafts.retain(draft => outlook.allows(draft, position + 1)) }
    if @max_drafts is some(most) and drafts.size > most { return none }
  }

  for edit draft in drafts {
    pay_for_side(edit draft.cost, draft.front, is_blank: (draft.filled & ~table.back_slots) == 0)
    pay_for_side(edit draft.cost, draft.back, is_blank: (draft.filled & table.back_slots) == 0)
    draft.cost.add(:paper, table.size)
    draft.cost.add(:sheets)
    draft.front = no_matches
    draft.back = no_matches
  }

  drafts
}

inline fn Search.with_next_page(self, draft: Draft, side: Side, slot: Int, position: Int) -> Draft {
  var longer = @printed(draft, side, draft.placed)
  if @targets.by_page[draft.placed].is_missed_at(position) {
    longer.cost.add(:misnumbered_pages)
    if side is :front { longer.front = no_matches } else { longer.back = no_matches }
  }

  longer.placed += 1
  longer.filled |= u64(1) << slot
  longer.cost.drift += if @queue.pages[draft.placed].is_english { position } else { -position }
  longer
}

fn has_slot(slots: u64, slot: Int) -> Bool { ((slots >> slot) & 1) == 1 }

inline fn Search.printed(self, draft: Draft, side: Side, page: PageNumber) -> Draft {
  match side {
    :front => Draft { ..draft, front: @index.narrowed(draft.front, page) }
    :back => Draft { ..draft, back: @index.narrowed(draft.back, page) }
  }
}

// Adds a draft, unless one that's alike is as cheap. The list stays sorted by `placed`, and drafts
// arrive nearly in that order, so this only looks at the last few.
fn offer(edit drafts: List<Draft>, new: Draft) {
  var at = drafts.size
  while at > 0 and drafts[at - 1].placed >= new.placed {
    at -= 1
    other = drafts[at]
    if other.is_like(new) {
      if new.cost < other.cost { drafts[at] = new }
      return
    }
  }

  drafts.insert(at, new)
}

// Picks the best finished draft that fits the room, and follows its sheets back to the English
// cover. In a book with no numbers, that room may be smaller than the one that was searched.
fn Found.best_layout(self, foldings: [Folding], room: Room) -> List<SheetPlan> {
  claim every planned in result { foldings.has(planned.folding) }

  page_count = @targets.by_page.size
  var finished = List<(Int, Int)>()
  for end, drafts in @ending_at[..room.max_slots() + 1] {
    if drafts.last() is some(draft) and draft.placed == page_count and @targets.may_end_at(end) {
      finished.push((draft.cost.down_to(:blank_plates_reused), end))
    }
  }

  (_, best_end) = finished.min() else panic("the tightly packed layout always fits")
  var sheets = List<SheetPlan>(), end = best_end, placed = page_count
  while end > 0 {
    draft = @ending_at[end].first_where(other => other.placed == placed)
      else panic("each draft extends an earlier one")
    folding = foldings[draft.table]
    is_filled = List.filled_by(folding.size(), slot => has_slot(draft.filled, slot))
    placed -= is_filled.count(it => it)

    // Before the anchor, no slots have been skipped.
    end = (if placed <= @targets.anchor { draft.cost.count(:paper) } else { end }) - is_filled.size
    sheets.push(SheetPlan { folding, is_filled })
  }

  sheets.reversed()
}
