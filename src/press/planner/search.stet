// One shortest-path search for a layout, from the English cover to the Arabic one. Each slot gets
// the next page or a blank, and of two drafts that would go on alike, the cheaper is kept. No page
// can stray more than three sheets from where tight packing puts it, so few drafts are alive at a
// time, apart from those that still match one of the printer's plates.
part pile, queue, targets

import ../folding { Folding, Side }
import ../manuscript { Manuscript, Page, max_pages }
import ../plate { Forme }
import ../sheet { SheetPlan }
import ./cost { Cost }
import ./plate_index { Matches, Matching, Place, PlateIndex, blank, no_matches }
import ./room { Room }

// Plates whose files are all over the book, as a placeholder is, fit in too many ways to try. So a
// search by file gives up if it has more drafts than this at one slot, for each sheet that pages
// may stray.
const max_drafts_by_file = 256

// `ending_at[n]` has the best drafts whose sheets end at slot n.
pub type Found { ending_at: List<List<Draft>>, targets: Targets }

// Returns none if it gives up.
pub fn search(
  manuscript: Manuscript,
  foldings: [Folding],
  room: Room,
  made: [Forme],
  matching: Matching,
) -> Found? {
  var index = PlateIndex(manuscript.binding_order(), matching)
  var tables = foldings.map(folding => Table(folding, made, edit index))
  max_drafts = if matching is :by_file {
    some((1 + room.spare_sheets) * max_drafts_by_file)
  } else {
    none
  }

  targets = Targets(manuscript, foldings, room)
  queue = queue_of(manuscript)
  outlook = if manuscript.has_numbers() { some(Outlook(queue, targets, room)) } else { none }

  searcher = Searcher { queue, targets, outlook, room, index, max_drafts }

  var ending_at = List.filled(room.max_slots + 1, List<Draft>())
  ending_at[0].push(Draft {})
  var shorter = Map<Int, Int>(), pile = Pile(searcher.index)
  for start in 0..room.max_slots by 2 {
    ended = searcher.worth_extending(ending_at[start], edit shorter)
    if ended.is_empty() and not targets.has_anchor() { continue }
    for choice in 0..tables.size {
      end = start + tables[choice].size
      if end > room.max_slots { continue }
      for draft in try searcher.add_sheet(ended, start, edit tables[choice], edit pile) {
        offer(edit ending_at[end], Draft { ..draft, table: choice })
      }
    }
  }

  Found { ending_at, targets }
}

// Whatever can follow a draft can also follow a shorter one with the same pages, on less paper. So
// unless that could misnumber a page, the longer one is only worth extending if it's cheaper in
// what counts for more than paper. `shorter` has that cost for the shorter drafts, by how many
// pages they've placed.
fn Searcher.worth_extending(self, drafts: [Draft], edit shorter: Map<Int, Int>) -> List<Draft> {
  var kept = List<Draft>()
  for draft in drafts {
    if @targets.is_free(draft.placed) {
      cost = draft.cost.down_to(:blank_plates_reused)
      if shorter.get(draft.placed) is some(lowest) and lowest <= cost { continue }
      shorter[draft.placed] = cost
    }

    kept.push(draft)
  }

  kept
}

// `matches` are the plates that fit the whole side.
fn pay_for_side(edit cost: Cost, matches: Matches, is_blank: Bool) {
  if matches == no_matches { cost.add(:plates) } else if is_blank { cost.add(:blank_plates_reused) }
}

// A layout of the first `placed` pages. The fields after `cost` are about its last sheet.
data Draft {
  placed: Int = 0,
  cost: Cost = Cost(),
  table: Int = 0,
  filled: u64 = 0,  // a bit for each slot that has a page
  front: Matches = no_matches,
  back: Matches = no_matches,
}

// Whether the two would go on alike, so that only the cheaper is worth keeping.
fn Draft.is_like(self, other: Draft) -> Bool {
  @placed == other.placed and @front == other.front and @back == other.back
}

// A folding table, with a bit for each slot that's on the back, and the plates that fit each side.
// For each slot, `at_anchor` has the best drafts that have reached the anchor there, on any sheet
// that the search has tried so far.
data Table {
  size: Int,
  back_slots: u64,
  front: Matches,
  back: Matches,
  at_anchor: List<List<Draft>>,
}

fn Table.new(folding: Folding, made: [Forme], edit index: PlateIndex) -> Table {
  var back_slots: u64 = 0
  for cell in folding.back { back_slots |= u64(1) << (cell.page - 1) }
  front = index.add_side(folding, :front, made)
  back = index.add_side(folding, :back, made)
  at_anchor = List.filled(folding.size(), List<Draft>())
  Table { size: folding.size(), back_slots, front, back, at_anchor }
}

// What stays the same throughout one search.
data Searcher {
  queue: Queue,
  targets: Targets,
  outlook: Outlook?,
  room: Room,
  index: PlateIndex,
  max_drafts: Int?,
}

// Extends the drafts that end at the slot `start` by one sheet, in each way that's worth keeping.
fn Searcher.add_sheet(
  self,
  ended: [Draft],
  start: Int,
  edit table: Table,
  edit pile: Pile,
) -> List<Draft>? {
  // The planner spends its time in the loop below, which is faster if these are looked up once.
  (latest, pages, allows_blank) = (@room.latest[..], @queue.pages[..], @queue.allows_blank[..])
  var drafts =
    ended.map(draft => Draft { ..draft, filled: 0, front: table.front, back: table.back })
  for slot in 0..table.size {
    side: Side = if has_slot(table.back_slots, slot) { :back } else { :front }
    position = start + slot
    for group in drafts.chunks_by(draft => draft.placed) {
      placed = group[0].placed
      if allows_blank[placed] and position < latest[placed] {
        for draft in group { pile.offer(@printed(draft, side, blank)) }
      }

      if placed == pages.size { continue }
      if placed == @targets.anchor {
        for draft in group { offer(edit table.at_anchor[slot], draft) }
      } else if pages[placed].may_lie_at(position) {
        for draft in group { pile.offer(@with_next_page(draft, side, slot, position)) }
      }
    }

    pile.empty_into(edit drafts)

    // Those from an earlier sheet skip ahead to this one.
    for draft in table.at_anchor[slot] {
      if position >= latest[draft.placed] or not pages[draft.placed].may_lie_at(position) { break }

      offer(edit drafts, @with_next_page(draft, side, slot, position))
    }

    if @outlook is some(outlook) { drafts.retain(draft => outlook.allows(draft, position + 1)) }
    if @max_drafts is some(most) and drafts.size > most { return none }
  }

  for edit draft in drafts {
    pay_for_side(edit draft.cost, draft.front, is_blank: (draft.filled & ~table.back_slots) == 0)
    pay_for_side(edit draft.cost, draft.back, is_blank: (draft.filled & table.back_slots) == 0)
    draft.cost.add(:paper, table.size)
    draft.cost.add(:sheets)
    draft.front = no_matches
    draft.back = no_matches
  }

  drafts
}

inline fn Searcher.with_next_page(
  self,
  draft: Draft,
  side: Side,
  slot: Int,
  position: Int,
) -> Draft {
  var longer = @printed(draft, side, draft.placed)
  if @targets.by_page[draft.placed].is_missed_at(position) {
    longer.cost.add(:misnumbered_pages)
    if side is :front { longer.front = no_matches } else { longer.back = no_matches }
  }

  longer.placed += 1
  longer.filled |= u64(1) << slot
  longer.cost.drift += if @queue.pages[draft.placed].is_english { position } else { -position }
  longer
}

fn has_slot(slots: u64, slot: Int) -> Bool { ((slots >> slot) & 1) == 1 }

inline fn Searcher.printed(self, draft: Draft, side: Side, page: Place) -> Draft {
  match side {
    :front => Draft { ..draft, front: @index.narrowed(draft.front, page) }
    :back => Draft { ..draft, back: @index.narrowed(draft.back, page) }
  }
}

// Adds a draft, unless one that's alike is as cheap. The list stays sorted by `placed`, and drafts
// arrive nearly in that order, so this only looks at the last few.
fn offer(edit drafts: List<Draft>, new: Draft) {
  var at = drafts.size
  while at > 0 and drafts[at - 1].placed >= new.placed {
    at -= 1
    other = drafts[at]
    if other.is_like(new) {
      if new.cost < other.cost { drafts[at] = new }
      return
    }
  }

  drafts.insert(at, new)
}

// Picks the best finished draft that fits the room, and follows its sheets back to the English
// cover. In a book with no numbers, that room may be smaller than the one that was searched.
pub fn Found.best_layout(self, foldings: [Folding], room: Room) -> List<SheetPlan> {
  claim every planned in result { foldings.has(planned.folding) }

  page_count = @targets.by_page.size
  var finished = List<(Int, Int)>()
  for end, drafts in @ending_at[..room.max_slots + 1] {
    if drafts.last() is some(draft) and draft.placed == page_count and @targets.may_end_at(end) {
      finished.push((draft.cost.down_to(:blank_plates_reused), end))
    }
  }

  (_, best_end) = finished.min() else panic("the tightly packed layout always fits")
  var sheets = List<SheetPlan>(), end = best_end, placed = page_count
  while end > 0 {
    draft = @ending_at[end].first_where(other => other.placed == placed)
      else panic("each draft extends an earlier one")
    folding = foldings[draft.table]
    is_filled = List.filled_by(folding.size(), slot => has_slot(draft.filled, slot))
    placed -= is_filled.count(it => it)

    // Before the anchor, no slots have been skipped.
    end = (if placed <= @targets.anchor { draft.cost.count(:paper) } else { end }) - is_filled.size
    sheets.push(SheetPlan { folding, is_filled })
  }

  sheets.reversed()
}
