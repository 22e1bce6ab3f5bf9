// Where the pages' numbers want them to lie.
//
// An Arabic page's number counts from the far cover, and the search doesn't know where that is
// until it has finished. So from the first Arabic page whose number could be right, called the
// anchor, it counts slots as if the book were the longest that's allowed. A draft skips ahead as it
// places the anchor, by the slots that its own book does without, and then has to end at that far
// cover.
part of search

// The slots at which a page isn't misnumbered.
type Target = anywhere | nowhere | only(Int)

fn Target.is_missed_at(self, position: Int) -> Bool {
  match self {
    :anywhere => false
    :nowhere => true
    :only(slot) => slot != position
  }
}

// `by_page` is in binding order. The pages from `first_free` up to `anchor` have no one slot to aim
// for. If no page is the anchor, it's the number of pages.
data Targets { by_page: List<Target>, first_free: Int, anchor: Int, longest: Int }

fn Targets.new(manuscript: Manuscript, foldings: [Folding], room: Room) -> Targets {
  pages = manuscript.binding_order()
  longest = longest_book(foldings, room.max_slots)
  spare = longest - room.packed_size()
  by_page: List<Target> = List.filled_by(pages.size, at => {
    number = pages[at].number else return :anywhere
    (slot, stray) = match pages[at].section {
      :english => {
        slot = manuscript.front_matter.english + number - 1
        (slot, slot - room.packed[at])
      }
      :arabic => {
        slot = longest - manuscript.front_matter.arabic - number
        (slot, room.packed[at] + spare - slot)
      }
    }

    // A page can only stray away from its cover: by the spare slots, and by one more if it takes
    // the blank that a recto would need.
    if 0 <= stray <= spare + 1 { :only(slot) } else { :nowhere }
  })

  english = pages.count(page => page.section is :english)
  last_english = by_page[..english].find_last_where(target => target is :only(_))
  first_arabic = by_page[english..].find_where(target => target is :only(_))
  Targets {
    by_page,
    first_free: last_english.map(at => at + 1) else 0,
    anchor: first_arabic.map(at => english + at) else pages.size,
    longest,
  }
}

// The most slots that whole sheets can add up to, within a limit.
fn longest_book(foldings: [Folding], max_slots: Int) -> Int {
  var is_possible: List<Bool> = [true]
  for slots in 1..=max_slots {
    is_possible.push(foldings.any(folding => is_possible.get(slots - folding.size()) == true))
  }

  is_possible.find_last_where(it => it) else panic("a book can have no sheets")
}

// Whether the pages after the first `placed` could all move, and keep their numbers.
fn Targets.is_free(self, placed: Int) -> Bool { @first_free <= placed <= @anchor }

fn Targets.has_anchor(self) -> Bool { @anchor < @by_page.size }

// Whether a book could end at this slot.
fn Targets.may_end_at(self, end: Int) -> Bool { not @has_anchor() or end == @longest }

// The fewest pages that still have to be misnumbered, for each number of pages that have been
// placed and each slot that the next could go in. Sheets and plates have no bearing on that, so
// it's quick to work out first, and the search can then drop any draft that would misnumber an
// extra page.
data Outlook { rows: List<OutlookRow>, fewest: Int }
data OutlookRow { first_slot: Int, counts: List<Int> }

// A count of at least this means that the book can't be finished.
const hopeless = max_pages + 1

fn OutlookRow.at(self, position: Int) -> Int { @counts.get(position - @first_slot) else hopeless }

fn Outlook.new(queue: Queue, targets: Targets, room: Room) -> Outlook {
  var rows = List<OutlookRow>()
  for placed in reverse 0..queue.pages.size + 1 {
    (first_slot, last_slot) = (room.packed[placed] - 1, room.latest[placed])
    var row = OutlookRow { first_slot, counts: List.filled(last_slot - first_slot + 1, hopeless) }
    for position in reverse first_slot..last_slot + 1 {
      var count = if rows.last() is none and position == targets.longest { 0 } else { hopeless }
      if rows.last() is some(after) and queue.pages[placed].may_lie_at(position) {
        count = after.at(position + 1) + Int(targets.by_page[placed].is_missed_at(position))
      }

      if queue.allows_blank[placed] { count = min(count, row.at(position + 1)) }
      if placed == targets.anchor { count = min(count, row.at(position + 2)) }
      row.counts[position - first_slot] = count
    }

    rows.push(row)
  }

  rows.reverse()
  fewest = rows[0].at(0)
  Outlook { rows, fewest }
}

// Whether a draft whose next slot is `position` can be finished with the fewest misnumbered pages.
fn Outlook.allows(self, draft: Draft, position: Int) -> Bool {
  draft.cost.count(:misnumbered_pages) + @rows[draft.placed].at(position) <= @fewest
}

// The fewest pages that any layout in this room misnumbers.
pub fn fewest_misnumbered(manuscript: Manuscript, foldings: [Folding], room: Room) -> Int {
  Outlook(queue_of(manuscript), Targets(manuscript, foldings, room), room).fewest
}
