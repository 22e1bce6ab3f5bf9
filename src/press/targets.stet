// Where the pages' numbers want them to lie.
//
// An Arabic page's number counts from the far cover, and the search doesn't know where that is
// until it has finished. So from the first Arabic page whose number could be right, called the
// anchor, it counts slots as if the book were the longest that's allowed. A draft skips ahead as it
// places the anchor, by the slots that its own book does without, and then has to end at that far
// cover.
part of planner

// The slots at which a page isn't misnumbered.
type Target = anywhere | nowhere | only(Int)

fn Target.is_missed_at(self, position: Int) -> Bool {
  match self {
    :anywhere => false
    :nowhere => true
    :only(slot) => slot != position
  }
}

// `by_page` is in binding order. The pages from `first_free` up to `anchor` have no one slot to aim
// for. If no page is the anchor, it's the number of pages.
data Targets { by_page: List<Target>, first_free: Int, anchor: Int, longest: Int }

fn Targets.new(
  manuscript: Manuscript,
  foldings: [Folding],
  packed: [Int],
  max_spare: Int,
) -> Targets {
  pages = manuscript.binding_order()
  packed_size = packed[pages.size]
  longest = longest_book(foldings, packed_size + max_spare)
  by_page: List<Target> = List.filled_by(pages.size, at => {
    number = pages[at].number else return :anywhere
    slot = match pages[at].section {
      :english => manuscript.front_matter.english + number - 1
      :arabic => longest - manuscript.front_matter.arabic - number
    }

    // A page may stray one slot further, if it takes the blank that a recto would need.
    if -1 <= slot - packed[at] <= longest - packed_size + 1 { :only(slot) } else { :nowhere }
  })

  english = pages.count(page => page.section is :english)
  last_english = by_page[..english].find_last_where(target => target is :only(_))
  first_arabic = by_page[english..].find_where(target => target is :only(_))
  Targets {
    by_page,
    first_free: last_english.map(at => at + 1) else 0,
    anchor: first_arabic.map(at => english + at) else pages.size,
    longest,
  }
}

// The most slots that whole sheets can add up to, within a limit.
fn longest_book(foldings: [Folding], max_slots: Int) -> Int {
  var is_possible: List<Bool> = [true]
  for slots in 1..=max_slots {
    is_possible.push(foldings.any(folding => is_possible.get(slots - folding.size()) == true))
  }

  is_possible.find_last_where(it => it) else panic("a book can have no sheets")
}

// Whether the pages after the first `placed` could all move, and keep their numbers.
fn Targets.is_free(self, placed: Int) -> Bool { @first_free <= placed <= @anchor }

// Whether a book could end at this slot.
fn Targets.may_end_at(self, end: Int) -> Bool { @anchor == @by_page.size or end == @longest }
