// Where the pages' numbers want them to lie.
part of planner

// The slots at which a page isn't misnumbered.
type Target = anywhere | nowhere | only(Int)

fn Target.is_missed_at(self, position: Int) -> Bool {
  match self {
    :anywhere => false
    :nowhere => true
    :only(slot) => slot != position
  }
}

// `by_page` is in binding order. No page from `first_free` on has just one slot to aim for.
data Targets { by_page: List<Target>, first_free: Int }

fn Targets.new(manuscript: Manuscript, packed: [Int], max_spare: Int) -> Targets {
  pages = manuscript.binding_order()
  by_page: List<Target> = List.filled_by(pages.size, at => {
    number = pages[at].number else return :anywhere
    if pages[at].section is :arabic { return :anywhere }

    slot = manuscript.front_matter.english + number - 1
    if packed[at] <= slot <= packed[at] + max_spare { :only(slot) } else { :nowhere }
  })

  last_aimed = by_page.find_last_where(target => target is :only(_)) else -1
  Targets { by_page, first_free: last_aimed + 1 }
}

// Whether the pages after the first `placed` could all move, and keep as many numbers right.
fn Targets.is_free(self, placed: Int) -> Bool { placed >= @first_free }
