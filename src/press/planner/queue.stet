// The pages that the search has to place, and what their starts allow.
part of search

// The pages in binding order. `allows_blank` has one more item, for after the last page.
data Queue { pages: List<Queued>, allows_blank: List<Bool> }
data Queued { is_english: Bool, needs_recto: Bool }

// Every sheet has an even number of slots, so the Arabic section's rectos are the odd ones.
fn Queued.may_lie_at(self, position: Int) -> Bool {
  not @needs_recto or (position % 2 == 0) == @is_english
}

fn queue_of(manuscript: Manuscript) -> Queue {
  pages = manuscript.binding_order()
    .map(page => Queued { is_english: page.section is :english, needs_recto: page.start is :recto })

  between_sections: List<Bool> = [true]
  allows_blank = openings(manuscript.section(:english))
    + between_sections
    + openings(manuscript.section(:arabic)).reversed()
  Queue { pages, allows_blank }
}

// Whether a blank may come before each page, in reading order. None may come before the first.
fn openings(section: [Page]) -> List<Bool> {
  List.filled_by(section.size, at => at > 0 and section[at].start is not :run_on)
}
