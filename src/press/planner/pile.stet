// Gathers the drafts for one slot. The list comes out as it would from `offer`, but each draft
// takes the same short time, even if thousands of them match the printer's plates.
part of search

// Drafts have to arrive in order of `placed`, and the last group that shares one begins at
// `group_start`. `last_with[m]` is where the latest draft went that had only the matches m. That
// may be out of date, which saves clearing it.
data Pile { drafts: List<Draft> = [], group_start: Int = 0, last_with: List<Int> }

fn Pile.new(index: PlateIndex) -> Pile { Pile { last_with: List.filled(index.node_count(), 0) } }

fn Pile.offer(edit self, new: Draft) {
  if @drafts.last()?.placed != new.placed { @close_group() }

  // There's only one way to fill a sheet that has given matches on both sides.
  if new.front == no_matches or new.back == no_matches {
    edit at = @last_with[if new.front == no_matches { new.back } else { new.front }]
    if edit @drafts.get(at) is some(other) and other.is_like(new) {
      if new.cost < other.cost { other = new }
      return
    }

    at = @drafts.size
  }

  @drafts.push(new)
}

// The order within a group settles ties between layouts, so changing it would move pages.
fn Pile.close_group(edit self) {
  @drafts[@group_start..].reverse()
  @group_start = @drafts.size
}

fn Pile.empty_into(edit self, edit drafts: List<Draft>) {
  @close_group()
  swap(edit drafts, edit @drafts)
  @drafts.clear()
  @group_start = 0
}
