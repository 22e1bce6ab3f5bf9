// The one order in which layouts are preferred. The search keeps a `Cost` for each draft, and
// price.stet works one out for a finished layout. A choice that should ignore the lesser measures
// compares costs only `down_to` the last one that it cares about.
import ../folding { max_sheet_pages }
import ../manuscript { max_pages }

// No book has this many slots, so no count reaches it.
const radix = 2 * max_pages + 3 * max_sheet_pages

// From the most important to the least. `plates` counts the sides that are waiting or to make, and
// `paper` the slots. The search doesn't track how often it uses one plate, though each side needs
// its own, so it relies on as few blank plates as it can.
pub table Measure     | weight: Int {
  misnumbered_pages   | radix.pow(4)
  plates              | radix.pow(3)
  blank_plates_reused | radix.pow(2)
  paper               | radix
  sheets              | 1
}

// `counts` has the measures as the digits of one number, which is much quicker to copy and compare.
// `drift` settles a tie. It adds up how far the pages are from their own covers, less a constant.
pub type Cost { counts: Int = 0, pub drift: Int = 0 }
pub Cost is Ordered

pub fn Cost.new() -> Cost { Cost {} }

pub inline fn Cost.add(edit self, measure: Measure, count: Int = 1) {
  @counts += count * measure.weight
}

// The first measure has no digits above it. Not dividing again speeds up the search's inner loop.
pub inline fn Cost.count(self, measure: Measure) -> Int {
  digits = @down_to(measure)
  if measure is :misnumbered_pages { digits } else { digits % radix }
}

// A number that orders costs by the measures from the first down to `last`, and by no others.
pub inline fn Cost.down_to(self, last: Measure) -> Int { @counts / last.weight }
