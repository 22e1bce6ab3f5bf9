// Two revisions of a book of up to seven pages, for tests to draw.
import ../manuscript { Manuscript, Page, Section, Start }
import ../samples { page_of }

// A page of the first revision, of the second, or of both.
pub type Fate = kept | corrected | added | removed
pub data Change { section: Section, start: Start, fate: Fate }
pub type Changes = List<Change> where it.size <= 7

pub fn before_and_after(changes: Changes) -> (Manuscript, Manuscript) {
  var before = Manuscript(), after = Manuscript()
  for at, change in changes {
    page = Page { ..page_of("p{at}"), section: change.section, start: change.start }
    if change.fate is not :added { before.add(page, none) }
    if change.fate is not :removed { after.add(page, none) }
    if change.fate is :corrected { after.correct(page.name, "corrected {at}") }
  }

  (before, after)
}

// Seven pages have only three files between them, until they're corrected.
pub type FileNumber = Int where 0 <= it < 3
pub data Repeats { changes: [Change; 7], files: [FileNumber; 7] }

pub fn Repeats.before_and_after(self) -> (Manuscript, Manuscript) {
  (before, after) = before_and_after(copy @changes[..])
  (@share_files(before), @share_files(after))
}

fn Repeats.share_files(self, take draft: Manuscript) -> Manuscript {
  for at, number in @files {
    if draft.pages.any(page => page.sha256 == "file of p{at}") {
      draft.correct("p{at}", "file {number}")
    }
  }

  draft
}
