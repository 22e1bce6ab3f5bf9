// A book's pages as the editors see them: two sections, each in its reading order.
import json { Json }
import server/store
import ./name { Name }

pub const max_pages = 2_000

pub type Section = english | arabic
pub Section is Json

// How a page follows the one before it. Blanks may only come before an opening.
pub type Start =
  | run_on    // directly after it
  | any_side  // an opening that may fall on either side of a leaf
  | recto     // an opening on the side of a leaf that the section's reader sees first

pub Start is Json

pub type Number = Int where 1 <= it <= 9_999, "must be 1 to 9999"

// A file is known by the hash of its bytes, so uploading the same bytes again changes nothing.
pub data Page {
  name: Name,
  section: Section,
  sha256: Text,
  start: Start = :run_on,
  number: Number? = none,  // what the editor says is printed in the file
}

pub Page is Json { writes_null = true }

pub type FrontSlots = Int
  where 0 <= it <= 200 and it % 2 == 0, "must be an even number from 0 to 200"

// How many slots at each section's cover have no number.
pub data FrontMatter { english: FrontSlots = 0, arabic: FrontSlots = 0 }
pub FrontMatter is Json

// Only the order within each section matters.
pub type Manuscript {
  pub readonly pages: List<Page> = [],
  pub front_matter: FrontMatter = FrontMatter {},
}
  claim @pages.size <= max_pages
  // No two pages have the same name.
  // allow(slow-guard): the claim above limits the size.
  claim every i in 0..@pages.size {
    every j in 0..i { @pages[i].name != @pages[j].name }
  }

pub Manuscript is store.Row
pub Manuscript is Equal

pub type Refusal =
  | no_such_page
  | name_taken
  | no_such_neighbor  // `before` doesn't name another page of the same section.
  | too_many_pages
  | page_changed  // It's no longer the page that the editor worked from.

pub fn Manuscript.new() -> Manuscript { Manuscript {} }

pub fn Manuscript.section(self, section: Section) -> List<Page> {
  @pages.filter(page => page.section == section)
}

pub fn Manuscript.has_numbers(self) -> Bool { @pages.any(page => page.number is not none) }

// The hash of the page's file.
pub fn Manuscript.file_of(self, name: Str) -> Text {
  claim succeeds == has_page(@pages, name)
  claim every page in @pages {
    if succeeds and page.name == name { result == page.sha256 }
  }

  @pages[@index_of(name)].sha256
}

pub fn Manuscript.page(self, name: Str) -> Page? {
  claim (result is not none) == has_page(@pages, name)
  claim every page in @pages {
    if page.name == name { result == page }
  }

  @pages.first_where(page => page.name == name)
}

// Fails unless the page has the file, number and section that it had `earlier`. That's none if the
// book had no such page then.
pub fn Manuscript.check_unchanged(self, name: Str, earlier: Page?) {
  claim succeeds == any page in @pages {
    page.name == name
      and earlier is some(was)
      and Page { ..was, name: page.name, start: page.start } == page
  }

  now = @pages[@index_of(name)]
  was = earlier else fail Refusal.page_changed
  if now.sha256 != was.sha256 or now.number != was.number or now.section != was.section {
    fail Refusal.page_changed
  }
}

// Fails unless the page has the file with this hash.
pub fn Manuscript.check_file(self, name: Str, sha256: Str) {
  claim succeeds == any page in @pages { page.name == name and page.sha256 == sha256 }

  if @file_of(name) != sha256 { fail Refusal.page_changed }
}

// The pages from the English cover to the Arabic one, which passes the Arabic section backward.
pub fn Manuscript.binding_order(self) -> List<Page> {
  @section(:english) + @section(:arabic).reversed()
}

// Unlike `==`, this ignores how the two sections are interleaved in `pages`.
pub fn Manuscript.reads_the_same_as(self, other: Manuscript) -> Bool {
  claim result
    == (@front_matter == other.front_matter and every section: Section {
      @pages.filter(page => page.section == section)
        == other.pages.filter(page => page.section == section)
    })

  @front_matter == other.front_matter
    and @section(:english) == other.section(:english)
    and @section(:arabic) == other.section(:arabic)
}

pub fn Manuscript.differs_only_in_files_and_numbers(self, other: Manuscript) -> Bool {
  claim result
    == (@front_matter == other.front_matter
      and @pages.size == other.pages.size
      and every at, page in @pages {
        page.name == other.pages[at].name
          and page.section == other.pages[at].section
          and page.start == other.pages[at].start
      })

  @front_matter == other.front_matter
    and @pages.map(page => Page { ..page, sha256: "", number: none })
      == other.pages.map(page => Page { ..page, sha256: "", number: none })
}

// Adds a page before the one with that name, or else at the end of its section.
pub fn Manuscript.add(edit self, take page: Page, before: Str?) {
  claim succeeds
    == (not has_page(old @pages, (old page).name)
      and old @pages.size < max_pages
      and has_place(old @pages, (old page).section, before))
  claim if fails { @pages == old @pages }
  claim if succeeds {
    @pages.has(old page) and without(@pages, (old page).name) == old @pages
  }

  claim if succeeds { is_placed(@pages, old page, before) }

  if @pages.any(other => other.name == page.name) { fail Refusal.name_taken }
  if @pages.size >= max_pages { fail Refusal.too_many_pages }

  at = @insertion_point(page.section, before)
  @pages.insert(at, page)
}

pub fn Manuscript.remove(edit self, name: Str) {
  claim succeeds == has_page(old @pages, name)
  claim @pages == without(old @pages, name)

  _ = @pages.remove(@index_of(name))
}

pub fn Manuscript.correct(edit self, name: Str, sha256: Str) {
  claim succeeds == has_page(old @pages, name)
  claim @pages
    == (old @pages).map(page => if page.name == name { Page { ..page, sha256 } } else { page })

  @pages[@index_of(name)].sha256 = sha256
}

pub fn Manuscript.set_start(edit self, name: Str, start: Start) {
  claim succeeds == has_page(old @pages, name)
  claim @pages
    == (old @pages).map(page => if page.name == name { Page { ..page, start } } else { page })

  @pages[@index_of(name)].start = start
}

pub fn Manuscript.set_number(edit self, name: Str, number: Number?) {
  claim succeeds == has_page(old @pages, name)
  claim @pages
    == (old @pages).map(page => if page.name == name { Page { ..page, number } } else { page })

  @pages[@index_of(name)].number = number
}

// Moves a page to just before the one with that name, or else to the end of its section.
pub fn Manuscript.move(edit self, name: Str, before: Str?) {
  claim succeeds == any page in old @pages {
    page.name == name and before != name and has_place(old @pages, page.section, before)
  }

  claim if fails { @pages == old @pages }
  claim without(@pages, name) == without(old @pages, name)
  claim every page in old @pages {
    if succeeds and page.name == name { is_placed(@pages, page, before) }
  }

  from = @index_of(name)
  to = @insertion_point(@pages[from].section, before)
  if to == from { fail Refusal.no_such_neighbor }

  page = @pages.remove(from)
  prove without(@pages, name) == without(old @pages, name)
  spec others = @pages
  @pages.insert(if to > from { to - 1 } else { to }, page)
  prove without(@pages, name) == without(others, name)
}

spec fn has_page(pages: [Page], name: Str) -> Bool {
  any page in pages { page.name == name }
}

spec fn without(pages: [Page], name: Str) -> [Page] { pages.filter(page => page.name != name) }

// Whether `before` names a page of the section, or stands for its end.
spec fn has_place(pages: [Page], section: Section, before: Str?) -> Bool {
  before is none or any page in pages { page.name == before and page.section == section }
}

// Whether the next page that a reader of its section meets after this one is the one named
// `before`, or else there's none.
spec fn is_placed(pages: [Page], page: Page, before: Str?) -> Bool {
  any at in 0..pages.size {
    pages[at] == page
      and pages[at + 1..].first_where(next => next.section == page.section)?.name == before
  }
}

fn Manuscript.index_of(self, name: Str) -> Size {
  @pages.find_where(page => page.name == name) else fail Refusal.no_such_page
}

fn Manuscript.insertion_point(self, section: Section, before: Str?) -> Size {
  name = before else return @pages.size
  @pages.find_where(page => page.name == name and page.section == section)
    else fail Refusal.no_such_neighbor
}
