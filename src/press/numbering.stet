// The number that each slot has, and the pages whose files have another printed in them.
import json { Json }
import ./manuscript { FrontMatter, Number, Page, Section }
import ./name { Name }
import ./sheet { Sheet }

// `needs` is the number of the page's slot. A slot in the front matter has none.
pub data Misnumbered { page: Name, number: Number, needs: Int? }
pub Misnumbered is Json { writes_null = true }

// The English section's misnumbered pages and then the Arabic one's, each from its own cover.
pub fn misnumbered(sheets: [Sheet], front_matter: FrontMatter) -> List<Misnumbered> {
  claim every name: Text {
    result.any(entry => entry.page == name) == is_misnumbered(sheets, front_matter, name)
  }

  // This saves copying the pages of a book that has no numbers.
  if sheets.all(sheet => sheet.slots.all(slot => slot?.number is none)) { return [] }

  slots = sheets.flat_map(sheet => copy sheet.slots)
  misnumbered_in(slots, :english, front_matter.english)
    + misnumbered_in(slots.reversed(), :arabic, front_matter.arabic)
}

// `slots` start at the section's own cover.
fn misnumbered_in(slots: [Page?], section: Section, front_slots: Int) -> List<Misnumbered> {
  var found = List<Misnumbered>()
  for at, slot in slots {
    page = slot else continue
    number = page.number else continue
    needs = if at < front_slots { none } else { some(at - front_slots + 1) }
    if page.section == section and needs != number {
      found.push(Misnumbered { page: page.name, number, needs })
    }
  }

  found
}

// Whether the page with this name has a number that isn't its slot's.
pub spec fn is_misnumbered(sheets: [Sheet], front_matter: FrontMatter, name: Str) -> Bool {
  slots = sheets.flat_map(sheet => sheet.slots)
  any at, slot in slots {
    slot is some(page)
      and page.name == name
      and page.number is some(number)
      and match page.section {
        :english => at + 1 != front_matter.english + number
        :arabic => slots.size - at != front_matter.arabic + number
      }
  }
}
