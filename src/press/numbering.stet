// The number that each slot has, and the pages whose files have another printed in them.
import json { Json }
import ./manuscript { FrontMatter, Number, Page, Section }
import ./name { Name }
import ./sheet { Sheet }

// `needs` is the number of the page's slot. A slot in the front matter has none.
pub data Misnumbered { page: Name, number: Number, needs: Int? }
pub Misnumbered is Json { writes_null = true }

// The English section's misnumbered pages and then the Arabic one's, each from its own cover.
pub fn misnumbered(sheets: [Sheet], front_matter: FrontMatter) -> List<Misnumbered> {
  claim every name: Text {
    result.any(entry => entry.page == name) == is_misnumbered(sheets, front_matter, name)
  }

  claim every entry in result {
    is_accurate(entry, sheets.flat_map(sheet => sheet.slots), front_matter)
  }

  // This saves copying the pages of a book that has no numbers.
  if sheets.all(sheet => sheet.slots.all(slot => slot?.number is none)) { return [] }

  slots = sheets.flat_map(sheet => copy sheet.slots)
  misnumbered_in(slots, :english, front_matter.english)
    + misnumbered_in(slots.reversed(), :arabic, front_matter.arabic)
}

// `slots` start at the section's own cover.
fn misnumbered_in(slots: [Page?], section: Section, front_slots: Int) -> List<Misnumbered> {
  claim every at, slot in slots {
    if slot is some(page)
        and page.section == section
        and page.number is some(number)
        and number != at + 1 - front_slots {
      result.any(entry => entry.page == page.name)
    }
  }

  claim every entry in result {
    any at, slot in slots {
      slot is some(page)
        and page.section == section
        and page.name == entry.page
        and page.number == entry.number
        and entry.number != at + 1 - front_slots
        and stands_for(entry.needs, at + 1 - front_slots)
    }
  }

  var found = List<Misnumbered>()
  for at, slot in slots {
    page = slot else continue
    number = page.number else continue
    needs = if at < front_slots { none } else { some(at - front_slots + 1) }
    if page.section == section and needs != number {
      found.push(Misnumbered { page: page.name, number, needs })
    }
  }

  found
}

// Whether the page with this name has a number that isn't its slot's.
pub spec fn is_misnumbered(sheets: [Sheet], front_matter: FrontMatter, name: Str) -> Bool {
  slots = sheets.flat_map(sheet => sheet.slots)
  any at, slot in slots {
    slot is some(page)
      and page.name == name
      and page.number is some(number)
      and number != slot_number(at, slots.size, page.section, front_matter)
  }
}

// Whether the entry has its page's number, and its slot's.
spec fn is_accurate(entry: Misnumbered, slots: [Page?], front_matter: FrontMatter) -> Bool {
  any at, slot in slots {
    slot is some(page)
      and page.name == entry.page
      and page.number == entry.number
      and stands_for(entry.needs, slot_number(at, slots.size, page.section, front_matter))
  }
}

spec fn stands_for(needs: Int?, number: Int) -> Bool {
  if number < 1 { needs is none } else { needs is some(shown) and shown == number }
}

// This is below 1 in the front matter.
spec fn slot_number(at: Int, slot_count: Int, section: Section, front_matter: FrontMatter) -> Int {
  match section {
    :english => at + 1 - front_matter.english
    :arabic => slot_count - at - front_matter.arabic
  }
}
