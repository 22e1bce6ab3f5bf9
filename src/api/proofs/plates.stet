// Lemmas that tie a survey to the lists that are made from it.
part of plates

proof fn listed_as(found: Survey, need: Needed) {
  require found.needed.has(need), found.needed.count(other => other.id == need.id) <= 1
  require need.status is not :waiting
  claim every revision: Int {
    if Plates(revision, found) returns lists {
      count_id(lists.to_make, need.id) + count_id(lists.made, need.id) > 0
        and every listed in lists.to_make + lists.made {
          if listed.id == need.id {
            listed.sheet == need.forme.sheet and listed.side == need.forme.side
          }
        }
    }
  }

  prove every other in found.needed {
    if other.id == need.id { other == need }
  }
}

proof fn replaced_as_listed(obsolete: [Held], new: Forme) {
  claim obsolete
      .map(held => view(held.id, held.forme))
      .filter(it => share_a_page(it.pages, new.pages))
      .map(it => it.id)
    == obsolete.filter(held => share_a_page(held.forme.pages, new.pages)).map(held => held.id)
}

spec fn count_with(needed: [Needed], status: Status, sheet: Int, side: Side) -> Int {
  needed.count(
    need => need.status == status and need.forme.sheet == sheet and need.forme.side == side
  )
}

proof fn count_by_status(needed: [Needed], sheet: Int, side: Side) {
  claim needed.count(need => need.forme.sheet == sheet and need.forme.side == side)
    == count_with(needed, :to_make, sheet, side)
      + count_with(needed, :made, sheet, side)
      + count_with(needed, :waiting, sheet, side)
}
