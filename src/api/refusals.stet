// What a caller is told when a manuscript refuses an edit or a lookup.
import error
import ../press/manuscript { Refusal, max_pages }

pub fn explained(refusal: Refusal) -> error.Error {
  match refusal {
    :no_such_page => error.new(404, "The book has no such page.", code: "{refusal}")
    :name_taken => error.conflict("The book already has a page with that name.", code: "{refusal}")
    :no_such_neighbor =>
      error.conflict("`before` isn't another page of this section.", code: "{refusal}")
    :page_changed => error.conflict("The page has changed since you saw it.", code: "{refusal}")
    :too_many_pages => error.conflict("A book has at most {max_pages} pages.", code: "{refusal}")
  }
}
