// The route that sets how many slots at each cover have no number.
import error
import json { Json }
import server/http { Request, Response }
import server/verbs { Verbs }
import ../access { Editor }
import ../press/manuscript { FrontSlots }
import ./books { planning }
import ./revisions { save_edit }

pub fn add_routes(edit router: http.Router<Text>) {
  router.with(planning, group => group.write("PUT /books/:id/front_matter", set_front_matter))
}

// A section that's left out stays as it is.
data NewFrontMatter { english: FrontSlots?, arabic: FrontSlots? }
NewFrontMatter is Json { null_is_none = false }

fn set_front_matter(editor: Editor, request: Request, id: Str, new: NewFrontMatter) -> Response {
  if new.english is none and new.arabic is none {
    fail error.bad_request("Give `english`, `arabic` or both.")
  }

  save_edit(editor, request, id, draft => {
    if new.english is some(slots) { draft.front_matter.english = slots }
    if new.arabic is some(slots) { draft.front_matter.arabic = slots }
  })
}
