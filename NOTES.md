# Notes

## Rules that must always hold
- Every page is printed exactly once, and each section reads in order from its own cover. A blank
  never interrupts running text, and a page that has to open on a recto does.
- A book's spare slots stay within what the printer has allowed.
- `misnumbered` has exactly the pages whose numbers are wrong where they lie, and a side with one of
  them is never offered for plating, acknowledged, or reported as made.
- The printer is never asked for a plate while one with the same files in the same positions,
  acknowledged and not withdrawn, goes unused.
- A side is never reported as made unless it has an acknowledged plate of its own, with exactly its
  files in exactly their positions.
- Holding a blank plate never makes an edit cost more plates, counting each waiting side as one.
- An edit that could leave every page where it lies never does worse than that. That's one which
  keeps the same pages in the same order, if the book's present sheets are still allowed.
- What was confirmed is never lost. An upload can be downloaded unless the disk damages it
  afterwards, and an acknowledged plate counts until the printer withdraws it.
- A plate's download never mixes two revisions of the book, and a file's link never gives other
  bytes than were uploaded.
- A file that's downloaded by a page's name is saved under that name.
- A correction only replaces the file and number that its page had when it began.
- Only editors change a book's pages and front matter, and only the printer says how sheets fold,
  how many may be spare, and which plates exist.
- A download changes nothing in a book or its plates. Nor does a request that's refused for an
  unknown parameter or for `If-Match`.

## Other rules

### Layouts
- Blanks go only between the two sections, and before a page that an editor has marked as an
  opening. A blank that a `recto` page needs when the book is packed tightly isn't spare.
- Among the layouts that `spare_sheets` allows, a book gets the one with the fewest misnumbered
  pages, and then the fewest plates to make, counting each waiting side as one. Then it reuses the
  fewest blank plates, takes the least paper and the fewest sheets, and keeps pages nearest their
  covers. Obsolete plates count as much as any others.
- If no two pages share a file, and the printer holds no wholly blank plate, that's always so.
  Otherwise a layout may need more plates than the best one, where one plate would fit two sides
  that are alike, or where repeated files let plates fit in too many ways to try, as when half of
  the pages have one placeholder. It still never has an extra misnumbered page.
- A layout that has as many misnumbered pages as it would with a lower `spare_sheets` needs no more
  plates than that one, and takes more paper only if it needs fewer. So a spare sheet isn't taken
  only to leave a blank plate unused. The exception is a book that a few files fill, whose plates
  fit in too many ways to try. There a higher `spare_sheets` may do worse than a lower one.
- Every new revision but a correction lays the book out again. An acknowledgement never does.
- Sheets are gathered one after another, not nested, and are numbered from the English cover.
- A folding table's sides are grids of the same shape, and the two pages of a leaf are on opposite
  sides. Whether a real fold gives that order is up to the printer.

### Edits
- A request makes at most one revision. One that changes nothing, such as an upload of the same
  bytes or a move to where the page already is, makes none.
- A page's name is unique in its book.
- The service never looks inside a file, so it takes the editor's word for a page's `number`. No
  edit is refused for leaving a page misnumbered.
- `misnumbered` is in reading order, English first, and `needs` is null in the front matter. The
  reply to a page edit or to `front_matter` counts those pages in `misnumbered_pages`.
- A correction keeps its page's number unless it gives one, and can't take it away. An empty
  `number=` gets 400, and so does a null for `foldings` or `spare_sheets`.
- A correction only compares its page at the request's start and at the upload's end. So it's saved
  if the page was changed and changed back, gets `page_changed` if the page was only added
  meanwhile, and gets 404 if it's gone. An empty `if_sha256` gets `page_changed` too.
- An unknown parameter gets `unknown_name`, with the first such name in `field`, though a GET
  ignores one. `If-Match` gets `unsupported_condition`, even on a repeat under an `idempotency-key`.
  A missing token or the wrong role is refused before either.

### Plates
- Every side needs its own plate, even a blank one. Sides that are alike can trade ids after an edit
  or an acknowledgement, so a printer who gets `not_current` for one should read the list again.
- A plate keeps its id when its sheet's number changes, or when it's `made` again after being
  `obsolete`. Page numbers play no part in its id, or in whether it fits.
- A waiting side has no id. When a side in `to_make` begins to wait where it lies, its id gets
  `not_current`, and doesn't pass to a side that's alike.
- A ticket or a first acknowledgement for a plate that isn't of the current revision gets
  `not_current`. A repeated acknowledgement has an empty `replaced`.

### Files
- A ticket's link chooses its file by `sha256`, whatever valid page name it has. A `?sha256=` that's
  empty, or isn't one of the book's files, gets 404, and never the page's current file.
- That 404 has the code `not_found` if the book has the page. Otherwise a download of a page that
  the book doesn't have gets `no_such_page`. A misnumbered page can be downloaded like any other.
- A download by a page's name gets 428 with `needs_if_range` if it has a `Range` and no `If-Range`,
  unless that's `bytes=0-`. Each upload gives its file a new ETag, and an older one in `If-Range`
  gets the whole file.
- A file that the disk has damaged gets 503, or its download is cut off at the damage. Uploading the
  same bytes to that book mends it, as a new page or as a correction. An upload that's refused mends
  nothing, and nor does one that repeats an `idempotency-key`.
- A file may be of any type, but not empty.

### Sizes
- A book has at most 2,000 pages, 4 folding tables, and 100,000 files or 1 TiB of them. A sheet has
  at most 64 pages, and a file 256 MiB.
- A name has 1 to 64 ASCII letters, digits, dots, hyphens or underscores, and doesn't begin with a
  dot. A title has 1 to 500 characters.
- A page's `number` is 1 to 9,999. A section's `front_matter` is an even count from 0 to 200, and is
  0 at first.
