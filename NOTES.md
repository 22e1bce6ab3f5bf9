# Notes

## Rules that must always hold
- Every page is printed exactly once, and each section reads in order from its own cover. A blank
  never interrupts running text, and a page that has to open on a recto does.
- A book's spare slots stay within what the printer has allowed.
- `misnumbered` has exactly the pages whose numbers are wrong where they lie, and a side with one of
  them is never offered for plating, acknowledged, or reported as made.
- The printer is never asked for a plate while one with the same files in the same positions,
  acknowledged and not withdrawn, goes unused.
- A side is never reported as made unless it has an acknowledged plate of its own, with exactly its
  files in exactly their positions.
- Holding a blank plate never makes an edit cost more plates, counting each waiting side as one.
- An edit that could leave every page where it lies never does worse than that. That's one which
  keeps the same pages in the same order, if the book's present sheets are still allowed.
- What was confirmed is never lost. An upload can be downloaded unless the disk damages it
  afterwards, and an acknowledged plate counts until the printer withdraws it.
- A plate's download never mixes two revisions of the book, and a file's link never gives other
  bytes than were uploaded.
- A file that's downloaded by a page's name is saved under that name.
- A correction only replaces the file and number that its page had when it began.
- Only editors change a book's pages and front matter, and only the printer says how sheets fold,
  how many may be spare, and which plates exist.
- A download changes nothing in a book or its plates. Nor does a request that's refused for an
  unknown parameter or for `If-Match`.

## Other rules
- Blanks go only between the two sections, and before a page that an editor has marked as an
  opening.
- The service never looks inside a file, so it takes the editor's word for a page's `number`. No
  edit is refused for leaving a page misnumbered.
- A plate's download is a ticket with links, and not one archive. Each link's path ends in its
  page's name, and its query has the file's hash. By the name alone, a correction during the download
  would mix two revisions.
- A ticket's link works after its page is removed, and its `sha256` chooses the file, whatever valid
  name it has.
- A `?sha256=` that's empty, or isn't one of the book's files, gets 404, and never the page's
  current file. The code is `not_found` if the book has the page.
- A misnumbered page can be downloaded like any other.
- A layout has fewer spare slots than (1 + `spare_sheets`) times the pages of the book's largest
  sheet, even if more blanks would save plates. A blank that a `recto` page needs when the book is
  packed tightly isn't spare. Within that, the layout has the fewest misnumbered pages, then the
  fewest plates to make, counting each waiting side as one. Then it reuses the fewest blank plates,
  then takes the least paper and the fewest sheets, and then keeps pages nearest their covers.
- If no two pages share a file, and the printer holds no wholly blank plate, that's always so.
  Otherwise a layout may need more plates than the best one, where one plate would fit two sides
  that are alike, or where repeated files let plates fit in too many ways to try, as when half of
  the pages have one placeholder. The lists of plates are still exact, the layout never has an extra
  misnumbered page, and the rules that must always hold still do.
- A layout that has as many misnumbered pages as it would with a lower `spare_sheets` needs no more
  plates than that one, and takes more paper only if it needs fewer. So a spare sheet isn't taken
  only to leave a blank plate unused. The exception is a book that a few files fill, whose plates
  fit in too many ways to try. There a higher `spare_sheets` may do worse than a lower one.
- A new `spare_sheets` is a new revision, and lays the book out again, as a change of tables does. A
  request that changes both makes one revision. A null for either gets 400.
- A new `front_matter` is a new revision, and lays the book out again. So does a new `number` in a
  `PATCH`.
- A correction never moves a page, even if that would save plates or put a number right. Nor does an
  acknowledgement. A correction can't take a page's number away, and an empty `number=` gets 400.
- An edit that changes nothing, such as an upload of the same bytes or a move to where the page
  already is, isn't a new revision.
- Sheets are gathered one after another, not nested, and are numbered from the English cover. A
  plate keeps its id when a new sheet changes its sheet's number.
- Every side needs its own plate, even a blank one. Sides that are alike can trade ids after an edit
  or an acknowledgement, so a printer who gets `not_current` for one should read the list again.
- Numbers play no part in a plate's id, or in whether it fits. When a side in `to_make` begins to
  wait where it lies, its id gets `not_current`, and doesn't pass to a side that's alike.
- Only a plate of the current revision can be downloaded, or acknowledged for the first time. Others
  get `not_current`. Repeating an acknowledgement changes nothing, and its `replaced` is empty.
- A folding table can't change. Its sides are grids of the same shape, and the two pages of a leaf
  are on opposite sides. Whether a real fold gives that order is up to the printer.
- `If-Match` is refused even on a request that repeats an `idempotency-key`.
- A page's name is unique in its book.
- A correction only compares its page at the request's start and at the upload's end. So it's saved
  if the page was changed and changed back, and gets `page_changed` if the page was only added
  meanwhile.
- A file may be of any type, but not empty. Books and files are never deleted.
- A file that the disk has damaged gets 503, or its download is cut off at the damage. Uploading the
  same bytes to that book mends it, as a new page or as a correction. An upload that's refused mends
  nothing, and nor does one that repeats an `idempotency-key`, which only gets its first reply.
- Each upload gives its file a new ETag, so an older one in `If-Range` gets the whole file.
- A book has at most 2,000 pages, 4 folding tables, and 100,000 files or 1 TiB of them. A sheet has
  at most 64 pages, and a file 256 MiB. A name has 1 to 64 ASCII letters, digits, dots, hyphens or
  underscores, and doesn't begin with a dot. A title has 1 to 500 characters.
