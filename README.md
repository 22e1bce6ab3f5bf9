# Corrected Pages and Printing Plates

An HTTP service for a press that prints bilingual books, with English starting at one cover and
Arabic at the other. Editors upload page files, and the printer supplies folding tables. The service
lays both sections out on sheets, inserts blanks, serves each plate's files, and after each edit
lists the plates to remake. It uses the blanks it has to keep printed page numbers right, and then to
keep that list short.

## Running it

    stet build
    EDITOR_TOKENS=mona:[REDACTED] PRINTER_TOKENS=bulaq:[REDACTED] tmp/main

Each list of tokens is `name:token` pairs with commas between them. The server listens on `HOST` and
`PORT` (127.0.0.1:8080), and keeps its data in the folder `DATA` (data).

## A first book

```sh
editor() { curl -sS -H 'Authorization: Bearer [REDACTED]' "127.0.0.1:8080$@"; }
printer() { curl -sS -H 'Authorization: Bearer [REDACTED]' "127.0.0.1:8080$@"; }

# The printer says where the pages of a folded sheet lie on each side, row by row.
printer /foldings/quarto -X PUT --json '{
  "front": [[{"page": 5, "rotation": 180}, {"page": 4, "rotation": 180}], [{"page": 8}, {"page": 1}]],
  "back":  [[{"page": 3, "rotation": 180}, {"page": 6, "rotation": 180}], [{"page": 2}, {"page": 7}]]}'

# An editor starts a book and uploads its pages. For a real file, write --data-binary @page.pdf.
book=/books/$(editor /books --json '{"title": "Papyri", "foldings": ["quarto"]}' | cut -d'"' -f4)
editor "$book/pages?section=english&name=en-1" --data-binary 'Title'
editor "$book/pages?section=english&name=en-2&start=recto" --data-binary 'Chapter 1'
editor "$book/pages?section=arabic&name=ar-1" --data-binary 'العنوان'

# The printer downloads each plate, makes it, and acknowledges it.
for plate in $(printer $book/plates | grep -o '"id":"[^"]*' | cut -d'"' -f4); do
  for file in $(printer $book/plates/$plate | grep -o '/books/[^"]*'); do printer $file; done
  printer $book/plates/$plate/acknowledgement -X PUT
done

# After a correction, only the back of sheet 1 is in `to_make`, and its old plate is `obsolete`.
editor $book/pages/en-2 -X PUT --data-binary 'Chapter One'
printer $book/plates
```

## Routes

Both roles may use every GET. An error is `{"error": code, "message": text}`.

A route that changes something refuses a query parameter that it doesn't take, as it does an unknown
field in JSON. The reply is 400, with the code `unknown_name` and the first such name in `field`. It
also refuses an `If-Match` header, with 400 and `unsupported_condition`. A missing token or the
wrong role is refused before either. A GET ignores unknown parameters.

| Route | Who | What it does |
|-|-|-|
| `PUT /foldings/:name` | printer | Saves a folding table. Its pages count from the English cover's side |
| `GET /foldings`, `GET /books` | | Lists them. Pass a reply's `next` as `?from=` for more |
| `GET /foldings/:name` | | Shows a table |
| `POST /books` | editor | Starts a book, with a `title` and the names of the `foldings` it may use |
| `PUT /books/:id/foldings` | printer | Changes those `foldings`, the book's `spare_sheets` or both |
| `GET /books/:id` | | Shows both sections, `spare_sheets`, `front_matter`, each sheet's pages and blanks, and the `misnumbered` pages |
| `PUT /books/:id/front_matter` | editor | Sets how many slots have no number in `english`, `arabic` or both |
| `POST /books/:id/pages?section=&name=` | editor | Adds the body as a page, at its section's end or `&before=` a page. It also takes `&start=` and `&number=` |
| `GET /books/:id/pages/:name` | | Downloads a page's current file, under the page's name. A ticket's links add `?sha256=`, to keep to that file |
| `PUT /books/:id/pages/:name` | editor | Corrects a page, with the body as its new file. It keeps its number, unless you give `?number=`. It also takes `?if_sha256=` |
| `PATCH /books/:id/pages/:name` | editor | Sets its `start` or its `number` (null for none), or moves it `before` a page (null for the end) |
| `DELETE /books/:id/pages/:name` | editor | Removes a page. It takes `?if_sha256=` |
| `GET /books/:id/plates` | | Lists the plates that are `to_make`, `made` and `obsolete`, and the sides that are `waiting` |
| `GET /books/:id/plates/:plate` | | Gives a plate's ticket: its rows of positions, with each file's `url` |
| `GET /books/:id/files/:sha256` | | Downloads a file, under its hash |
| `PUT /books/:id/plates/:plate/acknowledgement` | printer | Says that the plate has been made. `replaced` names the obsolete plates with any of its pages |
| `DELETE /books/:id/plates/:plate/acknowledgement` | printer | Withdraws a plate that was damaged or scrapped |

A ticket's `url` is `/books/:id/pages/:name?sha256=…`. **Printers: use the whole link.** Its query
keeps it to the ticket's file, even if the page is corrected or removed meanwhile, so that a plate
never mixes two revisions. A page that the book doesn't have gets 404 with `no_such_page`, unless
the query names one of the book's files.

**Printers: use `curl -fO` and an empty folder for each ticket, and check each file against the
ticket's `sha256`.** `-O` saves the file under the page's name, and `-f` keeps an error's text from
being saved as the page. In a folder that has an earlier download, a tool may keep the old file.

```sh
auth='Authorization: Bearer [REDACTED]'
cd "$(mktemp -d)"
curl -fO -H "$auth" --etag-save .etag "127.0.0.1:8080$url"

# Only if that was cut off, resume it:
curl -fO -H "$auth" -C - -H "If-Range: $(cat .etag)" "127.0.0.1:8080$url"

echo "$sha256  $page" | sha256sum -c
```

To resume, send the first reply's `ETag` in `If-Range`, as above. If the link's file has been
uploaded since, the reply is the whole file, and curl stops with error 33. Then delete the part that
you have, and start again. A download by a page's name, with or without `?sha256=`, refuses a
`Range` that has no `If-Range`, unless it's `bytes=0-`. That gets 428 with `needs_if_range`, so
`wget -c` can't resume one.

A correction is refused if, when its upload ends, the page's file, number or section isn't what it
was when the request began. It gets 409 with `page_changed`, and changes nothing. Other edits
meanwhile don't stop it, and a page that's gone gets 404.

**Editors: give `?if_sha256=` when you correct or remove a page,** with the hash of the file that
you worked from. Any value but the page's current `sha256`, even an empty one, gets the same 409. A
repeat under an `idempotency-key` still gets its first reply.

A page's `start` says whether blanks may come before it. With `run_on`, the default, they may not.
Mark each chapter's first page `any_side`, or `recto` if it has to be on the front of a leaf. The
blank before a chapter can then take an added page, and a removed page can leave one there, so that
later chapters stay where they are.

A book's `spare_sheets` is 0 at first, so it has less than one sheet's worth of blanks to spare, even
if saving a sheet costs many plates. Where plates cost more than paper, as in a short run, the
printer can set it to 1 or 2. That allows as many more of the book's largest sheets, which are only
used to put page numbers right or to save plates.

**Printers: withdraw each plate that you scrap.** An acknowledged plate counts until you withdraw
it, whatever you acknowledge afterwards, and `replaced` is only information. While no side uses the
plate, it's listed as `obsolete`. New layouts still count on it, and once a side has its files and
positions again, it's `made` under the same id, so you won't be asked for it.

## Page numbers

If a page's file has its number printed in it, give the page that `number`, from 1 to 9,999. Each
section counts slots from its own cover, including blanks and pages with no number. Its first
`front_matter` slots have no number, and the next is 1. That's an even count from 0 to 200, and is 0
at first. **Roman numerals aren't checked,** so leave those pages unnumbered.

A page is misnumbered if it has a number that isn't its slot's. The book lists those pages in
reading order, English first, as in `{"page": "e7", "number": 7, "needs": 8}`. In the front matter,
`needs` is null. The reply to a page edit or to `front_matter` has the `revision`, and counts them
in `misnumbered_pages`. To put one right, correct it with a new file and the number that it needs.

A side with a misnumbered page is `waiting`, and has no id. A plate that was made for it is
`obsolete` until a side that isn't waiting fits it, so don't scrap it in haste. A layout has the
fewest misnumbered pages that the blanks allow, even if that costs plates or a spare sheet.

## What's checked

**Proved about pages and sheets**
- A page that's added or moved comes just before the page that was named, or last in its section.
  Correcting a page, setting its start or its number, or removing it does just that. Each of these
  edits leaves the other pages as they were. It's refused only for a missing page, a name that's
  taken, a full book, or a `before` that isn't another page of the section.
- Two checks can also refuse an edit before it's made. One passes just when the page has the file,
  number and section that it had earlier, and the other just when it has a given file. That
  corrections and `if_sha256` go through them is only tested.
- A book's sheets have each of its pages exactly once, in reading order from that section's cover,
  and each sheet uses one of the book's folding tables.
- A new revision is made just when a section, the front matter, the tables or `spare_sheets` change.
  In a correction, each sheet keeps its table and its blanks.
- The misnumbered pages are just those with a number that isn't their slot's, and each entry has the
  page's number and the one that it needs. That they're listed once each, in reading order, is only
  tested.
- A sheet's two plates have each of its pages exactly once, where the printer's table puts it.

These stop at the printing logic. That the routes pass it what was asked for, save its answer and
show the book rightly is only tested.

**Proved about plates,** from the stored book and plates to the reply
- Each side is in `to_make`, `made` or `waiting` once, each acknowledged plate is in `made` or
  `obsolete` once, and no two share an id.
- A side is `waiting` just when it has a misnumbered page, and no new plate can then be acknowledged
  for it.
- A side is `made` only if the plate with its id has the same files in the same positions, and no
  side is `to_make` while an obsolete plate would do.
- Each id in `to_make` or `made` has a ticket, and no other does. The ticket has that side's pages,
  files, links, rotations and rows, all from the revision that it names.
- An acknowledgement takes just the ids in `to_make`, and stores the side that's listed under that
  id. Its `replaced` has just the obsolete plates with any of that side's pages. A repeat changes
  nothing.
- The printer can withdraw any acknowledged plate, and it's then gone. Neither route touches another
  plate, and no other route can add or withdraw one.

These stop before a reply is written as JSON and sent. A new plate's id begins with 128 bits of a
hash of its files and positions. That different plates get different hashes, so that a plate
downloaded before a correction can't be acknowledged after it, is only tested.

**Proved about files**
- An upload keeps the copy that has just arrived, in place of any that the book had with that hash.
- A ticket's link chooses the file with its hash, even after the page is corrected or removed.
- Looking a page up by its name gives its current file's hash, and fails only if there's no such
  page. That a download with no `sha256` goes by this lookup is only tested.
- A download by a page's name chooses that name to save the file under.

These stop at choosing a file and a name. That the chosen file is then found and sent, with the bytes
that were uploaded and just that name in its header, is only tested.

**Proved of every route, and also checked on every change**
- Only an editor starts a book or changes its pages or its front matter. Only the printer adds a
  folding table, changes a book's tables or its `spare_sheets`, or says which plates exist. A new
  book has no spare sheets. That a token gives the right role is only tested.
- A book only uses tables that the printer supplied. Each change to its pages or sheets is a new
  revision, and no book is removed.
- No folding table is changed or removed, and no acknowledged plate is changed.
- Each page's file is on record, in any store that began empty. No file is taken off the record, and
  its copy can only be replaced by one with the same hash.

The proofs about stored data trust Stet's library to store it. They don't show that a file on record
is still on the disk, or undamaged. No proof covers a request that panics or runs out of time.

**Checked on every edit, which saves nothing if a check fails**
- The planner left room for exactly the book's pages.
- Each section begins at its cover, no blank interrupts running text, and each `recto` page is on a
  recto. The check is proved to test just that, and no book can be made without it.
- The book has no more spare slots than `spare_sheets` allows. That the check counts them rightly is
  only tested.

**Only tested**
- The planner always finds a layout that passes those checks.
- A new layout has the fewest misnumbered pages, and after that the fewest plates to make. The
  exception is where pages share a file or the printer holds a blank plate, when it can need more
  plates (see NOTES.md). It's compared with an exhaustive search on small books, including ones
  whose pages have numbers or share files. A correction makes no new layout, so it can leave a page
  misnumbered that a blank would put right.
- In any book, a new layout never needs more plates than if the printer had first withdrawn every
  blank one. And if an edit keeps the same pages in the same order, and the present sheets are still
  allowed, it never does worse than they would. Both count each waiting side as a plate.
- If no two pages share a file and the printer holds no blank plate, the layout is the cheapest in
  every respect. That's compared with a plain model on books of about 20 pages, for each value of
  `spare_sheets`, with and without numbers.
- Unless it leaves fewer pages misnumbered, a higher `spare_sheets` never costs a plate, and takes
  more paper only to save one. NOTES.md has an exception, where many pages share a few files.
- A book with no numbers gets the layouts and ids that it did before pages could have them, unless
  those broke one of the two limits above.
- In such a book, a correction costs at most one plate. Apart from that same exception, undoing the
  latest edit costs none, even if plates were made for it.
- Numbers play no part in a plate's id, and an unmade side that begins to wait doesn't pass its id
  to one that's alike.
- A ticket's links give the bytes that were uploaded, even while corrections arrive or the same
  file is uploaded again, and after their pages are removed.
- A correction is saved just when its page's file, number and section are as they were when it
  began, whatever edits overlap it. A correction or a removal with the wrong `if_sha256` changes
  nothing.
- A download stores nothing. One that's resumed by a page's name is refused without `If-Range`. With
  it, the reply is the rest of the same file, or else the whole of the new one.
- A link to a copy that was altered, cut short or lost fails, and uploading the file again mends it.
- A book that's printed and folded from the downloads reads as the editors left it. That test draws
  every kind of edit, changes of numbers, front matter, tables and spare sheets, acknowledgements,
  withdrawals and crashes, and checks the book, the lists and the tickets after each.
- Every route that changes something refuses an unknown query parameter or `If-Match`, and then
  stores nothing.
- A good folding table is accepted, and one with both pages of a leaf on one side is refused.
- Confirmed uploads, acknowledgements and withdrawals survive crashes, power failures and a full
  disk.
- The built server takes a file of 256 MiB, and edits to a book of 2,000 pages on 64-page sheets,
  even with `spare_sheets` at 2 and every page numbered.
- With 2,000 obsolete plates, such a book still takes edits and acknowledgements, and lists and
  serves its plates. That script takes a few minutes, so run it by hand, after `stet build`:

      PROGRAM=$PWD/tmp/main DATA=$(mktemp -d) PORT=8090 URL=http://127.0.0.1:8090 \
        stet run slow/obsolete_plates.stet
