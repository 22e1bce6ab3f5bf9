# Corrected Pages and Printing Plates

This is an HTTP service for a press that prints bilingual books, with the English section starting
at one cover and the Arabic at the other. Editors upload a file for each page, and the service lays
the pages out for the printer. After a late correction, it says which printing plates have to be
remade, and it uses the book's blank pages to keep that list short.

- A **sheet** is a large piece of paper that's printed and then folded into several pages. Each
  place for a page is a **slot**, which holds a page or is blank.
- A sheet has two **sides**, its front and its back. The printer's **folding table** says where each
  slot lies on them.
- A **plate** prints one side. The printer **acknowledges** each plate after making it.
- A **ticket** says how to make one plate. It has each page's position and a link to its file.
- Each change to a book makes a new **revision**.

## Running it

```sh
stet build
EDITOR_TOKENS=mona:[REDACTED] PRINTER_TOKENS=bulaq:[REDACTED] tmp/main
```

Each list of tokens is `name:token` pairs with commas between them. The server listens on `HOST` and
`PORT` (127.0.0.1:8080), and keeps its data in the folder `DATA` (data).

## A first book

Run these in order, in a second terminal. The lines that begin with `#>` show what's printed, with
`…` for what's left out.

The printer supplies a table for a sheet of four pages. It lists each side row by row, and counts
pages from the English cover. A cell can also have a `rotation` of 90, 180 or 270.

```sh
editor() { curl -sS -H 'Authorization: Bearer [REDACTED]' "127.0.0.1:8080$@"; echo; }
printer() { curl -sS -H 'Authorization: Bearer [REDACTED]' "127.0.0.1:8080$@"; echo; }

printer /foldings/folio -X PUT --json '{
  "front": [[{"page": 4}, {"page": 1}]], "back": [[{"page": 2}, {"page": 3}]]}'
#> {"front":[[{"page":4,"rotation":0},{"page":1,"rotation":0}]],"back":…}
```

An editor starts a book and uploads its pages. For a real file, write `--data-binary @page.pdf`. The
book fits on one sheet, with one blank.

```sh
book=/books/$(editor /books --json '{"title": "Papyri", "foldings": ["folio"]}' | cut -d'"' -f4)
editor "$book/pages?section=english&name=en-1" --data-binary 'Title'
#> {"revision":2,"misnumbered_pages":0}
editor "$book/pages?section=english&name=en-2&start=recto" --data-binary 'Chapter 1'
#> {"revision":3,"misnumbered_pages":0}
editor "$book/pages?section=arabic&name=ar-1" --data-binary 'العنوان'
#> {"revision":4,"misnumbered_pages":0}
editor $book
#> {…"sheets":[{"sheet":1,"folding":"folio","pages":["en-1",null,"en-2","ar-1"]}],"misnumbered":[]}
```

The printer lists the plates to make, and reads the ticket for the back. A plate's id comes from its
files and their positions, so you'll get these same ids.

```sh
printer $book/plates
#> {"revision":4,"to_make":[{"id":"8d8a17870dcd62bfcebf91e0570dc599",…"side":"front",…},
#>   {"id":"29e3964f92edc127129462653ba51ed1",…"side":"back",…}],"made":[],…}
front=8d8a17870dcd62bfcebf91e0570dc599
back=29e3964f92edc127129462653ba51ed1
printer $book/plates/$back
#> {…"rows":[[null,{"page":"en-2","rotation":0,…"url":"/books/…/pages/en-2?sha256=…"}]]}
```

The printer downloads each of a ticket's files into an empty folder, and checks it against its hash.
It's important to use the whole link, whose query keeps it to the ticket's file even if the page is
corrected or removed meanwhile. `-O` saves the file under the page's name, and `-f` keeps an error's
text from being saved as the page.

```sh
cd "$(mktemp -d)"
url=$(printer $book/plates/$back | grep -o '/books/[^"]*')
printer "$url" -fO --etag-save .etag
echo "${url#*sha256=}  en-2" | sha256sum -c
#> en-2: OK

truncate -s 4 en-2  # Suppose that the download was cut off. This resumes it.
printer "$url" -fO -C - -H "If-Range: $(cat .etag)"
echo "${url#*sha256=}  en-2" | sha256sum -c
#> en-2: OK
```

Resuming needs the first reply's `ETag` in `If-Range`, so `wget -c` can't do it. If the file has
been uploaded again since, curl stops with error 33, and you have to delete the part and start over.

The printer makes and acknowledges both plates. When an editor then corrects a page, only the back
has to be remade, and its old plate is obsolete.

```sh
for plate in $front $back; do printer $book/plates/$plate/acknowledgement -X PUT; done
#> {"replaced":[]}
#> {"replaced":[]}
editor $book/pages/en-2 -X PUT --data-binary 'Chapter One'
#> {"revision":5,"misnumbered_pages":0}
printer $book/plates
#> {"revision":5,"to_make":[{…"side":"back",…}],"made":[{…"side":"front",…}],"waiting":[],
#>   "obsolete":[{"id":"29e3964f92edc127129462653ba51ed1",…}]}
```

## Routes

Both roles may use every GET. An error is `{"error": code, "message": text}`. A change is refused
with 400 if it has an unknown field or query parameter, or an `If-Match` header.

| Route | Who | What it does |
|-|-|-|
| `GET /healthz` | anyone | Says that the server is up. It needs no token |
| `PUT /foldings/:name` | printer | Saves a folding table, which can't be changed afterwards |
| `GET /foldings`, `GET /books` | | Lists 50, or a `?limit=` of 1 to 200. Pass a reply's `next` as `?from=` for more |
| `GET /foldings/:name` | | Shows a table |
| `POST /books` | editor | Starts a book, with a `title` and the names of the `foldings` it may use |
| `GET /books/:id` | | Shows the book's settings, sections, sheets and `misnumbered` pages |
| `PUT /books/:id/foldings` | printer | Sets the book's `foldings`, its `spare_sheets` or both |
| `PUT /books/:id/front_matter` | editor | Sets how many slots have no number in `english`, `arabic` or both |
| `POST /books/:id/pages?section=&name=` | editor | Adds the body as a page, last or `&before=` another. It takes `&start=` and `&number=` |
| `PUT /books/:id/pages/:name` | editor | Corrects a page, with the body as its new file. It takes `?number=` and `?if_sha256=` |
| `PATCH /books/:id/pages/:name` | editor | Sets its `start` or `number` (null for none), or moves it `before` a page (null for last) |
| `DELETE /books/:id/pages/:name` | editor | Removes a page. It takes `?if_sha256=` |
| `GET /books/:id/pages/:name` | | Downloads a page's current file, or the one that `?sha256=` names |
| `GET /books/:id/files/:sha256` | | Downloads a file, under its hash |
| `GET /books/:id/plates` | | Lists the plates that are `to_make`, `made` and `obsolete`, and the sides that are `waiting` |
| `GET /books/:id/plates/:plate` | | Gives a plate's ticket |
| `PUT /books/:id/plates/:plate/acknowledgement` | printer | Acknowledges a plate. `replaced` names the obsolete ones with any of its pages |
| `DELETE /books/:id/plates/:plate/acknowledgement` | printer | Withdraws a plate that was damaged or scrapped |

**To retry a change safely,** send it with an `idempotency-key` header, whose value you make up. If
you repeat that request under the same key within a day, you get the first reply, and the change
isn't made twice.

**To avoid overwriting another editor's work,** give a correction or a removal `?if_sha256=`, with
the hash of the file that you worked from. If the page has another file now, the reply is 409 with
`page_changed`. A correction also gets that if its page's file, number or section changes during the
upload.

## Blanks, numbers and plates

A page's `start` says whether blanks may come before it, and with the default, `run_on`, they may
not. Mark each chapter's first page `any_side`, or `recto` if it has to be on the front of a leaf.
The blanks before a chapter can then absorb an added or removed page, so later chapters stay put.

A book has less than one sheet's worth of blanks to spare. Where plates cost more than paper, the
printer can set `spare_sheets` to 1 or 2, which allows that many more of the book's largest sheets.
They're only used to put page numbers right or to save plates.

If a page's file has its number printed in it, give the page that `number`. Each section counts
slots from its own cover, blanks included, and slot 1 comes after its `front_matter`. Roman numerals
aren't checked, so leave those pages unnumbered. A layout misnumbers as few pages as it can, even if
that costs plates. The book lists the rest, as in `{"page": "e7", "number": 7, "needs": 8}`. Their
sides are `waiting`, and can't be plated. To put a page right, correct it with a new file and the
number that it needs.

An acknowledged plate counts until the printer withdraws it, so withdraw each one that you scrap. An
`obsolete` plate is one that no side uses now. It becomes `made` again if a side comes to fit it, or
stops waiting, so don't scrap it in haste.

## Limits

- `replaced` goes by page names, so it misses a plate whose page was renamed. `obsolete` is the full
  list.
- A correction never moves a page, so its new number can leave a side waiting until another edit
  lays the book out again.
- `e1` and `E1` are different pages, but they're one file on a disk that ignores case.
- A token that's in both lists is an editor's.
- Changes ignore `If-None-Match` and `If-Unmodified-Since`.
- An edit to the hardest books takes seconds, can hold up other books, and has a limit of 10
  seconds.

NOTES.md has the rules that must always hold, the largest sizes, and the finer points.

## What's proved and what's tested

`stet prove --thorough` checks the proofs, and `stet test --thorough --scripts` runs the tests. The
proofs trust Stet's library to store data, and don't cover a request that panics or runs out of
time.

**These are proved about pages.** That the routes pass on what was asked for, save the answer and
show it rightly is only tested.
- Adding, moving, correcting or removing a page, or setting its start or number, does just that, and
  leaves the other pages as they were. It's refused only for a missing page, a name that's taken, a
  full book or a bad `before`, or by the checks behind `page_changed`, which are exact.
- A book's sheets use its own tables, and have each page exactly once, in reading order. A sheet's
  two plates have each of its pages once, where the table puts it.
- A new revision is made just when the pages or the book's settings for its layout change. In a
  correction, each sheet keeps its table and its blanks.
- The misnumbered pages are just those whose number isn't their slot's, and each is listed with the
  number that it needs. That they're listed once each, in order, is only tested.

**These are proved about plates,** from the stored data up to writing the reply as JSON.
- Each side is in `to_make`, `made` or `waiting` once, each acknowledged plate is in `made` or
  `obsolete` once, and no two share an id. A side waits just when it has a misnumbered page.
- A side is `made` only if its plate has the same files in the same positions, and none is `to_make`
  while an obsolete plate would do.
- Just the ids in `to_make` and `made` have tickets. A ticket has its side's pages, positions and
  links, all from the revision that it names.
- A first acknowledgement takes just the ids in `to_make`, stores that side, and gives the right
  `replaced`. A repeat changes nothing. The printer can withdraw any acknowledged plate. Neither
  route touches another plate, and no other route adds or withdraws one.

**These are proved about files.** That the chosen file is then found and sent whole is only tested.
- An upload keeps the copy that has just arrived.
- A ticket's link chooses the file with its hash, whatever has become of the page.
- A download by a page's name chooses that name to save the file under.
- Looking a page up by its name gives its current file. That a download with no `sha256` uses this
  lookup is only tested.

**These are proved of every route.** That a token gives the right role is only tested.
- Only an editor starts a book or changes its pages or front matter. Only the printer adds a table,
  changes a book's tables, allows spare sheets, or says which plates exist.
- A book only uses the printer's tables, and each change to its pages or sheets is a new revision.
- No book, table or file is removed, and no table or acknowledged plate is changed. In any store
  that began empty, each page's file is on record. Only a copy with the same hash can replace it.

**These are checked on every edit,** which saves nothing if one fails.
- The layout has room for exactly the book's pages, and no more spare slots than are allowed. That
  the check counts those rightly is only tested.
- Each section begins at its cover, no blank interrupts running text, and each `recto` page is on a
  recto. This check is itself proved right.

**The rest is only tested.**
- A layout is always found, and it misnumbers the fewest pages and then needs the fewest plates.
  That's compared with slow searches on small books. NOTES.md has the exceptions, for shared files
  and blank plates, and the promises that still hold there, which are tested on random edits.
- In a book with no numbers, a correction costs at most one plate, and undoing the latest edit costs
  none, apart from those exceptions. Its layouts and ids stay the same between releases.
- Different plates get different ids, so one that was downloaded before a correction can't be
  acknowledged after it.
- A book that's printed and folded from the downloads reads as the editors left it, after random
  edits, acknowledgements and crashes.
- Overlapping uploads and downloads keep the rules, a damaged file is never sent as if it were
  whole, and what was confirmed survives crashes, power failures and a full disk.
- Bad tables and requests are refused, and they and downloads store nothing.
- The built server takes a file of 256 MiB, and a book of 2,000 pages on 64-page sheets.

One more test gives such a book 2,000 obsolete plates. It takes a few minutes, so run it by hand
after `stet build`:

```sh
PROGRAM=$PWD/tmp/main DATA=$(mktemp -d) PORT=8090 URL=http://127.0.0.1:8090 \
  stet run slow/obsolete_plates.stet
```
