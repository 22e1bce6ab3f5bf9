# Reviews

## 2027-01-09, of d4471d3
**No bug found.** Everything below was tried on the built server.

- **Layouts.** About 300,000 random edits of every kind, on random tables, with acknowledgements and
  withdrawals. The pages, blanks, misnumbered lists, made plates and tickets always agreed with a
  separate model. Of 90,000 small layouts that were compared with an exhaustive search, none had an
  extra misnumbered page. About 1 in 600 needed extra plates, always with a shared file or a blank
  plate (see 1). In 54,000 trials, a higher `spare_sheets` never cost a plate for nothing.
- **Input.** Odd names and titles, repeated, empty and malformed parameters, bad tables, reused
  idempotency keys, no token, and uploads that were cut short, encoded or too large.
- **Files.** Copies that were altered, cut, lengthened, swapped or removed, whole and by range, and
  then mended. A file of 256 MiB went up in 6 minutes, and came down in 7 while it was uploaded again.
- **Races and restarts.** Eight editors and three printers at once, through 12 kills. No added page
  or acknowledgement was lost, and 21,000 ticket links gave the right bytes. Data from the first
  build (621f08b) opens with the same sheets, plates and files.
- **Size.** Books of 2,000 pages, with up to 4,000 plates (see 5).

### For the owner to decide
The documents allow each of these, but each could hurt a user. The worst is first.

1. **One blank plate can turn 2 plates into 16.** Start a book on tables of 16 and 2 pages. Add e1 to
   e32, numbered 1 to 32, with e17 `any_side`, and acknowledge every plate. Add e33 as number 33, and
   acknowledge its two plates, of which one is blank. Set `spare_sheets` to 1, and remove e2 to e16.
   `to_make` has 16 plates, 15 of them blank, for eight 2-page sheets. Keeping the first 16-page
   sheet would need 2, and the service does keep it if the blank plate is withdrawn before the
   removals. NOTES.md allows "more plates than the best one" here, with no bound. Is that many
   acceptable?
2. **A correction can leave a side waiting for no need.** On `folio`, add e1, and e2 as `any_side`.
   Correct e2 with `?number=3`. It's misnumbered, though a blank before it would put it right, and
   a `PATCH` of `{"number": 3}` changes nothing. An unrelated edit, such as numbering e1, then does
   put it right. NOTES.md says that a correction never moves a page, but an editor isn't told that
   the page could be right as it is, and may renumber its file for nothing.
3. **`curl -C -` can't resume a download.** A `Range` without `If-Range` gets the whole file, so
   curl stops with error 33, and the printer has to fetch up to 256 MiB again. That's safe, but it
   applies even to a ticket's link, whose bytes can't change. README.md doesn't mention `If-Range`.
4. **A download's name doesn't vouch for its file.** `pages/e1?sha256=` with the hash of e2's file
   gives e2's bytes, to be saved as `e1`. That's the open question in NOTES.md, and it takes a link
   that was edited. Also, a book can have both `e1` and `E1`, which would be saved as one file on a
   disk that ignores case.
5. **The hardest books come near the planner's limit of 10 s, and hold up other books.** Take 2,000
   `any_side` pages, of which every 50th has the same placeholder, with `spare_sheets` at 2 and the
   plates acknowledged. Number just the last page, between 2,080 and 2,180. On tables of 64, 62, 60
   and 58 pages, an edit took 4 to 10 s on a busy machine, and on 64, 32, 16 and 8, up to 3 s. None
   was refused. In a similar book, an upload to another book waited for the edit, for up to 6 s.

## 2027-01-09, of 66008cc
**No bug found.** This looked where the review above didn't, again on the built server.

- **Layouts of real size.** About 9,900 layouts of books with up to 130 pages in each section, on
  tables of 2 to 64 pages, with numbers, front matter and spare sheets, but no shared file or blank
  plate. Each had the same misnumbered count, plates, paper and sheets as a separate search's best.
  In fully plated books, 39,000 edits that needn't move a page cost no plate, even where blank
  plates were held. With shared files, 23 of 97,000 did (see 4).
- **Real clients.** README.md's example, curl and wget into a folder that has an earlier download,
  conditional and partial requests, forms, names such as `CON` and `a.`, and paging through 450
  books and tables.
- **A change during an upload.** The page was corrected, removed, or removed and added again, its
  neighbor was removed, or its name was taken (see 2).
- **The data folder.** A journal that was cut short, altered or removed, no files folder, links, a
  second server, and 30 books from the release before page numbers (d1df94a). After a clean stop, a
  damaged journal lost nothing or was refused. After a kill, one that was damaged at its end opens
  without the lost writes, and the log says that it dropped bytes.
- **Volume.** A book at its limit of 100,000 files, where a file that it has can still be uploaded
  again. 200 books of 400 pages, through a kill. Up to 200 callers at once on a book of 2,000 pages.

### For the owner to decide
The documents allow each of these, but each could hurt a user. The worst is first.

1. **README.md's download commands can leave the wrong bytes under a page's name, and exit with 0.**
   Give e2 the file `abcdefgh`, and fetch its ticket's link with `wget --content-disposition`.
   Correct it with `IJKLMNOPQRST`, and fetch the new ticket's link into the same folder. `e2` is
   still the old file, and the correction is `e2.1`, so a printer who places files by name plates the
   old page. With `-c` as well, `e2` is `abcdefghQRST`, which mixes two revisions. `wget -c` does
   the same to a download by name alone, though README.md says that one "starts over". And if the
   stored copy is lost, `curl -O` saves the 503's JSON as `e2`. These are the tools' habits, and
   not wrong replies. Should README.md say to use `curl -fO`, or an empty folder for each ticket?
2. **A slow correction overwrites a newer one, and takes on its number.** On `folio`, add e1 to e4,
   numbered 1 to 4, and x before e4, which then needs 5. One editor begins to upload a correction of
   e4, which still prints 4, with no `number`. Meanwhile another corrects e4 with a file that prints
   5, and `?number=5`. When the first upload ends, e4 has the file that prints 4 and the number 5.
   Both editors got 200, nothing is misnumbered, and the side can be plated. Likewise, if the page is
   removed meanwhile and an Arabic one is added under its name, the upload replaces that page's file.
   NOTES.md says that the later correction wins, and here that's the one that ends later.
3. **`If-Match` doesn't protect a correction.** Download e1 and keep its `ETag`, and let another
   editor correct it. A `GET` of e1 with that tag in `If-Match` gets 412, but a `PUT` or a `DELETE`
   gets 200 and goes ahead. So an editor has no way to guard against 2, and may think that they have.
4. **With a shared file, a harmless edit can cost plates in a finished book.** On `folio`, add e1,
   and e2 to e4 as `any_side`, with one placeholder for all but e2. Acknowledge both plates. Add x
   before e2 with the placeholder, and acknowledge all of [e1 x - e2] [- e3 e4 -]. Send e1 the `PATCH`
   `{"number": 1}`, which is right as it lies. The book becomes [e1 x - e2] [- e3 - e4], with 2 plates
   `to_make`, where staying as it was needs none. NOTES.md allows extra plates where sides are alike.
   The most that I saw was 2, in books of up to 300 pages.
5. **`replaced` misses a plate whose page was renamed.** On `folio`, add e1 and acknowledge both
   plates. Remove e1, and add its file again as `title`. The front is `made`, and is listed with
   `title`. Correct `title`, and acknowledge the new front. `replaced` is empty, and `obsolete` lists
   the old front with `e1`, a name that the book no longer has. A printer who scraps plates by
   `replaced` keeps the uncorrected one.
