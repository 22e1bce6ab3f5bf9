# Reviews

## 2027-01-09, of d4471d3
**No bug found.** Everything below was tried on the built server.

- **Layouts.** About 300,000 random edits of every kind, on random tables, with acknowledgements and
  withdrawals. The pages, blanks, misnumbered lists, made plates and tickets always agreed with a
  separate model. Of 90,000 small layouts that were compared with an exhaustive search, none had an
  extra misnumbered page. About 1 in 600 needed extra plates, always with a shared file or a blank
  plate (see 1). In 54,000 trials, a higher `spare_sheets` never cost a plate for nothing.
- **Input.** Odd names and titles, repeated, empty and malformed parameters, bad tables, reused
  idempotency keys, no token, and uploads that were cut short, encoded or too large.
- **Files.** Copies that were altered, cut, lengthened, swapped or removed, whole and by range, and
  then mended. A file of 256 MiB went up in 6 minutes, and came down in 7 while it was uploaded again.
- **Races and restarts.** Eight editors and three printers at once, through 12 kills. No added page
  or acknowledgement was lost, and 21,000 ticket links gave the right bytes. Data from the first
  build (621f08b) opens with the same sheets, plates and files.
- **Size.** Books of 2,000 pages, with up to 4,000 plates (see 5).

### For the owner to decide
The documents allow each of these, but each could hurt a user. The worst is first.

1. **One blank plate can turn 2 plates into 16.** Start a book on tables of 16 and 2 pages. Add e1 to
   e32, numbered 1 to 32, with e17 `any_side`, and acknowledge every plate. Add e33 as number 33, and
   acknowledge its two plates, of which one is blank. Set `spare_sheets` to 1, and remove e2 to e16.
   `to_make` has 16 plates, 15 of them blank, for eight 2-page sheets. Keeping the first 16-page
   sheet would need 2, and the service does keep it if the blank plate is withdrawn before the
   removals. NOTES.md allows "more plates than the best one" here, with no bound. Is that many
   acceptable?
2. **A correction can leave a side waiting for no need.** On `folio`, add e1, and e2 as `any_side`.
   Correct e2 with `?number=3`. It's misnumbered, though a blank before it would put it right, and
   a `PATCH` of `{"number": 3}` changes nothing. An unrelated edit, such as numbering e1, then does
   put it right. NOTES.md says that a correction never moves a page, but an editor isn't told that
   the page could be right as it is, and may renumber its file for nothing.
3. **`curl -C -` can't resume a download.** A `Range` without `If-Range` gets the whole file, so
   curl stops with error 33, and the printer has to fetch up to 256 MiB again. That's safe, but it
   applies even to a ticket's link, whose bytes can't change. README.md doesn't mention `If-Range`.
4. **A download's name doesn't vouch for its file.** `pages/e1?sha256=` with the hash of e2's file
   gives e2's bytes, to be saved as `e1`. That's the open question in NOTES.md, and it takes a link
   that was edited. Also, a book can have both `e1` and `E1`, which would be saved as one file on a
   disk that ignores case.
5. **The hardest books come near the planner's limit of 10 s, and hold up other books.** Take 2,000
   `any_side` pages, of which every 50th has the same placeholder, with `spare_sheets` at 2 and the
   plates acknowledged. Number just the last page, between 2,080 and 2,180. On tables of 64, 62, 60
   and 58 pages, an edit took 4 to 10 s on a busy machine, and on 64, 32, 16 and 8, up to 3 s. None
   was refused. In a similar book, an upload to another book waited for the edit, for up to 6 s.
