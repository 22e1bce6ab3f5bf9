# Notes

## Open questions
- **Where may a blank go?** The spec doesn't say. A blank in the middle of running text looks like a
  misprint, so blanks go only between the two sections, and before a page that an editor has marked
  as an opening. A book with no marked openings therefore has only the blanks in the middle to use.
- **Who renumbers the pages?** The service never looks inside a file. If page numbers are printed in
  the files, editors have to upload new files for the pages that moved.
- **Should a plate's download be one archive?** Here it's a ticket that lists the plate's positions,
  with a link for each file. A link always gives the same bytes.

## Rules that must always hold
1. Every page is printed exactly once, and each section reads in order from its own cover.
2. A plate is never remade if the printer has acknowledged one with the same files in the same
   positions.
3. A side is never reported as made unless it has an acknowledged plate of its own, with exactly its
   files in exactly their positions.
4. A plate's download never mixes two revisions of the book.
5. A blank never interrupts running text, and a page that has to open on a recto does.
6. An upload or an acknowledgement that was confirmed is never lost.
7. Only editors change a book's pages, and only the printer says how sheets fold and which plates
   exist.
