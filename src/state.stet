// The stored data, and the rules that every change to it has to follow.
import server/attachments { File }
import server/saved_state { Tx }
import server/store
import ./access { editor_role, printer_role }
import ./press/book { Book }
import ./press/folding { Folding }
import ./press/name { Name }
import ./press/plate { Forme }
import ./press/rack { Held }

pub type Title = Text where 1 <= it.char_count() <= 500

// `folding_names` are the names of the book's folding tables, of which it has its own copies.
pub data Edition { title: Title, folding_names: List<Name>, book: Book }

pub type State {
  pub foldings: store.Table<Text, Folding> = store.Table(),             // by name
  pub editions: store.Table<Text, Edition> = store.Table(),             // by the book's id
  pub files: store.Table<(Text, Text), File> = store.Table(),           // by book and SHA-256
  pub readonly rack: store.Table<(Text, Text), Forme> = store.Table(),  // by book and plate
}

pub State is store.Tables

// The book's plates that the printer has acknowledged.
pub fn State.rack_of(self, id: Str) -> List<Held> {
  claim every held in result { @rack.row((id, held.id)) == held.forme }
  claim every plate: Text {
    result.count(held => held.id == plate) == Int(@rack.row((id, plate)) is not none)
  }

  rows = @rack.all().under(id).to_list()
  prove every row in rows { row.0.0 == id }
  prove every plate: Text {
    rows.any(row => row.0.1 == plate) == (@rack.row((id, plate)) is not none)
  }

  listed = rows.map((((_, plate), forme)) => Held { id: plate, forme })
  prove every j in 0..listed.size {
    every i in 0..j { listed[i].id != listed[j].id }
  }

  listed
}

pub fn State.plates_made(self, id: Str) -> List<Forme> { @rack_of(id).map(held => held.forme) }

// This and `withdraw_plate` are the only ways to change the rack.
pub fn State.add_plate(edit self, id: Str, plate: Str, forme: Forme) {
  claim (old @rack).row((id, plate)) is none and @rack.row((id, plate)) == forme
  claim @rack.differs_only_at(old @rack, (id, plate))

  @rack.insert((id, plate), forme)
}

// A claim in main.stet limits who calls this.
pub fn State.withdraw_plate(edit self, id: Str, plate: Str) {
  claim @rack.row((id, plate)) is none
  claim @rack.differs_only_at(old @rack, (id, plate))

  @rack.remove((id, plate))
}

// Each page of each book has its file. A new store does, and `rules` proves that it stays so.
spec fn State.has_every_file(self) -> Bool {
  every id: Text {
    if @editions.row(id) is some(edition) {
      every page in edition.book.manuscript.pages { @files.row((id, page.sha256)) is not none }
    }
  }
}

pub proof fn new_state_has_every_file() { claim State {}.has_every_file() }

pub const database = saved_state.Database<State>.new()

pub State is saved_state.Stored {
  keeps_files = true

  fn rules(before: State, after: State, edit tx: Tx) {
    // A new table won't compile until it's listed here.
    State { foldings, editions, files, rack } = after
    is_editor = tx.role == editor_role
    is_printer = tx.role == printer_role

    only_added = foldings.all_changes(before.foldings, (_, was, _) => is_printer and was is none)
    kept_only_added =
      tx.keeps_rule("only the printer adds a folding table, and it never changes", only_added)
    proved require kept_only_added

    by_right_role = editions.all_changes(before.editions, (_, was, now) => match (was, now) {
      (some(earlier), some(later)) => {
        // The manuscript has the front matter too.
        same_pages = earlier.book.manuscript == later.book.manuscript
        same_tables = earlier.book.foldings == later.book.foldings
        (is_editor or same_pages) and (is_printer or same_tables)
      }
      (none, _) => is_editor
      (_, none) => false
    })

    kept_by_right_role =
      tx.keeps_rule("editors change a book's pages, and the printer its tables", by_right_role)
    proved require kept_by_right_role

    spares_by_printer = editions.all_changes(before.editions, (_, was, now) => {
      later = now else return true
      is_printer or later.book.spare_sheets == (was?.book.spare_sheets else 0)
    })

    kept_spares_by_printer =
      tx.keeps_rule("only the printer sets a book's spare sheets", spares_by_printer)
    proved require kept_spares_by_printer

    // The tables never change, so a book that keeps its own has no need to be checked again.
    supplied = editions.all_changes(before.editions, (_, was, now) => {
      later = now else return true
      (names, tables) = (later.folding_names, later.book.foldings)
      if was is some(earlier)
          and earlier.folding_names == names
          and earlier.book.foldings == tables {
        return true
      }

      names.size == tables.size and every at, name in names { foldings.get(name) == tables[at] }
    })

    kept_supplied = tx.keeps_rule("a book's tables are the printer's, under their names", supplied)
    proved require kept_supplied

    new_revision = editions.all_changes(before.editions, (_, was, now) => match (was, now) {
      (some(earlier), some(later)) =>
        later.book == earlier.book or later.book.revision > earlier.book.revision
      else => true
    })

    kept_new_revision = tx.keeps_rule("each change to a book is a new revision", new_revision)
    proved require kept_new_revision

    // These two keep a download whole, even if the book is corrected halfway through it. A file's
    // copy can only give way to another of the same bytes.
    files_stay = files.all_changes(before.files, ((_, sha256), _, now) => now?.sha256 == sha256)
    kept_files_stay =
      tx.keeps_rule("a file is kept under its hash, and is never removed", files_stay)
    proved require kept_files_stay

    files_exist = editions.all_changes(before.editions, (id, _, now) => {
      edition = now else return true
      edition.book.manuscript.pages.all(page => files.has((id, page.sha256)))
    })

    tx.guard_rule("each page's file is stored", files_exist)
    if not tx.skips_proof {
      proved require if before.has_every_file() { after.has_every_file() }
      proved require if before.has_every_file() { files_exist }
    }

    by_printer = rack.all_changes(before.rack, (_, _, _) => is_printer)
    kept_by_printer = tx.keeps_rule("only the printer says which plates exist", by_printer)
    proved require kept_by_printer

    plates_stay = rack.all_changes(before.rack, (_, was, now) => was is none or now is none)
    kept_plates_stay = tx.keeps_rule("an acknowledged plate never changes", plates_stay)
    proved require kept_plates_stay
  }
}
