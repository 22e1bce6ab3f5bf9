// The stored data, and the rules that every change to it has to follow.
import server/saved_state { Tx }
import server/store
import ./access { printer_role }
import ./press/folding { Folding }

pub type State {
  pub foldings: store.Table<Text, Folding> = store.Table(),  // by name
}

pub State is store.Tables

pub const database = saved_state.Database<State>.new()

pub State is saved_state.Stored {
  fn rules(before: State, after: State, edit tx: Tx) {
    // A new table won't compile until it's listed here.
    State { foldings } = after
    is_printer = tx.role == printer_role

    only_added = foldings.all_changes(before.foldings, (_, was, _) => is_printer and was is none)
    tx.guard_rule("only the printer adds a folding table, and it never changes", only_added)
  }
}
