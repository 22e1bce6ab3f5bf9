// These tests break each rule in `State.rules` on purpose, which the routes never do.
import ./access { editor_role }
import ./press/samples

fn stocked() -> State {
  var state = State {}
  state.foldings.put("folio", samples.folio())
  state
}

fn is_allowed(role: Int, make_edit: fn(edit State)) -> Bool {
  before = stocked()
  var after = copy before, tx = saved_state.fake_tx("someone", Moment.epoch(), role)
  make_edit(edit after)
  saved_state.run_rules(before, after, edit tx)
  tx.broken_rule is none
}

test "only the printer adds a folding table, and it never changes" {
  expect is_allowed(printer_role, state => state.foldings.put("new", samples.quarto()))
  expect not is_allowed(editor_role, state => state.foldings.put("new", samples.quarto()))
  expect not is_allowed(printer_role, state => state.foldings.put("folio", samples.quarto()))
  expect not is_allowed(printer_role, state => state.foldings.remove("folio"))
}
