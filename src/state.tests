// These tests break each rule in `State.rules` on purpose. The routes never do, so nothing else
// would notice if a rule were weakened or removed.
import ./samples { zorn }

fn atelier() -> State {
  var state = State {}
  state.palettes.insert("zorn", zorn())
  state
}

// Returns whether the rules let this member make this edit.
fn is_allowed(user_id: Str, make_edit: fn(edit State)) -> Bool {
  before = atelier()
  role = if user_id == "teacher" { teacher_role } else { 0 }
  var after = copy before, tx = saved_state.fake_tx(user_id, Moment.epoch(), role)
  make_edit(edit after)
  saved_state.run_rules(before, after, edit tx)
  tx.broken_rule is none
}

test "only a teacher publishes a palette" {
  expect is_allowed("teacher", state => state.palettes.insert("new", zorn()))
  expect not is_allowed("ann", state => state.palettes.insert("new", zorn()))
}

test "a palette never changes" {
  renamed = Palette { ..zorn(), name: "Other" }
  expect not is_allowed("teacher", state => state.palettes.put("zorn", renamed))
  expect not is_allowed("teacher", state => state.palettes.remove("zorn"))
}
