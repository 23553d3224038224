// These tests break each rule in `State.rules` on purpose. The routes never do, so nothing else
// would notice if a rule were weakened or removed.
import ./color { Color }
import ./samples { flesh, full_kit, mixture_of, zorn }
import ./dabs { DabCount, Dabs }

fn atelier() -> State {
  var state = State {}
  state.palettes.insert("zorn", zorn())
  state.targets.insert(("zorn", "flesh"), flesh())
  for student in ["ann", "bo"] {
    state.kits.insert((student, "zorn"), Private(student, full_kit()))
    state.mixtures.insert((student, "first"), Private(student, mixture_of([1, 0, 0, 0])))
  }

  state
}

// Returns whether the rules let this member make this edit.
fn is_allowed(user_id: Str, make_edit: fn(edit State)) -> Bool {
  rule_broken(atelier(), user_id, make_edit) is none
}

fn rule_broken(before: State, user_id: Str, make_edit: fn(edit State)) -> Text? {
  role = if user_id == "teacher" { teacher_role } else { 0 }
  var after = copy before, tx = saved_state.fake_tx(user_id, Moment.epoch(), role)
  make_edit(edit after)
  saved_state.run_rules(before, after, edit tx)
  tx.broken_rule.map(rule => "{rule.text()}")
}

fn State.put_first(edit self, take mixed: Mixture) {
  @mixtures.put(("ann", "first"), Private("ann", mixed))
}

fn measured(take mixed: Mixture, color: Color) -> Mixture {
  mixed.measure(color, Moment.epoch())
  mixed
}

test "only a teacher sets palettes and targets" {
  expect is_allowed("teacher", state => state.palettes.insert("new", zorn()))
  expect not is_allowed("ann", state => state.palettes.insert("new", zorn()))
  expect is_allowed("teacher", state => state.targets.remove(("zorn", "flesh")))
  expect not is_allowed("ann", state => state.targets.remove(("zorn", "flesh")))
  expect not is_allowed("ann", state => state.targets.insert(("zorn", "new"), flesh()))
}

test "a palette never changes" {
  renamed = Palette { ..zorn(), name: "Other" }
  expect not is_allowed("teacher", state => state.palettes.put("zorn", renamed))
  expect not is_allowed("teacher", state => state.palettes.remove("zorn"))
}

test "a student changes only her own rows" {
  expect is_allowed("ann", state => state.kits.remove(("ann", "zorn")))
  expect not is_allowed(each("bo", "teacher"), state => state.kits.remove(("ann", "zorn")))
  expect not is_allowed("bo", state => state.kits.put(("bo", "zorn"), Private("ann", full_kit())))
  expect is_allowed("ann", state => state.mixtures.remove(("ann", "first")))
  expect not is_allowed("bo", state => state.mixtures.remove(("ann", "first")))
  anns = Private("ann", mixture_of([1, 0, 0, 0]))
  expect not is_allowed("bo", state => state.mixtures.put(("bo", "first"), anns))
}

test "a saved recipe never changes, though it may be deleted" {
  first = mixture_of([1, 0, 0, 0])
  at_the_edge = measured(first, [0.34, 0.51, 0.808])
  expect is_allowed("ann", state => state.put_first(at_the_edge))

  var before = atelier()
  before.put_first(at_the_edge)
  for other in [
    first,
    measured(first, flesh().color),
    measured(mixture_of([2, 0, 0, 0]), flesh().color),
  ] {
    expect rule_broken(before, "ann", state => state.put_first(other))
      == "a saved recipe never changes"
  }

  expect rule_broken(before, "ann", state => state.mixtures.remove(("ann", "first"))) is none

  // A measurement that just misses can still be corrected.
  before.put_first(measured(first, [0.34, 0.51, 0.8085]))
  expect rule_broken(before, "ann", state => state.put_first(at_the_edge)) is none
}

// A white dab and then these, aimed at this target.
fn two_steps(palette: Str, target: Target, keep_mg: Int?, counts: [DabCount]) -> Mixture {
  var kit = full_kit()
  var mixed = mixture.start(palette, target, edit kit, [1, 0, 0, 0])
  mixed.take_step(edit kit, keep_mg, counts, is_predicted_to_match: false)
  mixed
}

test "a mixture keeps its target, amount and steps" {
  var before = atelier()
  before.put_first(two_steps("zorn", flesh(), none, [0, 0, 1, 0]))
  for other in [
    mixture_of([2, 0, 0, 0]),
    two_steps("zorn", flesh(), none, [0, 0, 2, 0]),
    two_steps("zorn", flesh(), 100, [0, 0, 1, 0]),
    two_steps("zorn", Target { ..flesh(), tolerance: 20 }, none, [0, 0, 1, 0]),
    two_steps("other", flesh(), none, [0, 0, 1, 0]),
  ] {
    expect rule_broken(before, "ann", state => state.put_first(other))
      == "a mixture keeps its target, amount and steps"
  }
}

test "a mixture loses only one step at a time" {
  var kit = full_kit(), before = atelier(), mixed = two_steps("zorn", flesh(), 100, [0, 0, 0, 0])
  mixed.take_step(edit kit, 50, [0, 0, 0, 0], is_predicted_to_match: false)
  before.put_first(mixed)
  one_back = two_steps("zorn", flesh(), 100, [0, 0, 0, 0])
  expect rule_broken(before, "ann", state => state.put_first(one_back)) is none
  expect rule_broken(before, "ann", state => state.put_first(mixture_of([1, 0, 0, 0])))
    == "a mixture keeps its target, amount and steps"
}

fn needing(need_mg: mixture.Need?) -> Mixture {
  var kit = full_kit()
  mixture.start("zorn", flesh(), edit kit, [1, 0, 0, 0], need_mg)
}

test "a mixture's amount can't be changed, dropped or given later" {
  (was, now) = (each(none, some(500)), each(none, some(500), some(501)))
  var before = atelier()
  before.put_first(needing(was))
  expect (rule_broken(before, "ann", state => state.put_first(needing(now))) is none)
    == (now == was)
}

fn State.put_kit(edit self, take kit: Kit) { @kits.put(("ann", "zorn"), Private("ann", kit)) }

// A full kit, less these dabs.
fn kit_without(counts: [DabCount]) -> Kit {
  var kit = full_kit()
  kit.use_up(counts)
  kit
}

test "the dabs that enter a recipe leave her kit" {
  stepped = two_steps("zorn", flesh(), none, [0, 0, 2, 0])
  right = kit_without([0, 0, 2, 0])
  expect is_allowed("ann", state => {
    state.put_first(stepped)
    state.put_kit(right)
  })

  var heavier = copy right
  heavier.tubes[2].each_mg = 51
  for wrong in [
    full_kit(),
    kit_without([0, 0, 1, 0]),
    kit_without([0, 0, 3, 0]),
    kit_without([1, 0, 2, 0]),
    heavier,
  ] {
    expect breaks_dabs_rule(atelier(), state => {
      state.put_first(stepped)
      state.put_kit(wrong)
    })
  }

  // The recipe has dabs of 50 mg, but hers were heavier.
  var before = atelier()
  before.put_kit(Kit {
    ..full_kit(),
    tubes: heavier.tubes.map(tube => Dabs { ..tube, count: 500 }),
  })

  expect breaks_dabs_rule(before, state => {
    state.put_first(stepped)
    state.put_kit(heavier)
  })

  expect breaks_dabs_rule(atelier(), state => {
    state.put_first(stepped)
    state.kits.remove(("ann", "zorn"))
  })
}

test "a new mixture's dabs leave her kit too, and can't be in two mixtures" {
  row = Private("ann", mixture_of([1, 0, 0, 0]))
  expect breaks_dabs_rule(atelier(), state => state.mixtures.put(("ann", "second"), row))
  expect breaks_dabs_rule(atelier(), state => {
    state.start_another("second")
    state.mixtures.put(("ann", "third"), row)
  })
}

fn breaks_dabs_rule(before: State, make_edit: fn(edit State)) -> Bool {
  rule_broken(before, "ann", make_edit) == "the dabs that enter a recipe leave her kit"
}

test "the dabs that leave a recipe go back in her kit" {
  rule = "the dabs that leave a recipe go back in her kit"
  stepped = two_steps("zorn", flesh(), none, [0, 0, 2, 0])
  var before = atelier()
  before.put_first(stepped)
  before.mixtures.put(("ann", "second"), Private("ann", stepped))
  before.put_kit(kit_without([0, 0, 2, 0]))
  expect rule_broken(before, "ann", state => state.undo_first(full_kit())) is none

  var heavier = full_kit(), extra = full_kit()
  heavier.tubes[2].each_mg = 51
  extra.tubes[0].count += 1
  for wrong in [kit_without([0, 0, 2, 0]), kit_without([0, 0, 1, 0]), extra, heavier] {
    expect rule_broken(before, "ann", state => state.undo_first(wrong)) == rule
  }

  // Two mixtures lose two dabs each, and only two go back.
  expect rule == rule_broken(before, "ann", state => {
    state.undo_first(full_kit())
    state.mixtures.put(("ann", "second"), Private("ann", mixture_of([1, 0, 0, 0])))
  })

  // The recipe had dabs of 50 mg, but hers are now heavier.
  var restocked = copy heavier
  restocked.tubes[2].count -= 2
  before.put_kit(restocked)
  expect rule_broken(before, "ann", state => state.undo_first(heavier)) == rule
}

fn State.undo_first(edit self, take kit: Kit) {
  @put_first(mixture_of([1, 0, 0, 0]))
  @put_kit(kit)
}

fn State.start_another(edit self, id: Str) {
  @mixtures.put(("ann", id), Private("ann", mixture_of([1, 0, 0, 0])))
  @put_kit(kit_without([1, 0, 0, 0]))
}

test "a student has at most 1,000 mixtures" {
  var before = atelier()
  row = Private("ann", mixture_of([1, 0, 0, 0]))
  for i in 2..1_000 { before.mixtures.put(("ann", "{i}"), row) }
  expect rule_broken(before, "ann", state => state.start_another("last")) is none

  before.mixtures.put(("ann", "last"), row)
  expect rule_broken(before, "ann", state => state.start_another("one more"))
    == "You have 1,000 mixtures. Delete one to make room."
}

test "a removed member's rows are deleted, and nobody else's are" {
  var state = atelier(), tx = saved_state.fake_tx("ann", Moment.epoch())
  state.remove_member(edit tx, "ann")
  expect state.kits.all().keys() == [("bo", "zorn")]
  expect state.mixtures.all().keys() == [("bo", "first")]
}
