import ./samples { flesh, full_kit, zorn }

fn plan(keep_mg: Int?, counts: [DabCount], distance: Distance, waste_mg: Int) -> Suggestion {
  Suggestion { keep_mg, counts, color: flesh().color, distance, waste_mg, weight_mg: 9_000 }
}

// The mixture weighs 8000 mg.
fn view_of(advice: Advice, need_mg: mixture.Need? = none) -> AdviceView {
  var kit = full_kit()
  started = mixture.start("zorn", flesh(), edit kit, [40, 0, 0, 0], need_mg)
  advice_view(Bench { id: "m", palette: zorn(), kit, mixture: started }, advice)
}

test "a restart at the very edge of the tolerance is sent with its saving" {
  restart = plan(2_000, [0, 1, 2, 0], distance: 1, waste_mg: 6_200)
  sent = view_of(:suggest(restart, plan(none, [31, 0, 0, 1], distance: 1.01, waste_mg: 6_220)))
  expect sent.action == :restart
  expect sent.message
    == "Restarting from a spoonful wastes 20 mg less. Keep 2000 mg, and set the rest aside. "
      + "Add 1 dab of ochre and 2 dabs of red, then measure again."

  expect json.encode(sent.suggestion?.step) == `{"keep_mg":2000,"add":{"ochre":1,"red":2}}`
  expect json.encode(sent.alternative?.step) == `{"add":{"white":31,"black":1}}`
  expect sent.suggestion?.is_predicted_to_match == true
  expect sent.alternative?.is_predicted_to_match == false
}

test "a restart that saves nothing only says that it gets closer" {
  restart = plan(2_000, [0, 0, 1, 0], distance: 3, waste_mg: 6_050)
  carry_on = plan(none, [0, 0, 121, 0], distance: 9, waste_mg: 6_050)
  expect view_of(:suggest(restart, each(some(carry_on), none))).message
    == "Restarting from a spoonful gets closer. Keep 2000 mg, and set the rest aside. "
      + "Add 1 dab of red, then measure again. That should come closer, but isn't expected to match."
}

test "a restart says how many spoonfuls to keep, or to set everything aside" {
  carry_on = plan(none, [45, 0, 0, 0], distance: 1, waste_mg: 9_000)
  expect view_of(
    :suggest(plan(6_000, [15, 0, 0, 0], distance: 1, waste_mg: 5_000), carry_on)
  ).message
    == "Restarting from 3 spoonfuls wastes 4000 mg less. Keep 6000 mg, and set the rest aside. "
      + "Add 15 dabs of white, then measure again."

  clean = view_of(:suggest(plan(0, [1, 0, 0, 0], distance: 1, waste_mg: 8_200), carry_on))
  expect clean.action == :restart and clean.suggestion?.step.keep_mg == 0
  expect clean.message
    == "Starting clean wastes 800 mg less. Set everything aside. "
      + "Add 1 dab of white, then measure again."
}

test "a full recipe is sent with no plan" {
  expect json.encode(view_of(:out_of_steps))
    == `{"action":"out_of_steps","message":"This recipe has no room for another step. Start a new mixture."}`
}

test "a message says that she's short just when she is, by as little as 1 mg" {
  missing = Advice.suggest(plan(none, [5, 0, 0, 0], distance: 3, waste_mg: 1_000), none)
  expect view_of(missing, 9_000).message == view_of(missing).message
  expect view_of(missing, 9_001).message
    == "Add 5 dabs of white, then measure again. "
      + "That should come closer, but isn't expected to match. That would leave you 1 mg short."

  expect view_of(:matched, 8_000).message == "It's a match, and the recipe is saved."
  expect view_of(:matched, 8_001).message
    == "It's a match, and the recipe is saved. You're 1 mg short."
}
