import random
import ./dabs { Dabs }
import ./kit { Kit }
import ./mixture { Measurement }
import ./optics { Blend }
import ./palette { Coefficient, Palette }
import ./samples { bench_with, earths, flesh, full_kit, zorn }
import ./strengths { Strengths }

fn plan(keep_mg: Int?, counts: [DabCount], distance: Distance, waste_mg: Int) -> Plan {
  Plan { keep_mg, counts, color: flesh().color, distance, waste_mg, weight_mg: 9_000 }
}

// The mixture weighs 8000 mg.
fn view_of(advice: Advice, need_mg: mixture.Need? = none) -> AdviceView {
  advice_view(bench_with(zorn(), full_kit(), flesh(), [40, 0, 0, 0], need_mg), advice)
}

test "a restart at the very edge of the tolerance is sent with its saving" {
  restart = plan(2_000, [0, 1, 2, 0], distance: 1, waste_mg: 6_200)
  sent = view_of(:suggest(restart, plan(none, [31, 0, 0, 1], distance: 1.01, waste_mg: 6_220)))
  expect sent.action == :restart
  expect sent.message
    == "Restarting from a spoonful wastes 20 mg less. Keep 2000 mg, and set the rest aside. "
      + "Add 1 dab of ochre and 2 dabs of red, then measure again."

  expect json.encode(sent.suggestion?.step) == `{"keep_mg":2000,"add":{"ochre":1,"red":2}}`
  expect json.encode(sent.alternative?.step) == `{"add":{"white":31,"black":1}}`
  expect sent.suggestion?.is_predicted_to_match == true
  expect sent.alternative?.is_predicted_to_match == false
}

test "a restart that saves nothing only says that it gets closer" {
  restart = plan(2_000, [0, 0, 1, 0], distance: 3, waste_mg: 6_050)
  carry_on = plan(none, [0, 0, 121, 0], distance: 9, waste_mg: 6_050)
  expect view_of(:suggest(restart, each(some(carry_on), none))).message
    == "Restarting from a spoonful gets closer. Keep 2000 mg, and set the rest aside. "
      + "Add 1 dab of red, then measure again. That should come closer, but isn't expected to match."
}

test "a restart says how many spoonfuls to keep, or to set everything aside" {
  carry_on = plan(none, [45, 0, 0, 0], distance: 1, waste_mg: 9_000)
  expect view_of(
    :suggest(plan(6_000, [15, 0, 0, 0], distance: 1, waste_mg: 5_000), carry_on)
  ).message
    == "Restarting from 3 spoonfuls wastes 4000 mg less. Keep 6000 mg, and set the rest aside. "
      + "Add 15 dabs of white, then measure again."

  clean = view_of(:suggest(plan(0, [1, 0, 0, 0], distance: 1, waste_mg: 8_200), carry_on))
  expect clean.action == :restart and clean.suggestion?.step.keep_mg == 0
  expect clean.message
    == "Starting clean wastes 800 mg less. Set everything aside. "
      + "Add 1 dab of white, then measure again."
}

test "a full recipe is sent with no plan" {
  expect json.encode(view_of(:out_of_steps))
    == `{"action":"out_of_steps","message":"This recipe has no room for another step. Start a new mixture."}`
}

test "a message says that she's short just when she is, by as little as 1 mg" {
  missing = Advice.suggest(plan(none, [5, 0, 0, 0], distance: 3, waste_mg: 1_000), none)
  expect view_of(missing, 9_000).message == view_of(missing).message
  expect view_of(missing, 9_001).message
    == "Add 5 dabs of white, then measure again. "
      + "That should come closer, but isn't expected to match. That would leave you 1 mg short."

  expect view_of(:matched, 8_000).message == "It's a match, and the recipe is saved."
  expect view_of(:matched, 8_001).message
    == "It's a match, and the recipe is saved. You're 1 mg short."
}

// A step that hasn't been taken back, and the last measurement that she took right after it.
data Entry { should_have_matched: Bool = false, measured: Measurement? = none }

// A student whose `paints` aren't quite the teacher's, with a plain account of what she has done.
data Student { bench: Bench, paints: Palette, entries: List<Entry> }

fn student_with_dull_ochre(edit rng: random.Rng) -> Student {
  var paints = earths()
  paints.paints[1].absorption[2] = Coefficient(0.24 + 0.03 * rng.float())
  tubes = [200, 100, 50].map(each_mg => Dabs { count: 10_000, each_mg })
  kit = Kit { tubes, spoonful_mg: 2_000, strengths: Strengths(3) }
  bench = bench_with(earths(), kit, flesh(), [52, 20, 10])
  Student { bench, paints, entries: [Entry {}] }
}

fn Student.measure(edit self, misread_by: F64) {
  real = Blend(@paints, @bench.mixture.recipe.held.map(amount => F64(amount))).color()
  @bench.measure(real.map(shade => color.Reflectance(shade * misread_by)), Moment.epoch())
  @entries[@entries.size - 1].measured = @bench.mixture.measurement
}

fn Student.step(edit self, keep_mg: KeptWeight?, counts: [DabCount]) {
  should_have_matched = @entries.last()?.measured is some(before)
    and color.distance(@bench.predicted_color(before, keep_mg, counts), flesh().color) <= 1
  @bench.take_step(NamedStep { keep_mg, add: dabs_by_name(@bench.palette, counts) })
  @entries.push(Entry { should_have_matched })
}

fn Student.is_owed_a_warning(self) -> Bool {
  [first, second, third] = @entries.last_items(3) else return false
  [(first, second), (second, third)].all(((earlier, step)) => {
    (some(before), some(after)) = (earlier.measured, step.measured) else return false
    step.should_have_matched and -0.5 < after.distance - before.distance < 0.5
  })
}

test "whatever she does, she's warned just while her last two steps were idle" {
  set_time_limit(120s)
  var rng = random.new(1), warnings = 0
  for _ in 0..60 {
    var student = student_with_dull_ochre(edit rng)
    for _ in 0..16 {
      student.measure(if rng.chance(0.1) { 0.9 + 0.2 * rng.float() } else { 1.0 })
      if student.bench.mixture.is_matched() { break }
      sent = advice_for(student.bench)
      is_owed = sent.suggestion is not none and student.is_owed_a_warning()
      expect sent.message.starts_with("Your last two steps changed too little.") == is_owed
      expect json.encode(sent).contains(`"is_stalled":true`) == is_owed
      if is_owed { warnings += 1 }

      // She may first measure again, take back some steps, or add a dab without measuring.
      if rng.chance(0.1) { continue }
      if rng.chance(0.15) { student.step(none, [1, 0, 0]) }
      while student.entries.size > 1 and rng.chance(0.2) {
        student.bench.undo()
        _ = student.entries.pop()
      }

      // She does about as she was told, or adds more of the same to a spoonful.
      if sent.suggestion is some(plan) and plan.step.keep_mg is none and rng.chance(0.8) {
        var counts = named_step.counts_in(earths(), plan.step.add)
        if rng.chance(0.2) { counts[0] += 1 }
        student.step(none, counts)
      } else {
        student.step(2_000, [26, 10, 5])
      }
    }
  }

  expect warnings >= 50
}
