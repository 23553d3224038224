import random
import ./coach/lessons {
  as_teachers, color_on, first_lesson, measure_exactly, real_color, record, would_be_full,
}
import ./coach/surveys { is_beaten_by_other_kind }
import ./color { Color, Distance }
import ./dabs { DabCount, Dabs }
import ./kit { Kit, Spoonful }
import ./optics { Blend }
import ./palette { Coefficient, Paint, Palette }
import ./samples { bench_with, drawn_palette, earths, flesh, full_kit, zorn }
import ./strengths { Strengths }
import ./target { Target, Tolerance }

fn measured(take kit: Kit, target: Target, counts: [DabCount]) -> Bench {
  var bench = bench_with(zorn(), kit, target, counts)
  measure_exactly(edit bench)
  bench
}

// A student does as she's told, with an instrument that's off by up to `noise` of each value.
// Returns the last advice.
fn Bench.follow(edit self, truth: [F64], noise: F64, edit rng: random.Rng) -> Advice {
  loop {
    shades = color_on(self, truth)
    @measure(
      shades.map(shade => color.Reflectance(shade * (1.0 + noise * (2.0 * rng.float() - 1.0)))),
      Moment.epoch(),
    )
    last = advice(self)
    :suggest(best, _) = last else return last
    record(edit self, best.keep_mg, best.counts)
  }
}

test "a small correction is added to the whole mixture" {
  :suggest(best, some(restart)) =
    advice(measured(full_kit(), flesh(), [20, 8, 0, 0])) else panic("no choice")
  expect best.keep_mg is none and best.counts == [0, 0, 4, 0] and best.waste_mg == 200
  expect restart.waste_mg > 2_800
}

test "a mixture that's far too dark is restarted from a spoonful" {
  gray = Target { name: "gray", color: real_color([100.0, 0.0, 0.0, 1.0], as_teachers) }
  :suggest(best, some(carry_on)) =
    advice(measured(full_kit(), gray, [50, 0, 0, 25])) else panic("no choice")
  expect best.keep_mg == 2_000 and best.distance <= 1 and carry_on.distance <= 1
  expect best.waste_mg == 8_500 + best.counts[0] * 200
  expect carry_on.waste_mg == carry_on.counts[0] * 200 and carry_on.waste_mg > 2 * best.waste_mg
}

test "a spoonful is advised when there isn't enough paint to correct it all" {
  var kit = full_kit()
  kit.tubes[2].count = 2
  :suggest(best, some(carry_on)) =
    advice(measured(kit, flesh(), [100, 40, 0, 0])) else panic("no choice")
  expect best.keep_mg == 2_000 and best.distance <= 1 and carry_on.distance > 1
}

// Measures the mixture, and returns the advice, which has to be predicted to match.
fn Bench.match_advised(edit self, measured: Color) -> Plan {
  @measure(measured, Moment.epoch())
  :suggest(best, _) = advice(self) else panic("no suggestion")
  expect best.distance <= @mixture.target.tolerance
  best
}

test "a restart that's cheaper and closer is advised over adding 30 white and 3 ochre" {
  var bench = first_lesson(2_000, [0.41, 0.593, 0.795], 2, [12, 5, 7])
  expect bench.match_advised([0.2677, 0.3667, 0.7484]).keep_mg == 2_000
}

test "an addition that's cheaper and closer is advised over a restart with 2 white and 1 ochre" {
  var bench = first_lesson(1_000, [0.331, 0.439, 0.779], 1, [8, 1, 5])
  expect bench.match_advised([0.3144, 0.3637, 0.7944]).keep_mg is none
}

test "a restart that's cheaper and closer is advised over adding 23 white and 9 ochre" {
  var bench = first_lesson(2_000, flesh().color, 1, [11, 4, 7])
  expect bench.match_advised([0.2685, 0.3558, 0.7535]).keep_mg == 2_000
}

test "a restart that's cheaper and closer is advised over adding 34 white and 8 ochre" {
  var bench = first_lesson(2_000, flesh().color, 1, [6, 7, 8])
  expect bench.match_advised([0.1598, 0.258, 0.6676]).keep_mg == 2_000
}

test "an addition that's cheaper and closer is advised over a restart with 4 white and 2 red" {
  var bench = first_lesson(1_000, [0.368, 0.476, 0.794], 1, [22, 12, 1])
  expect bench.match_advised([0.3363, 0.5841, 0.7526]).keep_mg is none
}

// The first search's nearest addition just misses, and only the second look finds one that matches.
test "a restart isn't advised when an addition was found that would match for half the paint" {
  var bench = first_lesson(300, [0.15, 0.29, 0.63], 2, [11, 3, 7])
  bench.kit.tubes[0].count = 17
  bench.kit.tubes[1].count = 9
  bench.kit.tubes[2].count = 20
  bench.measure([0.28, 0.36, 0.77], Moment.epoch())
  :suggest(best, some(other)) = advice(bench) else panic("no choice")
  expect best.keep_mg is none and best.counts == [0, 9, 6] and best.waste_mg == 1_200
  expect other.keep_mg == 300 and other.waste_mg == 3_200
}

// The first search finds a restart for 6200 mg, and an addition for 6300 mg that comes to 1.64. The
// second look finds one for 6150 mg that comes to 1.62.
test "a restart's saving isn't reckoned against an addition that a cheaper, closer one beats" {
  var bench = first_lesson(2_000, [0.3833, 0.4493, 0.8143], 2, [17, 12, 2])
  bench.measure([0.2886, 0.5154, 0.7293], Moment.epoch())
  :suggest(best, some(other)) = advice(bench) else panic("no choice")
  carry_on = if best.keep_mg is none { best } else { other }
  expect carry_on.waste_mg <= 6_150 or carry_on.distance < 1.62
}

test "the first lesson adds red, and restarts when that overshoots" {
  var bench = first_lesson(2_000, flesh().color, 1, [40, 16, 0])
  first = bench.match_advised([0.395, 0.662, 0.778])
  expect first.keep_mg is none and first.counts == [0, 0, 7]
  record(edit bench, none, first.counts)
  expect bench.match_advised([0.277, 0.374, 0.753]).keep_mg == 2_000
}

// The first choice is a restart, and the second look turns that into an addition.
test "advice that the second look changes gets a second look of its own" {
  var bench = first_lesson(2_000, [0.4567, 0.6908, 0.8064], 2, [9, 1, 4])
  best = bench.match_advised([0.36093, 0.41707, 0.81002])
  expect not is_beaten_by_other_kind(bench, best)
}

// The advice for a new student of the first lesson, once she's measured her first dabs.
fn first_advice(goal: Color, tolerance: Tolerance, counts: [DabCount], measured: Color) -> Advice {
  var bench = first_lesson(2_000, goal, tolerance, counts)
  bench.measure(measured, Moment.epoch())
  advice(bench)
}

test "she's stuck at 4.71 when nothing comes closer than 4.26" {
  expect first_advice([0.27, 0.59, 0.57], 1, [15, 12, 0], [0.2906, 0.5779, 0.7225]) is :stuck
}

test "exactly the least gain is enough, as from 2.95 to 2.45" {
  given = first_advice([0.15, 0.3, 0.55], 2, [6, 11, 5], [0.1546, 0.3089, 0.6414])
  :suggest(best, _) = given else panic("no suggestion")
  expect best.keep_mg is none and best.counts == [0, 4, 0] and best.distance == 2.45
}

test "a plan that would match needs no least gain, as from 1.15 to 0.93" {
  given = first_advice([0.2, 0.39, 0.7], 1, [6, 7, 2], [0.2121, 0.4068, 0.683])
  :suggest(best, _) = given else panic("no suggestion")
  expect best.keep_mg is none and best.counts == [0, 1, 0] and best.distance == 0.93
}

test "with a tolerance of 0.2, going from 2.07 to 1.86 is enough" {
  given = first_advice([0.59, 0.58, 0.95], 0.2, [16, 0, 2], [0.5991, 0.6198, 0.8814])
  :suggest(best, _) = given else panic("no suggestion")
  expect best.keep_mg is none and best.counts == [4, 0, 1] and best.distance == 1.86
}

test "at 3.34, a plan that only comes to 2.88 doesn't hide one that gains enough" {
  given = first_advice([0.37, 0.51, 0.91], 1, [29, 10, 5], [0.362, 0.5236, 0.7789])
  :suggest(best, alternative) = given else panic("no suggestion")
  expect best.distance <= 2.84
  if alternative is some(other) { expect other.distance <= 2.84 }
}

test "at 1.91, a restart that only comes to 1.43 isn't shown as the alternative" {
  given = first_advice([0.46, 0.6, 0.88], 1, [39, 6, 6], [0.449, 0.5627, 0.8226])
  :suggest(best, alternative) = given else panic("no suggestion")
  expect best.keep_mg is none and best.counts == [7, 0, 0] and best.distance == 1.40
  if alternative is some(other) { expect other.distance <= 1.41 }
}

const ochre_alone: Color = [0.056, 0.284, 0.485]

test "1 ochre and 3 red are advised over 72 ochre and all her red" {
  :suggest(best, _) =
    first_advice([0.039, 0.09, 0.517], 1, [0, 1, 0], ochre_alone) else panic("no suggestion")
  expect (best.keep_mg, best.counts, best.distance) == (none, [0, 1, 3], 0.09)
}

test "2 ochre and a little white are advised over 61 ochre and all her white" {
  given = first_advice([0.441, 0.694, 0.799], 1, [4, 0, 0], [0.868, 0.905, 0.905])
  :suggest(best, _) = given else panic("no suggestion")
  expect best.keep_mg is none and (best.counts == [2, 2, 0] or best.counts == [3, 2, 0])
}

test "she isn't stuck when 3 ochre and 1 red would match" {
  given = first_advice([0.053, 0.222, 0.49], 1, [0, 3, 0], ochre_alone)
  expect given is :suggest(best, _)
    and (best.keep_mg, best.counts, best.distance) == (none, [0, 3, 1], 0.51)
}

// A measured mixture on any palette, whose target is near what up to four more dabs would give. Her
// first guess is often small, her tubes are often low, and she may have an amount.
fn drawn_near_a_match(edit rng: random.Rng) -> Bench {
  paint_count = 1 + rng.below(if rng.chance(0.9) { 5 } else { 16 })
  palette = drawn_palette(edit rng, paint_count, 1 + rng.below(5))
  (most_used, most_left) = (if rng.chance(0.7) { 2 } else { 20 }, 5 + 200 * rng.below(2))
  var counts = List.filled_by(paint_count, _ => DabCount(rng.below(most_used)))
  counts[rng.below(paint_count)] += 1
  tubes =
    counts.map(count => Dabs { count: count + rng.below(most_left), each_mg: 10 + rng.below(200) })
  kit = Kit { tubes, spoonful_mg: 20 + rng.below(500), strengths: Strengths(paint_count) }

  var weights = List.filled_by(paint_count, paint => F64(counts[paint] * tubes[paint].each_mg))
  first_color = Blend(palette, weights).color()
  share = if rng.chance(0.5) { min(1.0, F64(kit.spoonful_mg) / weights.sum()) } else { 1.0 }
  for edit weight in weights { weight *= share }
  for _ in 0..4 {
    paint = rng.below(paint_count)
    weights[paint] += F64(tubes[paint].each_mg) * (0.8 + 0.4 * rng.float())
  }

  tolerance = Tolerance(1 + rng.below(2))
  target = Target { name: "goal", color: Blend(palette, weights).color(), tolerance }
  need_mg: mixture.Need? = if rng.chance(0.3) { mixture.Need(1 + rng.below(3_000)) } else { none }
  var bench = bench_with(palette, kit, target, counts, need_mg)
  bench.measure(first_color, Moment.epoch())
  bench
}

// Every plan of up to four of her dabs. Each dab is of some paint, or of one that's past the last.
fn Bench.plans_of_four_dabs(self) -> List<Plan> {
  latest = @mixture.measurement else panic("it's been measured")
  (last, spoonful_mg) = (@kit.tubes.size, @kit.spoonful_mg)
  var plans = List<Plan>()
  for a in 0..last {
    for b in a..=last {
      for c in b..=last {
        for d in c..=last {
          counts = List.filled_by(last, paint => DabCount([a, b, c, d].count(it => it == paint)))
          if not @kit.has(counts) { continue }
          plans.push(predict(self, latest, none, counts))
          if spoonful_mg < @weight_mg() { plans.push(predict(self, latest, spoonful_mg, counts)) }
        }
      }
    }
  }

  plans
}

test "if up to four dabs would match, the advice is a match that they don't beat" {
  set_time_limit(5m)
  var rng = random.new(4)
  for _ in 0..1_000 {
    bench = drawn_near_a_match(edit rng)
    if bench.mixture.is_matched() { continue }
    (given, tolerance) = (advice(bench), bench.mixture.target.tolerance)
    for plan in bench.plans_of_four_dabs().filter(each => each.distance <= tolerance) {
      :suggest(best, _) = given else panic("she's stuck")
      expect best.distance <= tolerance
      if would_be_full(bench, plan) or not would_be_full(bench, best) {
        expect best.waste_mg <= plan.waste_mg or best.distance < plan.distance
      }
    }
  }
}

const pale: Color = [0.6, 0.69, 0.86]
const far_too_dark: Color = [0.0363, 0.0786, 0.5231]

// Measures the mixture, and returns the advice's plans, which both have to be full.
fn Bench.full_advice(edit self, measured: Color) -> (Plan, Plan?) {
  @measure(measured, Moment.epoch())
  :suggest(best, alternative) = advice(self) else panic("no suggestion")
  expect would_be_full(self, best)
  if alternative is some(other) { expect would_be_full(self, other) }
  (best, alternative)
}

test "needing 10,000 mg, she carries on to about that much, and not just with 2 red" {
  var bench = first_lesson(2_000, flesh().color, 1, [10, 4, 0], 10_000)
  (best, _) = bench.full_advice([0.3954, 0.6619, 0.7784])
  expect best.keep_mg is none and best.weight_mg <= 11_000

  var plain = first_lesson(2_000, flesh().color, 1, [10, 4, 0])
  usual = plain.match_advised([0.3954, 0.6619, 0.7784])
  expect usual.keep_mg is none and usual.counts == [0, 0, 2]
}

test "needing 12,000 mg, she keeps two spoonfuls of a mixture that's too dark" {
  var bench = first_lesson(2_000, flesh().color, 1, [44, 16, 28], 12_000)
  (best, alternative) = bench.full_advice([0.2685, 0.3558, 0.7535])
  expect best.keep_mg == 4_000 and best.waste_mg <= 17_000
  expect alternative is some(other) and other.keep_mg is none
}

test "needing 5000 mg, she adds 7 red, and the alternative leaves enough too" {
  var bench = first_lesson(2_000, flesh().color, 1, [40, 16, 0], 5_000)
  (best, alternative) = bench.full_advice([0.3954, 0.6619, 0.7784])
  expect best.keep_mg is none and best.counts == [0, 0, 7]
  expect alternative is some(other) and other.keep_mg is not none and other.weight_mg >= 5_000
}

test "she may start clean from less than a spoonful, and after one clean start" {
  var bench = first_lesson(2_000, pale, 1, [1, 0, 0], 3_000)
  record(edit bench, 0, [0, 9, 18])
  expect bench.full_advice(far_too_dark).0.keep_mg == 0
}

test "after two clean starts no other is shown, so she's told to add all her white" {
  var bench = first_lesson(2_000, pale, 1, [1, 0, 0], 3_000)
  record(edit bench, 0, [1, 0, 0])
  record(edit bench, 0, [0, 10, 20])
  bench.measure(far_too_dark, Moment.epoch())
  :suggest(best, none) = advice(bench) else panic("not just one plan")
  expect best.keep_mg is none and best.counts == [198, 0, 0] and best.distance > 1
}

test "after two clean starts, she may still restart from spoonfuls" {
  var bench = first_lesson(2_000, flesh().color, 1, [1, 0, 0], 12_000)
  record(edit bench, 0, [1, 0, 0])
  record(edit bench, 0, [44, 16, 28])
  expect bench.full_advice([0.2685, 0.3558, 0.7535]).0.keep_mg == 4_000
}

test "when no full plan is shown, her advice is what she'd get with no amount" (seed: u32) {
  var rng = random.new(seed)
  goal = Color.filled_by(3, band => color.Reflectance(0.1 + 0.2 * F64(band) + 0.4 * rng.float()))
  counts = [1 + rng.below(50), rng.below(25), rng.below(25)].map(count => DabCount(count))
  var bench = first_lesson(2_000, goal, 2, counts, mixture.Need(1 + rng.below(70_000)))
  var plain = first_lesson(2_000, goal, 2, counts)
  measure_exactly(edit bench)
  measure_exactly(edit plain)
  (given, usual) = (advice(bench), advice(plain))
  if given is :suggest(best, alternative) and would_be_full(bench, best) {
    if alternative is some(other) { expect would_be_full(bench, other) }
  } else {
    expect given == usual
    if usual is :suggest(best, _) { expect not would_be_full(bench, best) }
  }
}

test "with only paints that would make it worse, the student is stuck" {
  var kit = full_kit()
  kit.tubes[0].count = 5
  expect advice(measured(kit, Target { name: "white", color: [0.9, 0.9, 0.9] }, [5, 0, 0, 1]))
    is :stuck
}

test "nothing is suggested that a full recipe couldn't record" {
  var bench = bench_with(zorn(), full_kit(), flesh(), [1, 0, 0, 0])
  for _ in 1..200 { record(edit bench, none, [1, 0, 0, 0]) }
  measure_exactly(edit bench)
  expect advice(bench) is :out_of_steps
}

test "with the teacher's own paints, a prediction comes true" (counts: [u8; 4]) {
  var bench = measured(full_kit(), flesh(), [Int(counts[0]) + 1, counts[1], counts[2], counts[3]])
  :suggest(best, _) = advice(bench) else return
  before = color.distance(color_on(bench), flesh().color)
  record(edit bench, best.keep_mg, best.counts)
  expect color.distance(color_on(bench), best.color) <= 0.02
  expect color.distance(color_on(bench), flesh().color) < before
}

test "with paints as strong as she's learned, both plans' predictions come true" {
  var swatch = bench_with(zorn(), full_kit(), flesh(), [10, 4, 2, 3])
  swatch.measure(color_on(swatch, [1.0, 0.5, 3.0, 2.0]), Moment.epoch())
  learned = swatch.kit.strengths.factors
  expect learned[2] > 2.0 * learned[1]

  // Measuring the mixture alone, and not the bench, leaves the strengths as they are.
  var bench =
    bench_with(zorn(), swatch.kit, flesh(), [each(15, 40), each(0, 14), each(1, 6), each(0, 2)])
  bench.mixture.measure(color_on(bench, learned), Moment.epoch())
  :suggest(best, some(other)) = advice(bench) else panic("no choice")
  for plan in [best, other] {
    var after = copy bench
    record(edit after, plan.keep_mg, plan.counts)
    expect color.distance(color_on(after, learned), plan.color) <= 0.01
  }
}

test "a color that these paints can't make doesn't use up the kit" {
  var rng = random.new(1)
  var bench =
    bench_with(zorn(), full_kit(), Target { name: "blue", color: [0.6, 0.2, 0.1] }, [10, 2, 2, 0])
  expect bench.follow(as_teachers, noise: 0.0, rng: edit rng) is :stuck
  expect bench.kit.tubes.all(tube => tube.count > 400)
}

// Each of her paints is from half to twice the teacher's strength, and her instrument is noisy.
test "a student who follows the advice soon has a match, and any amount that she needs" (
  seed: u32,
  has_amount: Bool,
) {
  var rng = random.new(seed)
  truth = List.filled_by(4, _ => 2.0.pow(2.0 * rng.float() - 1.0))
  goal = [5.0 + 30.0 * rng.float(), 10.0 * rng.float(), 4.0 * rng.float(), 2.0 * rng.float()]
  first_guess = [5 + rng.below(15), rng.below(6), rng.below(4), rng.below(3)]
  target = Target { name: "goal", color: real_color(goal, as_teachers) }
  need_mg: mixture.Need? = if has_amount { mixture.Need(1 + rng.below(20_000)) } else { none }
  var bench =
    bench_with(zorn(), full_kit(), target, first_guess.map(count => DabCount(count)), need_mg)
  expect bench.follow(truth, noise: 0.01, rng: edit rng) is :matched
  expect bench.mixture.recipe.steps.size <= 10

  // Her first guess may match by luck, however little it weighs.
  if has_amount and bench.mixture.recipe.steps.size > 1 { expect bench.mixture.short_mg() == 0 }
}

test "odd paints, kits and measurements get advice that can be followed" (
  coefficients: [[(Coefficient, Coefficient); 2]; 3],
  tubes: [Dabs; 3],
  spoonful_mg: Spoonful,
  colors: [[color.Reflectance; 2]; 2],
  need_mg: mixture.Need,
) {
  try_odd_case(coefficients, tubes, spoonful_mg, colors)
  try_odd_case(coefficients, tubes, spoonful_mg, colors, need_mg)
}

test "a paint that scatters almost nothing doesn't derail the search" {
  try_odd_case(
    [
      [(1.0, 0.0), (0.0, 0.0)],
      [(1.0, 0.0), (25_496.0, 2.4711370015944437e-152)],
      [(1.0, 0.0), (815_876.0, 0.0)],
    ],
    [
      Dabs { count: 2, each_mg: 1 },
      Dabs { count: 2, each_mg: 6 },
      Dabs { count: 2_131, each_mg: 1 },
    ],
    spoonful_mg: 1,
    colors: [[1.0, 0.0], [0.0, 0.0]],
  )
}

// `colors` has the target's and then the measured one.
fn try_odd_case(
  coefficients: [[(Coefficient, Coefficient); 2]; 3],
  tubes: [Dabs; 3],
  spoonful_mg: Spoonful,
  colors: [[color.Reflectance; 2]; 2],
  need_mg: mixture.Need? = none,
) {
  paints = List.filled_by(3, paint => Paint {
    name: "paint {paint}",
    absorption: coefficients[paint].map(pair => pair.0),
    scattering: coefficients[paint].map(pair => if pair.0 + pair.1 < 1e-6 {
      Coefficient(1e-6)
    } else {
      pair.1
    }),
  })

  kit = Kit { tubes, spoonful_mg, strengths: Strengths(3) }
  counts = tubes.map(tube => DabCount(tube.count.ceil_div(3)))
  if counts.all(count => count == 0) { return }
  palette = Palette { name: "odd", bands: ["a", "b"], paints }
  var bench = bench_with(palette, kit, Target { name: "odd", color: colors[0] }, counts, need_mg)
  bench.measure(colors[1], Moment.epoch())
  :suggest(best, _) = advice(bench) else return
  expect color.distance(best.color, colors[0]) < color.distance(colors[1], colors[0])
  expect record(edit bench, best.keep_mg, best.counts) succeeds

  // The recipe bears out the weight and the waste.
  expect best.weight_mg == bench.weight_mg()
  step = bench.mixture.recipe.steps[1]
  added_mg = step.move.dabs.sum(each => each.mg())
  expect best.waste_mg * 1_000 == step.set_aside.sum() + added_mg * 1_000
}
