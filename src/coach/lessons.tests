// What the coach's tests share: a student's paints as they really are, and the first lesson.
import ../bench { Bench }
import ../color { Color }
import ../dabs { DabCount, Dabs }
import ../kit { Kit, Spoonful }
import ../mixture
import ../named_step { dabs_by_name, KeptWeight, NamedStep }
import ../samples { bench_with, earths, zorn }
import ../strengths { Strengths }
import ../target { Target, Tolerance }
import ./plan { Plan }

pub const as_teachers = [1.0, 1.0, 1.0, 1.0]
const paints_of_zorn = zorn().paints

// The real color of these weights of Zorn's paints, written from the textbook's formula.
pub fn real_color(weights: [F64], truth: [F64]) -> Color {
  Color.filled_by(3, band => {
    var absorption = 0.0, scattering = 0.0
    for paint, weight in weights {
      absorption += weight * truth[paint] * paints_of_zorn[paint].absorption[band]
      scattering += weight * truth[paint] * paints_of_zorn[paint].scattering[band]
    }

    ratio = absorption / scattering
    1.0 + ratio - (ratio * ratio + 2.0 * ratio).sqrt()
  })
}

// The real color of her mixture, if her paints have these strengths.
pub fn color_on(bench: Bench, truth: [F64] = as_teachers) -> Color {
  real_color(bench.mixture.recipe.held.map(amount => F64(amount)), truth)
}

pub fn measure_exactly(edit bench: Bench) { bench.measure(color_on(bench), Moment.epoch()) }

// A new student with the tubes of README.md's first lesson, who has mixed these dabs.
pub fn first_lesson(
  spoonful_mg: Spoonful,
  goal: Color,
  tolerance: Tolerance,
  counts: [DabCount],
  need_mg: mixture.Need? = none,
) -> Bench {
  tubes = [(200, 200), (100, 100), (100, 50)].map(((count, each_mg)) => Dabs { count, each_mg })
  kit = Kit { tubes, spoonful_mg, strengths: Strengths(3) }
  bench_with(earths(), kit, Target { name: "goal", color: goal, tolerance }, counts, need_mg)
}

// Records a step as the route does.
pub fn record(edit bench: Bench, keep_mg: Int?, counts: [DabCount]) {
  add = dabs_by_name(bench.palette, counts)
  bench.take_step(NamedStep { keep_mg: keep_mg.map(mg => KeptWeight(mg)), add })
}

pub fn would_be_full(bench: Bench, plan: Plan) -> Bool {
  var after = copy bench
  record(edit after, plan.keep_mg, plan.counts)
  plan.distance <= bench.mixture.target.tolerance and after.mixture.short_mg() == 0
}
