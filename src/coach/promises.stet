// What a student is promised about her advice, in the terms that `coach.advice` claims it.
import ../bench { Bench }
import ../coach { Advice }
import ../color
import ../mixture { Measurement }
import ./plan { Plan }
import ./scoring { cost_of_miss }

// What a student is promised of every suggestion.
pub spec fn is_sound(bench: Bench, plan: Plan) -> Bool {
  leaves_some_out = if plan.keep_mg is some(mg) {
    0 <= mg * 1_000 < bench.mixture.recipe.held.sum()
      and (mg == bench.kit.spoonful_mg or is_full(bench, plan) and is_whole_spoonfuls(bench, mg))
  } else {
    true
  }

  leaves_some_out and bench.mixture.measurement is some(latest) and is_helpful(bench, latest, plan)
}

// None at all counts only while she may still be shown a clean start.
pub spec fn is_whole_spoonfuls(bench: Bench, mg: Int) -> Bool {
  mg % bench.kit.spoonful_mg == 0 and (mg > 0 or bench.mixture.recipe.clean_starts() < 2)
}

// It takes whole dabs that she has, and its predicted color is closer than the measured one.
pub spec fn is_helpful(bench: Bench, latest: Measurement, plan: Plan) -> Bool {
  Plan { counts, distance, .. } = plan
  counts.size == bench.kit.tubes.size
    and counts.any(count => count > 0)
    and (every paint, count in counts { 0 <= count <= bench.kit.tubes[paint].count })
    and plan.color.size == bench.mixture.target.color.size > 0
    and distance == color.distance(plan.color, bench.mixture.target.color)
    and distance < latest.distance
    and has_true_waste(bench, plan)
    and has_true_weight(bench, plan)
    and has_true_color(bench, latest, plan)
}

// Its waste is the paint that it sets aside plus the paint that it adds. The recipe's weights are
// in micrograms, so nothing is rounded here.
pub spec fn has_true_waste(bench: Bench, plan: Plan) -> Bool {
  Plan { keep_mg, counts, waste_mg, .. } = plan
  set_aside = if keep_mg is some(mg) { bench.mixture.recipe.held.sum() - mg * 1_000 } else { 0 }
  counts.size == bench.kit.tubes.size
    and waste_mg * 1_000 == set_aside + bench.kit.mg_of(counts) * 1_000
}

// Its weight is the paint that it keeps plus the paint that it adds.
pub spec fn has_true_weight(bench: Bench, plan: Plan) -> Bool {
  plan.weight_mg * 1_000 == bench.micrograms_after(plan.keep_mg, plan.counts)
}

// Its color is the one that's predicted for its own portion and its own dabs.
spec fn has_true_color(bench: Bench, latest: Measurement, plan: Plan) -> Bool {
  Plan { keep_mg, counts, .. } = plan
  (keep_mg is none or keep_mg is some(mg) and bench.mixture.recipe.can_keep(mg))
    and identical(plan.color, bench.predicted_color(latest, keep_mg, counts))
}

pub spec fn is_allowed(bench: Bench, plan: Plan) -> Bool {
  mixture.allows_step(bench.mixture, bench.kit, plan.keep_mg, plan.counts)
}

// It would match, or it gains at least 0.5 or half the tolerance on her last measurement.
pub spec fn makes_a_difference(bench: Bench, plan: Plan) -> Bool {
  latest = bench.mixture.measurement else return false
  (gain, tolerance) = (latest.distance - plan.distance, bench.mixture.target.tolerance)
  plan.distance <= tolerance or gain >= 0.5 or gain + gain >= tolerance
}

// It would match, or it makes the least gain and gets closer by enough to be worth its waste.
pub spec fn is_worthwhile(bench: Bench, plan: Plan) -> Bool {
  bench.mixture.measurement is some(latest)
    and plan.distance < latest.distance
    and makes_a_difference(bench, plan)
    and (plan.distance <= bench.mixture.target.tolerance
      or cost_of_miss(bench, plan) < F64(latest.distance))
}

// It would match, and the paint that it keeps and adds comes to at least her amount.
pub spec fn is_full(bench: Bench, plan: Plan) -> Bool {
  bench.mixture.need_mg is some(mg)
    and plan.distance <= bench.mixture.target.tolerance
    and bench.micrograms_after(plan.keep_mg, plan.counts) >= mg * 1_000
}

// The rules for choosing apply to every plan, or if she has an amount, among the full plans.
pub spec fn competes(bench: Bench, plan: Plan) -> Bool {
  bench.mixture.need_mg is none or is_full(bench, plan)
}

// A plan of this one's kind is shown if this one is worth its paint, and would match if this would.
pub spec fn is_represented(bench: Bench, plan: Plan, given: Advice) -> Bool {
  :suggest(best, alternative) = given else return not is_worthwhile(bench, plan)
  shown: Plan? = if (plan.keep_mg is none) == (best.keep_mg is none) { best } else { alternative }

  if plan.distance <= bench.mixture.target.tolerance {
    shown is some(it) and it.distance <= bench.mixture.target.tolerance
  } else {
    shown is not none or not is_worthwhile(bench, plan)
  }
}

// The plan that's shown would match, but this one is of its kind, wastes less and is as close.
pub spec fn outdoes(bench: Bench, plan: Plan, shown: Plan?) -> Bool {
  shown is some(it)
    and it.distance <= bench.mixture.target.tolerance
    and (plan.keep_mg is none) == (it.keep_mg is none)
    and plan.waste_mg < it.waste_mg
    and plan.distance <= it.distance
}

// It adds up to four of her dabs to her mixture, or to a spoonful of it, and would match.
pub spec fn is_small_match(bench: Bench, plan: Plan) -> Bool {
  (plan.keep_mg is none or plan.keep_mg == bench.kit.spoonful_mg)
    and plan.counts.sum() <= 4
    and plan.distance <= bench.mixture.target.tolerance
    and is_sound(bench, plan)
}
