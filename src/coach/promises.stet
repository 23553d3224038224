// What a student is promised about her advice. `coach.advice` claims each promise in the first
// part, and the second part defines their terms. None of this runs. It's written apart from the
// code that it checks, so that one slip can't change both.
import ../bench { Bench }
import ../coach { Advice }
import ../color
import ../mixture
import ./plan { Plan }
import ./scoring { cost_of_miss }

// ---- The promises

// She's told to measure, that she has matched or that she's out of steps just when that's so.
pub spec fn suits_her_mixture(bench: Bench, given: Advice) -> Bool {
  (is_measured, is_matched) = (bench.mixture.measurement is not none, bench.mixture.is_matched())
  (given is :matched) == is_matched
    and (given is :measure) == (not is_measured)
    and (given is :out_of_steps)
      == (is_measured and not is_matched and bench.mixture.recipe.steps.size >= 200)
}

// Either plan is a candidate that's worth its paint, and she can record it as her next step.
pub spec fn shows_only_good_plans(bench: Bench, given: Advice) -> Bool {
  :suggest(best, alternative) = given else return true
  is_good(bench, best) and if alternative is some(other) { is_good(bench, other) }
}

// She isn't sent round in circles.
pub spec fn shows_no_third_clean_start(bench: Bench, given: Advice) -> Bool {
  :suggest(best, alternative) = given else return true
  bench.mixture.recipe.steps.count(step => step.move.keep_mg == 0) < 2
    or (best.keep_mg != 0 and if alternative is some(other) { other.keep_mg != 0 })
}

// The two plans are of different kinds. A restart that would match and waste less is never passed
// over. One that's advised wastes less, or else gets closer where carrying on wouldn't match.
pub spec fn advises_the_better_kind(bench: Bench, given: Advice) -> Bool {
  :suggest(best, some(other)) = given else return true
  if is_same_kind(best, other) { return false }
  if best.keep_mg is none {
    not (would_match(bench, other) and other.waste_mg < best.waste_mg)
  } else {
    best.waste_mg < other.waste_mg
      or (best.distance < other.distance and not would_match(bench, other))
  }
}

// She's shown a full plan, and no other sort.
pub spec fn shows_only_full_plans(bench: Bench, given: Advice) -> Bool {
  given is :suggest(best, alternative)
    and is_full(bench, best)
    and if alternative is some(other) { is_full(bench, other) }
}

// A plan that was found is represented, so no promise can be met by hiding it. If it would match,
// so would the advice, and it doesn't beat advice that would. Nor does it outdo the alternative, so
// neither kind wins by being weighed against a needlessly wasteful plan.
pub spec fn does_justice_to(bench: Bench, given: Advice, plan: Plan) -> Bool {
  if not is_represented(bench, plan, given) { return false }
  :suggest(best, alternative) = given else return not would_match(bench, plan)
  not outdoes(bench, plan, alternative)
    and if would_match(bench, best) { not beats(plan, best) } else { not would_match(bench, plan) }
}

// The advice would match, and this plan doesn't beat it unless only the advice is full.
pub spec fn matches_as_well_as(bench: Bench, given: Advice, plan: Plan) -> Bool {
  given is :suggest(best, _)
    and would_match(bench, best)
    and (not beats(plan, best) or is_full(bench, best) and not is_full(bench, plan))
}

// ---- Their terms

spec fn is_good(bench: Bench, plan: Plan) -> Bool {
  is_candidate(bench, plan)
    and is_worthwhile(bench, plan)
    and mixture.allows_step(bench.mixture, bench.kit, plan.keep_mg, plan.counts)
}

// The coach only ever chooses among candidates.
pub spec fn is_candidate(bench: Bench, plan: Plan) -> Bool {
  keeps_spoonfuls(bench, plan)
    and adds_her_dabs(bench, plan)
    and has_true_waste(bench, plan)
    and has_true_weight(bench, plan)
    and has_true_color(bench, plan)
    and gets_closer(bench, plan)
}

// A restart sets some paint aside. It keeps one spoonful, or any number of them if it's full.
spec fn keeps_spoonfuls(bench: Bench, plan: Plan) -> Bool {
  mg = plan.keep_mg else return true
  0 <= mg * 1_000 < bench.mixture.recipe.held.sum()
    and (mg == bench.kit.spoonful_mg or is_full(bench, plan) and is_whole_spoonfuls(bench, mg))
}

// None at all counts only while she may still be shown a clean start.
pub spec fn is_whole_spoonfuls(bench: Bench, mg: Int) -> Bool {
  mg % bench.kit.spoonful_mg == 0 and (mg > 0 or bench.mixture.recipe.clean_starts() < 2)
}

// It takes at least one whole dab, and none that she lacks.
spec fn adds_her_dabs(bench: Bench, plan: Plan) -> Bool {
  plan.counts.size == bench.kit.tubes.size
    and plan.counts.any(count => count > 0)
    and every paint, count in plan.counts { 0 <= count <= bench.kit.tubes[paint].count }
}

// Its waste is the paint that it sets aside plus the paint that it adds. The recipe's weights are
// in micrograms, so nothing is rounded here.
pub spec fn has_true_waste(bench: Bench, plan: Plan) -> Bool {
  Plan { keep_mg, counts, waste_mg, .. } = plan
  set_aside = if keep_mg is some(mg) { bench.mixture.recipe.held.sum() - mg * 1_000 } else { 0 }
  counts.size == bench.kit.tubes.size
    and waste_mg * 1_000 == set_aside + bench.kit.mg_of(counts) * 1_000
}

// Its weight is the paint that it keeps plus the paint that it adds.
pub spec fn has_true_weight(bench: Bench, plan: Plan) -> Bool {
  plan.weight_mg * 1_000 == bench.micrograms_after(plan.keep_mg, plan.counts)
}

// Its color and its distance are those that are predicted for its own portion and its own dabs.
spec fn has_true_color(bench: Bench, plan: Plan) -> Bool {
  Plan { keep_mg, counts, distance, .. } = plan
  bench.mixture.measurement is some(latest)
    and plan.color.size == bench.mixture.target.color.size > 0
    and distance == color.distance(plan.color, bench.mixture.target.color)
    and (keep_mg is none or keep_mg is some(mg) and bench.mixture.recipe.can_keep(mg))
    and identical(plan.color, bench.predicted_color(latest, keep_mg, counts))
}

pub spec fn gets_closer(bench: Bench, plan: Plan) -> Bool {
  bench.mixture.measurement is some(latest) and plan.distance < latest.distance
}

pub spec fn would_match(bench: Bench, plan: Plan) -> Bool {
  plan.distance <= bench.mixture.target.tolerance
}

// It gets closer, and would match. Or else it gains at least 0.5 or half the tolerance on her last
// measurement, and that's enough to be worth its waste.
pub spec fn is_worthwhile(bench: Bench, plan: Plan) -> Bool {
  latest = bench.mixture.measurement else return false
  gain = latest.distance - plan.distance
  makes_least_gain = gain >= 0.5 or gain + gain >= bench.mixture.target.tolerance
  gets_closer(bench, plan)
    and (would_match(bench, plan)
      or makes_least_gain and cost_of_miss(bench, plan) < F64(latest.distance))
}

// It would match, and the paint that it keeps and adds comes to at least her amount.
pub spec fn is_full(bench: Bench, plan: Plan) -> Bool {
  bench.mixture.need_mg is some(mg)
    and would_match(bench, plan)
    and bench.micrograms_after(plan.keep_mg, plan.counts) >= mg * 1_000
}

// It adds up to four of her dabs to her mixture, or to a spoonful of it, and would match.
pub spec fn is_small_match(bench: Bench, plan: Plan) -> Bool {
  (plan.keep_mg is none or plan.keep_mg == bench.kit.spoonful_mg)
    and plan.counts.sum() <= 4
    and would_match(bench, plan)
    and is_candidate(bench, plan)
}

// The rules for choosing apply to every plan, or if she has an amount, among the full plans.
pub spec fn competes(bench: Bench, plan: Plan) -> Bool {
  bench.mixture.need_mg is none or is_full(bench, plan)
}

// Both carry on, or both restart.
spec fn is_same_kind(plan: Plan, other: Plan) -> Bool {
  (plan.keep_mg is none) == (other.keep_mg is none)
}

spec fn beats(plan: Plan, other: Plan) -> Bool {
  plan.waste_mg < other.waste_mg and plan.distance <= other.distance
}

// The plan that's shown would match, but this one is of its kind and beats it.
pub spec fn outdoes(bench: Bench, plan: Plan, shown: Plan?) -> Bool {
  shown is some(it) and would_match(bench, it) and is_same_kind(plan, it) and beats(plan, it)
}

// A plan of this one's kind is shown if this one is worth its paint, and would match if this would.
pub spec fn is_represented(bench: Bench, plan: Plan, given: Advice) -> Bool {
  :suggest(best, alternative) = given else return not is_worthwhile(bench, plan)
  shown: Plan? = if is_same_kind(plan, best) { best } else { alternative }
  if would_match(bench, plan) {
    shown is some(it) and would_match(bench, it)
  } else {
    shown is not none or not is_worthwhile(bench, plan)
  }
}
