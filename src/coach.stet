// Decides what to tell a student to do next.
import ./bench { Bench }
import ./coach/choosing { choice }
import ./coach/finding { closer_plans, full_plans, full_plans_among }
import ./coach/plan { Plan, predict }
import ./coach/promises {
  competes, is_allowed, is_full, is_represented, is_small_match, is_sound, is_worthwhile,
  makes_a_difference, outdoes,
}
import ./coach/proof_terms { is_among }
import ./mixture { max_steps }

// `stuck` means that nothing in the kit was found to help enough. The best plan comes with the one
// that it was weighed against, if any: a restart beside carrying on, or the reverse.
pub type Advice = measure | matched | stuck | out_of_steps | suggest(best: Plan, alternative: Plan?)

pub fn advice(bench: Bench) -> Advice {
  claim (result is :matched) == bench.mixture.is_matched()
  claim (result is :measure) == (bench.mixture.measurement is none)
  claim (result is :out_of_steps)
    == (bench.mixture.measurement is not none
      and not bench.mixture.is_matched()
      and bench.mixture.recipe.steps.size >= 200)

  claim if result is :suggest(best, alternative) {
    is_sound(bench, best) and if alternative is some(other) { is_sound(bench, other) }
  }

  // She's never shown a plan that would miss and gain too little to see, however cheap it is.
  claim if result is :suggest(best, alternative) {
    makes_a_difference(bench, best)
      and if alternative is some(other) { makes_a_difference(bench, other) }
  }

  // She can record either plan as her next step.
  claim if result is :suggest(best, alternative) {
    is_allowed(bench, best) and if alternative is some(other) { is_allowed(bench, other) }
  }

  // If a full plan was found, she's shown one, and nothing else.
  claim every predict returned plan {
    if is_full(bench, plan) {
      result is :suggest(best, alternative)
        and is_full(bench, best)
        and if alternative is some(other) { is_full(bench, other) }
    }
  }

  // If not, her advice is the choice that takes no account of an amount.
  claim every choice(_, _, aim, _) returned usual {
    if aim == :any_gain {
      identical(result, usual) or result is :suggest(best, _) and is_full(bench, best)
    }
  }

  // She isn't sent round in circles.
  claim if result is :suggest(best, alternative)
      and bench.mixture.recipe.steps.count(step => step.move.keep_mg == 0) >= 2 {
    best.keep_mg != 0 and if alternative is some(other) { other.keep_mg != 0 }
  }

  // If a plan of the other kind was found that's worth its paint, there's an alternative, and if
  // one would match, so would the alternative. So the next two claims can't be met by hiding a
  // plan.
  claim every predict returned plan {
    if competes(bench, plan) { is_represented(bench, plan, result) }
  }

  claim if result is :suggest(best, some(other)) {
    (best.keep_mg is none) != (other.keep_mg is none)
  }

  // A restart that's advised wastes less than carrying on, or else gets closer.
  claim if result is :suggest(best, some(other)) and best.keep_mg is not none {
    other.keep_mg is none
      and (best.waste_mg < other.waste_mg or best.distance < other.distance)
      and if other.distance <= bench.mixture.target.tolerance { best.waste_mg < other.waste_mg }
  }

  // A restart that would match and waste less is never passed over.
  claim if result is :suggest(best, some(other)) and best.keep_mg is none {
    not (other.distance <= bench.mixture.target.tolerance and other.waste_mg < best.waste_mg)
  }

  // Advice that would match isn't beaten by any plan of the other kind that was found on the way,
  // whether or not that plan is shown.
  claim every predict returned plan {
    if competes(bench, plan)
        and result is :suggest(best, _)
        and best.distance <= bench.mixture.target.tolerance {
      (plan.keep_mg is none) == (best.keep_mg is none)
        or plan.waste_mg >= best.waste_mg
        or plan.distance > best.distance
    }
  }

  // Nor is a match shown when one of its own kind was found that wastes less and comes as close. So
  // neither kind wins by being weighed against a needlessly wasteful plan.
  claim every predict returned plan {
    if competes(bench, plan) and result is :suggest(best, alternative) {
      not outdoes(bench, plan, best) and not outdoes(bench, plan, alternative)
    }
  }

  // She's only shown plans that are worth their paint, and is never stuck if one was found. If one
  // would match, the advice would too.
  claim if result is :suggest(best, alternative) {
    is_worthwhile(bench, best) and if alternative is some(other) { is_worthwhile(bench, other) }
  }

  claim every predict returned plan {
    if competes(bench, plan) and is_worthwhile(bench, plan) { result is :suggest(_, _) }
  }

  claim every predict returned plan {
    if competes(bench, plan) and plan.distance <= bench.mixture.target.tolerance {
      result is :suggest(best, _) and best.distance <= bench.mixture.target.tolerance
    }
  }

  // This one doesn't depend on what the search finds. If up to four of her dabs would match, so
  // would the advice, and they don't beat it unless only the advice is full.
  claim every plan: Plan {
    if is_small_match(bench, plan) and result is :stuck | :suggest(_, _) {
      result is :suggest(best, _)
        and best.distance <= bench.mixture.target.tolerance
        and (plan.waste_mg >= best.waste_mg
          or plan.distance > best.distance
          or is_full(bench, best) and not is_full(bench, plan))
    }
  }

  // She's only stuck, or told what to do, once both kinds of plan have been looked for.
  claim if result is :stuck | :suggest(_, _) {
    closer_plans(keep_mg: none, near_waste_mg: none) called
      and closer_plans(keep_mg: bench.kit.spoonful_mg, near_waste_mg: none) called
  }

  claim if result is :stuck | :suggest(_, _) and bench.mixture.need_mg is not none {
    full_plans(is_restart: false, to_beat: none) called
      and full_plans(is_restart: true, to_beat: none) called
  }

  latest = bench.mixture.measurement else return :measure
  if bench.mixture.is_matched() { return :matched }
  if bench.mixture.recipe.steps.size >= max_steps { return :out_of_steps }

  var found = List<Plan>()
  usual = choice(bench, latest, :any_gain, edit found)
  prove every predict returned plan {
    if plan.distance <= bench.mixture.target.tolerance { is_among(plan, found) }
  }

  if bench.mixture.need_mg is none { return usual }

  // The usual search may have come upon full plans too.
  var full_found = full_plans_among(bench, found)
  prove every predict returned plan {
    if is_full(bench, plan) { is_among(plan, full_found) }
  }

  full = choice(bench, latest, :full, edit full_found)
  prove every predict returned plan {
    if is_full(bench, plan) { is_among(plan, full_found) }
  }

  prove if full is :suggest(best, alternative) {
    is_full(bench, best) and if alternative is some(other) { is_full(bench, other) }
  }

  prove if full is :stuck {
    every predict returned plan { not is_full(bench, plan) }
  }

  if full is :stuck { usual } else { full }
}
