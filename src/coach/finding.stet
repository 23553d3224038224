// Runs the three searches, and turns what they propose into plans that she could be shown.
import ../bench { Bench }
import ../full_search { FullSearch, Portions, Proposal }
import ../mixture { Measurement }
import ../search { Search }
import ../small_search
import ./plan { fills_need, Plan, predict, set_aside_mg }
import ./promises { is_full, is_helpful, is_small_match, is_whole_spoonfuls }
import ./proof_terms { are_weighed, is_among, is_listed_if_closer, is_listed_if_wanted, is_option }

// After this many, no other is shown, since the model could send her round in circles.
const max_clean_starts = 2

// What a search is for: any plan that gets closer, or a full plan, which would match and leave her
// at least the amount that she needs.
pub type Aim = any_gain | full

// The plans of one kind that the search for this aim finds. With `to_beat`, it's a second look.
pub fn plans_for(
  bench: Bench,
  latest: Measurement,
  aim: Aim,
  is_restart: Bool,
  to_beat: Plan? = none,
) -> List<Plan> {
  proved require identical(bench.mixture.measurement, some(latest))
  proved require not bench.mixture.is_matched()
  claim every each in result {
    each.is_restart() == is_restart and is_option(bench, aim, each)
  }

  claim every predict returned plan { is_listed_if_wanted(bench, aim, plan, latest, result) }
  claim every plan: Plan {
    if aim == :any_gain
        and to_beat is none
        and plan.is_restart() == is_restart
        and is_small_match(bench, plan) {
      is_among(plan, result)
    }
  }

  match aim {
    :any_gain => {
      // If a plan of the other kind beats that one, it most likely wastes only a little less.
      keep_mg: Int? = if is_restart { bench.kit.spoonful_mg } else { none }
      closer_plans(bench, latest, keep_mg, near_waste_mg: to_beat.map(plan => plan.waste_mg - 1))
    }
    :full => full_plans(bench, latest, is_restart, to_beat)
  }
}

// The plans that the search finds which keep this much, and are predicted to get closer. With
// `near_waste_mg`, it looks only for those that waste about that much, or a little less.
pub fn closer_plans(
  bench: Bench,
  latest: Measurement,
  keep_mg: Int?,
  near_waste_mg: Int? = none,
) -> List<Plan> {
  claim every each in result { each.keep_mg == keep_mg and is_helpful(bench, latest, each) }
  claim if keep_mg is some(mg) and not result.is_empty() { bench.mixture.recipe.can_keep(mg) }
  claim every predict returned plan { is_listed_if_closer(plan, latest, result) }
  claim every plan: Plan {
    if near_waste_mg is none
        and plan.keep_mg == keep_mg
        and is_small_match(bench, plan)
        and identical(bench.mixture.measurement, some(latest)) {
      is_among(plan, result)
    }
  }

  // It searches unless the mixture is too small to keep that much, and weighs each proposal that
  // she has the dabs for.
  claim if near_waste_mg is none
      and (keep_mg is none
        or keep_mg is some(mg) and 0 < mg * 1_000 < bench.mixture.recipe.held.sum()) {
    Search.proposals called
  }

  claim after Search.proposals returned proposed { are_weighed(bench, keep_mg, proposed) }
  claim after Search.proposals_near returned proposed { are_weighed(bench, keep_mg, proposed) }

  if keep_mg is some(mg) and not bench.mixture.recipe.can_keep(mg) { return [] }
  kept = bench.kept_blend(latest, keep_mg)
  finder = Search(bench.palette, bench.kit, kept, bench.mixture.target)
  proposals = if near_waste_mg is some(mg) {
    finder.proposals_near(mg - set_aside_mg(bench, keep_mg))
  } else {
    finder.proposals() + small_search.matches(bench, latest, keep_mg)
  }

  prove every plan: Plan {
    if near_waste_mg is none
        and plan.keep_mg == keep_mg
        and is_small_match(bench, plan)
        and identical(bench.mixture.measurement, some(latest)) {
      proposals.has(plan.counts)
    }
  }

  var helpful = List<Plan>()
  for at, counts in proposals {
    invariant are_weighed(bench, keep_mg, proposals[..at])
    invariant every plan: Plan {
      if plan.keep_mg == keep_mg
          and is_helpful(bench, latest, plan)
          and proposals[..at].has(plan.counts) {
        is_among(plan, helpful)
      }
    }

    if not bench.kit.has(counts) or counts.all(count => count == 0) { continue }
    predicted = predict(bench, latest, keep_mg, counts)
    prove every plan: Plan {
      if plan.keep_mg == keep_mg and plan.counts == counts and is_helpful(bench, latest, plan) {
        identical(plan, predicted)
      }
    }

    if predicted.distance < latest.distance { helpful.push(predicted) }
  }

  helpful
}

// The full plans of one kind that the search finds. With `to_beat`, it looks only for those that
// beat that plan.
pub fn full_plans(
  bench: Bench,
  latest: Measurement,
  is_restart: Bool,
  to_beat: Plan?,
) -> List<Plan> {
  proved require identical(bench.mixture.measurement, some(latest))
  proved require not bench.mixture.is_matched()
  claim every each in result {
    each.is_restart() == is_restart and is_option(bench, :full, each)
  }

  claim every predict returned plan { is_listed_if_wanted(bench, :full, plan, latest, result) }

  need_mg = bench.mixture.need_mg else return []
  portions = portions_to_keep(bench, is_restart) else return []
  finder = FullSearch {
    search: Search(bench.palette, bench.kit, bench.kept_blend(latest, none), bench.mixture.target),
    portions,
    mixture_mg: bench.weight_mg(),
    need_mg,
    max_distance: to_beat?.distance else bench.mixture.target.tolerance,
    max_waste_mg: to_beat.map(plan => plan.waste_mg - 1),
  }

  var full = List<Plan>()
  for proposal in finder.proposals() {
    invariant every each in full {
      each.is_restart() == is_restart and is_option(bench, :full, each)
    }

    Proposal { kept, counts } = proposal
    if not portions.fewest <= kept <= portions.most { continue }
    if not bench.kit.has(counts) or counts.all(count => count == 0) { continue }
    keep_mg: Int? = if is_restart { kept * portions.each_mg } else { none }
    prove if keep_mg is some(mg) {
      is_whole_spoonfuls(bench, mg) and 0 <= mg * 1_000 < bench.mixture.recipe.held.sum()
    }

    plan = predict(bench, latest, keep_mg, counts)
    prove fills_need(bench, plan) == is_full(bench, plan)
    prove if is_full(bench, plan) { is_helpful(bench, latest, plan) }
    if fills_need(bench, plan) { full.push(plan) }
  }

  full
}

// Carrying on keeps the mixture in one piece. A restart keeps whole spoonfuls that weigh less than
// the mixture, so there may be no way to restart once she's had her clean starts.
fn portions_to_keep(bench: Bench, is_restart: Bool) -> Portions? {
  if not is_restart {
    return Portions { each_mg: bench.weight_mg(), fewest: 1, most: 1 }
  }

  each_mg = bench.kit.spoonful_mg
  fewest = if bench.mixture.recipe.clean_starts() < max_clean_starts { 0 } else { 1 }
  most = bench.weight_mg().ceil_div(each_mg) - 1
  if fewest <= most { Portions { each_mg, fewest, most } } else { none }
}

pub fn full_plans_among(bench: Bench, found: [Plan]) -> List<Plan> {
  proved require every each in found { is_option(bench, :any_gain, each) }
  claim every each in result { is_option(bench, :full, each) }
  claim every each in found {
    if is_full(bench, each) { is_among(each, result) }
  }

  found.filter(plan => fills_need(bench, plan))
}
