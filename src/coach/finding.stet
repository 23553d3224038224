// Runs the three searches, and turns what they propose into plans that she could be shown.
import ../bench { Bench }
import ../full_search { FullSearch, Portions, Proposal }
import ../mixture { Measurement }
import ../search { Search }
import ../small_search
import ./plan { fills_need, Plan, predict, set_aside_mg }
import ./promises { is_candidate, is_full, is_small_match, is_whole_spoonfuls }
import ./proof_terms {
  are_weighed, has_small_matches, is_among, is_awaiting_plan, is_listed_if_wanted, suits_aim,
}

// After this many, no other is shown, since the model could send her round in circles.
const max_clean_starts = 2

// What a search is for: any plan that gets closer, or a full plan, which would match and leave her
// at least the amount that she needs.
pub type Aim = any_gain | full

// The plans of one kind that the searches for this aim find. With `to_beat`, it's a second look:
// a narrower search for plans that beat the one that's about to be advised.
pub fn plans_for(
  bench: Bench,
  latest: Measurement,
  aim: Aim,
  is_restart: Bool,
  to_beat: Plan? = none,
) -> List<Plan> {
  proved require is_awaiting_plan(bench, latest)
  claim every each in result {
    each.is_restart() == is_restart and suits_aim(bench, aim, each)
  }

  claim every predict returned plan { is_listed_if_wanted(bench, aim, plan, result) }
  claim if aim == :any_gain and to_beat is none { has_small_matches(bench, is_restart, result) }

  match aim {
    :any_gain => closer_plans(bench, latest, is_restart, to_beat)
    :full => full_plans(bench, latest, is_restart, to_beat)
  }
}

// The plans of one kind that search.stet and small_search.stet find, which are predicted to get
// closer. A restart keeps one spoonful.
pub fn closer_plans(
  bench: Bench,
  latest: Measurement,
  is_restart: Bool,
  to_beat: Plan?,
) -> List<Plan> {
  proved require is_awaiting_plan(bench, latest)
  claim every each in result {
    each.is_restart() == is_restart and is_candidate(bench, each)
  }

  claim every predict returned plan { is_listed_if_wanted(bench, :any_gain, plan, result) }
  claim if to_beat is none { has_small_matches(bench, is_restart, result) }

  // It searches unless the mixture is too small to restart, and weighs each proposal that she has
  // the dabs for.
  spec portion = if is_restart { some(bench.kit.spoonful_mg) } else { none }
  claim if to_beat is none
      and (not is_restart or bench.kit.spoonful_mg * 1_000 < bench.mixture.recipe.held.sum()) {
    Search.proposals called
  }

  claim after Search.proposals returned proposed { are_weighed(bench, portion, proposed) }
  claim after Search.proposals_near returned proposed { are_weighed(bench, portion, proposed) }

  keep_mg: Int? = if is_restart { bench.kit.spoonful_mg } else { none }
  if keep_mg is some(mg) and not bench.mixture.recipe.can_keep(mg) { return [] }
  finder = Search(bench.palette, bench.kit, bench.kept_blend(latest, keep_mg), bench.mixture.target)
  proposals = if to_beat is some(rival) {
    // If a plan beats that one, it most likely wastes only a little less.
    finder.proposals_near(rival.waste_mg - 1 - set_aside_mg(bench, keep_mg))
  } else {
    finder.proposals() + small_search.matches(bench, latest, keep_mg)
  }

  prove every plan: Plan {
    if to_beat is none and plan.keep_mg == keep_mg and is_small_match(bench, plan) {
      proposals.has(plan.counts)
    }
  }

  var plans = List<Plan>()
  for at, counts in proposals {
    invariant are_weighed(bench, keep_mg, proposals[..at])
    invariant every plan: Plan {
      if plan.keep_mg == keep_mg
          and is_candidate(bench, plan)
          and proposals[..at].has(plan.counts) {
        is_among(plan, plans)
      }
    }

    if not bench.kit.has(counts) or counts.all(count => count == 0) { continue }
    predicted = predict(bench, latest, keep_mg, counts)
    prove every plan: Plan {
      if plan.keep_mg == keep_mg and plan.counts == counts and is_candidate(bench, plan) {
        identical(plan, predicted)
      }
    }

    if predicted.distance < latest.distance { plans.push(predicted) }
  }

  plans
}

// The full plans of one kind that full_search.stet finds. With `to_beat`, it looks only for those
// that beat that plan.
pub fn full_plans(
  bench: Bench,
  latest: Measurement,
  is_restart: Bool,
  to_beat: Plan?,
) -> List<Plan> {
  proved require is_awaiting_plan(bench, latest)
  claim every each in result {
    each.is_restart() == is_restart and suits_aim(bench, :full, each)
  }

  claim every predict returned plan { is_listed_if_wanted(bench, :full, plan, result) }

  need_mg = bench.mixture.need_mg else return []
  portions = portions_to_keep(bench, is_restart) else return []
  finder = FullSearch {
    search: Search(bench.palette, bench.kit, bench.kept_blend(latest, none), bench.mixture.target),
    portions,
    mixture_mg: bench.weight_mg(),
    need_mg,
    max_distance: to_beat?.distance else bench.mixture.target.tolerance,
    max_waste_mg: to_beat.map(plan => plan.waste_mg - 1),
  }

  var full = List<Plan>()
  for proposal in finder.proposals() {
    invariant every each in full {
      each.is_restart() == is_restart and suits_aim(bench, :full, each)
    }

    Proposal { kept, counts } = proposal
    if not portions.fewest <= kept <= portions.most { continue }
    if not bench.kit.has(counts) or counts.all(count => count == 0) { continue }
    keep_mg: Int? = if is_restart { kept * portions.each_mg } else { none }
    prove if keep_mg is some(mg) {
      is_whole_spoonfuls(bench, mg) and 0 <= mg * 1_000 < bench.mixture.recipe.held.sum()
    }

    plan = predict(bench, latest, keep_mg, counts)
    prove fills_need(bench, plan) == is_full(bench, plan)
    prove if is_full(bench, plan) { is_candidate(bench, plan) }
    if fills_need(bench, plan) { full.push(plan) }
  }

  full
}

// Carrying on keeps the mixture in one piece. A restart keeps whole spoonfuls that weigh less than
// the mixture, so there may be no way to restart once she's had her clean starts.
fn portions_to_keep(bench: Bench, is_restart: Bool) -> Portions? {
  if not is_restart {
    return Portions { each_mg: bench.weight_mg(), fewest: 1, most: 1 }
  }

  each_mg = bench.kit.spoonful_mg
  fewest = if bench.mixture.recipe.clean_starts() < max_clean_starts { 0 } else { 1 }
  most = bench.weight_mg().ceil_div(each_mg) - 1
  if fewest <= most { Portions { each_mg, fewest, most } } else { none }
}

pub fn full_plans_among(bench: Bench, found: [Plan]) -> List<Plan> {
  proved require every each in found { suits_aim(bench, :any_gain, each) }
  claim every each in result { suits_aim(bench, :full, each) }
  claim every each in found {
    if is_full(bench, each) { is_among(each, result) }
  }

  found.filter(plan => fills_need(bench, plan))
}
