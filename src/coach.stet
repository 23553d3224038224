// Decides what to tell a student to do next.
import ./bench { Bench }
import ./coach/plan { fills_need, Plan, predict, set_aside_mg }
import ./coach/promises {
  competes, is_allowed, is_full, is_helpful, is_represented, is_small_match, is_sound,
  is_whole_spoonfuls, is_worthwhile, makes_a_difference, outdoes,
}
import ./coach/proof_terms {
  are_thrifty, are_weighed, is_among, is_fair_advice, is_fair_pair, is_listed_if_closer,
  is_listed_if_wanted, is_option, stands_or_is_beaten,
}
import ./coach/scoring { beating_costs_less, best_of, cost_of_match, prefers_restart }
import ./full_search { FullSearch, Portions, Proposal }
import ./mixture { max_steps, Measurement }
import ./search { Search }
import ./small_search

// After this many, no other is shown, since the model could send her round in circles.
const max_clean_starts = 2

// `stuck` means that nothing in the kit was found to help enough. The best plan comes with the one
// that it was weighed against, if any: a restart beside carrying on, or the reverse.
pub type Advice = measure | matched | stuck | out_of_steps | suggest(best: Plan, alternative: Plan?)

// What a search is for: any plan that gets closer, or a full plan, which would match and leave her
// at least the amount that she needs.
pub type Aim = any_gain | full

pub fn advice(bench: Bench) -> Advice {
  claim (result is :matched) == bench.mixture.is_matched()
  claim (result is :measure) == (bench.mixture.measurement is none)
  claim (result is :out_of_steps)
    == (bench.mixture.measurement is not none
      and not bench.mixture.is_matched()
      and bench.mixture.recipe.steps.size >= 200)

  claim if result is :suggest(best, alternative) {
    is_sound(bench, best) and if alternative is some(other) { is_sound(bench, other) }
  }

  // She's never shown a plan that would miss and gain too little to see, however cheap it is.
  claim if result is :suggest(best, alternative) {
    makes_a_difference(bench, best)
      and if alternative is some(other) { makes_a_difference(bench, other) }
  }

  // She can record either plan as her next step.
  claim if result is :suggest(best, alternative) {
    is_allowed(bench, best) and if alternative is some(other) { is_allowed(bench, other) }
  }

  // If a full plan was found, she's shown one, and nothing else.
  claim every predict returned plan {
    if is_full(bench, plan) {
      result is :suggest(best, alternative)
        and is_full(bench, best)
        and if alternative is some(other) { is_full(bench, other) }
    }
  }

  // If not, her advice is the choice that takes no account of an amount.
  claim every choice(_, _, aim, _) returned usual {
    if aim == :any_gain {
      identical(result, usual) or result is :suggest(best, _) and is_full(bench, best)
    }
  }

  // She isn't sent round in circles.
  claim if result is :suggest(best, alternative)
      and bench.mixture.recipe.steps.count(step => step.move.keep_mg == 0) >= 2 {
    best.keep_mg != 0 and if alternative is some(other) { other.keep_mg != 0 }
  }

  // If a plan of the other kind was found that's worth its paint, there's an alternative, and if
  // one would match, so would the alternative. So the next two claims can't be met by hiding a
  // plan.
  claim every predict returned plan {
    if competes(bench, plan) { is_represented(bench, plan, result) }
  }

  claim if result is :suggest(best, some(other)) {
    (best.keep_mg is none) != (other.keep_mg is none)
  }

  // A restart that's advised wastes less than carrying on, or else gets closer.
  claim if result is :suggest(best, some(other)) and best.keep_mg is not none {
    other.keep_mg is none
      and (best.waste_mg < other.waste_mg or best.distance < other.distance)
      and if other.distance <= bench.mixture.target.tolerance { best.waste_mg < other.waste_mg }
  }

  // A restart that would match and waste less is never passed over.
  claim if result is :suggest(best, some(other)) and best.keep_mg is none {
    not (other.distance <= bench.mixture.target.tolerance and other.waste_mg < best.waste_mg)
  }

  // Advice that would match isn't beaten by any plan of the other kind that was found on the way,
  // whether or not that plan is shown.
  claim every predict returned plan {
    if competes(bench, plan)
        and result is :suggest(best, _)
        and best.distance <= bench.mixture.target.tolerance {
      (plan.keep_mg is none) == (best.keep_mg is none)
        or plan.waste_mg >= best.waste_mg
        or plan.distance > best.distance
    }
  }

  // Nor is a match shown when one of its own kind was found that wastes less and comes as close. So
  // neither kind wins by being weighed against a needlessly wasteful plan.
  claim every predict returned plan {
    if competes(bench, plan) and result is :suggest(best, alternative) {
      not outdoes(bench, plan, best) and not outdoes(bench, plan, alternative)
    }
  }

  // She's only shown plans that are worth their paint, and is never stuck if one was found. If one
  // would match, the advice would too.
  claim if result is :suggest(best, alternative) {
    is_worthwhile(bench, best) and if alternative is some(other) { is_worthwhile(bench, other) }
  }

  claim every predict returned plan {
    if competes(bench, plan) and is_worthwhile(bench, plan) { result is :suggest(_, _) }
  }

  claim every predict returned plan {
    if competes(bench, plan) and plan.distance <= bench.mixture.target.tolerance {
      result is :suggest(best, _) and best.distance <= bench.mixture.target.tolerance
    }
  }

  // This one doesn't depend on what the search finds. If up to four of her dabs would match, so
  // would the advice, and they don't beat it unless only the advice is full.
  claim every plan: Plan {
    if is_small_match(bench, plan) and result is :stuck | :suggest(_, _) {
      result is :suggest(best, _)
        and best.distance <= bench.mixture.target.tolerance
        and (plan.waste_mg >= best.waste_mg
          or plan.distance > best.distance
          or is_full(bench, best) and not is_full(bench, plan))
    }
  }

  // She's only stuck, or told what to do, once both kinds of plan have been looked for.
  claim if result is :stuck | :suggest(_, _) {
    closer_plans(keep_mg: none, near_waste_mg: none) called
      and closer_plans(keep_mg: bench.kit.spoonful_mg, near_waste_mg: none) called
  }

  claim if result is :stuck | :suggest(_, _) and bench.mixture.need_mg is not none {
    full_plans(is_restart: false, to_beat: none) called
      and full_plans(is_restart: true, to_beat: none) called
  }

  latest = bench.mixture.measurement else return :measure
  if bench.mixture.is_matched() { return :matched }
  if bench.mixture.recipe.steps.size >= max_steps { return :out_of_steps }

  var found = List<Plan>()
  usual = choice(bench, latest, :any_gain, edit found)
  prove every predict returned plan {
    if plan.distance <= bench.mixture.target.tolerance { is_among(plan, found) }
  }

  if bench.mixture.need_mg is none { return usual }

  // The usual search may have come upon full plans too.
  var full_found = full_plans_among(bench, found)
  prove every predict returned plan {
    if is_full(bench, plan) { is_among(plan, full_found) }
  }

  full = choice(bench, latest, :full, edit full_found)
  prove every predict returned plan {
    if is_full(bench, plan) { is_among(plan, full_found) }
  }

  prove if full is :suggest(best, alternative) {
    is_full(bench, best) and if alternative is some(other) { is_full(bench, other) }
  }

  prove if full is :stuck {
    every predict returned plan { not is_full(bench, plan) }
  }

  if full is :stuck { usual } else { full }
}

// Searches both kinds, adds their plans to those that were found, and chooses among them all.
fn choice(bench: Bench, latest: Measurement, aim: Aim, edit found: List<Plan>) -> Advice {
  proved require identical(bench.mixture.measurement, some(latest))
  proved require not bench.mixture.is_matched()
  proved require every each in found { is_option(bench, aim, each) }
  claim every each in found { is_option(bench, aim, each) }
  claim is_fair_advice(bench, result, found)
  claim found.size >= (old found).size and identical(found[..(old found).size], old found)
  claim every predict returned plan { is_listed_if_wanted(bench, aim, plan, latest, found) }
  claim every plan: Plan {
    if aim == :any_gain and is_small_match(bench, plan) { is_among(plan, found) }
  }

  found += plans_for(bench, latest, aim, is_restart: false)
  found += plans_for(bench, latest, aim, is_restart: true)
  carry_ons = found.filter(each => not each.is_restart())
  restarts = found.filter(each => each.is_restart())
  (best, alternative) = match (
    best_of(bench, latest, carry_ons),
    best_of(bench, latest, restarts),
  ) {
    (some(carry_on), restart) => ranked(bench, carry_on, restart)
    (none, some(restart)) => ranked(bench, restart, none)
    (none, none) => return :stuck
  }

  if not bench.mixture.target.accepts(best.distance) { return :suggest(best, alternative) }

  prove is_fair_pair(bench, best, alternative, found)
  (first, second) = after_second_look(bench, latest, aim, best, alternative, edit found)
  prove every predict returned plan { is_listed_if_wanted(bench, aim, plan, latest, found) }
  if first.is_restart() == best.is_restart() { return :suggest(first, second) }

  // The advice is now of the other kind, so it hasn't had a second look of its own.
  (winner, loser) = after_second_look(bench, latest, aim, first, second, edit found)
  prove every predict returned plan { is_listed_if_wanted(bench, aim, plan, latest, found) }
  :suggest(winner, loser)
}

// Searches the other kind again, adds its plans to those that were found, and chooses afresh.
fn after_second_look(
  bench: Bench,
  latest: Measurement,
  aim: Aim,
  best: Plan,
  alternative: Plan?,
  edit found: List<Plan>,
) -> (Plan, Plan?) {
  proved require identical(bench.mixture.measurement, some(latest))
  proved require not bench.mixture.is_matched()
  proved require is_fair_pair(bench, best, alternative, found)
  proved require every each in found { is_option(bench, aim, each) }
  claim every each in found { is_option(bench, aim, each) }
  claim is_fair_pair(bench, result.0, result.1, found)
  claim every each in found {
    each.is_restart() == result.0.is_restart() or not each.beats(result.0)
  }

  claim found.size >= (old found).size and identical(found[..(old found).size], old found)
  claim every predict returned plan { is_listed_if_wanted(bench, aim, plan, latest, found) }

  challengers = plans_for(bench, latest, aim, is_restart: not best.is_restart(), to_beat: best)
  found += challengers
  (first, second) = ranked(bench, best, stronger_rival(bench, latest, alternative, challengers))
  prove is_fair_pair(bench, first, second, found)
  unbeaten(bench, first, second, found)
}

// Puts the plan to advise first. The two are of different kinds.
fn ranked(bench: Bench, plan: Plan, rival: Plan?) -> (Plan, Plan?) {
  other = rival else return (plan, none)
  (restart, carry_on) = if plan.is_restart() { (plan, other) } else { (other, plan) }
  if prefers_restart(bench, restart, carry_on) { (restart, carry_on) } else { (carry_on, restart) }
}

// A known plan gives way to a match from the second look that beats it, or to any match if it
// wouldn't match itself.
fn stronger_rival(bench: Bench, latest: Measurement, rival: Plan?, challengers: [Plan]) -> Plan? {
  known = rival else return best_of(bench, latest, challengers)
  target = bench.mixture.target
  stronger = challengers.filter(each => {
    target.accepts(each.distance) and (each.beats(known) or not target.accepts(known.distance))
  })

  best_of(bench, latest, stronger) else known
}

// The best plan of a kind may spend paint on nearing the center of the tolerance, and so lose on
// waste where a cheaper plan of its kind would have won on both counts. That plan is then advised,
// beside the one that it beat.
fn unbeaten(
  bench: Bench,
  take best: Plan,
  take alternative: Plan?,
  found: [Plan],
) -> (Plan, Plan?) {
  claim every each in found {
    each.is_restart() == result.0.is_restart() or not each.beats(result.0)
  }

  claim stands_or_is_beaten(result.0, result.1, old best, old alternative, found)
  claim if are_thrifty(bench, old best, old alternative, found) {
    are_thrifty(bench, result.0, result.1, found)
  }

  loop {
    rivals = found.filter(each => each.is_restart() != best.is_restart() and each.beats(best))
    better = rivals.min_by(each => cost_of_match(bench, each)) else return (best, alternative)
    prove every each in found { not outdoes(bench, each, better) } by {
      beating_costs_less(bench, each, better)
    }

    alternative = best
    best = better
  }
}

fn full_plans_among(bench: Bench, found: [Plan]) -> List<Plan> {
  proved require every each in found { is_option(bench, :any_gain, each) }
  claim every each in result { is_option(bench, :full, each) }
  claim every each in found {
    if is_full(bench, each) { is_among(each, result) }
  }

  found.filter(plan => fills_need(bench, plan))
}

// The plans of one kind that the search for this aim finds. With `to_beat`, it's a second look.
fn plans_for(
  bench: Bench,
  latest: Measurement,
  aim: Aim,
  is_restart: Bool,
  to_beat: Plan? = none,
) -> List<Plan> {
  proved require identical(bench.mixture.measurement, some(latest))
  proved require not bench.mixture.is_matched()
  claim every each in result {
    each.is_restart() == is_restart and is_option(bench, aim, each)
  }

  claim every predict returned plan { is_listed_if_wanted(bench, aim, plan, latest, result) }
  claim every plan: Plan {
    if aim == :any_gain
        and to_beat is none
        and plan.is_restart() == is_restart
        and is_small_match(bench, plan) {
      is_among(plan, result)
    }
  }

  match aim {
    :any_gain => {
      // If a plan of the other kind beats that one, it most likely wastes only a little less.
      keep_mg: Int? = if is_restart { bench.kit.spoonful_mg } else { none }
      closer_plans(bench, latest, keep_mg, near_waste_mg: to_beat.map(plan => plan.waste_mg - 1))
    }
    :full => full_plans(bench, latest, is_restart, to_beat)
  }
}

// The full plans of one kind that the search finds. With `to_beat`, it looks only for those that
// beat that plan.
fn full_plans(bench: Bench, latest: Measurement, is_restart: Bool, to_beat: Plan?) -> List<Plan> {
  proved require identical(bench.mixture.measurement, some(latest))
  proved require not bench.mixture.is_matched()
  claim every each in result {
    each.is_restart() == is_restart and is_option(bench, :full, each)
  }

  claim every predict returned plan { is_listed_if_wanted(bench, :full, plan, latest, result) }

  need_mg = bench.mixture.need_mg else return []
  portions = portions_to_keep(bench, is_restart) else return []
  finder = FullSearch {
    search: Search(bench.palette, bench.kit, bench.kept_blend(latest, none), bench.mixture.target),
    portions,
    mixture_mg: bench.weight_mg(),
    need_mg,
    max_distance: to_beat?.distance else bench.mixture.target.tolerance,
    max_waste_mg: to_beat.map(plan => plan.waste_mg - 1),
  }

  var full = List<Plan>()
  for proposal in finder.proposals() {
    invariant every each in full {
      each.is_restart() == is_restart and is_option(bench, :full, each)
    }

    Proposal { kept, counts } = proposal
    if not portions.fewest <= kept <= portions.most { continue }
    if not bench.kit.has(counts) or counts.all(count => count == 0) { continue }
    keep_mg: Int? = if is_restart { kept * portions.each_mg } else { none }
    prove if keep_mg is some(mg) {
      is_whole_spoonfuls(bench, mg) and 0 <= mg * 1_000 < bench.mixture.recipe.held.sum()
    }

    plan = predict(bench, latest, keep_mg, counts)
    prove fills_need(bench, plan) == is_full(bench, plan)
    prove if is_full(bench, plan) { is_helpful(bench, latest, plan) }
    if fills_need(bench, plan) { full.push(plan) }
  }

  full
}

// Carrying on keeps the mixture in one piece. A restart keeps whole spoonfuls that weigh less than
// the mixture, so there may be no way to restart once she's had her clean starts.
fn portions_to_keep(bench: Bench, is_restart: Bool) -> Portions? {
  if not is_restart {
    return Portions { each_mg: bench.weight_mg(), fewest: 1, most: 1 }
  }

  each_mg = bench.kit.spoonful_mg
  fewest = if bench.mixture.recipe.clean_starts() < max_clean_starts { 0 } else { 1 }
  most = bench.weight_mg().ceil_div(each_mg) - 1
  if fewest <= most { Portions { each_mg, fewest, most } } else { none }
}

// The plans that the search finds which keep this much, and are predicted to get closer. With
// `near_waste_mg`, it looks only for those that waste about that much, or a little less.
fn closer_plans(
  bench: Bench,
  latest: Measurement,
  keep_mg: Int?,
  near_waste_mg: Int? = none,
) -> List<Plan> {
  claim every each in result { each.keep_mg == keep_mg and is_helpful(bench, latest, each) }
  claim if keep_mg is some(mg) and not result.is_empty() { bench.mixture.recipe.can_keep(mg) }
  claim every predict returned plan { is_listed_if_closer(plan, latest, result) }
  claim every plan: Plan {
    if near_waste_mg is none
        and plan.keep_mg == keep_mg
        and is_small_match(bench, plan)
        and identical(bench.mixture.measurement, some(latest)) {
      is_among(plan, result)
    }
  }

  // It searches unless the mixture is too small to keep that much, and weighs each proposal that
  // she has the dabs for.
  claim if near_waste_mg is none
      and (keep_mg is none
        or keep_mg is some(mg) and 0 < mg * 1_000 < bench.mixture.recipe.held.sum()) {
    Search.proposals called
  }

  claim after Search.proposals returned proposed { are_weighed(bench, keep_mg, proposed) }
  claim after Search.proposals_near returned proposed { are_weighed(bench, keep_mg, proposed) }

  if keep_mg is some(mg) and not bench.mixture.recipe.can_keep(mg) { return [] }
  kept = bench.kept_blend(latest, keep_mg)
  finder = Search(bench.palette, bench.kit, kept, bench.mixture.target)
  proposals = if near_waste_mg is some(mg) {
    finder.proposals_near(mg - set_aside_mg(bench, keep_mg))
  } else {
    finder.proposals() + small_search.matches(bench, latest, keep_mg)
  }

  prove every plan: Plan {
    if near_waste_mg is none
        and plan.keep_mg == keep_mg
        and is_small_match(bench, plan)
        and identical(bench.mixture.measurement, some(latest)) {
      proposals.has(plan.counts)
    }
  }

  var helpful = List<Plan>()
  for at, counts in proposals {
    invariant are_weighed(bench, keep_mg, proposals[..at])
    invariant every plan: Plan {
      if plan.keep_mg == keep_mg
          and is_helpful(bench, latest, plan)
          and proposals[..at].has(plan.counts) {
        is_among(plan, helpful)
      }
    }

    if not bench.kit.has(counts) or counts.all(count => count == 0) { continue }
    predicted = predict(bench, latest, keep_mg, counts)
    prove every plan: Plan {
      if plan.keep_mg == keep_mg and plan.counts == counts and is_helpful(bench, latest, plan) {
        identical(plan, predicted)
      }
    }

    if predicted.distance < latest.distance { helpful.push(predicted) }
  }

  helpful
}
