// Decides what to tell a student to do next.
import ./bench { Bench }
import ./color { Color, Distance }
import ./dabs { DabCount }
import ./full_search { FullSearch, Portions, Proposal }
import ./mixture { max_steps, Measurement }
import ./search { Search }
import ./small_search

// After this many, no other is shown, since the model could send her round in circles.
const max_clean_starts = 2

// A step that she could take, and the color and the distance from the target that it's predicted to
// give. `waste_mg` is what the correction costs: the paint that's set aside, plus the paint that's
// added. `weight_mg` is what the mixture would weigh afterward.
pub data Plan {
  keep_mg: Int?,
  counts: List<DabCount>,
  color: Color,
  distance: Distance,
  waste_mg: Int,
  weight_mg: Int,
} where 0 <= distance <= 100, waste_mg >= 0

// `stuck` means that nothing in the kit was found to help enough. The best plan comes with the one
// that it was weighed against, if any: a restart beside carrying on, or the reverse.
pub type Advice = measure | matched | stuck | out_of_steps | suggest(best: Plan, alternative: Plan?)

// What a search is for: any plan that gets closer, or a full plan, which would match and leave her
// at least the amount that she needs.
type Aim = any_gain | full

pub fn advice(bench: Bench) -> Advice {
  claim (result is :matched) == bench.mixture.is_matched()
  claim (result is :measure) == (bench.mixture.measurement is none)
  claim (result is :out_of_steps)
    == (bench.mixture.measurement is not none
      and not bench.mixture.is_matched()
      and bench.mixture.recipe.steps.size >= 200)

  claim if result is :suggest(best, alternative) {
    is_sound(bench, best) and if alternative is some(other) { is_sound(bench, other) }
  }

  // She's never shown a plan that would miss and gain too little to see, however cheap it is.
  claim if result is :suggest(best, alternative) {
    makes_a_difference(bench, best)
      and if alternative is some(other) { makes_a_difference(bench, other) }
  }

  // She can record either plan as her next step.
  claim if result is :suggest(best, alternative) {
    is_allowed(bench, best) and if alternative is some(other) { is_allowed(bench, other) }
  }

  // If a full plan was found, she's shown one, and nothing else.
  claim every predict returned plan {
    if is_full(bench, plan) {
      result is :suggest(best, alternative)
        and is_full(bench, best)
        and if alternative is some(other) { is_full(bench, other) }
    }
  }

  // If not, her advice is the choice that takes no account of an amount.
  claim every choice(_, _, aim, _) returned usual {
    if aim == :any_gain {
      identical(result, usual) or result is :suggest(best, _) and is_full(bench, best)
    }
  }

  // She isn't sent round in circles.
  claim if result is :suggest(best, alternative)
      and bench.mixture.recipe.steps.count(step => step.move.keep_mg == 0) >= 2 {
    best.keep_mg != 0 and if alternative is some(other) { other.keep_mg != 0 }
  }

  // If a plan of the other kind was found that's worth its paint, there's an alternative, and if
  // one would match, so would the alternative. So the next two claims can't be met by hiding a
  // plan.
  claim every predict returned plan {
    if competes(bench, plan) { is_represented(bench, plan, result) }
  }

  claim if result is :suggest(best, some(other)) {
    (best.keep_mg is none) != (other.keep_mg is none)
  }

  // A restart that's advised wastes less than carrying on, or else gets closer.
  claim if result is :suggest(best, some(other)) and best.keep_mg is not none {
    other.keep_mg is none
      and (best.waste_mg < other.waste_mg or best.distance < other.distance)
      and if other.distance <= bench.mixture.target.tolerance { best.waste_mg < other.waste_mg }
  }

  // A restart that would match and waste less is never passed over.
  claim if result is :suggest(best, some(other)) and best.keep_mg is none {
    not (other.distance <= bench.mixture.target.tolerance and other.waste_mg < best.waste_mg)
  }

  // Advice that would match isn't beaten by any plan of the other kind that was found on the way,
  // whether or not that plan is shown.
  claim every predict returned plan {
    if competes(bench, plan)
        and result is :suggest(best, _)
        and best.distance <= bench.mixture.target.tolerance {
      (plan.keep_mg is none) == (best.keep_mg is none)
        or plan.waste_mg >= best.waste_mg
        or plan.distance > best.distance
    }
  }

  // Nor is a match shown when one of its own kind was found that wastes less and comes as close. So
  // neither kind wins by being weighed against a needlessly wasteful plan.
  claim every predict returned plan {
    if competes(bench, plan) and result is :suggest(best, alternative) {
      not outdoes(bench, plan, best) and not outdoes(bench, plan, alternative)
    }
  }

  // She's only shown plans that are worth their paint, and is never stuck if one was found. If one
  // would match, the advice would too.
  claim if result is :suggest(best, alternative) {
    is_worthwhile(bench, best) and if alternative is some(other) { is_worthwhile(bench, other) }
  }

  claim every predict returned plan {
    if competes(bench, plan) and is_worthwhile(bench, plan) { result is :suggest(_, _) }
  }

  claim every predict returned plan {
    if competes(bench, plan) and plan.distance <= bench.mixture.target.tolerance {
      result is :suggest(best, _) and best.distance <= bench.mixture.target.tolerance
    }
  }

  // This one doesn't depend on what the search finds. If up to four of her dabs would match, so
  // would the advice, and they don't beat it unless only the advice is full.
  claim every plan: Plan {
    if is_small_match(bench, plan) and result is :stuck | :suggest(_, _) {
      result is :suggest(best, _)
        and best.distance <= bench.mixture.target.tolerance
        and (plan.waste_mg >= best.waste_mg
          or plan.distance > best.distance
          or is_full(bench, best) and not is_full(bench, plan))
    }
  }

  // She's only stuck, or told what to do, once both kinds of plan have been looked for.
  claim if result is :stuck | :suggest(_, _) {
    closer_plans(keep_mg: none, near_waste_mg: none) called
      and closer_plans(keep_mg: bench.kit.spoonful_mg, near_waste_mg: none) called
  }

  claim if result is :stuck | :suggest(_, _) and bench.mixture.need_mg is not none {
    full_plans(is_restart: false, to_beat: none) called
      and full_plans(is_restart: true, to_beat: none) called
  }

  latest = bench.mixture.measurement else return :measure
  if bench.mixture.is_matched() { return :matched }
  if bench.mixture.recipe.steps.size >= max_steps { return :out_of_steps }

  var found = List<Plan>()
  usual = choice(bench, latest, :any_gain, edit found)
  prove every predict returned plan {
    if plan.distance <= bench.mixture.target.tolerance { is_among(plan, found) }
  }

  if bench.mixture.need_mg is none { return usual }

  // The usual search may have come upon full plans too.
  var full_found = full_plans_among(bench, found)
  prove every predict returned plan {
    if is_full(bench, plan) { is_among(plan, full_found) }
  }

  full = choice(bench, latest, :full, edit full_found)
  prove every predict returned plan {
    if is_full(bench, plan) { is_among(plan, full_found) }
  }

  prove if full is :suggest(best, alternative) {
    is_full(bench, best) and if alternative is some(other) { is_full(bench, other) }
  }

  prove if full is :stuck {
    every predict returned plan { not is_full(bench, plan) }
  }

  if full is :stuck { usual } else { full }
}

// Searches both kinds, adds their plans to those that were found, and chooses among them all.
fn choice(bench: Bench, latest: Measurement, aim: Aim, edit found: List<Plan>) -> Advice {
  proved require identical(bench.mixture.measurement, some(latest))
  proved require not bench.mixture.is_matched()
  proved require every each in found { is_option(bench, aim, each) }
  claim every each in found { is_option(bench, aim, each) }
  claim is_fair_advice(bench, result, found)
  claim found.size >= (old found).size and identical(found[..(old found).size], old found)
  claim every predict returned plan { is_listed_if_wanted(bench, aim, plan, latest, found) }
  claim every plan: Plan {
    if aim == :any_gain and is_small_match(bench, plan) { is_among(plan, found) }
  }

  found += plans_for(bench, latest, aim, is_restart: false)
  found += plans_for(bench, latest, aim, is_restart: true)
  carry_ons = found.filter(each => not each.is_restart())
  restarts = found.filter(each => each.is_restart())
  (best, alternative) = match (
    best_of(bench, latest, carry_ons),
    best_of(bench, latest, restarts),
  ) {
    (some(carry_on), restart) => ranked(bench, carry_on, restart)
    (none, some(restart)) => ranked(bench, restart, none)
    (none, none) => return :stuck
  }

  if not bench.mixture.target.accepts(best.distance) { return :suggest(best, alternative) }

  prove is_fair_pair(bench, best, alternative, found)
  (first, second) = after_second_look(bench, latest, aim, best, alternative, edit found)
  prove every predict returned plan { is_listed_if_wanted(bench, aim, plan, latest, found) }
  if first.is_restart() == best.is_restart() { return :suggest(first, second) }

  // The advice is now of the other kind, so it hasn't had a second look of its own.
  (winner, loser) = after_second_look(bench, latest, aim, first, second, edit found)
  prove every predict returned plan { is_listed_if_wanted(bench, aim, plan, latest, found) }
  :suggest(winner, loser)
}

// Searches the other kind again, adds its plans to those that were found, and chooses afresh.
fn after_second_look(
  bench: Bench,
  latest: Measurement,
  aim: Aim,
  best: Plan,
  alternative: Plan?,
  edit found: List<Plan>,
) -> (Plan, Plan?) {
  proved require identical(bench.mixture.measurement, some(latest))
  proved require not bench.mixture.is_matched()
  proved require is_fair_pair(bench, best, alternative, found)
  proved require every each in found { is_option(bench, aim, each) }
  claim every each in found { is_option(bench, aim, each) }
  claim is_fair_pair(bench, result.0, result.1, found)
  claim every each in found {
    each.is_restart() == result.0.is_restart() or not each.beats(result.0)
  }

  claim found.size >= (old found).size and identical(found[..(old found).size], old found)
  claim every predict returned plan { is_listed_if_wanted(bench, aim, plan, latest, found) }

  challengers = plans_for(bench, latest, aim, is_restart: not best.is_restart(), to_beat: best)
  found += challengers
  (first, second) = ranked(bench, best, stronger_rival(bench, latest, alternative, challengers))
  prove is_fair_pair(bench, first, second, found)
  unbeaten(bench, first, second, found)
}

// The advice is made of worthwhile plans that were found, in the right order, and does justice to
// all the others.
spec fn is_fair_advice(bench: Bench, given: Advice, found: [Plan]) -> Bool {
  if not every each in found { is_represented(bench, each, given) } { return false }
  :suggest(best, alternative) = given else return given is :stuck
  if best.distance <= bench.mixture.target.tolerance {
    return is_fair_pair(bench, best, alternative, found) and every each in found {
      each.is_restart() == best.is_restart() or not each.beats(best)
    }
  }

  is_among(best, found)
    and is_worthwhile(bench, best)
    and (every each in found { each.distance > bench.mixture.target.tolerance })
    and if alternative is some(other) {
      is_among(other, found)
        and is_worthwhile(bench, other)
        and other.is_restart() != best.is_restart()
        and (other.is_restart() or best.waste_mg < other.waste_mg or best.distance < other.distance)
    }
}

// Advice that would match, and its alternative, do justice to all the plans that have been found.
spec fn is_fair_pair(bench: Bench, best: Plan, alternative: Plan?, found: [Plan]) -> Bool {
  tolerance = bench.mixture.target.tolerance
  is_ranked = if alternative is some(other) {
    is_among(other, found)
      and is_worthwhile(bench, other)
      and other.is_restart() != best.is_restart()
      and (other.distance > tolerance
        or best.waste_mg < other.waste_mg
        or (best.waste_mg == other.waste_mg and other.is_restart()))
  } else {
    true
  }

  best.distance <= tolerance
    and is_among(best, found)
    and is_ranked
    and are_thrifty(bench, best, alternative, found)
    and every each in found {
      is_sound(bench, each)
        and (each.is_restart() == best.is_restart()
          or if alternative is some(other) {
            each.distance > tolerance or other.distance <= tolerance
          } else {
            not is_worthwhile(bench, each)
          })
    }
}

// Puts the plan to advise first. The two are of different kinds.
fn ranked(bench: Bench, plan: Plan, rival: Plan?) -> (Plan, Plan?) {
  other = rival else return (plan, none)
  (restart, carry_on) = if plan.is_restart() { (plan, other) } else { (other, plan) }
  if prefers_restart(bench, restart, carry_on) { (restart, carry_on) } else { (carry_on, restart) }
}

// A known plan gives way to a match from the second look that beats it, or to any match if it
// wouldn't match itself.
fn stronger_rival(bench: Bench, latest: Measurement, rival: Plan?, challengers: [Plan]) -> Plan? {
  known = rival else return best_of(bench, latest, challengers)
  target = bench.mixture.target
  stronger = challengers.filter(each => {
    target.accepts(each.distance) and (each.beats(known) or not target.accepts(known.distance))
  })

  best_of(bench, latest, stronger) else known
}

// The best plan of a kind may spend paint on nearing the center of the tolerance, and so lose on
// waste where a cheaper plan of its kind would have won on both counts. That plan is then advised,
// beside the one that it beat.
fn unbeaten(
  bench: Bench,
  take best: Plan,
  take alternative: Plan?,
  found: [Plan],
) -> (Plan, Plan?) {
  claim every each in found {
    each.is_restart() == result.0.is_restart() or not each.beats(result.0)
  }

  claim stands_or_is_beaten(result.0, result.1, old best, old alternative, found)
  claim if are_thrifty(bench, old best, old alternative, found) {
    are_thrifty(bench, result.0, result.1, found)
  }

  loop {
    rivals = found.filter(each => each.is_restart() != best.is_restart() and each.beats(best))
    better = rivals.min_by(each => cost_of_match(bench, each)) else return (best, alternative)
    prove every each in found { not outdoes(bench, each, better) } by {
      beating_costs_less(bench, each, better)
    }

    alternative = best
    best = better
  }
}

// Neither plan is outdone by one that was found.
spec fn are_thrifty(bench: Bench, best: Plan, alternative: Plan?, found: [Plan]) -> Bool {
  every each in found {
    not outdoes(bench, each, best) and not outdoes(bench, each, alternative)
  }
}

// Either the first choice stands, or a plan that was found is shown beside one that it beats.
spec fn stands_or_is_beaten(
  winner: Plan,
  loser: Plan?,
  best: Plan,
  alternative: Plan?,
  found: [Plan],
) -> Bool {
  (identical(winner, best) and identical(loser, alternative))
    or (is_among(winner, found)
      and loser is some(other)
      and (identical(other, best) or is_among(other, found))
      and other.distance <= best.distance
      and winner.beats(other)
      and winner.is_restart() != other.is_restart())
}

fn Plan.is_restart(self) -> Bool { @keep_mg is not none }

fn Plan.beats(self, other: Plan) -> Bool {
  @waste_mg < other.waste_mg and @distance <= other.distance
}

fn full_plans_among(bench: Bench, found: [Plan]) -> List<Plan> {
  proved require every each in found { is_option(bench, :any_gain, each) }
  claim every each in result { is_option(bench, :full, each) }
  claim every each in found {
    if is_full(bench, each) { is_among(each, result) }
  }

  found.filter(plan => fills_need(bench, plan))
}

fn fills_need(bench: Bench, plan: Plan) -> Bool {
  claim if has_true_weight(bench, plan) { result == is_full(bench, plan) }

  bench.mixture.target.accepts(plan.distance) and bench.mixture.short_mg_at(plan.weight_mg) == 0
}

// It would match, and the paint that it keeps and adds comes to at least her amount.
spec fn is_full(bench: Bench, plan: Plan) -> Bool {
  bench.mixture.need_mg is some(mg)
    and plan.distance <= bench.mixture.target.tolerance
    and bench.micrograms_after(plan.keep_mg, plan.counts) >= mg * 1_000
}

// It adds up to four of her dabs to her mixture, or to a spoonful of it, and would match.
spec fn is_small_match(bench: Bench, plan: Plan) -> Bool {
  (plan.keep_mg is none or plan.keep_mg == bench.kit.spoonful_mg)
    and plan.counts.sum() <= 4
    and plan.distance <= bench.mixture.target.tolerance
    and is_sound(bench, plan)
}

// The rules for choosing apply to every plan, or if she has an amount, among the full plans.
spec fn competes(bench: Bench, plan: Plan) -> Bool {
  bench.mixture.need_mg is none or is_full(bench, plan)
}

spec fn is_option(bench: Bench, aim: Aim, plan: Plan) -> Bool {
  is_sound(bench, plan) and (aim == :any_gain or is_full(bench, plan))
}

// What a student is promised of every suggestion.
spec fn is_sound(bench: Bench, plan: Plan) -> Bool {
  leaves_some_out = if plan.keep_mg is some(mg) {
    0 <= mg * 1_000 < bench.mixture.recipe.held.sum()
      and (mg == bench.kit.spoonful_mg or is_full(bench, plan) and is_whole_spoonfuls(bench, mg))
  } else {
    true
  }

  leaves_some_out and bench.mixture.measurement is some(latest) and is_helpful(bench, latest, plan)
}

// None at all counts only while she may still be shown a clean start.
spec fn is_whole_spoonfuls(bench: Bench, mg: Int) -> Bool {
  mg % bench.kit.spoonful_mg == 0 and (mg > 0 or bench.mixture.recipe.clean_starts() < 2)
}

// Its waste is the paint that it sets aside plus the paint that it adds. The recipe's weights are
// in micrograms, so nothing is rounded here.
spec fn has_true_waste(bench: Bench, plan: Plan) -> Bool {
  Plan { keep_mg, counts, waste_mg, .. } = plan
  set_aside = if keep_mg is some(mg) { bench.mixture.recipe.held.sum() - mg * 1_000 } else { 0 }
  counts.size == bench.kit.tubes.size
    and waste_mg * 1_000 == set_aside + bench.kit.mg_of(counts) * 1_000
}

// Its weight is the paint that it keeps plus the paint that it adds.
spec fn has_true_weight(bench: Bench, plan: Plan) -> Bool {
  plan.weight_mg * 1_000 == bench.micrograms_after(plan.keep_mg, plan.counts)
}

spec fn is_allowed(bench: Bench, plan: Plan) -> Bool {
  mixture.allows_step(bench.mixture, bench.kit, plan.keep_mg, plan.counts)
}

// It takes whole dabs that she has, and its predicted color is closer than the measured one.
spec fn is_helpful(bench: Bench, latest: Measurement, plan: Plan) -> Bool {
  Plan { counts, distance, .. } = plan
  counts.size == bench.kit.tubes.size
    and counts.any(count => count > 0)
    and (every paint, count in counts { 0 <= count <= bench.kit.tubes[paint].count })
    and plan.color.size == bench.mixture.target.color.size > 0
    and distance == color.distance(plan.color, bench.mixture.target.color)
    and distance < latest.distance
    and has_true_waste(bench, plan)
    and has_true_weight(bench, plan)
    and has_true_color(bench, latest, plan)
}

// Its color is the one that's predicted for its own portion and its own dabs.
spec fn has_true_color(bench: Bench, latest: Measurement, plan: Plan) -> Bool {
  Plan { keep_mg, counts, .. } = plan
  (keep_mg is none or keep_mg is some(mg) and bench.mixture.recipe.can_keep(mg))
    and identical(plan.color, bench.predicted_color(latest, keep_mg, counts))
}

// It would match, or it gains at least 0.5 or half the tolerance on her last measurement.
spec fn makes_a_difference(bench: Bench, plan: Plan) -> Bool {
  latest = bench.mixture.measurement else return false
  (gain, tolerance) = (latest.distance - plan.distance, bench.mixture.target.tolerance)
  plan.distance <= tolerance or gain >= 0.5 or gain + gain >= tolerance
}

// It would match, or it makes the least gain and gets closer by enough to be worth its waste.
spec fn is_worthwhile(bench: Bench, plan: Plan) -> Bool {
  bench.mixture.measurement is some(latest)
    and plan.distance < latest.distance
    and makes_a_difference(bench, plan)
    and (plan.distance <= bench.mixture.target.tolerance
      or cost_of_miss(bench, plan) < F64(latest.distance))
}

// The plan that's shown would match, but this one is of its kind, wastes less and is as close.
spec fn outdoes(bench: Bench, plan: Plan, shown: Plan?) -> Bool {
  shown is some(it)
    and it.distance <= bench.mixture.target.tolerance
    and (plan.keep_mg is none) == (it.keep_mg is none)
    and plan.waste_mg < it.waste_mg
    and plan.distance <= it.distance
}

// A plan of this one's kind is shown if this one is worth its paint, and would match if this would.
spec fn is_represented(bench: Bench, plan: Plan, given: Advice) -> Bool {
  :suggest(best, alternative) = given else return not is_worthwhile(bench, plan)
  shown: Plan? = if (plan.keep_mg is none) == (best.keep_mg is none) { best } else { alternative }

  if plan.distance <= bench.mixture.target.tolerance {
    shown is some(it) and it.distance <= bench.mixture.target.tolerance
  } else {
    shown is not none or not is_worthwhile(bench, plan)
  }
}

fn prefers_restart(bench: Bench, restart: Plan, carry_on: Plan) -> Bool {
  match (
    bench.mixture.target.accepts(restart.distance),
    bench.mixture.target.accepts(carry_on.distance),
  ) {
    (true, true) => restart.waste_mg < carry_on.waste_mg
    (true, false) => true
    (false, true) => false
    (false, false) => (restart.waste_mg < carry_on.waste_mg or restart.distance < carry_on.distance)
      and cost_of_miss(bench, restart) < cost_of_miss(bench, carry_on)
  }
}

// The plans of one kind that the search for this aim finds. With `to_beat`, it's a second look.
fn plans_for(
  bench: Bench,
  latest: Measurement,
  aim: Aim,
  is_restart: Bool,
  to_beat: Plan? = none,
) -> List<Plan> {
  proved require identical(bench.mixture.measurement, some(latest))
  proved require not bench.mixture.is_matched()
  claim every each in result {
    each.is_restart() == is_restart and is_option(bench, aim, each)
  }

  claim every predict returned plan { is_listed_if_wanted(bench, aim, plan, latest, result) }
  claim every plan: Plan {
    if aim == :any_gain
        and to_beat is none
        and plan.is_restart() == is_restart
        and is_small_match(bench, plan) {
      is_among(plan, result)
    }
  }

  match aim {
    :any_gain => {
      // If a plan of the other kind beats that one, it most likely wastes only a little less.
      keep_mg: Int? = if is_restart { bench.kit.spoonful_mg } else { none }
      closer_plans(bench, latest, keep_mg, near_waste_mg: to_beat.map(plan => plan.waste_mg - 1))
    }
    :full => full_plans(bench, latest, is_restart, to_beat)
  }
}

// The full plans of one kind that the search finds. With `to_beat`, it looks only for those that
// beat that plan.
fn full_plans(bench: Bench, latest: Measurement, is_restart: Bool, to_beat: Plan?) -> List<Plan> {
  proved require identical(bench.mixture.measurement, some(latest))
  proved require not bench.mixture.is_matched()
  claim every each in result {
    each.is_restart() == is_restart and is_option(bench, :full, each)
  }

  claim every predict returned plan { is_listed_if_wanted(bench, :full, plan, latest, result) }

  need_mg = bench.mixture.need_mg else return []
  portions = portions_to_keep(bench, is_restart) else return []
  finder = FullSearch {
    search: Search(bench.palette, bench.kit, bench.kept_blend(latest, none), bench.mixture.target),
    portions,
    mixture_mg: bench.weight_mg(),
    need_mg,
    max_distance: to_beat?.distance else bench.mixture.target.tolerance,
    max_waste_mg: to_beat.map(plan => plan.waste_mg - 1),
  }

  var full = List<Plan>()
  for proposal in finder.proposals() {
    invariant every each in full {
      each.is_restart() == is_restart and is_option(bench, :full, each)
    }

    Proposal { kept, counts } = proposal
    if not portions.fewest <= kept <= portions.most { continue }
    if not bench.kit.has(counts) or counts.all(count => count == 0) { continue }
    keep_mg: Int? = if is_restart { kept * portions.each_mg } else { none }
    prove if keep_mg is some(mg) {
      is_whole_spoonfuls(bench, mg) and 0 <= mg * 1_000 < bench.mixture.recipe.held.sum()
    }

    plan = predict(bench, latest, keep_mg, counts)
    prove fills_need(bench, plan) == is_full(bench, plan)
    prove if is_full(bench, plan) { is_helpful(bench, latest, plan) }
    if fills_need(bench, plan) { full.push(plan) }
  }

  full
}

// Carrying on keeps the mixture in one piece. A restart keeps whole spoonfuls that weigh less than
// the mixture, so there may be no way to restart once she's had her clean starts.
fn portions_to_keep(bench: Bench, is_restart: Bool) -> Portions? {
  if not is_restart {
    return Portions { each_mg: bench.weight_mg(), fewest: 1, most: 1 }
  }

  each_mg = bench.kit.spoonful_mg
  fewest = if bench.mixture.recipe.clean_starts() < max_clean_starts { 0 } else { 1 }
  most = bench.weight_mg().ceil_div(each_mg) - 1
  if fewest <= most { Portions { each_mg, fewest, most } } else { none }
}

// The plans that the search finds which keep this much, and are predicted to get closer. With
// `near_waste_mg`, it looks only for those that waste about that much, or a little less.
fn closer_plans(
  bench: Bench,
  latest: Measurement,
  keep_mg: Int?,
  near_waste_mg: Int? = none,
) -> List<Plan> {
  claim every each in result { each.keep_mg == keep_mg and is_helpful(bench, latest, each) }
  claim if keep_mg is some(mg) and not result.is_empty() { bench.mixture.recipe.can_keep(mg) }
  claim every predict returned plan { is_listed_if_closer(plan, latest, result) }
  claim every plan: Plan {
    if near_waste_mg is none
        and plan.keep_mg == keep_mg
        and is_small_match(bench, plan)
        and identical(bench.mixture.measurement, some(latest)) {
      is_among(plan, result)
    }
  }

  // It searches unless the mixture is too small to keep that much, and weighs each proposal that
  // she has the dabs for.
  claim if near_waste_mg is none
      and (keep_mg is none
        or keep_mg is some(mg) and 0 < mg * 1_000 < bench.mixture.recipe.held.sum()) {
    Search.proposals called
  }

  claim after Search.proposals returned proposed { are_weighed(bench, keep_mg, proposed) }
  claim after Search.proposals_near returned proposed { are_weighed(bench, keep_mg, proposed) }

  if keep_mg is some(mg) and not bench.mixture.recipe.can_keep(mg) { return [] }
  kept = bench.kept_blend(latest, keep_mg)
  finder = Search(bench.palette, bench.kit, kept, bench.mixture.target)
  proposals = if near_waste_mg is some(mg) {
    finder.proposals_near(mg - set_aside_mg(bench, keep_mg))
  } else {
    finder.proposals() + small_search.matches(bench, latest, keep_mg)
  }

  prove every plan: Plan {
    if near_waste_mg is none
        and plan.keep_mg == keep_mg
        and is_small_match(bench, plan)
        and identical(bench.mixture.measurement, some(latest)) {
      proposals.has(plan.counts)
    }
  }

  var helpful = List<Plan>()
  for at, counts in proposals {
    invariant are_weighed(bench, keep_mg, proposals[..at])
    invariant every plan: Plan {
      if plan.keep_mg == keep_mg
          and is_helpful(bench, latest, plan)
          and proposals[..at].has(plan.counts) {
        is_among(plan, helpful)
      }
    }

    if not bench.kit.has(counts) or counts.all(count => count == 0) { continue }
    predicted = predict(bench, latest, keep_mg, counts)
    prove every plan: Plan {
      if plan.keep_mg == keep_mg and plan.counts == counts and is_helpful(bench, latest, plan) {
        identical(plan, predicted)
      }
    }

    if predicted.distance < latest.distance { helpful.push(predicted) }
  }

  helpful
}

spec fn are_weighed(bench: Bench, keep_mg: Int?, proposed: [List<DabCount>]) -> Bool {
  every counts in proposed {
    if bench.kit.has(counts) and counts.any(count => count > 0) {
      any predict returned plan { plan.keep_mg == keep_mg and plan.counts == counts }
    }
  }
}

spec fn is_listed_if_closer(plan: Plan, latest: Measurement, plans: [Plan]) -> Bool {
  plan.distance >= latest.distance or is_among(plan, plans)
}

spec fn is_listed_if_wanted(
  bench: Bench,
  aim: Aim,
  plan: Plan,
  latest: Measurement,
  plans: [Plan],
) -> Bool {
  (aim == :full and not is_full(bench, plan)) or is_listed_if_closer(plan, latest, plans)
}

spec fn is_among(plan: Plan, plans: [Plan]) -> Bool {
  any each in plans { identical(each, plan) }
}

// The best of one kind's plans, or none if no plan is worth its paint.
fn best_of(bench: Bench, latest: Measurement, helpful: [Plan]) -> Plan? {
  claim if result is some(chosen) { is_among(chosen, helpful) }
  claim if result is some(chosen) {
    chosen.distance <= bench.mixture.target.tolerance or gains_enough(bench, latest, chosen)
  }

  claim every each in helpful {
    if each.distance <= bench.mixture.target.tolerance {
      result is some(chosen) and chosen.distance <= bench.mixture.target.tolerance
    } else if gains_enough(bench, latest, each) {
      result is not none
    }
  }

  claim every each in helpful { not outdoes(bench, each, result) }

  prove every each in helpful {
    every other in helpful {
      if each.beats(other) { cost_of_match(bench, each) < cost_of_match(bench, other) }
    }
  }

  matching = helpful.filter(each => bench.mixture.target.accepts(each.distance))
  if matching.min_by(each => cost_of_match(bench, each)) is some(cheapest) { return cheapest }
  worthwhile = helpful.filter(each => gains_enough(bench, latest, each))
  worthwhile.min_by(each => cost_of_miss(bench, each))
}

// Whether a plan that wouldn't match is worth its paint.
fn gains_enough(bench: Bench, latest: Measurement, plan: Plan) -> Bool {
  latest.distance - plan.distance >= bench.mixture.target.least_gain()
    and cost_of_miss(bench, plan) < F64(latest.distance)
}

fn predict(bench: Bench, latest: Measurement, keep_mg: Int?, counts: [DabCount]) -> Plan {
  claim has_true_waste(bench, result) and has_true_weight(bench, result)

  added_mg = bench.kit.dabs(counts).sum(each => each.mg())
  predicted = bench.predicted_color(latest, keep_mg, counts)
  Plan {
    keep_mg,
    counts,
    color: predicted,
    distance: color.distance(predicted, bench.mixture.target.color),
    waste_mg: set_aside_mg(bench, keep_mg) + added_mg,
    weight_mg: (keep_mg else bench.weight_mg()) + added_mg,
  }
}

// A match at the edge of the tolerance often measures as a miss, so one at the center is worth up
// to twice the paint. This is exact, so a plan always costs less than one that it beats.
fn cost_of_match(bench: Bench, plan: Plan) -> i128 {
  (edge, miss) = (i128(bench.mixture.target.tolerance.units), i128(plan.distance.units))
  plan.waste_mg * (edge * edge + miss * miss)
}

proof fn beating_costs_less(bench: Bench, plan: Plan, other: Plan) {
  claim if plan.beats(other) { cost_of_match(bench, plan) < cost_of_match(bench, other) }
}

// The distance that a plan leaves, marked up for its waste, so that a color that's out of reach
// doesn't use up the kit for ever smaller gains. Wasting the mixture's own weight has to gain 16%.
fn cost_of_miss(bench: Bench, plan: Plan) -> F64 {
  F64(plan.distance) * (1.0 + F64(plan.waste_mg) / F64(bench.weight_mg())).pow(0.25)
}

fn set_aside_mg(bench: Bench, keep_mg: Int?) -> Int {
  if keep_mg is some(mg) { bench.weight_mg() - mg } else { 0 }
}
