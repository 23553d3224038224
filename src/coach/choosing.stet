// Picks the plan to advise, and its alternative, from those that are found.
import ../bench { Bench }
import ../coach { Advice }
import ../mixture { Measurement }
import ./finding { Aim, plans_for }
import ./plan { Plan, predict }
import ./promises { does_justice_to, is_small_match, outdoes, shows_only_full_plans }
import ./proof_terms {
  are_thrifty, is_among, is_awaiting_plan, is_fair_advice, is_fair_pair, is_listed_if_wanted,
  suits_aim, stands_or_is_beaten,
}
import ./scoring { beating_costs_less, best_of, cost_of_match, prefers_restart }

// Searches both kinds, adds their plans to those that were found, and chooses among them all.
pub fn choice(bench: Bench, latest: Measurement, aim: Aim, edit found: List<Plan>) -> Advice {
  proved require is_awaiting_plan(bench, latest)
  proved require every each in found { suits_aim(bench, aim, each) }
  claim every each in found { suits_aim(bench, aim, each) }
  claim is_fair_advice(bench, result, found)
  claim every each in found { does_justice_to(bench, result, each) }
  claim if aim == :full and result is not :stuck { shows_only_full_plans(bench, result) }
  claim found.size >= (old found).size and identical(found[..(old found).size], old found)
  claim every predict returned plan { is_listed_if_wanted(bench, aim, plan, found) }
  claim every plan: Plan {
    if aim == :any_gain and is_small_match(bench, plan) { is_among(plan, found) }
  }

  found += plans_for(bench, latest, aim, is_restart: false)
  found += plans_for(bench, latest, aim, is_restart: true)
  (best, alternative) = first_choice(bench, latest, found) else return :stuck
  if not bench.mixture.target.accepts(best.distance) { return :suggest(best, alternative) }

  prove is_fair_pair(bench, best, alternative, found)
  (first, second) = after_second_look(bench, latest, aim, best, alternative, edit found)
  prove every predict returned plan { is_listed_if_wanted(bench, aim, plan, found) }
  if first.is_restart() == best.is_restart() { return :suggest(first, second) }

  // The advice is now of the other kind, so it hasn't had a second look of its own.
  (winner, loser) = after_second_look(bench, latest, aim, first, second, edit found)
  prove every predict returned plan { is_listed_if_wanted(bench, aim, plan, found) }
  :suggest(winner, loser)
}

// The best plan of each kind, with the one to advise first, or none if no plan is worth its paint.
fn first_choice(bench: Bench, latest: Measurement, found: [Plan]) -> (Plan, Plan?)? {
  carry_on = best_of(bench, latest, found.filter(each => not each.is_restart()))
  restart = best_of(bench, latest, found.filter(each => each.is_restart()))
  if carry_on is some(plan) { ranked(bench, plan, restart) } else { (try restart, none) }
}

// Searches the other kind again, adds its plans to those that were found, and chooses afresh.
fn after_second_look(
  bench: Bench,
  latest: Measurement,
  aim: Aim,
  best: Plan,
  alternative: Plan?,
  edit found: List<Plan>,
) -> (Plan, Plan?) {
  proved require is_awaiting_plan(bench, latest)
  proved require is_fair_pair(bench, best, alternative, found)
  proved require every each in found { suits_aim(bench, aim, each) }
  claim every each in found { suits_aim(bench, aim, each) }
  claim is_fair_pair(bench, result.0, result.1, found)
  claim every each in found {
    each.is_restart() == result.0.is_restart() or not each.beats(result.0)
  }

  claim found.size >= (old found).size and identical(found[..(old found).size], old found)
  claim every predict returned plan { is_listed_if_wanted(bench, aim, plan, found) }

  challengers = plans_for(bench, latest, aim, is_restart: not best.is_restart(), to_beat: best)
  found += challengers
  (first, second) = ranked(bench, best, stronger_rival(bench, latest, alternative, challengers))
  prove is_fair_pair(bench, first, second, found)
  unbeaten(bench, first, second, found)
}

// Puts the plan to advise first. The two are of different kinds.
fn ranked(bench: Bench, plan: Plan, rival: Plan?) -> (Plan, Plan?) {
  other = rival else return (plan, none)
  (restart, carry_on) = if plan.is_restart() { (plan, other) } else { (other, plan) }
  if prefers_restart(bench, restart, carry_on) { (restart, carry_on) } else { (carry_on, restart) }
}

// A known plan gives way to a match from the second look that beats it, or to any match if it
// wouldn't match itself.
fn stronger_rival(bench: Bench, latest: Measurement, rival: Plan?, challengers: [Plan]) -> Plan? {
  known = rival else return best_of(bench, latest, challengers)
  target = bench.mixture.target
  stronger = challengers.filter(each => {
    target.accepts(each.distance) and (each.beats(known) or not target.accepts(known.distance))
  })

  best_of(bench, latest, stronger) else known
}

// The best plan of a kind may spend paint on nearing the center of the tolerance, and so lose on
// waste where a cheaper plan of its kind would have won on both counts. That plan is then advised,
// beside the one that it beat.
fn unbeaten(
  bench: Bench,
  take best: Plan,
  take alternative: Plan?,
  found: [Plan],
) -> (Plan, Plan?) {
  claim every each in found {
    each.is_restart() == result.0.is_restart() or not each.beats(result.0)
  }

  claim stands_or_is_beaten(result.0, result.1, old best, old alternative, found)
  claim if are_thrifty(bench, old best, old alternative, found) {
    are_thrifty(bench, result.0, result.1, found)
  }

  loop {
    rivals = found.filter(each => each.is_restart() != best.is_restart() and each.beats(best))
    better = rivals.min_by(each => cost_of_match(bench, each)) else return (best, alternative)
    prove every each in found { not outdoes(bench, each, better) } by {
      beating_costs_less(bench, each, better)
    }

    alternative = best
    best = better
  }
}
