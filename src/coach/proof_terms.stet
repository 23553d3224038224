// Terms that only serve the proof of `coach.advice`. They carry facts from one of its helpers to
// the next, and a student is promised nothing here.
import ../bench { Bench }
import ../coach { Advice }
import ../dabs { DabCount }
import ../mixture { Measurement }
import ./finding { Aim }
import ./plan { Plan, predict }
import ./promises {
  gets_closer, is_candidate, is_full, is_represented, is_small_match, is_worthwhile, outdoes,
}

pub spec fn is_among(plan: Plan, plans: [Plan]) -> Bool {
  any each in plans { identical(each, plan) }
}

// This is her mixture's measurement, and it doesn't match.
pub spec fn is_awaiting_plan(bench: Bench, latest: Measurement) -> Bool {
  identical(bench.mixture.measurement, some(latest)) and not bench.mixture.is_matched()
}

pub spec fn suits_aim(bench: Bench, aim: Aim, plan: Plan) -> Bool {
  is_candidate(bench, plan) and (aim == :any_gain or is_full(bench, plan))
}

// The plan is in the list, unless a search with this aim has no use for it.
pub spec fn is_listed_if_wanted(bench: Bench, aim: Aim, plan: Plan, plans: [Plan]) -> Bool {
  (aim == :full and not is_full(bench, plan))
    or not gets_closer(bench, plan)
    or is_among(plan, plans)
}

// The list has every small match of this kind.
pub spec fn has_small_matches(bench: Bench, is_restart: Bool, plans: [Plan]) -> Bool {
  every plan: Plan {
    if plan.is_restart() == is_restart and is_small_match(bench, plan) { is_among(plan, plans) }
  }
}

// Each proposal that she has the dabs for has been made into a plan.
pub spec fn are_weighed(bench: Bench, keep_mg: Int?, proposed: [List<DabCount>]) -> Bool {
  every counts in proposed {
    if bench.kit.has(counts) and counts.any(count => count > 0) {
      any predict returned plan { plan.keep_mg == keep_mg and plan.counts == counts }
    }
  }
}

// The advice is made of worthwhile plans that were found, in the right order, and does justice to
// all the others.
pub spec fn is_fair_advice(bench: Bench, given: Advice, found: [Plan]) -> Bool {
  if not every each in found { is_represented(bench, each, given) } { return false }
  :suggest(best, alternative) = given else return given is :stuck
  if best.distance <= bench.mixture.target.tolerance {
    return is_fair_pair(bench, best, alternative, found) and every each in found {
      each.is_restart() == best.is_restart() or not each.beats(best)
    }
  }

  is_among(best, found)
    and is_worthwhile(bench, best)
    and (every each in found { each.distance > bench.mixture.target.tolerance })
    and if alternative is some(other) {
      is_among(other, found)
        and is_worthwhile(bench, other)
        and other.is_restart() != best.is_restart()
        and (other.is_restart() or best.waste_mg < other.waste_mg or best.distance < other.distance)
    }
}

// Advice that would match, and its alternative, do justice to all the plans that have been found.
pub spec fn is_fair_pair(bench: Bench, best: Plan, alternative: Plan?, found: [Plan]) -> Bool {
  tolerance = bench.mixture.target.tolerance
  is_ranked = if alternative is some(other) {
    is_among(other, found)
      and is_worthwhile(bench, other)
      and other.is_restart() != best.is_restart()
      and (other.distance > tolerance
        or best.waste_mg < other.waste_mg
        or (best.waste_mg == other.waste_mg and other.is_restart()))
  } else {
    true
  }

  best.distance <= tolerance
    and is_among(best, found)
    and is_ranked
    and are_thrifty(bench, best, alternative, found)
    and every each in found {
      gets_closer(bench, each)
        and (each.is_restart() == best.is_restart()
          or if alternative is some(other) {
            each.distance > tolerance or other.distance <= tolerance
          } else {
            not is_worthwhile(bench, each)
          })
    }
}

// Neither plan is outdone by one that was found.
pub spec fn are_thrifty(bench: Bench, best: Plan, alternative: Plan?, found: [Plan]) -> Bool {
  every each in found {
    not outdoes(bench, each, best) and not outdoes(bench, each, alternative)
  }
}

// Either the first choice stands, or a plan that was found is shown beside one that it beats.
pub spec fn stands_or_is_beaten(
  winner: Plan,
  loser: Plan?,
  best: Plan,
  alternative: Plan?,
  found: [Plan],
) -> Bool {
  (identical(winner, best) and identical(loser, alternative))
    or (is_among(winner, found)
      and loser is some(other)
      and (identical(other, best) or is_among(other, found))
      and other.distance <= best.distance
      and winner.beats(other)
      and winner.is_restart() != other.is_restart())
}
