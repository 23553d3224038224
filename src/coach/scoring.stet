// What a plan is worth beside another, or beside the paint that it costs.
import ../bench { Bench }
import ../mixture { Measurement }
import ./plan { Plan }
import ./promises { outdoes }
import ./proof_terms { is_among }

// The best of one kind's plans, or none if no plan is worth its paint.
pub fn best_of(bench: Bench, latest: Measurement, plans: [Plan]) -> Plan? {
  claim if result is some(chosen) { is_among(chosen, plans) }
  claim if result is some(chosen) {
    chosen.distance <= bench.mixture.target.tolerance or gains_enough(bench, latest, chosen)
  }

  claim every each in plans {
    if each.distance <= bench.mixture.target.tolerance {
      result is some(chosen) and chosen.distance <= bench.mixture.target.tolerance
    } else if gains_enough(bench, latest, each) {
      result is not none
    }
  }

  claim every each in plans { not outdoes(bench, each, result) }

  prove every each in plans {
    every other in plans {
      if each.beats(other) { cost_of_match(bench, each) < cost_of_match(bench, other) }
    }
  }

  matching = plans.filter(each => bench.mixture.target.accepts(each.distance))
  if matching.min_by(each => cost_of_match(bench, each)) is some(cheapest) { return cheapest }
  worthwhile = plans.filter(each => gains_enough(bench, latest, each))
  worthwhile.min_by(each => cost_of_miss(bench, each))
}

// Whether a plan that wouldn't match is worth its paint.
fn gains_enough(bench: Bench, latest: Measurement, plan: Plan) -> Bool {
  latest.distance - plan.distance >= bench.mixture.target.least_gain()
    and cost_of_miss(bench, plan) < F64(latest.distance)
}

pub fn prefers_restart(bench: Bench, restart: Plan, carry_on: Plan) -> Bool {
  match (
    bench.mixture.target.accepts(restart.distance),
    bench.mixture.target.accepts(carry_on.distance),
  ) {
    (true, true) => restart.waste_mg < carry_on.waste_mg
    (true, false) => true
    (false, true) => false
    (false, false) => (restart.waste_mg < carry_on.waste_mg or restart.distance < carry_on.distance)
      and cost_of_miss(bench, restart) < cost_of_miss(bench, carry_on)
  }
}

// A match at the edge of the tolerance often measures as a miss, so one at the center is worth up
// to twice the paint. This is exact, so a plan always costs less than one that it beats.
pub fn cost_of_match(bench: Bench, plan: Plan) -> i128 {
  (edge, miss) = (i128(bench.mixture.target.tolerance.units), i128(plan.distance.units))
  plan.waste_mg * (edge * edge + miss * miss)
}

pub proof fn beating_costs_less(bench: Bench, plan: Plan, other: Plan) {
  claim if plan.beats(other) { cost_of_match(bench, plan) < cost_of_match(bench, other) }
}

// The distance that a plan leaves, marked up for its waste, so that a color that's out of reach
// doesn't use up the kit for ever smaller gains. Wasting the mixture's own weight has to gain 16%.
pub fn cost_of_miss(bench: Bench, plan: Plan) -> F64 {
  F64(plan.distance) * (1.0 + F64(plan.waste_mg) / F64(bench.weight_mg())).pow(0.25)
}
