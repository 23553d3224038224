// A plan, and what it's predicted to give.
import ../bench { Bench }
import ../color { Color, Distance }
import ../dabs { DabCount }
import ../mixture { Measurement }
import ./promises { has_true_waste, has_true_weight, is_full }

// A step that she could take, and the color and the distance from the target that it's predicted to
// give. `waste_mg` is what the correction costs: the paint that's set aside, plus the paint that's
// added. `weight_mg` is what the mixture would weigh afterward.
pub data Plan {
  keep_mg: Int?,
  counts: List<DabCount>,
  color: Color,
  distance: Distance,
  waste_mg: Int,
  weight_mg: Int,
} where 0 <= distance <= 100, waste_mg >= 0

pub fn predict(bench: Bench, latest: Measurement, keep_mg: Int?, counts: [DabCount]) -> Plan {
  claim has_true_waste(bench, result) and has_true_weight(bench, result)

  added_mg = bench.kit.dabs(counts).sum(each => each.mg())
  predicted = bench.predicted_color(latest, keep_mg, counts)
  Plan {
    keep_mg,
    counts,
    color: predicted,
    distance: color.distance(predicted, bench.mixture.target.color),
    waste_mg: set_aside_mg(bench, keep_mg) + added_mg,
    weight_mg: (keep_mg else bench.weight_mg()) + added_mg,
  }
}

pub fn set_aside_mg(bench: Bench, keep_mg: Int?) -> Int {
  if keep_mg is some(mg) { bench.weight_mg() - mg } else { 0 }
}

pub fn Plan.is_restart(self) -> Bool { @keep_mg is not none }

pub fn Plan.beats(self, other: Plan) -> Bool {
  @waste_mg < other.waste_mg and @distance <= other.distance
}

// Whether it's a full plan. If she has no amount, no plan is.
pub fn fills_need(bench: Bench, plan: Plan) -> Bool {
  claim if has_true_weight(bench, plan) { result == is_full(bench, plan) }

  bench.mixture.target.accepts(plan.distance) and bench.mixture.short_mg_at(plan.weight_mg) == 0
}
