import ../color { Distance }
import ../samples { bench_with, flesh, full_kit, zorn }
import ../target { Target, Tolerance }

// A mixture of 2000 mg.
fn bench_for(target: Target) -> Bench { bench_with(zorn(), full_kit(), target, [10, 0, 0, 0]) }

fn measured_at(distance: Distance) -> Measurement {
  Measurement { color: flesh().color, distance, measured_at: Moment.epoch() }
}

fn plan_at(distance: Distance, waste_mg: Int) -> Plan {
  Plan { keep_mg: none, counts: [], color: [], distance, waste_mg, weight_mg: 0 }
}

// The claims on `advice` take `cost_of_miss`'s word for what's worth its paint.
test "a plan that misses, and wastes the mixture's own weight, has to gain 16%" {
  bench = bench_for(flesh())
  latest = measured_at(10)
  expect best_of(bench, latest, [plan_at(8.40, waste_mg: 2_000)]) is not none
  expect best_of(bench, latest, [plan_at(8.41, waste_mg: 2_000)]) is none
  expect best_of(bench, latest, [
    plan_at(5, waste_mg: 2_000),
    plan_at(5.5, waste_mg: 200),
  ])?.waste_mg == 200
}

test "a plan that misses has to gain 0.5, or half the tolerance if that's less" {
  tolerances: [(Tolerance, Distance); 7] = [
    (0.1, 0.05),
    (0.11, 0.06),
    (0.25, 0.13),
    (0.98, 0.49),
    (0.99, 0.5),
    (1.01, 0.5),
    (20, 0.5),
  ]
  for (tolerance, least_gain) in tolerances {
    bench = bench_for(Target { ..flesh(), tolerance })
    latest = measured_at(30)
    enough = plan_at(30 - least_gain, waste_mg: 10)
    cheaper_but_short = plan_at(enough.distance + 0.01, waste_mg: 1)
    expect best_of(bench, latest, [cheaper_but_short]) is none
    expect best_of(bench, latest, [cheaper_but_short, enough])?.waste_mg == 10
  }
}

test "a match at the center is worth up to twice the waste of one at the edge" {
  bench = bench_for(flesh())
  latest = measured_at(10)
  edge = plan_at(1, waste_mg: 500)
  expect best_of(bench, latest, [edge, plan_at(0, waste_mg: 999)])?.distance == 0
  expect best_of(bench, latest, [edge, plan_at(0, waste_mg: 1_001)])?.distance == 1
}
