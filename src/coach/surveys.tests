// README.md's surveys, which compare the advice with every combination of the first lesson's three
// paints. Each test repeats the start of one. README.md gives the counts for a size of 10,000,
// which takes far longer than their time limits.
import random
import ../bench { Bench }
import ../coach { advice }
import ../color { Color, Distance }
import ../dabs { DabCount }
import ../kit { Spoonful }
import ../mixture { Mixture, Need }
import ../target { Tolerance }
import ./lessons { as_teachers, first_lesson, measure_exactly, real_color, would_be_full }
import ./plan { Plan }

// ---- Trying every combination

// Whether any plan of this kind would really come this close, and leave any amount that she needs,
// for no more than this waste. A restart keeps one spoonful, or any number if she has an amount.
fn has_plan(
  bench: Bench,
  is_restart: Bool,
  max_distance: Distance,
  max_waste_mg: Int = Int.max_value(),
) -> Bool {
  (whole_mg, spoonful_mg) = (bench.weight_mg(), bench.kit.spoonful_mg)
  if not is_restart {
    return has_dabs_for(bench, whole_mg, max_distance, max_waste_mg)
  }

  for kept_mg in 0..whole_mg by spoonful_mg {
    if bench.mixture.need_mg is none and kept_mg != spoonful_mg { continue }
    if has_dabs_for(bench, kept_mg, max_distance, max_waste_mg) { return true }
  }

  false
}

// The same, for a plan that keeps this much. It tries every combination, except that white lightens
// every band, so it stops taking white away once a band is far too dark.
fn has_dabs_for(bench: Bench, kept_mg: Int, max_distance: Distance, max_waste_mg: Int) -> Bool {
  Mixture { recipe, target, need_mg, .. } = bench.mixture
  set_aside_mg = recipe.weight_mg() - kept_mg
  kept = recipe.held.map(amount => F64(amount * kept_mg) / F64(recipe.held.sum()))
  too_dark = target.color.map(shade => color.lightness(shade) - 2.0 * F64(max_distance))
  [white, ochre, red] = bench.kit.tubes else panic("she has three paints")
  for ochres in 0..=ochre.count {
    for reds in 0..=red.count {
      spare_mg = max_waste_mg - set_aside_mg - ochres * ochre.each_mg - reds * red.each_mg
      if spare_mg < 0 { break }
      for whites in reverse 0..min(white.count, spare_mg / white.each_mg) + 1 {
        added = [whites * white.each_mg, ochres * ochre.each_mg, reds * red.each_mg]
        if kept_mg + added.sum() < (need_mg else 1) { break }
        weights = [kept[0] + F64(added[0]), kept[1] + F64(added[1]), kept[2] + F64(added[2])]
        mixed = real_color(weights, as_teachers)
        if any band, shade in mixed { color.lightness(shade) < too_dark[band] } { break }
        if color.distance(mixed, target.color) <= max_distance { return true }
      }
    }
  }

  false
}

fn has_plan_of_either_kind(
  bench: Bench,
  max_distance: Distance,
  max_waste_mg: Int = Int.max_value(),
) -> Bool {
  [false, true].any(is_restart => has_plan(bench, is_restart, max_distance, max_waste_mg))
}

fn is_beaten(bench: Bench, advised: Plan) -> Bool {
  has_plan_of_either_kind(bench, advised.distance, advised.waste_mg - 1)
}

pub fn is_beaten_by_other_kind(bench: Bench, advised: Plan) -> Bool {
  has_plan(bench, not advised.is_restart(), advised.distance, advised.waste_mg - 1)
}

// ---- Drawing lessons. The counts depend on the order of the draws.

// A color that the first lesson's paints can make, and that's mostly white.
fn drawn_goal(edit rng: random.Rng) -> Color {
  real_color([5.0 + 30.0 * rng.float(), 10.0 * rng.float(), 4.0 * rng.float()], as_teachers)
}

// Some white, and fewer than this many dabs of each paint besides.
fn drawn_guess(edit rng: random.Rng, white: Int, ochre: Int, red: Int) -> List<DabCount> {
  [1 + rng.below(white), rng.below(ochre), rng.below(red)].map(count => DabCount(count))
}

// A first guess that's been measured exactly, with a tolerance of 1 or 2.
fn drawn_lesson(
  edit rng: random.Rng,
  goal: Color,
  guess: [DabCount],
  spoonful_mg: Spoonful = 2_000,
  need_mg: Need? = none,
) -> Bench {
  var bench = first_lesson(spoonful_mg, goal, Tolerance(1 + rng.below(2)), guess, need_mg)
  measure_exactly(edit bench)
  bench
}

// ---- With full tubes and no amount

data MatchCounts { beaten_by_other_kind: Int = 0, beaten_by_either: Int = 0 }

// Each mixture weighs more than a spoonful, and gets advice that's predicted to match.
fn survey_matches(size: Int) -> MatchCounts {
  var rng = random.new(2), tried = 0, counts = MatchCounts {}
  while tried < size {
    goal = drawn_goal(edit rng)
    guess = drawn_guess(edit rng, white: 24, ochre: 13, red: 9)
    spoonful_mg = Spoonful(1_000 * (1 + rng.below(2)))
    bench = drawn_lesson(edit rng, goal, guess, spoonful_mg)
    if not bench.mixture.recipe.can_keep(spoonful_mg) { continue }
    :suggest(best, _) = advice(bench) else continue
    if best.distance > bench.mixture.target.tolerance { continue }

    tried += 1
    if not is_beaten(bench, best) { continue }
    counts.beaten_by_either += 1
    if is_beaten_by_other_kind(bench, best) { counts.beaten_by_other_kind += 1 }
  }

  counts
}

test "trying every combination of a small kit seldom beats advice that would match" {
  set_time_limit(5m)
  expect survey_matches(1_000) == MatchCounts { beaten_by_other_kind: 0, beaten_by_either: 39 }
}

// ---- With an amount

data FullPlanCounts {
  advised: Int = 0,
  missed: Int = 0,
  missed_alternatives: Int = 0,
  beaten: Int = 0,
}

// The first guesses are wilder, and half of the amounts run up to nearly all her paint.
fn survey_full_plans(size: Int) -> FullPlanCounts {
  var rng = random.new(3), tried = 0, counts = FullPlanCounts {}
  while tried < size {
    goal = drawn_goal(edit rng)
    guess = drawn_guess(edit rng, white: 50, ochre: 25, red: 25)
    need_mg = Need(1 + rng.below(if rng.below(2) == 0 { 10_000 } else { 55_000 }))
    bench = drawn_lesson(edit rng, goal, guess, need_mg: need_mg)
    if bench.mixture.is_matched() { continue }

    tried += 1
    tolerance = bench.mixture.target.tolerance
    if advice(bench) is :suggest(best, alternative) and would_be_full(bench, best) {
      counts.advised += 1

      // Trying every combination does find what's there.
      kept_mg = best.keep_mg else bench.weight_mg()
      expect has_dabs_for(bench, kept_mg, best.distance + 0.01, best.waste_mg)

      if alternative is none and has_plan(bench, not best.is_restart(), tolerance) {
        counts.missed_alternatives += 1
      }

      if is_beaten(bench, best) { counts.beaten += 1 }
    } else if has_plan_of_either_kind(bench, tolerance) {
      counts.missed += 1
    }
  }

  counts
}

test "trying every combination of a small kit seldom finds a full plan that the search missed" {
  set_time_limit(5m)
  expect survey_full_plans(200)
    == FullPlanCounts { advised: 184, missed: 0, missed_alternatives: 0, beaten: 0 }
}

// ---- With small first guesses and low tubes

// How the advice compares with every combination. A plan beats it `by_far` with a quarter of the
// waste.
type Verdict = no_match_exists | unbeaten | beaten | beaten_by_far | missed | missed_and_stuck

fn verdict_on(bench: Bench) -> Verdict {
  (given, tolerance) = (advice(bench), bench.mixture.target.tolerance)
  if given is :suggest(best, _) and best.distance <= tolerance {
    if not is_beaten(bench, best) { return :unbeaten }
    is_by_far = has_plan_of_either_kind(bench, best.distance, best.waste_mg / 4)
    return if is_by_far { :beaten_by_far } else { :beaten }
  }

  if not has_plan_of_either_kind(bench, tolerance) { return :no_match_exists }
  if given is :stuck { :missed_and_stuck } else { :missed }
}

// Returns how many got each verdict. A target is any mix of the paints, and often has next to none
// of one. Half of the first guesses are small, and half of each sort have low tubes.
fn survey_hard_lessons(size: Int) -> List<Int> {
  var rng = random.new(5), verdicts = List<Verdict>()
  while verdicts.size < size {
    (is_small, is_low) = (verdicts.size % 2 == 0, verdicts.size % 4 < 2)
    goal = real_color(List.filled_by(3, _ => 0.001 + rng.float().powi(3)), as_teachers)
    var guess = List<DabCount>.filled(3, 0)
    for _ in 0..if is_small { 1 + rng.below(4) } else { 5 + rng.below(40) } {
      guess[rng.below(3)] += 1
    }

    var bench = drawn_lesson(edit rng, goal, guess)
    if is_low {
      for edit tube in bench.kit.tubes { tube.count = 3 + rng.below(18) }
    }

    if not bench.mixture.is_matched() { verdicts.push(verdict_on(bench)) }
  }

  Verdict.all.map(kind => verdicts.count(each => each == kind))
}

test "with small first guesses and low tubes, trying every combination seldom finds a missed match" {
  set_time_limit(5m)
  expect survey_hard_lessons(200) == [84, 104, 10, 0, 2, 0]
}
