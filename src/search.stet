// Looks for whole dabs that would bring a mixture to its target. It only proposes them, and
// the coach decides, so nothing that a student is promised depends on this module.
//
// It tries ever larger weights of new paint. The small ones give cheap corrections. The large ones
// reach further, and also dilute a strong paint of which one dab would otherwise be too much.
import ./color { lightness }
import ./dabs { DabCount }
import ./kit { Kit }
import ./least_squares { Bounds, sum_of_squares }
import ./optics { Blend }
import ./palette { Palette }
import ./target { Target }

// Each weight that's tried is this many times the one before.
const growth = 1.3

// The weights that a second look tries, as shares of the most that it may use.
const shares_of_limit = [1.0, 0.97, 0.94, 0.91, 0.88]

// How hard the solver is held to a weight: missing it by a tenth counts as 3 units of distance.
const weight_stiffness = 30.0

pub type Search {
  palette: Palette,
  kit: Kit,
  start: Blend,
  pub readonly goal: List<F64>,
  tolerance: F64,
}

pub fn Search.new(palette: Palette, kit: Kit, start: Blend, target: Target) -> Search {
  goal = target.color.map(shade => lightness(shade))
  Search { palette, kit, start, goal, tolerance: F64(target.tolerance) }
}

// Each proposal has a count for each of the palette's paints.
pub fn Search.proposals(self) -> List<List<DabCount>> {
  var found = Set<List<DabCount>>()
  in_stock = @kit.tubes.filter(tube => tube.count > 0)
  lightest = in_stock.map(tube => tube.each_mg).min() else return []
  var weight = F64(lightest), heaviest = F64(in_stock.sum(tube => tube.mg()))
  var fractional = List.filled(@kit.tubes.size, 0.0)
  while weight < heaviest * growth {
    fractional = @best_between(fractional, @stock(), lightest_mg: weight, heaviest_mg: weight)
    whole = @polished(@rounded(fractional, weight * growth))
    found.add(as_dabs(whole))

    // Once something matches, a far heavier match isn't worth finding.
    if @miss(whole) < @tolerance {
      heaviest = heaviest.min_ignoring_nan(2.0 * @weight_of(whole))
    }

    weight *= growth
  }

  // One paint is the easiest advice to follow, and the weights above may step over it.
  for paint in 0..@kit.tubes.size { found.add(as_dabs(@best_alone(paint))) }
  found.keys()
}

// A second look at the nearest colors that this much paint can give, since `proposals` takes long
// strides. Rounding to whole dabs may overshoot the limit, so it tries a little less paint too, and
// a dab fewer of each paint where it does.
pub fn Search.proposals_near(self, limit_mg: Int) -> List<List<DabCount>> {
  if limit_mg <= 0 { return [] }
  var found = Set<List<DabCount>>(), fractional = List.filled(@kit.tubes.size, 0.0)
  for share in shares_of_limit {
    weight = share * F64(limit_mg)
    fractional = @best_between(fractional, @stock(), lightest_mg: 0.0, heaviest_mg: weight)
    whole = @rounded(fractional, weight)
    found.add(as_dabs(whole))
    if @weight_of(whole) <= F64(limit_mg) { continue }
    for paint, count in whole {
      if count > 0.0 { found.add(as_dabs(with_count(whole, paint, count - 1.0))) }
    }
  }

  found.keys()
}

pub fn as_dabs(whole: [F64]) -> List<DabCount> {
  whole.map(count => DabCount(count.to_int() else panic("a count is finite")))
}

fn Search.best_alone(self, paint: Size) -> List<F64> {
  nothing = List.filled(@kit.tubes.size, 0.0)
  best = least_squares.minimize([0.0], [@stock()[paint]], count => {
    @errors(with_count(nothing, paint, count[0]))
  })

  with_count(nothing, paint, best[0].round())
}

pub fn Search.stock(self) -> List<Bounds> {
  @kit.tubes.map(tube => Bounds { low: 0.0, high: F64(tube.count) })
}

// The nearest color that about this weight of paint can give, if dabs could be divided.
fn Search.best_between(
  self,
  from: [F64],
  bounds: [Bounds],
  lightest_mg: F64,
  heaviest_mg: F64,
) -> List<F64> {
  least_squares.minimize(from, bounds, counts => {
    weight = @weight_of(counts)
    var errors = @errors(counts)
    errors.push(weight_stiffness * (weight - weight.clamp(lightest_mg, heaviest_mg)) / heaviest_mg)
    errors
  })
}

// Rounds the paint where rounding shows most, lets the others make up for it, and repeats.
fn Search.rounded(self, fractional: [F64], heaviest_mg: F64) -> List<F64> {
  var counts = copy fractional, bounds = @stock()
  loop {
    uneven = List
      .filled_by(counts.size, paint => paint)
      .filter(paint => counts[paint] != counts[paint].round())
    coarsest = uneven.max_by(paint => @miss(with_count(counts, paint, counts[paint] + 1.0)))
      else return counts
    counts[coarsest] = counts[coarsest].round()
    bounds[coarsest] = Bounds { low: counts[coarsest], high: counts[coarsest] }
    counts = @best_between(counts, bounds, lightest_mg: 0.0, heaviest_mg: heaviest_mg)
  }
}

// Tries one dab more and one dab fewer of each paint.
fn Search.polished(self, whole: [F64]) -> List<F64> {
  var best = copy whole, best_miss = @miss(whole)
  for paint, tube in @kit.tubes {
    for count in [best[paint] - 1.0, best[paint] + 1.0] {
      if count < 0.0 or count > F64(tube.count) { continue }
      changed = with_count(best, paint, count)
      if @miss(changed) < best_miss - @tolerance / 20.0 {
        best_miss = @miss(changed)
        best = changed
      }
    }
  }

  best
}

pub fn with_count(counts: [F64], paint: Size, count: F64) -> List<F64> {
  var changed = copy counts
  changed[paint] = count
  changed
}

pub fn Search.weight_of(self, counts: [F64]) -> F64 {
  var total = 0.0
  for paint, tube in @kit.tubes { total += counts[paint] * F64(tube.each_mg) }
  total
}

// The distance from the target, without its rounding.
fn Search.miss(self, counts: [F64]) -> F64 { sum_of_squares(@errors(counts)).sqrt() }

fn Search.errors(self, counts: [F64]) -> List<F64> { @errors_from(@start, counts) }

// Each band's error if these dabs were added to this share of the mixture.
pub fn Search.errors_keeping(self, share: F64, counts: [F64]) -> List<F64> {
  @errors_from(@start.times(share), counts)
}

fn Search.errors_from(self, kept: Blend, counts: [F64]) -> List<F64> {
  predicted = kept.plus(@palette, @kit.amounts(counts)).color()
  scale = F64(predicted.size).sqrt()
  List.filled_by(predicted.size, band => (lightness(predicted[band]) - @goal[band]) / scale)
}
