// Fits a strength for each paint to a student's readings.
//
// A color only shows how its paints' strengths compare. So the estimate is the one that explains
// her measurements while staying nearest to the teacher's paints, which have a strength of 1.
//
// A fit settles on the first readings that it can explain, which may be one bad swatch. So the
// readings vote. Each one that the fit leaves visibly off *proposes* a fit that explains it.
// Between two fits, a reading *votes* for the one that comes clearly closer to it, if either does.
// A proposal is *seconded* if at least two readings vote for it, so that it doesn't rest on one
// swatch alone.
import ./color { lightness }
import ./least_squares { Bounds, sum_of_squares }
import ./optics { Blend }
import ./palette { Palette }
import ./reading { Reading }
import ./recipe { Micrograms }

// No paint is taken to be more than this many times stronger or weaker than the teacher's.
const max_factor = 20.0
const any_strength = Bounds { low: -max_factor.ln(), high: max_factor.ln() }

// What's usual: the spread of a strength's logarithm, and a measurement's error in lightness.
const strength_spread = 0.7
const measurement_error = 0.5

// A prediction that's further than this from a reading can be told from it by eye.
const visible_miss = 1.0

// A reading votes for a fit if the other's miss is more than this many times that fit's, plus the
// margin. The ratio keeps a reading that both fits miss widely from voting on a slight difference.
// The margin does the same for one that both explain, where the difference is only noise.
const clearly_further = 1.5
const vote_margin = measurement_error / 2.0

// A reading that's this many usual errors off pulls on a fit half as hard as it would unsoftened.
const outlier_errors = 2.0

// The estimate tries no other fit once it has worked out this many colors. Most of that is kept for
// proposals that are seconded.
const max_effort = 50_000
const max_effort_unless_seconded = 5_000

// This starts afresh each time, so a reading that's been replaced or forgotten leaves no trace.
// The newest readings propose first.
pub fn estimate(palette: Palette, readings: [Reading]) -> List<F64> {
  var effort = 0
  var best = fit_to_all(palette, readings, palette.paints.map(_ => 0.0), edit effort)
  for at in reverse 0..readings.size {
    if effort >= max_effort { break }
    if best.misses[at] <= visible_miss { continue }
    proposed = fit_to_one(palette, readings, at, best.logarithms, edit effort)
    is_seconded = proposed.votes_over(best) >= 2
    if not is_seconded and effort >= max_effort_unless_seconded { continue }

    // The proposal explains one reading, so it's refitted to them all. But a swatch that has much
    // more of a paint than the others can pull it back, so a seconded one may also win as it is.
    refitted = fit_to_all(palette, readings, proposed.logarithms, edit effort)
    if refitted.outvotes(best) {
      best = refitted
    } else if is_seconded and proposed.outvotes(best) {
      best = proposed
    }
  }

  factors_of(best.logarithms)
}

// The logarithm of each paint's strength, and how far its prediction is from each reading.
data Fit { logarithms: List<F64>, misses: List<F64> }

fn Fit.new(palette: Palette, readings: [Reading], logarithms: [F64]) -> Fit {
  factors = factors_of(logarithms)
  misses = readings.map(reading => {
    F64(color.distance(blend_with(palette, reading.held, factors).color(), reading.color))
  })

  Fit { logarithms, misses }
}

// How many readings vote for this fit against the other.
fn Fit.votes_over(self, other: Fit) -> Int {
  var votes = 0
  for at, miss in @misses {
    if other.misses[at] > clearly_further * miss + vote_margin { votes += 1 }
  }

  votes
}

fn Fit.outvotes(self, other: Fit) -> Bool { @votes_over(other) > other.votes_over(self) }

// The nearest fit to `from` that explains the readings, while staying near the teacher's paints.
fn fit_to_all(palette: Palette, readings: [Reading], from: [F64], edit effort: Int) -> Fit {
  measured = readings.map(reading => reading.color.map(shade => lightness(shade)))
  logarithms = least_squares.minimize(from, from.map(_ => any_strength), guess => {
    effort += readings.size
    factors = factors_of(guess)
    var errors = guess.map(logarithm => logarithm / strength_spread)
    for at, reading in readings {
      errors.extend(softened(errors_of(blend_with(palette, reading.held, factors), measured[at])))
    }

    errors
  })

  Fit(palette, readings, logarithms)
}

// The least change to `from` that explains one of the readings. Only the ratios of its paints
// matter, so the one that's in most readings stays as it is, which upsets the fewest.
fn fit_to_one(
  palette: Palette,
  readings: [Reading],
  at: Size,
  from: [F64],
  edit effort: Int,
) -> Fit {
  (held, measured) = (readings[at].held, readings[at].color.map(shade => lightness(shade)))
  anchor = List
    .filled_by(held.size, paint => paint)
    .filter(paint => held[paint] > 0)
    .max_by(paint => readings.count(reading => reading.held[paint] > 0))
  bounds = List.filled_by(held.size, paint => {
    is_free = held[paint] > 0 and anchor != paint
    if is_free { any_strength } else { Bounds { low: from[paint], high: from[paint] } }
  })

  logarithms = least_squares.minimize(from, bounds, guess => {
    effort += 1
    List.filled_by(guess.size, paint => (guess[paint] - from[paint]) / strength_spread)
      + errors_of(blend_with(palette, held, factors_of(guess)), measured)
  })

  Fit(palette, readings, logarithms)
}

fn factors_of(logarithms: [F64]) -> List<F64> { logarithms.map(logarithm => logarithm.exp()) }

// How far each band is from the lightness that was measured, in usual errors.
fn errors_of(blend: Blend, measured: [F64]) -> List<F64> {
  predicted = blend.color()
  List.filled_by(predicted.size, band => {
    (lightness(predicted[band]) - measured[band]) / measurement_error
  })
}

// Shrinks the errors of a reading that's far off, so that it hardly moves a fit that explains the
// others. Their squares then add up to Cauchy's loss.
fn softened(errors: [F64]) -> List<F64> {
  excess = sum_of_squares(errors) / (outlier_errors * outlier_errors * F64(errors.size))
  shrink = if excess > 0.0 { (excess.log1p() / excess).sqrt() } else { 1.0 }
  errors.map(error => error * shrink)
}

pub fn blend_with(palette: Palette, held: [Micrograms], factors: [F64]) -> Blend {
  Blend(palette, List.filled_by(held.size, paint => F64(held[paint]) / 1_000.0 * factors[paint]))
}
