// How strong a student's paints are beside the teacher's, as learned from her measurements.
//
// A color only shows how its paints' strengths compare. So the estimate is the one that explains
// her measurements while staying nearest to the teacher's paints, which have a strength of 1.
import server/store
import ./color { Color, lightness }
import ./least_squares { Bounds, sum_of_squares }
import ./mixture { max_steps }
import ./optics { Blend }
import ./palette { max_paints, Palette }
import ./recipe { Micrograms }

const max_readings = 60
const readings_kept_per_paint = 3
claim max_paints * readings_kept_per_paint < max_readings

// Readings that newer ones have pushed out are kept, since they count again if those are taken
// back or deleted. There's room to take back every step of a mixture.
const max_stored = max_readings + max_steps

// No paint is taken to be more than this many times stronger or weaker than the teacher's.
const max_factor = 20.0

// What's usual: the spread of a strength's logarithm, and a measurement's error in lightness.
const strength_spread = 0.7
const measurement_error = 0.5

// The color that was measured after this many steps of a mixture, and the paints that it held.
pub data Reading { mixture: Text, step: Int, held: List<Micrograms>, color: Color }

// `readings` has the oldest first, including some that are no longer `counted`. `factors` has a
// strength for each of the palette's paints.
pub type Strengths { readings: List<Reading>, pub readonly factors: List<F64> }
pub Strengths is store.Row

pub fn Strengths.new(paint_count: Size) -> Strengths {
  Strengths { readings: [], factors: List.filled(paint_count, 1.0) }
}

// How many measurements the estimate for each paint rests on.
pub fn Strengths.evidence(self) -> List<Int> {
  readings = counted(@readings)
  List.filled_by(@factors.size, paint => readings.count(reading => reading.held[paint] > 0))
}

// What these weights of her paints amount to in the teacher's.
pub fn Strengths.blend(self, palette: Palette, held: [Micrograms]) -> Blend {
  blend_with(palette, held, @factors)
}

// A second reading of the same step replaces the first, so that a typing mistake can be corrected.
pub fn Strengths.learn(edit self, palette: Palette, reading: Reading) {
  // One paint alone has the same color whatever its strength.
  if reading.held.count(amount => amount > 0) < 2 { return }
  @readings.retain(known => known.mixture != reading.mixture or known.step != reading.step)
  @readings.push(reading)

  // The first reading to have been pushed out is dropped, which leaves the same ones counted.
  if @readings.size > max_stored {
    @readings.remove(oldest_spare(@readings[..max_readings + 1]))
  }

  @factors = estimate(palette, counted(@readings))
}

pub fn Strengths.forget(edit self, palette: Palette, mixture: Str) {
  // Every other mixture's readings are kept, counted or not, and her strengths come from those.
  claim identical(@readings, (old @readings).filter(known => known.mixture != mixture))
  claim identical(@factors, estimate(palette, counted(@readings)))

  @readings.retain(known => known.mixture != mixture)
  @factors = estimate(palette, counted(@readings))
}

// Forgets the reading that was taken after this many steps of a mixture, if there is one.
pub fn Strengths.forget_step(edit self, palette: Palette, mixture: Str, step: Int) {
  claim @forgets(old self, palette, mixture, step)

  @readings.retain(known => known.mixture != mixture or known.step != step)
  @factors = estimate(palette, counted(@readings))
}

// It has all of the earlier readings but that step's, and its strengths come from those alone.
pub spec fn Strengths.forgets(
  self,
  was: Strengths,
  palette: Palette,
  mixture: Str,
  step: Int,
) -> Bool {
  identical(
    @readings,
    was.readings.filter(known => not (known.mixture == mixture and known.step == step)),
  ) and identical(@factors, estimate(palette, counted(@readings)))
}

// The readings that the estimate rests on. Once there are enough, each new one pushes out another.
fn counted(readings: [Reading]) -> List<Reading> {
  var latest = List<Reading>()
  for reading in readings {
    latest.push(reading)
    if latest.size > max_readings { latest.remove(oldest_spare(latest)) }
  }

  latest
}

// A paint that's seldom used keeps its latest few readings, however old they are.
fn oldest_spare(readings: [Reading]) -> Size {
  for at, reading in readings {
    is_spare = every paint, amount in reading.held {
      amount == 0
        or readings[at + 1..].count(later => later.held[paint] > 0) >= readings_kept_per_paint
    }

    if is_spare { return at }
  }

  panic("there are more readings than the paints keep")
}

// This starts afresh each time, so a reading that's been replaced or forgotten leaves no trace.
fn estimate(palette: Palette, readings: [Reading]) -> List<F64> {
  paint_count = palette.paints.size
  bounds = List.filled(paint_count, Bounds { low: -max_factor.ln(), high: max_factor.ln() })
  measured = readings.map(reading => reading.color.map(shade => lightness(shade)))
  logarithms = least_squares.minimize(List.filled(paint_count, 0.0), bounds, guess => {
    factors = guess.map(logarithm => logarithm.exp())
    var errors = guess.map(logarithm => logarithm / strength_spread)
    for at, reading in readings {
      predicted = blend_with(palette, reading.held, factors).color()
      errors.extend(softened(List.filled_by(predicted.size, band => {
        (lightness(predicted[band]) - measured[at][band]) / measurement_error
      })))
    }

    errors
  })

  logarithms.map(logarithm => logarithm.exp())
}

// Shrinks the errors of a reading that's far off, so that one bad swatch can't outvote several good
// ones. Their squares then add up to Cauchy's loss.
fn softened(errors: [F64]) -> List<F64> {
  excess = sum_of_squares(errors) / (4.0 * F64(errors.size))
  shrink = if excess > 0.0 { (excess.log1p() / excess).sqrt() } else { 1.0 }
  errors.map(error => error * shrink)
}

fn blend_with(palette: Palette, held: [Micrograms], factors: [F64]) -> Blend {
  Blend(palette, List.filled_by(held.size, paint => F64(held[paint]) / 1_000.0 * factors[paint]))
}
