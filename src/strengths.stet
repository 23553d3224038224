// How strong a student's paints are beside the teacher's, and the readings that this was learned
// from. This module keeps the readings, and fit.stet works out the strengths.
import server/store
import ./fit { blend_with, estimate }
import ./mixture { max_steps }
import ./optics { Blend }
import ./palette { max_paints, Palette }
import ./reading { Reading }
import ./recipe { Micrograms }

const max_readings = 60
const readings_kept_per_paint = 3
claim max_paints * readings_kept_per_paint < max_readings

// Readings that newer ones have pushed out are kept, since they count again if those are taken
// back or deleted. There's room to take back every step of a mixture.
const max_stored = max_readings + max_steps

// `readings` has the oldest first, including some that are no longer `counted`. `factors` has a
// strength for each of the palette's paints.
pub type Strengths { readings: List<Reading>, pub readonly factors: List<F64> }
pub Strengths is store.Row

pub fn Strengths.new(paint_count: Size) -> Strengths {
  Strengths { readings: [], factors: List.filled(paint_count, 1.0) }
}

// How many measurements the estimate for each paint rests on.
pub fn Strengths.evidence(self) -> List<Int> {
  readings = counted(@readings)
  List.filled_by(@factors.size, paint => readings.count(reading => reading.held[paint] > 0))
}

// What these weights of her paints amount to in the teacher's.
pub fn Strengths.blend(self, palette: Palette, held: [Micrograms]) -> Blend {
  blend_with(palette, held, @factors)
}

// A second reading of the same step replaces the first, so that a typing mistake can be corrected.
pub fn Strengths.learn(edit self, palette: Palette, reading: Reading) {
  // One paint alone has the same color whatever its strength.
  if reading.held.count(amount => amount > 0) < 2 { return }
  @readings.retain(known => known.mixture != reading.mixture or known.step != reading.step)
  @readings.push(reading)

  // The first reading to have been pushed out is dropped, which leaves the same ones counted.
  if @readings.size > max_stored {
    @readings.remove(oldest_spare(@readings[..max_readings + 1]))
  }

  @factors = estimate(palette, counted(@readings))
}

pub fn Strengths.forget(edit self, palette: Palette, mixture: Str) {
  // Every other mixture's readings are kept, counted or not, and her strengths come from those.
  claim identical(@readings, (old @readings).filter(known => known.mixture != mixture))
  claim identical(@factors, estimate(palette, counted(@readings)))

  @readings.retain(known => known.mixture != mixture)
  @factors = estimate(palette, counted(@readings))
}

// Forgets the reading that was taken after this many steps of a mixture, if there is one.
pub fn Strengths.forget_step(edit self, palette: Palette, mixture: Str, step: Int) {
  claim @forgets(old self, palette, mixture, step)

  @readings.retain(known => known.mixture != mixture or known.step != step)
  @factors = estimate(palette, counted(@readings))
}

// It has all of the earlier readings but that step's, and its strengths come from those alone.
pub spec fn Strengths.forgets(
  self,
  was: Strengths,
  palette: Palette,
  mixture: Str,
  step: Int,
) -> Bool {
  identical(
    @readings,
    was.readings.filter(known => not (known.mixture == mixture and known.step == step)),
  ) and identical(@factors, estimate(palette, counted(@readings)))
}

// The readings that the estimate rests on. Once there are enough, each new one pushes out another.
fn counted(readings: [Reading]) -> List<Reading> {
  var latest = List<Reading>()
  for reading in readings {
    latest.push(reading)
    if latest.size > max_readings { latest.remove(oldest_spare(latest)) }
  }

  latest
}

// A paint that's seldom used keeps its latest few readings, however old they are.
fn oldest_spare(readings: [Reading]) -> Size {
  for at, reading in readings {
    is_spare = every paint, amount in reading.held {
      amount == 0
        or readings[at + 1..].count(later => later.held[paint] > 0) >= readings_kept_per_paint
    }

    if is_spare { return at }
  }

  panic("there are more readings than the paints keep")
}
