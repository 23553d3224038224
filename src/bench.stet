// A mixture, with the palette and the kit that it's made from.
import ./color { Color }
import ./dabs { DabCount }
import ./kit { Kit }
import ./mixture { Measurement, Mixture }
import ./named_step { counts_in, NamedStep, stands_for }
import ./optics { Blend }
import ./palette { Palette }
import ./reading { Reading }

pub data Bench { id: Text, palette: Palette, kit: Kit, mixture: Mixture }

pub fn Bench.weight_mg(self) -> Int { @mixture.recipe.weight_mg() }

pub fn Bench.take_step(edit self, step: NamedStep) {
  claim every counts: List<DabCount> {
    if stands_for((old self).palette, step.add, counts) {
      succeeds == mixture.allows_step(old @mixture, old @kit, step.keep_mg, counts)
    }
  }

  claim if succeeds { @ends_with_step(step.keep_mg, step.add) }

  claim if succeeds and counts_in(old @palette, step.add) returns added {
    @mixture.progress.notes.last()?.was_predicted_to_match
      == (old self).predicts_match(step.keep_mg, added)
  }

  counts = counts_in(@palette, step.add)
  @mixture.check_step(@kit, step.keep_mg, counts)
  is_predicted_to_match = @predicts_match(step.keep_mg, counts)
  @mixture.take_step(edit @kit, step.keep_mg, counts, is_predicted_to_match)
}

// Whether a step that she's allowed to take should match, going by the measurement that it follows.
// One that adds nothing leaves the color as it was.
fn Bench.predicts_match(self, keep_mg: Int?, counts: [DabCount]) -> Bool {
  claim if mixture.allows_step(@mixture, @kit, keep_mg, counts) {
    result
      == (@mixture.progress.last_measurement is some(before)
        and counts.any(count => count > 0)
        and color.distance(@predicted_color(before, keep_mg, counts), @mixture.target.color)
          <= @mixture.target.tolerance)
  }

  before = @mixture.progress.last_measurement else return false
  if counts.all(count => count == 0) { return false }
  target = @mixture.target
  target.accepts(color.distance(@predicted_color(before, keep_mg, counts), target.color))
}

// The recipe's last step keeps this much, and has just these dabs.
pub spec fn Bench.ends_with_step(self, keep_mg: Int?, add: Map<Text, DabCount>) -> Bool {
  @mixture.recipe.steps.last() is some(step)
    and step.move.keep_mg == keep_mg
    and step.move.dabs.size == @palette.paints.size
    and every at, paint in @palette.paints {
      step.move.dabs[at].count == (add.get(paint.name) else 0)
    }
}

// Takes back the last step, and forgets what a measurement since then taught about her paints.
pub fn Bench.undo(edit self) {
  claim succeeds == mixture.allows_undo(old @mixture, old @kit)
  claim if succeeds { @undoes(old @mixture, old @kit) }

  step = @mixture.recipe.steps.size
  @mixture.undo(edit @kit)
  @kit.strengths.forget_step(@palette, @id, step)
}

// The mixture has lost its last step and its measurement. The kit has that step's dabs back, and
// has forgotten the reading that was taken after it.
pub spec fn Bench.undoes(self, was: Mixture, stocked: Kit) -> Bool {
  steps = was.recipe.steps
  steps.last() is some(step)
    and @mixture.recipe.steps == steps[..steps.size - 1]
    and @mixture.measurement is none
    and mixture.gives_back(step.move.dabs, stocked, @kit)
    and @kit.strengths.forgets(stocked.strengths, @palette, @id, steps.size)
}

// What the mixture would weigh after this step.
pub spec fn Bench.micrograms_after(self, keep_mg: Int?, counts: [DabCount]) -> Int {
  kept = if keep_mg is some(mg) { mg * 1_000 } else { @mixture.recipe.held.sum() }
  kept + @kit.mg_of(counts) * 1_000
}

// Records the mixture's color, and revises the estimate of the student's paints.
pub fn Bench.measure(edit self, color: Color, now: Moment) {
  @palette.check_bands(color)
  @mixture.measure(color, now)
  recipe = @mixture.recipe
  reading = Reading { mixture: @id, step: recipe.steps.size, held: recipe.held, color }
  @kit.strengths.learn(@palette, reading)
}

// The portion that a step would keep, at the color that she last measured.
pub fn Bench.kept_blend(self, latest: Measurement, keep_mg: Int?) -> Blend {
  @kit.strengths.blend(@palette, @mixture.recipe.portion(keep_mg)).with_color(latest.color)
}

pub fn Bench.predicted_color(
  self,
  latest: Measurement,
  keep_mg: Int?,
  counts: [DabCount],
) -> Color {
  // It's the model's color for the portion that's kept, corrected to what she measured, plus the
  // dabs. Every weight counts at the strength that's been learned for that paint.
  spec factors = @kit.strengths.factors
  spec portion = @mixture.recipe.portion(keep_mg)
  spec kept = List.filled_by(portion.size, paint => F64(portion[paint]) / 1_000.0 * factors[paint])
  spec added = List.filled_by(
    counts.size,
    paint => F64(counts[paint]) * F64(@kit.tubes[paint].each_mg) * factors[paint],
  )
  claim identical(
    result,
    Blend(@palette, kept).with_color(latest.color).plus(@palette, added).color(),
  )

  @color_with(@kept_blend(latest, keep_mg), counts)
}

pub fn Bench.color_with(self, kept: Blend, counts: [DabCount]) -> Color {
  kept.plus(@palette, @kit.amounts(counts.map(count => F64(count)))).color()
}
