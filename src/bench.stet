// A mixture, with the palette and the kit that it's made from.
import ./color { Color }
import ./kit { Kit }
import ./mixture { Mixture }
import ./palette { Palette }
import ./strengths { Reading }

pub data Bench { id: Text, palette: Palette, kit: Kit, mixture: Mixture }

// Records the mixture's color, and revises the estimate of the student's paints.
pub fn Bench.measure(edit self, color: Color, now: Moment) {
  @palette.check_bands(color)
  @mixture.measure(color, now)
  recipe = @mixture.recipe
  reading = Reading { mixture: @id, step: recipe.steps.size, held: recipe.held, color }
  @kit.strengths.learn(@palette, reading)
}
