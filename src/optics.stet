// Predicts a mixture's color, by Kubelka and Munk's theory of an opaque layer of paint.
import ./color { Color, Reflectance }
import ./palette { Palette }

// A mixture's absorption and scattering in each band, summed over its paints.
pub type Blend { absorption: List<F64>, scattering: List<F64> }

// `amounts` has each paint's weight times its strength. A paint that's twice as strong acts as
// twice as much of the teacher's.
pub fn Blend.new(palette: Palette, amounts: [F64]) -> Blend {
  nothing = List.filled(palette.bands.size, 0.0)
  Blend { absorption: nothing, scattering: nothing }.plus(palette, amounts)
}

pub fn Blend.plus(self, palette: Palette, amounts: [F64]) -> Blend {
  require amounts.size == palette.paints.size

  var sum = copy self
  for position, paint in palette.paints {
    amount = amounts[position]
    if amount == 0.0 { continue }
    for band in 0..palette.bands.size {
      sum.absorption[band] += amount * unless_tiny(paint.absorption[band])
      sum.scattering[band] += amount * unless_tiny(paint.scattering[band])
    }
  }

  sum
}

// This share of the blend, which has the same color.
pub fn Blend.times(self, share: F64) -> Blend {
  Blend {
    absorption: @absorption.map(value => value * share),
    scattering: @scattering.map(value => value * share),
  }
}

// The blend has to have some paint in it.
pub fn Blend.color(self) -> Color {
  Color.filled_by(@absorption.size, band => reflectance(@absorption[band], @scattering[band]))
}

// A blend that's as hard to tint as this one, but has the color that was measured. Predictions
// start from it, so they don't inherit the model's error about the present color.
pub fn Blend.with_color(self, measured: [Reflectance]) -> Blend {
  require measured.size == @absorption.size

  var corrected = copy self
  for band, shade in measured {
    // Absorption is to scattering as (1 - R)² is to 2R, and those add up to 1 + R².
    scale = (@absorption[band] + @scattering[band]) / (1.0 + shade * shade)
    corrected.absorption[band] = scale * (1.0 - shade).powi(2)
    corrected.scattering[band] = scale * 2.0 * unless_tiny(shade)
  }

  corrected
}

// A value this small changes no color that can be measured. But as it nears an underflow, it makes
// the processor so slow that a request can run out of time.
fn unless_tiny(value: F64) -> F64 {
  if value < 1e-30 { 0.0 } else { value }
}

// This is the usual 1 + K/S - √((K/S)² + 2K/S), in a form that's accurate for dark paints and
// allows S to be 0.
fn reflectance(absorption: F64, scattering: F64) -> Reflectance {
  root = (absorption * (absorption + 2.0 * scattering)).sqrt()
  scattering / (absorption + scattering + root)
}
