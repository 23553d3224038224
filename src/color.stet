// Colors, and how far apart they look.

// The share of a band's light that a swatch sends back.
pub type Reflectance = F64 where 0.0 <= it <= 1.0, "must be from 0 to 1"

// A reflectance for each band of a palette.
pub type Color = List<Reflectance>

// In units of CIE lightness, where black to white is 100 and an eye can just tell 1.
pub type Distance = Decimal(2)

// CIE L*. The eye tells dark shades apart far better than their reflectances suggest.
pub fn lightness(reflectance: F64) -> F64 {
  if reflectance > 216.0 / 24_389.0 {
    116.0 * reflectance.cbrt() - 16.0
  } else {
    reflectance * 24_389.0 / 27.0
  }
}

// The root mean square of the bands' differences in lightness. It's rounded up, so that rounding
// never turns a miss into a match.
pub fn distance(a: [Reflectance], b: [Reflectance]) -> Distance {
  require a.size == b.size > 0

  var squares = 0.0
  for band in 0..a.size { squares += (lightness(a[band]) - lightness(b[band])).powi(2) }

  Distance.from_float((squares / F64(a.size)).sqrt(), :ceiling)
    else panic("a distance is at most 100")
}
