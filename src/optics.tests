import ./palette { Coefficient, Paint }
import ./samples { flesh, zorn }

expect reflectance(absorption: 0.0, scattering: 1.0) == 1.0
expect reflectance(absorption: 1.0, scattering: 0.0) == 0.0
expect reflectance(absorption: 1.0, scattering: 4.0) == 0.5

test "paints blend by weight, as the textbook's formula says" (white: u8, red: u8, black: u8) {
  amounts = [F64(white) + 1.0, 0.0, F64(red), F64(black)]
  mixed = Blend(zorn(), amounts).color()
  for band in 0..3 {
    var absorption = 0.0, scattering = 0.0
    for position, paint in zorn().paints {
      absorption += amounts[position] * paint.absorption[band]
      scattering += amounts[position] * paint.scattering[band]
    }

    ratio = absorption / scattering
    expect mixed[band].is_near(1.0 + ratio - (ratio * ratio + 2.0 * ratio).sqrt(), 1e-9)
  }
}

test "white, ochre and a little red make flesh" {
  expect color.distance(Blend(zorn(), [20.0, 4.0, 1.0, 0.0]).color(), flesh().color) < 0.5
}

test "a corrected blend has the measured color" (measured: [Reflectance; 3]) {
  corrected = Blend(zorn(), [3.0, 1.0, 0.0, 0.5]).with_color(measured).color()
  for band in 0..3 { expect corrected[band].is_near(measured[band], 1e-9) }
}

test "a measurement that agrees with the model changes no prediction" {
  blend = Blend(zorn(), [3.0, 1.0, 0.0, 0.5])
  predicted = blend.with_color(blend.color()).plus(zorn(), [1.0, 0.0, 2.0, 0.0]).color()
  expected = Blend(zorn(), [4.0, 1.0, 2.0, 0.5]).color()
  for band in 0..3 { expect predicted[band].is_near(expected[band], 1e-9) }
}

// 10 to the minus this covers every size of number that's at most 1.
type Smallness = Int where 0 <= it <= 330

fn Blend.is_clear_of_underflow(self) -> Bool {
  (@absorption + @scattering).all(value => value == 0.0 or value * value >= F64.smallest_normal())
}

test "no paint or measurement slows the model with an underflow, or costs it accuracy" (
  of_paint: Smallness,
  of_shade: Smallness,
) {
  tiny = Coefficient(10.0.pow(-F64(of_paint)))
  paint = Paint { name: "faint", absorption: [tiny, 1e-6], scattering: [1e-6, tiny] }
  palette = Palette { name: "faint", bands: ["pale", "dark"], paints: [paint] }

  // This is a microgram of a paint at its weakest.
  blend = Blend(palette, [0.001 / 20.0])
  expect blend.is_clear_of_underflow()
  expect blend.color()[0].is_near(reflectance(absorption: tiny, scattering: 1e-6), 1e-9)
  expect blend.color()[1].is_near(reflectance(absorption: 1e-6, scattering: tiny), 1e-9)

  shade = Reflectance(10.0.pow(-F64(of_shade)))
  corrected = blend.with_color([shade, shade])
  expect corrected.is_clear_of_underflow()
  expect corrected.color().all(band => band.is_near(shade, 1e-9))
}
