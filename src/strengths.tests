import random
import ./color { Distance }
import ./samples { drawn_palette, zorn }

// A reading of these milligrams of paints whose true strengths are `truth`.
fn reading_of(step: Int, mg: [Int], truth: [F64]) -> Reading {
  color = Blend(zorn(), List.filled_by(4, paint => F64(mg[paint]) * truth[paint])).color()
  Reading { mixture: "m", step, held: mg.map(amount => Micrograms(amount * 1_000)), color }
}

// Strengths learned from each paint tinted with white, and from two mixtures of all four.
fn learned(truth: [F64]) -> Strengths {
  var strengths = Strengths(4)
  swatches = [[9, 2, 0, 0], [9, 0, 1, 0], [20, 0, 0, 1], [30, 5, 2, 1], [10, 9, 3, 1]]
  for step, mg in swatches { strengths.learn(zorn(), reading_of(step, mg, truth)) }
  strengths
}

fn Strengths.agrees_with(self, truth: [F64], within: F64) -> Bool {
  every paint in 1..4 {
    (@factors[paint] / @factors[0] / (truth[paint] / truth[0])).is_near(1.0, within)
  }
}

test "it finds how strong each paint is beside the white" {
  truth = [each(0.4, 1.0, 2.5), each(0.4, 1.0, 2.5), each(0.4, 2.5), each(0.4, 2.5)]
  expect learned(truth).agrees_with(truth, within: 0.03)
}

test "one wild measurement hardly moves the estimate" {
  truth = [1.0, 0.6, 1.8, 1.3]
  var strengths = learned(truth)
  strengths.learn(zorn(), Reading { ..reading_of(9, [9, 2, 1, 1], truth), color: [0.9, 0.02, 0.9] })
  expect strengths.agrees_with(truth, within: 0.03)
}

// Some white, and from 1 to 20 small dabs of each of these paints.
fn drawn_tint(edit rng: random.Rng, palette: Palette, paints: [Size]) -> List<Micrograms> {
  List.filled_by(palette.paints.size, paint => {
    Micrograms(
      50_000 * if paint == 0 { 160 } else if paints.has(paint) { 1 + rng.below(20) } else { 0 }
    )
  })
}

// Each paint is from a quarter to four times the teacher's strength.
fn drawn_strengths(edit rng: random.Rng, palette: Palette) -> List<F64> {
  palette.paints.map(_ => 4.0.pow(2.0 * rng.float() - 1.0))
}

fn swatch(palette: Palette, held: [Micrograms], factors: [F64]) -> Reading {
  Reading { mixture: "m", step: 0, held, color: blend_with(palette, held, factors).color() }
}

// Learns these in an order that's drawn, and returns how far off it then is about each of `good`.
fn misses_after(
  edit rng: random.Rng,
  palette: Palette,
  good: [Reading],
  bad: [Reading],
) -> List<Distance> {
  var strengths = Strengths(palette.paints.size), readings = good + bad
  rng.shuffle(edit readings)
  for step, reading in readings { strengths.learn(palette, Reading { ..reading, step }) }
  good.map(each => color.distance(strengths.blend(palette, each.held).color(), each.color))
}

test "on any palette, two measurements of a mixture outweigh one that disagrees" (seed: u32) {
  var rng = random.new(seed)
  palette = drawn_palette(edit rng, 2 + rng.below(15), 1 + rng.below(12))
  tints = List<Size>.filled_by(palette.paints.size - 1, paint => paint + 1)
  held = drawn_tint(edit rng, palette, rng.sample(tints, 1 + rng.below(min(tints.size, 4))))
  good = swatch(palette, held, drawn_strengths(edit rng, palette))
  bad = match rng.below(3) {
    0 => swatch(palette, held, palette.paints.map(_ => 1.0))
    1 => swatch(palette, held, drawn_strengths(edit rng, palette))
    else => Reading { ..good, color: good.color.map(_ => color.Reflectance(rng.float())) }
  }

  expect misses_after(edit rng, palette, [good, good], [bad]).all(miss => miss <= 1.5)
}

test "each paint's bad swatch is outweighed, even if all of them have one" (seed: u32) {
  var rng = random.new(seed), good = List<Reading>(), bad = List<Reading>()
  palette = drawn_palette(edit rng, 3 + rng.below(4), 3)
  truth = drawn_strengths(edit rng, palette)
  for paint in 1..palette.paints.size {
    held = drawn_tint(edit rng, palette, [paint])
    good += [swatch(palette, held, truth), swatch(palette, held, truth)]
    bad.push(swatch(palette, held, truth.map(_ => 1.0)))
  }

  expect misses_after(edit rng, palette, good, bad).all(miss => miss <= 1.5)
}

test "a bad swatch with much of a paint doesn't outweigh two good ones with little" {
  truth = [1.0, 1.0, each(0.2, 3.0, 5.0, 8.0), 1.0]
  var rng = random.new(each(1, 2, 3))
  good = [100, 150].map(red => reading_of(0, [8_000, 1_600, red, 0], truth))
  bad = reading_of(0, [8_000, 1_600, 700, 0], [1.0; 4])
  expect misses_after(edit rng, zorn(), good, [bad]).all(miss => miss <= 1)
}

test "a measurement that's been corrected or forgotten leaves no trace" {
  truth = [1.0, 0.6, 1.8, 1.3]
  right = reading_of(1, [9, 2, 1, 0], truth)
  var careful = Strengths(4), careless = Strengths(4)
  careful.learn(zorn(), right)
  careless.learn(zorn(), Reading { ..right, color: [0.1, 0.1, 0.1] })
  careless.learn(zorn(), right)
  expect careless == careful
  careless.forget(zorn(), "m")
  expect careless == Strengths(4)
}

test "a paint that's only been seen alone, or not at all, is taken to be the teacher's" {
  var strengths = Strengths(4)
  strengths.learn(zorn(), reading_of(1, [0, 0, 5, 0], [1.0, 2.0, 2.0, 2.0]))
  strengths.learn(zorn(), reading_of(2, [9, 2, 0, 0], [1.0, 2.0, 2.0, 2.0]))
  expect strengths.factors[2..] == [1.0, 1.0] and strengths.evidence()[2] == 0
}

test "old readings make room for new ones, but a seldom used paint isn't forgotten" {
  truth = [1.0, 0.6, 1.8, 1.3]
  var strengths = learned(truth)
  for step in 10..80 {
    strengths.learn(zorn(), reading_of(step, [step, 9, 0, 0], truth))
  }

  expect counted(strengths.readings).size == 60 and strengths.agrees_with(truth, within: 0.03)
}

// Strengths after this many more readings, none of which has red or black.
fn long_used(count: Int) -> Strengths {
  var strengths = learned([1.0, 0.6, 1.8, 1.3])
  for step in 10..10 + count {
    strengths.learn(zorn(), reading_of(step, [step, 9, 0, 0], [1.0, 0.7, 1.0, 1.0]))
  }

  strengths
}

fn mistyped(step: Int) -> Reading {
  Reading { ..reading_of(step, [9, 2, 7, 1], [1.0, 1.0, 0.1, 1.0]), mixture: "mistyped" }
}

test "a reading that's taken back leaves no trace, even if it had pushed out another" {
  before = long_used(each(0, 54, 55, 56, 255, 300))
  var strengths = copy before
  for step in 2..5 { strengths.learn(zorn(), mistyped(step)) }
  expect strengths.factors != before.factors and strengths.readings.size <= 260

  for step in reverse 2..5 { strengths.forget_step(zorn(), "mistyped", step) }
  expect counted(strengths.readings) == counted(before.readings)
  expect strengths.factors == before.factors and strengths.evidence() == before.evidence()
}

test "nor does it leave one if another mixture has been measured since" {
  var careful = long_used(60), careless = copy careful
  careless.learn(zorn(), mistyped(2))
  later = reading_of(2, [9, 2, 0, 0], [1.0, 0.5, 1.0, 1.0])
  careful.learn(zorn(), later)
  careless.learn(zorn(), later)
  careless.forget_step(zorn(), "mistyped", 2)
  expect careless == careful
}

test "every step of the longest mixture can be taken back without a trace" {
  before = long_used(60)
  var strengths = copy before
  for step in 2..=200 { strengths.learn(zorn(), mistyped(step)) }
  for step in reverse 2..=200 { strengths.forget_step(zorn(), "mistyped", step) }
  expect counted(strengths.readings) == counted(before.readings)
}

test "deleting a mixture brings back the readings that it pushed out" {
  before = long_used(60)
  var strengths = copy before
  for step in 2..5 { strengths.learn(zorn(), mistyped(step)) }
  strengths.forget(zorn(), "mistyped")
  expect strengths == before and strengths.evidence()[0] == 60
}

test "whichever mixtures she deletes, it's as if she had only measured the others" (seed: u32) {
  var rng = random.new(seed), strengths = Strengths(4), others = List<Reading>()
  for step in 0..55 + rng.below(30) {
    // Red and black are rare, so that some old readings are kept for their sake.
    mg = [20, 1 + rng.below(9), rng.below(12) / 11, rng.below(12) / 11]
    reading = Reading { ..reading_of(step, mg, [1.0, 0.6, 1.8, 1.3]), mixture: "{rng.below(8)}" }
    strengths.learn(zorn(), reading)
    others.push(reading)
    if step >= 55 and rng.below(10) == 0 {
      deleted = "{rng.below(12)}"
      strengths.forget(zorn(), deleted)
      others.retain(known => known.mixture != deleted)
      expect strengths.readings.map(known => known.step) == others.map(known => known.step)
      expect strengths.factors == estimate(zorn(), counted(others))
    }
  }
}

test "any measurements give strengths in range" (swatches: [([u8; 4], [color.Reflectance; 3]); 3]) {
  var strengths = Strengths(4)
  for step, (amounts, measured) in swatches {
    held = amounts.map(amount => Micrograms(Int(amount).pow(5)))
    strengths.learn(zorn(), Reading { mixture: "m", step, held, color: measured })
  }

  expect strengths.factors.all(factor => 0.0499 < factor < 20.01)
}
