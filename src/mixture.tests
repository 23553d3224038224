import bytes
import ./dabs { Dabs }
import ./mixture_v1 { Forecast }
import ./samples { flesh, full_kit, mixture_of }

// A step that wasn't predicted to match.
fn Mixture.record(edit self, edit kit: Kit, keep_mg: Int?, counts: [DabCount]) {
  @take_step(edit kit, keep_mg, counts, is_predicted_to_match: false)
}

test "the last dab can be used, and no more" {
  var kit = full_kit(), mixed = mixture_of([10, 0, 0, 0])
  mixed.record(edit kit, none, [0, 500, 0, 0])
  expect mixed.record(edit kit, none, [1, 1, 0, 0]) fails error.Error { status: 409, .. }
  expect kit.tubes.map(tube => tube.count) == [500, 0, 500, 500]
}

test "a mixture has at most 200 steps" {
  var kit = full_kit(), mixed = mixture_of([10, 0, 0, 0])
  for _ in 1..200 { mixed.record(edit kit, none, [1, 0, 0, 0]) }
  expect mixed.record(edit kit, none, [1, 0, 0, 0]) fails error.Error { status: 409, .. }
}

test "a match takes a measurement within the tolerance, and ends the mixture" {
  var kit = full_kit(), mixed = mixture_of([10, 4, 2, 0])
  expect not mixed.is_matched()
  mixed.measure([0.34, 0.51, 0.8085], Moment.epoch())
  expect mixed.measurement?.distance == 1.01 and not mixed.is_matched()
  mixed.measure([0.34, 0.51, 0.808], Moment.epoch())
  expect mixed.measurement?.distance == 1 and mixed.is_matched()

  expect mixed.record(edit kit, none, [1, 0, 0, 0]) fails error.Error { status: 409, .. }
  expect mixed.measure([0.0, 0.0, 0.0], Moment.epoch()) fails error.Error { status: 409, .. }
}

test "an undo restores the recipe and the kit, and leaves no measurement" {
  var kit = full_kit(), mixed = mixture_of([10, 4, 1, 0])
  mixed.measure([0.5, 0.5, 0.5], Moment.epoch())
  mixed.record(edit kit, each(none, some(0), some(777)), [3, 0, 70, 0])
  if each(false, true) { mixed.measure([0.2, 0.2, 0.5], Moment.epoch()) }
  mixed.undo(edit kit)
  first = mixture_of([10, 4, 1, 0])
  expect Mixture { ..mixed, progress: Progress {} } == Mixture { ..first, progress: Progress {} }
  expect mixed.progress.notes == first.progress.notes and kit == full_kit()
  expect mixed.progress.last_measurement?.color == [0.5, 0.5, 0.5]
  expect mixed.undo(edit kit) fails error.Error { status: 409, .. }
}

test "a step that's taken back doesn't count toward the 200" {
  var kit = full_kit(), mixed = mixture_of([10, 0, 0, 0])
  for _ in 1..200 { mixed.record(edit kit, none, [1, 0, 0, 0]) }
  mixed.undo(edit kit)
  mixed.record(edit kit, none, [0, 1, 0, 0])
  expect mixed.recipe.steps.size == 200
}

test "a step can't be taken out of a saved recipe" {
  var kit = full_kit(), mixed = mixture_of([10, 4, 0, 0])
  mixed.record(edit kit, none, [0, 0, 2, 0])
  mixed.measure(flesh().color, Moment.epoch())
  expect mixed.undo(edit kit) fails error.Error { status: 409, .. }
}

test "after a restock, dabs only go back in a tube that has their weight and room for them" {
  var kit = full_kit(), mixed = mixture_of([10, 4, 0, 0])
  mixed.record(edit kit, none, [1, 0, 70, 0])
  for red in [Dabs {}, Dabs { count: 5, each_mg: 51 }, Dabs { count: 9_931, each_mg: 50 }] {
    kit.tubes[2] = red
    before = (mixed, kit)
    expect mixed.undo(edit kit) fails error.Error { status: 409, .. }
    expect (mixed, kit) == before
  }

  // The tubes that the step didn't use may have changed in any way.
  kit.tubes[1] = Dabs {}
  kit.tubes[2].count = 9_930
  kit.tubes[3].each_mg = 7
  mixed.undo(edit kit)
  expect kit.tubes.map(tube => (tube.count, tube.each_mg))
    == [(500, 200), (0, 0), (10_000, 50), (500, 7)]
}

fn reopened(stored: MixtureV1) -> Mixture {
  var row = List<u8>()
  bytes.write_row(stored, edit row)
  bytes.read_row<Mixture>(row) else panic("it can be read")
}

test "a mixture that an earlier build stored has the same progress, before and after an undo" {
  var kit = full_kit(), mixed = mixture_of([10, 4, 1, 0])
  mixed.measure([0.5, 0.5, 0.5], Moment.epoch())
  first = mixed.measurement
  mixed.take_step(edit kit, none, [1, 0, 0, 0], is_predicted_to_match: true)
  mixed.measure([0.4, 0.5, 0.6], Moment.epoch())
  second = mixed.measurement
  mixed.record(edit kit, none, [1, 0, 0, 0])
  mixed.undo(edit kit)
  var stored = MixtureV1 {
    palette: "zorn",
    target: flesh(),
    recipe: mixed.recipe,
    forecasts: [
      Forecast { before: none, is_match: false },
      Forecast { before: first, is_match: true },
    ],
    before_undo: second,
  }

  expect reopened(stored) == mixed

  // That build left `before_undo` as it was when she measured again.
  mixed.measure([0.3, 0.5, 0.6], Moment.epoch())
  stored.measurement = mixed.measurement
  expect reopened(stored) == mixed
}

test "steps that were recorded before the coach had its warning aren't idle, and can be taken back" {
  near: Color = [0.34, 0.51, 0.85]
  var kit = full_kit(), earlier = mixture_of([10, 4, 1, 0])
  for _ in 0..2 {
    earlier.take_step(edit kit, none, [1, 0, 0, 0], is_predicted_to_match: true)
  }

  earlier.measure(near, Moment.epoch())
  Mixture { palette, target, recipe, measurement, .. } = earlier
  var mixed = reopened(MixtureV1 { palette, target, recipe, measurement })
  expect not mixed.progress.is_stalled(target)
  for is_stalled in [false, true] {
    mixed.take_step(edit kit, none, [1, 0, 0, 0], is_predicted_to_match: true)
    mixed.measure(near, Moment.epoch())
    expect mixed.progress.is_stalled(target) == is_stalled
  }

  for _ in 0..3 { mixed.undo(edit kit) }
  expect mixed.recipe.steps.size == 2 and mixed.progress.last_measurement is none
}
