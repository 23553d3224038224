import ./dabs { Dabs }
import ./samples { flesh, full_kit, mixture_of }
import ./target { Tolerance }

test "the last dab can be used, and no more" {
  var kit = full_kit(), mixed = mixture_of([10, 0, 0, 0])
  mixed.take_step(edit kit, none, [0, 500, 0, 0])
  expect mixed.take_step(edit kit, none, [1, 1, 0, 0]) fails error.Error { status: 409, .. }
  expect kit.tubes.map(tube => tube.count) == [500, 0, 500, 500]
}

test "a mixture has at most 200 steps" {
  var kit = full_kit(), mixed = mixture_of([10, 0, 0, 0])
  for _ in 1..200 { mixed.take_step(edit kit, none, [1, 0, 0, 0]) }
  expect mixed.take_step(edit kit, none, [1, 0, 0, 0]) fails error.Error { status: 409, .. }
}

test "a match takes a measurement within the tolerance, and ends the mixture" {
  var kit = full_kit(), mixed = mixture_of([10, 4, 2, 0])
  expect not mixed.is_matched()
  mixed.measure([0.34, 0.51, 0.8085], Moment.epoch())
  expect mixed.measurement?.distance == 1.01 and not mixed.is_matched()
  mixed.measure([0.34, 0.51, 0.808], Moment.epoch())
  expect mixed.measurement?.distance == 1 and mixed.is_matched()

  expect mixed.take_step(edit kit, none, [1, 0, 0, 0]) fails error.Error { status: 409, .. }
  expect mixed.measure([0.0, 0.0, 0.0], Moment.epoch()) fails error.Error { status: 409, .. }
}

test "an undo restores the recipe and the kit, and leaves no measurement" {
  var kit = full_kit(), mixed = mixture_of([10, 4, 1, 0])
  mixed.measure([0.5, 0.5, 0.5], Moment.epoch())
  mixed.take_step(edit kit, each(none, some(0), some(777)), [3, 0, 70, 0])
  if each(false, true) { mixed.measure([0.2, 0.2, 0.5], Moment.epoch()) }
  mixed.undo(edit kit)
  expect Mixture { ..mixed, before_undo: none } == mixture_of([10, 4, 1, 0]) and kit == full_kit()
  expect mixed.last_measurement()?.color == [0.5, 0.5, 0.5]
  expect mixed.undo(edit kit) fails error.Error { status: 409, .. }
}

// Measured at the first distance, and then at each of the others after a step that should match.
fn promised_twice(tolerance: Tolerance, distances: [Distance; 3]) -> Mixture {
  var kit = full_kit()
  var mixed = start("zorn", Target { ..flesh(), tolerance }, edit kit, [10, 4, 1, 0])
  for at, distance in distances {
    if at > 0 {
      mixed.take_step(edit kit, none, [1, 0, 0, 0], is_predicted_to_match: true)
    }

    mixed.measurement = Measurement { color: flesh().color, distance, measured_at: Moment.epoch() }
  }

  mixed
}

test "a step is idle if it misses, and changes her distance by less than the least gain either way" {
  expect promised_twice(1, [2, 2.49, 2]).is_stalled()
  expect not promised_twice(1, each([2, 2.5, 2.5], [2.5, 2, 2], [2, 2, 2.5], [2, 2, 1.5]))
    .is_stalled()
  expect promised_twice(0.25, [2, 2.12, 2]).is_stalled()
  expect not promised_twice(0.25, [2, 2.13, 2.13]).is_stalled()
  expect not promised_twice(1, [1.1, 1.1, 1]).is_stalled()
}

test "steps that an earlier version recorded aren't idle, and can be taken back" {
  var kit = full_kit(), mixed = promised_twice(1, [2, 2, 2])
  mixed.forecasts = []
  latest = mixed.measurement else panic("it's been measured")
  expect not mixed.is_stalled()
  for is_stalled in [false, true] {
    mixed.take_step(edit kit, none, [1, 0, 0, 0], is_predicted_to_match: true)
    mixed.measurement = latest
    expect mixed.is_stalled() == is_stalled
  }

  for _ in 0..3 { mixed.undo(edit kit) }
  expect mixed.recipe.steps.size == 2 and mixed.last_measurement() is none
}

test "a step that's taken back doesn't count toward the 200" {
  var kit = full_kit(), mixed = mixture_of([10, 0, 0, 0])
  for _ in 1..200 { mixed.take_step(edit kit, none, [1, 0, 0, 0]) }
  mixed.undo(edit kit)
  mixed.take_step(edit kit, none, [0, 1, 0, 0])
  expect mixed.recipe.steps.size == 200
}

test "a step can't be taken out of a saved recipe" {
  var kit = full_kit(), mixed = mixture_of([10, 4, 0, 0])
  mixed.take_step(edit kit, none, [0, 0, 2, 0])
  mixed.measure(flesh().color, Moment.epoch())
  expect mixed.undo(edit kit) fails error.Error { status: 409, .. }
}

test "after a restock, dabs only go back in a tube that has their weight and room for them" {
  var kit = full_kit(), mixed = mixture_of([10, 4, 0, 0])
  mixed.take_step(edit kit, none, [1, 0, 70, 0])
  for red in [Dabs {}, Dabs { count: 5, each_mg: 51 }, Dabs { count: 9_931, each_mg: 50 }] {
    kit.tubes[2] = red
    before = (mixed, kit)
    expect mixed.undo(edit kit) fails error.Error { status: 409, .. }
    expect (mixed, kit) == before
  }

  // The tubes that the step didn't use may have changed in any way.
  kit.tubes[1] = Dabs {}
  kit.tubes[2].count = 9_930
  kit.tubes[3].each_mg = 7
  mixed.undo(edit kit)
  expect kit.tubes.map(tube => (tube.count, tube.each_mg))
    == [(500, 200), (0, 0), (10_000, 50), (500, 7)]
}
