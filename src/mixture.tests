import ./samples { full_kit, mixture_of }

test "the last dab can be used, and no more" {
  var kit = full_kit(), mixed = mixture_of([10, 0, 0, 0])
  mixed.take_step(edit kit, none, [0, 500, 0, 0])
  expect mixed.take_step(edit kit, none, [1, 1, 0, 0]) fails error.Error { status: 409, .. }
  expect kit.tubes.map(tube => tube.count) == [500, 0, 500, 500]
}

test "a mixture has at most 200 steps" {
  var kit = full_kit(), mixed = mixture_of([10, 0, 0, 0])
  for _ in 1..200 { mixed.take_step(edit kit, none, [1, 0, 0, 0]) }
  expect mixed.take_step(edit kit, none, [1, 0, 0, 0]) fails error.Error { status: 409, .. }
}

test "a match takes a measurement within the tolerance, and ends the mixture" {
  var kit = full_kit(), mixed = mixture_of([10, 4, 2, 0])
  expect not mixed.is_matched()
  mixed.measure([0.34, 0.51, 0.8085], Moment.epoch())
  expect mixed.measurement?.distance == 1.01 and not mixed.is_matched()
  mixed.measure([0.34, 0.51, 0.808], Moment.epoch())
  expect mixed.measurement?.distance == 1 and mixed.is_matched()

  expect mixed.take_step(edit kit, none, [1, 0, 0, 0]) fails error.Error { status: 409, .. }
  expect mixed.measure([0.0, 0.0, 0.0], Moment.epoch()) fails error.Error { status: 409, .. }
}
