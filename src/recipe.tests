import ./dabs { DabCount, DabWeight }

fn dabs_of(counts: [Int], each_mg: Int) -> List<Dabs> {
  counts.map(count => Dabs { count, each_mg })
}

test "a spoonful takes its share of each paint, and the rest is set aside" {
  var recipe = Recipe(3)
  recipe.record(Move { dabs: dabs_of([20, 10, 0], 100) })
  recipe.record(Move { keep_mg: 1_000, dabs: dabs_of([0, 0, 2], 50) })
  expect recipe.held == [666_666, 333_334, 100_000]
  expect recipe.steps[0].set_aside == [0, 0, 0]
  expect recipe.steps[1].set_aside == [1_333_334, 666_666, 0]
}

test "a clean start sets aside all of each paint" {
  var recipe = Recipe(3)
  recipe.record(Move { dabs: dabs_of([20, 10, 0], 100) })
  recipe.record(Move { keep_mg: 1_000, dabs: dabs_of([0, 0, 0], 100) })
  recipe.record(Move { keep_mg: 0, dabs: dabs_of([1, 0, 2], 50) })
  expect recipe.held == [50_000, 0, 100_000]
  expect recipe.steps[2].set_aside == [666_666, 333_334, 0]
}

test "a portion may be nothing, and is less than everything" {
  var recipe = Recipe(1)
  expect not recipe.can_keep(each(0, 1))
  recipe.record(Move { dabs: dabs_of([3], 100) })
  expect recipe.can_keep(0) and recipe.can_keep(1) and recipe.can_keep(299)
  expect not recipe.can_keep(each(Int.min_value(), -1, 300, Int.max_value()))
}

test "the heaviest mixture can be divided" {
  var recipe = Recipe(16)
  for _ in 0..200 { recipe.record(Move { dabs: dabs_of([10_000; 16], 10_000) }) }
  recipe.record(Move { keep_mg: 319_999_999_999, dabs: dabs_of([0; 16], 0) })
  expect recipe.weight_mg() == 319_999_999_999
  _ = recipe.take_back()
  expect recipe.weight_mg() == 320_000_000_000
}

data Attempt { keep_mg: u16, counts: [DabCount; 3], each_mg: DabWeight }

test "the weights agree with a kitchen scale" (attempts: List<Attempt>) {
  var recipe = Recipe(3), in_bowl_mg = 0, set_aside_mg = 0
  for attempt in attempts {
    var move = Move { dabs: dabs_of(attempt.counts, attempt.each_mg) }
    if attempt.keep_mg < in_bowl_mg {
      move.keep_mg = attempt.keep_mg
      set_aside_mg += in_bowl_mg - attempt.keep_mg
      in_bowl_mg = attempt.keep_mg
    }

    in_bowl_mg += attempt.counts.sum(count => count * attempt.each_mg)
    recipe.record(move)
    expect recipe.weight_mg() == in_bowl_mg and recipe.held.sum() == in_bowl_mg * 1_000
    expect recipe.steps.sum(step => step.set_aside.sum()) == set_aside_mg * 1_000
  }
}

test "taking steps back gives each earlier recipe, to the microgram" (attempts: List<Attempt>) {
  var recipe = Recipe(3), earlier = List<(Recipe, Move)>()
  for attempt in attempts {
    var move = Move { dabs: dabs_of(attempt.counts, attempt.each_mg) }
    if recipe.can_keep(attempt.keep_mg) { move.keep_mg = attempt.keep_mg }
    earlier.push((recipe, move))
    recipe.record(move)
  }

  for (was, move) in reverse earlier {
    expect recipe.take_back() == move
    expect recipe == was
  }
}
