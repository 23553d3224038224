const wide = Bounds { low: -10.0, high: 10.0 }

test "it follows Rosenbrock's curved valley to the bottom" {
  found = minimize([-1.2, 1.0], [wide, wide], x => [10.0 * (x[1] - x[0] * x[0]), 1.0 - x[0]])
  expect found[0].is_near(1.0, 1e-4) and found[1].is_near(1.0, 1e-4)
}

test "when one value meets its bound, the other makes up for it" {
  bounds = [Bounds { low: 0.0, high: 1.0 }, wide]
  found = minimize([0.0, 0.0], bounds, x => [x[0] + x[1] - 5.0, 0.1 * (x[0] - 4.0)])
  expect found[0] == 1.0 and found[1].is_near(4.0, 1e-3)
}

test "a value that's fixed, or that makes no difference, stays where it is" {
  bounds = [Bounds { low: 2.0, high: 2.0 }, wide, wide]
  found = minimize([2.0, 3.0, 0.0], bounds, x => [x[0] + x[2]])
  expect found[0] == 2.0 and found[1] == 3.0 and found[2].is_near(-2.0, 1e-6)
}

test "no point of a grid beats it on a linear problem" (rows: [[i8; 3]; 3]) {
  compare_with_grid(rows)
}

test "it goes on along a narrow valley that begins at a bound" {
  compare_with_grid([[74, -22, 12], [75, -22, 12], [74, -22, 11]])
}

fn compare_with_grid(rows: [[i8; 3]; 3]) {
  bounds = Bounds { low: 0.0, high: 2.0 }
  found = minimize([0.0, 0.0], [bounds, bounds], x => linear_errors(rows, x))
  expect found.all(value => 0.0 <= value <= 2.0)
  cost = sum_of_squares(linear_errors(rows, found))
  for i in 0..=8 {
    for j in 0..=8 {
      expect cost
        <= sum_of_squares(linear_errors(rows, [F64(i) / 4.0, F64(j) / 4.0])) * 1.001 + 1e-6
    }
  }
}

fn linear_errors(rows: [[i8; 3]], x: [F64]) -> List<F64> {
  rows.map(row => F64(row[0]) * x[0] + F64(row[1]) * x[1] - F64(row[2]))
}
