// Finds the values, each within its bounds, that make a list of errors smallest. It uses
// Levenberg and Marquardt's method, so it finds a local minimum near where it starts.

const max_rounds = 40

// It stops after two rounds in a row that each remove less than this share of the squared error.
// One isn't enough, since a slight move can free a value from its bound for the next round.
const least_progress = 1e-5

pub data Bounds { low: F64, high: F64 }

pub fn sum_of_squares(values: [F64]) -> F64 { dot(values, values) }

// `errors_at` is also called a hair above a value's upper bound, but never below its lower one.
pub fn minimize(start: [F64], bounds: [Bounds], errors_at: fn([F64]) -> List<F64>) -> List<F64> {
  require start.size == bounds.size

  var point = copy start, errors = errors_at(start), damping = 1e-4, was_slow = false
  for _ in 0..max_rounds {
    cost = sum_of_squares(errors)
    model = linearize(point, errors, bounds, errors_at)

    // More damping gives a shorter step, for which the linear model is more accurate.
    loop {
      next = model.step_from(point, bounds, damping)

      // If a slope is so slight that its square underflows, the step may not be a number.
      if every i, value in next { bounds[i].low <= value <= bounds[i].high } {
        next_errors = errors_at(next)
        if sum_of_squares(next_errors) < cost {
          point = next
          errors = next_errors
          break
        }
      }

      damping *= 10.0
      if damping > 1e6 { return point }
    }

    is_slow = cost - sum_of_squares(errors) < cost * least_progress
    if is_slow and was_slow { break }
    was_slow = is_slow
    damping = max(damping / 10.0, 1e-9)
  }

  point
}

// The normal equations: the best step solves `curvature` × step = `downhill`.
data LinearModel { curvature: List<List<F64>>, downhill: List<F64> }

fn linearize(
  point: [F64],
  errors: [F64],
  bounds: [Bounds],
  errors_at: fn([F64]) -> List<F64>,
) -> LinearModel {
  var slopes = List<List<F64>>(), nudged = copy point
  for i, value in point {
    if bounds[i].low == bounds[i].high {
      slopes.push(List.filled(errors.size, 0.0))
      continue
    }

    nudge = 1e-6 * (1.0 + value.abs())
    nudged[i] = value + nudge
    moved = errors_at(nudged)
    nudged[i] = value
    slopes.push(List.filled_by(errors.size, row => (moved[row] - errors[row]) / nudge))
  }

  LinearModel {
    curvature: slopes.map(a => slopes.map(b => dot(a, b))),
    downhill: slopes.map(slope => -dot(slope, errors)),
  }
}

// A value that would cross a bound is held there, and the others are solved for again.
fn LinearModel.step_from(self, point: [F64], bounds: [Bounds], damping: F64) -> List<F64> {
  var next = copy point, free = List<Size>()
  for i, value in point {
    has_room = if @downhill[i] > 0.0 { value < bounds[i].high } else { value > bounds[i].low }
    if has_room and @curvature[i][i] > 0.0 { free.push(i) }
  }

  loop {
    moved = List.filled_by(point.size, i => next[i] - point[i])
    step = solve(
      free.map(i => free.map(j => @curvature[i][j] * if i == j { 1.0 + damping } else { 1.0 })),
      free.map(i => @downhill[i] - dot(@curvature[i], moved)),
    )

    // Of those that cross a bound, this finds the first to reach it.
    var first: (Size, F64)? = none, earliest = 1.0
    for at, i in free {
      limit = if step[at] > 0.0 { bounds[i].high } else { bounds[i].low }
      share = (limit - point[i]) / step[at]
      if step[at] != 0.0 and share <= earliest {
        first = (at, limit)
        earliest = share
      }
    }

    (held, limit) = first else {
      for at, i in free { next[i] += step[at] }
      return next
    }

    next[free.remove(held)] = limit
  }
}

// Gaussian elimination. The matrix is symmetric and positive definite, so it needs no pivoting.
fn solve(take matrix: List<List<F64>>, take values: List<F64>) -> List<F64> {
  size = values.size
  for pivot in 0..size {
    for row in pivot + 1..size {
      factor = matrix[row][pivot] / matrix[pivot][pivot]
      for column in pivot..size { matrix[row][column] -= factor * matrix[pivot][column] }
      values[row] -= factor * values[pivot]
    }
  }

  for row in reverse 0..size {
    values[row] = (values[row] - dot(matrix[row][row + 1..], values[row + 1..])) / matrix[row][row]
  }

  values
}

fn dot(a: [F64], b: [F64]) -> F64 {
  require a.size == b.size

  var total = 0.0
  for i in 0..a.size { total += a[i] * b[i] }
  total
}
