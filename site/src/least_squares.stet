// The Levenberg-Marquardt method, for small problems that start near their answer.

const rounds = 10
const nudge = 1e-5

// Adjusts the values to make the sum of the squared errors small. It never makes that sum larger.
pub fn minimize(take start: List<F64>, errors_of: fn([F64]) -> List<F64>) -> List<F64> {
  claim result.size == start.size

  var values = start, damping = 1e-3
  var errors = errors_of(values)
  for _ in 0..rounds {
    slopes = List.filled_by(values.size, changed => {
      var nudged = copy values
      nudged[changed] += nudge
      moved = errors_of(nudged)
      List.filled_by(errors.size, i => (moved[i] - errors[i]) / nudge)
    })

    step = damped_step(slopes, errors, damping)
    tried = List.filled_by(values.size, i => values[i] - step[i])
    tried_errors = errors_of(tried)
    gain = 1.0 - dot(tried_errors, tried_errors) / dot(errors, errors)
    if gain > 0.0 {
      (values, errors, damping) = (tried, tried_errors, damping / 10.0)
      if gain < 0.01 { break }
    } else {
      damping *= 30.0
    }
  }

  values
}

fn damped_step(slopes: [List<F64>], errors: [F64], damping: F64) -> List<F64> {
  var rows = slopes.map(slope => slopes.map(other => dot(slope, other)) + [dot(slope, errors)])
  for i in 0..rows.size { rows[i][i] += damping * (rows[i][i] + 1.0) }
  solve(rows)
}

// Each row is an equation, which ends in its total. These are positive definite, so no row has to
// be swapped.
fn solve(take equations: List<List<F64>>) -> List<F64> {
  var rows = equations
  size = rows.size
  for lead in 0..size {
    for row in 0..size {
      if row == lead { continue }
      factor = rows[row][lead] / rows[lead][lead]
      for column in lead..=size { rows[row][column] -= factor * rows[lead][column] }
    }
  }

  List.filled_by(size, i => rows[i][size] / rows[i][i])
}

fn dot(a: [F64], b: [F64]) -> F64 {
  var sum = 0.0
  for i in 0..a.size { sum += a[i] * b[i] }
  sum
}

test "minimizing finds where a circle meets a line" {
  found = minimize([5.0, 5.0], v => [v[0] * v[0] + v[1] * v[1] - 25.0, v[1] - v[0] - 1.0])
  expect found[0].is_near(3.0, 1e-6) and found[1].is_near(4.0, 1e-6)
}
