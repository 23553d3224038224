import ./color { Distance }
import ./samples { flesh }
import ./target { Tolerance }

// Measured at the first distance, and then at each of the others after a step that should match.
fn stalls(tolerance: Tolerance, distances: [Distance; 3]) -> Bool {
  var progress = Progress {}
  for at, distance in distances {
    progress.note_step(was_predicted_to_match: at > 0)
    progress.last_measurement = Measurement {
      color: flesh().color,
      distance,
      measured_at: Moment.epoch(),
    }
  }

  progress.is_stalled(Target { ..flesh(), tolerance })
}

test "a step is idle if it misses, and changes her distance by less than the least gain either way" {
  expect stalls(1, [2, 2.49, 2])
  expect not stalls(1, each([2, 2.5, 2.5], [2.5, 2, 2], [2, 2, 2.5], [2, 2, 1.5]))
  expect stalls(0.25, [2, 2.12, 2])
  expect not stalls(0.25, [2, 2.13, 2.13])
  expect not stalls(1, [1.1, 1.1, 1])
}
