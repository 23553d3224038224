// Follows a mixture's measurements from step to step, to tell when her steps have stopped helping.
import ./mixture { Measurement }
import ./target { Target }

// The measurement that a step followed, and what the model made of the step at the time.
pub data StepNote { before: Measurement?, was_predicted_to_match: Bool }

// `notes` has one for each step, in order, except for any first steps that an earlier version
// recorded. `last_measurement` is the one that her next step would follow: her latest since the
// last step that she hasn't taken back.
pub data Progress { notes: List<StepNote> = [], last_measurement: Measurement? = none }

pub fn Progress.note_step(edit self, was_predicted_to_match: Bool) {
  @notes.push(StepNote { before: @last_measurement.take(), was_predicted_to_match })
}

// It's then as if she had never recorded the step.
pub fn Progress.undo(edit self) { @last_measurement = @notes.pop()?.before }

// Whether her last two steps were both idle.
pub fn Progress.is_stalled(self, target: Target) -> Bool {
  // It goes by the measurements before, between and after the two steps. A gap is less than the
  // least gain if it's under both 0.5 and half the tolerance.
  claim result
    == (@notes.size >= 2
      and @notes[@notes.size - 2] is StepNote { before: some(first), was_predicted_to_match: true }
      and @notes[@notes.size - 1] is StepNote { before: some(second), was_predicted_to_match: true }
      and @last_measurement is some(third)
      and every (was, now) in [(first, second), (second, third)] {
        gap = max(now.distance - was.distance, was.distance - now.distance)
        now.distance > target.tolerance and gap < 0.5 and gap + gap < target.tolerance
      })

  [earlier, later] = @notes.last_items(2) else return false
  earlier.is_idle(later.before, target) and later.is_idle(@last_measurement, target)
}

// The step was predicted to match, but it missed, and changed her distance by too little to see.
fn StepNote.is_idle(self, after: Measurement?, target: Target) -> Bool {
  (some(was), some(now)) = (@before, after) else return false
  @was_predicted_to_match
    and not target.accepts(now.distance)
    and (now.distance - was.distance).abs() < target.least_gain()
}
