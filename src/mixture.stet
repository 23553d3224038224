// One attempt by a student to match a target.
import error
import json { Json }
import server/store
import ./color { Color, Distance }
import ./dabs { DabCount, Dabs }
import ./kit { Kit }
import ./mixture_v1 { MixtureV1 }
import ./progress { Progress, StepNote }
import ./recipe { Move, Recipe, Step }
import ./target { Target }

pub const max_steps = 200

// How much paint a student needs, in milligrams.
pub type Need = Int where 1 <= it <= 1_000_000, "must be from 1 to 1000000"

// `distance` is from the target.
pub data Measurement is Json { color: Color, distance: Distance, measured_at: Moment }

// It has its own copy of the target, which the teacher may withdraw. `measurement` is of the
// mixture as it is now, so it's none after each step or undo.
pub type Mixture {
  pub readonly palette: Text,
  pub readonly target: Target,
  pub readonly recipe: Recipe,
  pub readonly measurement: Measurement? = none,
  pub readonly need_mg: Need? = none,
  pub readonly progress: Progress = Progress {},
}
  // Whenever she can be advised, the warning goes by the same measurement as the advice.
  claim @measurement is none or @progress.last_measurement == @measurement
  // Only a measurement can confirm a match.
  claim every method except [measure] {
    if @is_matched() { (old self).is_matched() }
  }
  claim every method { identical(@recipe, old @recipe) or @measurement is none }
  // A saved recipe never changes.
  claim every method {
    if (old self).is_matched() { identical(self, old self) }
  }

pub Mixture is store.Row {
  version = 2
  fn upgrade(take old: MixtureV1) -> Mixture {
    progress = old.progress()
    MixtureV1 { palette, target, recipe, measurement, need_mg, .. } = take old
    Mixture { palette, target, recipe, measurement, need_mg, progress }
  }
}

// The measurement that showed a match, if there's been one.
pub fn Mixture.confirmation(self) -> Measurement? {
  latest = try @measurement
  if @target.accepts(latest.distance) { latest } else { none }
}

pub fn Mixture.is_matched(self) -> Bool { @confirmation() is not none }

// How much more paint she needs than the mixture holds, or none if it has no amount.
pub fn Mixture.short_mg(self) -> Int? {
  claim @is_short_by(result, @recipe.held.sum())

  @short_mg_at(@recipe.weight_mg())
}

// The same, if the mixture came to weigh this much.
pub fn Mixture.short_mg_at(self, weight_mg: Int) -> Int? { max((try @need_mg) - weight_mg, 0) }

// What she's told is exactly the amount less this weight, or 0 if it's enough. With no amount,
// she's told nothing.
pub spec fn Mixture.is_short_by(self, told_mg: Int?, micrograms: Int) -> Bool {
  need_mg = @need_mg else return told_mg is none
  missing = need_mg * 1_000 - micrograms
  told_mg is some(mg) and mg * 1_000 == if missing > 0 { missing } else { 0 }
}

// A mixture begins with the student's own first guess, so there's always a color to measure.
pub fn start(
  palette_id: Str,
  target: Target,
  edit kit: Kit,
  counts: [DabCount],
  need_mg: Need? = none,
) -> Mixture {
  claim if succeeds { result.measurement is none and result.need_mg == need_mg }

  var mixture = Mixture { palette: palette_id, target, recipe: Recipe(kit.tubes.size), need_mg }
  mixture.take_step(edit kit, keep_mg: none, counts: counts, is_predicted_to_match: false)
  mixture
}

// Records what the student did, whether or not it was suggested, and takes the dabs from her kit.
// The prediction needs her palette, so `Bench.take_step` makes it.
pub fn Mixture.take_step(
  edit self,
  edit kit: Kit,
  keep_mg: Int?,
  counts: [DabCount],
  is_predicted_to_match: Bool,
) {
  require counts.size == kit.tubes.size == @recipe.held.size
  claim succeeds == allows_step(old self, old kit, keep_mg, counts)
  claim if fails { identical(self, old self) and identical(kit, old kit) }

  claim @palette == old @palette and @target == old @target and @need_mg == old @need_mg
  claim if succeeds {
    @recipe.steps.size > 0 and @recipe.steps[..@recipe.steps.size - 1] == old @recipe.steps
  }

  claim if succeeds {
    note = StepNote {
      before: old @progress.last_measurement,
      was_predicted_to_match: is_predicted_to_match,
    }

    @progress.last_measurement is none and identical(@progress.notes, old @progress.notes + [note])
  }

  // It then weighs what was kept plus what was added.
  claim if succeeds {
    kept = if keep_mg is some(mg) { mg * 1_000 } else { (old @recipe).held.sum() }
    @recipe.held.sum() == kept + (old kit).mg_of(counts) * 1_000
  }

  // Each dab that leaves the kit is in the recipe, at its weight.
  claim if succeeds {
    @recipe.steps.size == old @recipe.steps.size + 1
      and @recipe.steps.last() is some(step)
      and step.move.keep_mg == keep_mg
      and step.move.dabs.size == kit.tubes.size == counts.size
      and every paint in 0..counts.size {
        step.move.dabs[paint].count == counts[paint]
          and step.move.dabs[paint].each_mg == (old kit).tubes[paint].each_mg
          and kit.tubes[paint].count == (old kit).tubes[paint].count - counts[paint]
          and kit.tubes[paint].each_mg == (old kit).tubes[paint].each_mg
      }
  }

  claim if succeeds {
    accounts_for(@recipe.steps[old @recipe.steps.size..], old kit, kit)
  }

  @check_step(kit, keep_mg, counts)
  @recipe.record(Move { keep_mg, dabs: kit.dabs(counts) })
  @measurement = none
  @progress.note_step(is_predicted_to_match)
  kit.use_up(counts)
}

// Refuses a step that her mixture or her kit doesn't allow.
pub fn Mixture.check_step(self, kit: Kit, keep_mg: Int?, counts: [DabCount]) {
  claim succeeds == allows_step(self, kit, keep_mg, counts)

  @check_unfinished()
  if @recipe.steps.size >= max_steps {
    fail error.conflict("a mixture has at most {max_steps} steps", code: "too_many_steps")
  }

  if keep_mg is some(mg) and not @recipe.can_keep(mg) {
    fail error.conflict("keep_mg must be less than the mixture weighs", code: "nothing_set_aside")
  }

  // Without a dab, keeping it all would change nothing, and a clean start would leave nothing.
  if keep_mg is none | some(0) and counts.all(count => count == 0) {
    fail error.with_field(error.bad_request("needs at least one dab"), "add")
  }

  if not kit.has(counts) {
    fail error.conflict("your kit doesn't have that many dabs", code: "not_enough_paint")
  }
}

// Each tube has lost exactly these steps' dabs, which were recorded at that tube's weight.
pub fn accounts_for(steps: [Step], was: Kit, now: Kit) -> Bool {
  now.tubes.size == was.tubes.size
    and steps.all(step => step.move.dabs.size == was.tubes.size)
    and every paint, tube in was.tubes {
      tube.count - now.tubes[paint].count == steps.sum(step => Int(step.move.dabs[paint].count))
        and now.tubes[paint].each_mg == tube.each_mg
        and steps.all(step => step.move.dabs[paint].each_mg == tube.each_mg)
    }
}

pub spec fn allows_step(mixed: Mixture, kit: Kit, keep_mg: Int?, counts: [DabCount]) -> Bool {
  adds_a_dab = counts.any(count => count > 0)
  does_something = if keep_mg is some(mg) {
    0 <= mg * 1_000 < mixed.recipe.held.sum() and (mg > 0 or adds_a_dab)
  } else {
    adds_a_dab
  }

  does_something
    and not mixed.is_matched()
    and mixed.recipe.steps.size < 200
    and counts.size == kit.tubes.size
    and every paint, count in counts { count <= kit.tubes[paint].count }
}

// Takes back the last step, and puts its dabs back in the student's kit.
pub fn Mixture.undo(edit self, edit kit: Kit) {
  claim succeeds == allows_undo(old self, old kit)
  claim if fails { identical(self, old self) and identical(kit, old kit) }

  claim @palette == old @palette and @target == old @target and @need_mg == old @need_mg
  claim if succeeds {
    @measurement is none
      and @recipe.steps == (old @recipe.steps)[..old @recipe.steps.size - 1]
      and gives_back((old @recipe.steps)[@recipe.steps.size].move.dabs, old kit, kit)
  }

  // As far as the warning goes, it's as if she had never recorded the step.
  claim if succeeds and (old @progress.notes).last() is some(undone) {
    identical(@progress.notes + [undone], old @progress.notes)
      and identical(@progress.last_measurement, undone.before)
  }

  @check_unfinished()
  if @recipe.steps.size <= 1 {
    fail error.conflict("your first dabs can't be taken back", code: "nothing_to_undo")
  }

  if not kit.can_put_back(@recipe.steps[@recipe.steps.size - 1].move.dabs) {
    fail error.conflict(
      "this step's dabs need tubes with the same dab_mg and room for them, so put your kit first",
      code: "kit_changed",
    )
  }

  kit.put_back(@recipe.take_back().dabs)
  @measurement = none
  @progress.undo()
}

pub spec fn allows_undo(mixed: Mixture, kit: Kit) -> Bool {
  not mixed.is_matched()
    and mixed.recipe.steps.size > 1
    and mixed.recipe.steps.last() is some(step)
    and step.move.dabs.size == kit.tubes.size
    and every paint, dabs in step.move.dabs {
      if dabs.count > 0 {
        dabs.each_mg == kit.tubes[paint].each_mg and kit.tubes[paint].count + dabs.count <= 10_000
      }
    }
}

// Each tube has gained exactly these dabs, and any that it gained weigh what its own do.
pub fn gives_back(returned: [Dabs], was: Kit, now: Kit) -> Bool {
  now.tubes.size == was.tubes.size == returned.size and every paint, tube in was.tubes {
    now.tubes[paint].count == tube.count + returned[paint].count
      and now.tubes[paint].each_mg == tube.each_mg
      and (returned[paint].count == 0 or returned[paint].each_mg == tube.each_mg)
  }
}

// Only the proof uses this. Whatever step she records after her first, and whether or not she then
// measures without a match, she can take it back. Her recipe and tubes are then exactly as they
// were.
pub fn undo_reverses_step(
  was: Mixture,
  stocked: Kit,
  keep_mg: Int?,
  counts: [DabCount],
  is_predicted_to_match: Bool,
  measured: Color?,
  now: Moment,
) -> Bool {
  require was.recipe.steps.size > 0
  claim succeeds and result

  var mixed = copy was, kit = copy stocked
  mixed.take_step(edit kit, keep_mg, counts, is_predicted_to_match) catch _ { return true }
  if measured is some(color) { mixed.measure(color, now) }
  if mixed.is_matched() { return true }
  mixed.undo(edit kit)
  mixed.recipe == was.recipe and kit.tubes == stocked.tubes
}

// Records the mixture's color. Measuring again before the next step corrects the last measurement.
pub fn Mixture.measure(edit self, measured: Color, now: Moment) {
  require measured.size == @target.color.size > 0
  claim fails == (old self).is_matched()
  claim identical(@recipe, old @recipe) and identical(@target, old @target)
  claim identical(@progress.notes, old @progress.notes)
  claim if succeeds { identical(@progress.last_measurement, @measurement) }
  claim if succeeds {
    @measurement is some(latest)
      and identical(latest.color, measured)
      and latest.distance == color.distance(measured, @target.color)
      and @is_matched() == (latest.distance <= @target.tolerance)
  }

  @check_unfinished()
  distance = color.distance(measured, @target.color)
  @measurement = Measurement { color: measured, distance, measured_at: now }
  @progress.last_measurement = @measurement
}

fn Mixture.check_unfinished(self) {
  if @is_matched() {
    fail error.conflict("this mixture matches, and its recipe is saved", code: "matched")
  }
}
