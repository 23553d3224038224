// One attempt by a student to match a target.
import error
import server/store
import ./dabs { DabCount }
import ./kit { Kit }
import ./recipe { Move, Recipe }
import ./target { Target }

pub const max_steps = 200

// It has its own copy of the target, which the teacher may withdraw.
pub type Mixture {
  pub readonly palette: Text,
  pub readonly target: Target,
  pub readonly recipe: Recipe,
}

pub Mixture is store.Row

// A mixture begins with the student's own first guess, so there's always a color to measure.
pub fn start(palette: Str, target: Target, edit kit: Kit, counts: [DabCount]) -> Mixture {
  var mixture = Mixture { palette, target, recipe: Recipe(kit.tubes.size) }
  mixture.take_step(edit kit, keep_mg: none, counts: counts)
  mixture
}

// Records what the student did, whether or not it was suggested, and takes the dabs from her kit.
pub fn Mixture.take_step(edit self, edit kit: Kit, keep_mg: Int?, counts: [DabCount]) {
  require counts.size == kit.tubes.size == @recipe.held.size
  claim if fails { identical(self, old self) and identical(kit, old kit) }

  // Each dab that leaves the kit is in the recipe, at its weight.
  claim if succeeds {
    @recipe.steps.size == old @recipe.steps.size + 1
      and @recipe.steps.last() is some(step)
      and step.move.keep_mg == keep_mg
      and every paint in 0..counts.size {
        step.move.dabs[paint].count == counts[paint]
          and step.move.dabs[paint].each_mg == (old kit).tubes[paint].each_mg
          and kit.tubes[paint].count == (old kit).tubes[paint].count - counts[paint]
      }
  }

  if @recipe.steps.size >= max_steps {
    fail error.conflict("a mixture has at most {max_steps} steps", code: "too_many_steps")
  }

  if keep_mg is some(mg) and not @recipe.can_keep(mg) {
    fail error.conflict("keep_mg must be less than the mixture weighs", code: "nothing_set_aside")
  }

  if keep_mg is none and counts.all(count => count == 0) {
    fail error.with_field(error.bad_request("needs at least one dab"), "add")
  }

  if not kit.has(counts) {
    fail error.conflict("your kit doesn't have that many dabs", code: "not_enough_paint")
  }

  @recipe.record(Move { keep_mg, dabs: kit.dabs(counts) })
  kit.use_up(counts)
}
