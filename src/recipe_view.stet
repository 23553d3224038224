// A recipe as it's sent to a student, with paints by name and weights in milligrams.
import json { Json }
import ./palette { Palette }
import ./recipe { Recipe, Step }

pub type Milligrams = Decimal(3)

pub fn milligrams(micrograms: Int) -> Milligrams { Milligrams.units(micrograms) }

pub data DabsView is Json { dabs: Int, dab_mg: Int }

pub data StepView is Json {
  keep_mg: Int?,
  set_aside_mg: Map<Text, Milligrams>,
  add: Map<Text, DabsView>,
}

pub data AccountView is Json {
  added_mg: Milligrams,
  set_aside_mg: Milligrams,
  in_mixture_mg: Milligrams,
}

pub data RecipeView is Json {
  weight_mg: Milligrams,
  paints: Map<Text, AccountView>,
  steps: List<StepView>,
}

pub fn recipe_view(palette: Palette, recipe: Recipe) -> RecipeView {
  require palette.paints.size == recipe.held.size
  claim result.weight_mg == milligrams(recipe.held.sum())
  claim every at, paint in palette.paints {
    result.paints.get(paint.name) == account_view(recipe, at)
  }

  claim result.steps.size == recipe.steps.size
    and every at, step in recipe.steps { shows_step(palette, result.steps[at], step) }

  RecipeView {
    weight_mg: Milligrams(recipe.weight_mg()),
    paints: palette.by_name(paint => account_view(recipe, paint)),
    steps: recipe.steps.map(step => step_view(palette, step)),
  }
}

// Returns none for a paint that was never used.
fn account_view(recipe: Recipe, paint: Size) -> AccountView? {
  require paint < recipe.held.size
  claim if result is some(account) {
    account.in_mixture_mg == milligrams(recipe.held[paint])
      and account.set_aside_mg == milligrams(recipe.steps.sum(step => Int(step.set_aside[paint])))
      and account.added_mg == account.set_aside_mg + account.in_mixture_mg
  } else {
    recipe.held[paint] == 0 and recipe.steps.sum(step => Int(step.set_aside[paint])) == 0
  }

  added_mg = recipe.steps.sum(step => step.move.dabs[paint].mg())
  if added_mg == 0 { return none }
  AccountView {
    added_mg: Milligrams(added_mg),
    set_aside_mg: milligrams(recipe.steps.sum(step => Int(step.set_aside[paint]))),
    in_mixture_mg: milligrams(recipe.held[paint]),
  }
}

// Each paint's dabs and what was set aside of it are under its name, unless there were none.
spec fn shows_step(palette: Palette, shown: StepView, step: Step) -> Bool {
  shown.keep_mg == step.move.keep_mg
    and step.move.dabs.size == palette.paints.size
    and every at, paint in palette.paints {
      (shown.set_aside_mg.get(paint.name) else 0) == Milligrams.units(step.set_aside[at])
        and if shown.add.get(paint.name) is some(added) {
          added.dabs == step.move.dabs[at].count and added.dab_mg == step.move.dabs[at].each_mg
        } else {
          step.move.dabs[at].count == 0
        }
    }
}

fn step_view(palette: Palette, step: Step) -> StepView {
  require step.move.dabs.size == palette.paints.size
  claim shows_step(palette, result, step)

  StepView {
    keep_mg: step.move.keep_mg,
    set_aside_mg: palette.by_name(paint => {
      if step.set_aside[paint] > 0 { milligrams(step.set_aside[paint]) } else { none }
    }),
    add: palette.by_name(paint => {
      dabs = step.move.dabs[paint]
      if dabs.count > 0 { DabsView { dabs: dabs.count, dab_mg: dabs.each_mg } } else { none }
    }),
  }
}
