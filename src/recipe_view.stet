// A recipe as it's sent to a student, with paints by name and weights in milligrams.
import json { Json }
import ./palette { Palette }
import ./recipe { Recipe, Step }

pub type Milligrams = Decimal(3)

pub fn milligrams(micrograms: Int) -> Milligrams { Milligrams.units(micrograms) }

pub data DabsView is Json { dabs: Int, dab_mg: Int }

pub data StepView is Json {
  keep_mg: Int?,
  set_aside_mg: Map<Text, Milligrams>,
  add: Map<Text, DabsView>,
}

pub data AccountView is Json {
  added_mg: Milligrams,
  set_aside_mg: Milligrams,
  in_mixture_mg: Milligrams,
}

pub data RecipeView is Json {
  weight_mg: Milligrams,
  paints: Map<Text, AccountView>,
  steps: List<StepView>,
}

pub fn recipe_view(palette: Palette, recipe: Recipe) -> RecipeView {
  RecipeView {
    weight_mg: milligrams(recipe.weight()),
    paints: palette.by_name(paint => account_view(recipe, paint)),
    steps: recipe.steps.map(step => step_view(palette, step)),
  }
}

// Returns none for a paint that was never used.
fn account_view(recipe: Recipe, paint: Size) -> AccountView? {
  added_mg = recipe.steps.sum(step => step.move.dabs[paint].mg())
  if added_mg == 0 { return none }
  AccountView {
    added_mg: Milligrams(added_mg),
    set_aside_mg: milligrams(recipe.steps.sum(step => Int(step.set_aside[paint]))),
    in_mixture_mg: milligrams(recipe.held[paint]),
  }
}

fn step_view(palette: Palette, step: Step) -> StepView {
  StepView {
    keep_mg: step.move.keep_mg,
    set_aside_mg: palette.by_name(paint => {
      if step.set_aside[paint] > 0 { milligrams(step.set_aside[paint]) } else { none }
    }),
    add: palette.by_name(paint => {
      dabs = step.move.dabs[paint]
      if dabs.count > 0 { DabsView { dabs: dabs.count, dab_mg: dabs.each_mg } } else { none }
    }),
  }
}
