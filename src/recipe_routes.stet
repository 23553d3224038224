// The recipes of the mixtures that a measurement has confirmed. Each has its mixture's id.
import error
import json { Json }
import server/http { Request, SignedIn }
import server/verbs { Verbs }
import ./access
import ./mixture { Measurement, Mixture }
import ./paging { Listing, Wanted }
import ./palette { Palette }
import ./recipe_view { recipe_view, RecipeView }
import ./state { database }
import ./target { Target }

pub fn add_routes(edit router: http.Router<Text>) {
  router.read("GET /recipes", list_recipes)
  router.read("GET /recipes/:id", show_recipe)
}

data Summary is Json { id: Text, palette: Text, target: Text, confirmed_by: Measurement }

fn list_recipes(caller: SignedIn<Text>, request: Request, wanted: Wanted) -> Listing<Summary> {
  database.read(request, state => {
    viewer = access.viewer_for(caller)
    rows = state.mixtures.all().under(viewer.student())
    page = rows.page(wanted.from, wanted.limit, ((_, id), stored) => {
      found = try viewer.open(stored)
      confirmed_by = try found.confirmation()
      Summary { id, palette: found.palette, target: found.target.name, confirmed_by }
    })

    Listing { items: page.items, next: page.next }
  })
}

data SavedRecipe is Json {
  id: Text,
  palette: Text,
  target: Target,
  need_mg: Int? = none,
  short_mg: Int? = none,
  confirmed_by: Measurement,
  recipe: RecipeView,
}

fn show_recipe(caller: SignedIn<Text>, request: Request, id: Str) -> SavedRecipe {
  database.read(request, state => {
    found = error.found(access.mixture(state, access.viewer_for(caller), id))
    saved_recipe(id, state.palette_of(found), found)
  })
}

fn saved_recipe(id: Str, palette: Palette, mixed: Mixture) -> SavedRecipe {
  claim if succeeds {
    result.need_mg == mixed.need_mg and mixed.is_short_by(result.short_mg, mixed.recipe.held.sum())
  }

  SavedRecipe {
    id,
    palette: mixed.palette,
    target: mixed.target,
    need_mg: mixed.need_mg,
    short_mg: mixed.short_mg(),
    confirmed_by: error.found(mixed.confirmation()),
    recipe: recipe_view(palette, mixed.recipe),
  }
}
