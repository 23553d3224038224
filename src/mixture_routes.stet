// A student starts a mixture, and records each step that she takes and each color that she
// measures.
import error
import json { Json }
import server/http { Created, Reply, Request, Response, SignedIn }
import server/private_rows { Private }
import server/verbs { Verbs }
import ./access { Viewer }
import ./color { Color }
import ./dabs { DabCount }
import ./kit { Kit }
import ./mixture { Measurement, Mixture }
import ./paging { Listing, Wanted }
import ./palette { Palette }
import ./recipe_view { recipe_view, RecipeView }
import ./state { database, State }
import ./strengths { Reading }
import ./target { Target }

pub fn add_routes(edit router: http.Router<Text>) {
  router.write("POST /mixtures", start_mixture)
  router.read("GET /mixtures", list_mixtures)
  router.read("GET /mixtures/:id", show_mixture)
  router.write("DELETE /mixtures/:id", delete_mixture)
  router.write("POST /mixtures/:id/steps", take_step)
  router.write("POST /mixtures/:id/measurements", measure)
}

// A mixture, with the palette and the kit that it's made from.
data Bench { palette: Palette, kit: Kit, mixture: Mixture }

fn open_bench(state: State, viewer: Viewer, id: Str) -> Bench {
  mixture = error.found(access.mixture(state, viewer, id))
  palette = state.palette_of(mixture)
  kit = access.kit(state, viewer, mixture.palette) else panic("a kit outlasts its mixtures")
  Bench { palette, kit, mixture }
}

fn Bench.save(self, edit state: State, viewer: Viewer, id: Str) {
  state.kits.put(viewer.key(@mixture.palette), Private(viewer.student(), @kit))
  state.mixtures.put(viewer.key(id), Private(viewer.student(), @mixture))
}

data MixtureView is Json {
  id: Text,
  palette: Text,
  target: Target,
  is_matched: Bool,
  measurement: Measurement?,
  recipe: RecipeView,
}

fn Bench.view(self, id: Str) -> MixtureView {
  MixtureView {
    id,
    palette: @mixture.palette,
    target: @mixture.target,
    is_matched: @mixture.is_matched(),
    measurement: @mixture.measurement,
    recipe: recipe_view(@palette, @mixture.recipe),
  }
}

fn counts_in(palette: Palette, add: Map<Text, DabCount>) -> List<DabCount> {
  var counts = List<DabCount>.filled(palette.paints.size, 0)
  for name, count in add { counts[palette.position_of(name, field: "add")] = count }
  counts
}

data NewMixture is Json { palette: Text, target: Text, add: Map<Text, DabCount> }

fn start_mixture(caller: SignedIn<Text>, request: Request, new: NewMixture) -> Response {
  database.write(request, caller, (state, tx) => {
    viewer = access.writer_for(tx)
    palette = error.found(state.palettes.get(new.palette))
    target = error.found(state.targets.get((new.palette, new.target)))
    var kit = access.kit(state, viewer, new.palette)
      else fail error.conflict("first say which of this palette's paints you have", code: "no_kit")
    started = mixture.start(new.palette, target, edit kit, counts_in(palette, new.add))
    (bench, id) = (Bench { palette, kit, mixture: started }, tx.new_id())
    bench.save(edit state, viewer, id)
    Created(bench.view(id)).respond()
  })
}

type KeptWeight = Int where it >= 1, "must be at least 1"
data NewStep is Json { keep_mg: KeptWeight? = none, add: Map<Text, DabCount> = Map() }

fn take_step(caller: SignedIn<Text>, request: Request, id: Str, step: NewStep) -> Response {
  database.write(request, caller, (state, tx) => {
    viewer = access.writer_for(tx)
    var bench = open_bench(state, viewer, id)
    counts = counts_in(bench.palette, step.add)
    bench.mixture.take_step(edit bench.kit, step.keep_mg, counts)
    bench.save(edit state, viewer, id)
    Created(bench.view(id)).respond()
  })
}

data NewMeasurement is Json { color: Color }

fn measure(caller: SignedIn<Text>, request: Request, id: Str, new: NewMeasurement) -> Response {
  database.write(request, caller, (state, tx) => {
    viewer = access.writer_for(tx)
    var bench = open_bench(state, viewer, id)
    bench.palette.check_bands(new.color)
    bench.mixture.measure(new.color, tx.now)
    recipe = bench.mixture.recipe
    reading = Reading { mixture: id, step: recipe.steps.size, held: recipe.held, color: new.color }
    bench.kit.strengths.learn(bench.palette, reading)
    bench.save(edit state, viewer, id)
    Created(bench.view(id)).respond()
  })
}

fn show_mixture(caller: SignedIn<Text>, request: Request, id: Str) -> MixtureView {
  database.read(request, state => open_bench(state, access.viewer_for(caller), id).view(id))
}

data Summary is Json { id: Text, palette: Text, target: Text, is_matched: Bool }

fn list_mixtures(caller: SignedIn<Text>, request: Request, wanted: Wanted) -> Listing<Summary> {
  database.read(request, state => {
    viewer = access.viewer_for(caller)
    rows = state.mixtures.all().under(viewer.student())
    page = rows.page(wanted.from, wanted.limit, ((_, id), stored) => {
      found = try viewer.open(stored)
      Summary {
        id,
        palette: found.palette,
        target: found.target.name,
        is_matched: found.is_matched(),
      }
    })

    Listing { items: page.items, next: page.next }
  })
}

// The paint doesn't go back in the tubes. The measurements are forgotten, since a student deletes a
// mixture that she's recorded wrongly.
fn delete_mixture(caller: SignedIn<Text>, request: Request, id: Str) -> Response {
  database.write(request, caller, (state, tx) => {
    viewer = access.writer_for(tx)
    var bench = open_bench(state, viewer, id)
    bench.kit.strengths.forget(bench.palette, id)
    state.kits.put(viewer.key(bench.mixture.palette), Private(viewer.student(), bench.kit))
    state.mixtures.remove(viewer.key(id))
    http.empty(204)
  })
}
