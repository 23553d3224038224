// A student starts a mixture, and records each step that she takes and each color that she
// measures. She may take back a step that she mistyped.
import error
import json { Json }
import server/http { Created, Reply, Request, Response, SignedIn }
import server/private_rows { Private }
import server/verbs { Verbs }
import ./access { Viewer }
import ./advice_view { advice_for, AdviceView }
import ./bench { Bench }
import ./color { Color }
import ./dabs { DabCount }
import ./mixture { Measurement, Need }
import ./named_step { counts_in, NamedStep }
import ./paging { Listing, Wanted }
import ./recipe_view { recipe_view, RecipeView }
import ./state { database, State }
import ./target { Target }

pub fn add_routes(edit router: http.Router<Text>) {
  router.write("POST /mixtures", start_mixture)
  router.read("GET /mixtures", list_mixtures)
  router.read("GET /mixtures/:id", show_mixture)
  router.write("POST /mixtures/:id/steps", take_step)

  // These estimate strengths or search for dabs, which takes a while with the largest palette.
  router.with(http.Options { cpu: 1s }, group => {
    group.write("POST /mixtures/:id/measurements", measure)
    group.write("POST /mixtures/:id/undo", undo)
    group.read("GET /mixtures/:id/advice", show_advice)
    group.write("DELETE /mixtures/:id", delete_mixture)
  })
}

fn open_bench(state: State, viewer: Viewer, id: Str) -> Bench {
  mixture = error.found(access.mixture(state, viewer, id))
  palette = state.palette_of(mixture)
  kit = access.kit(state, viewer, mixture.palette) else panic("a kit outlasts its mixtures")
  Bench { id, palette, kit, mixture }
}

fn save(edit state: State, viewer: Viewer, bench: Bench) {
  state.kits.put(viewer.key(bench.mixture.palette), Private(viewer.student(), bench.kit))
  state.mixtures.put(viewer.key(bench.id), Private(viewer.student(), bench.mixture))
}

// Both the mixture and the kit are stored as they are on this bench.
spec fn is_saved(state: State, viewer: Viewer, id: Str, bench: Bench) -> Bool {
  identical(access.mixture(state, viewer, id), some(bench.mixture))
    and identical(access.kit(state, viewer, bench.mixture.palette), some(bench.kit))
}

data MixtureView is Json {
  id: Text,
  palette: Text,
  target: Target,
  need_mg: Int? = none,
  short_mg: Int? = none,
  is_matched: Bool,
  measurement: Measurement?,
  recipe: RecipeView,
  advice: AdviceView? = none,  // Only the reply to a measurement has this.
}

fn view(bench: Bench) -> MixtureView {
  claim result.need_mg == bench.mixture.need_mg
  claim bench.mixture.is_short_by(result.short_mg, bench.mixture.recipe.held.sum())

  MixtureView {
    id: bench.id,
    palette: bench.mixture.palette,
    target: bench.mixture.target,
    need_mg: bench.mixture.need_mg,
    short_mg: bench.mixture.short_mg(),
    is_matched: bench.mixture.is_matched(),
    measurement: bench.mixture.measurement,
    recipe: recipe_view(bench.palette, bench.mixture.recipe),
  }
}

data NewMixture { palette: Text, target: Text, add: Map<Text, DabCount>, need_mg: Need? = none }
NewMixture is Json { null_is_none = false }

fn start_mixture(caller: SignedIn<Text>, request: Request, new: NewMixture) -> Response {
  database.write(request, caller, (state, tx) => {
    id = tx.new_id()
    Created(view(record_start(edit state, access.writer_for(tx), id, new))).respond()
  })
}

fn record_start(edit state: State, viewer: Viewer, id: Str, new: NewMixture) -> Bench {
  claim if succeeds {
    is_saved(state, viewer, id, result) and result.mixture.recipe.steps.size == 1
  }

  claim if succeeds {
    result.ends_with_step(none, new.add) and result.mixture.need_mg == new.need_mg
  }

  palette = error.found(state.palettes.get(new.palette))
  target = error.found(state.targets.get((new.palette, new.target)))
  var kit = access.kit(state, viewer, new.palette)
    else fail error.conflict("first say which of this palette's paints you have", code: "no_kit")
  started = mixture.start(new.palette, target, edit kit, counts_in(palette, new.add), new.need_mg)
  if state.mixtures.has(viewer.key(id)) { panic("a new id is never in use") }
  bench = Bench { id, palette, kit, mixture: started }
  save(edit state, viewer, bench)
  bench
}

fn take_step(caller: SignedIn<Text>, request: Request, id: Str, step: NamedStep) -> Response {
  database.write(request, caller, (state, tx) => {
    Created(view(record_step(edit state, access.writer_for(tx), id, step))).respond()
  })
}

fn record_step(edit state: State, viewer: Viewer, id: Str, step: NamedStep) -> Bench {
  claim if succeeds {
    is_saved(state, viewer, id, result)
      and access.mixture(old state, viewer, id) is some(was)
      and result.mixture.recipe.steps.size == was.recipe.steps.size + 1
      and result.ends_with_step(step.keep_mg, step.add)
  }

  var bench = open_bench(state, viewer, id)
  bench.take_step(step)
  save(edit state, viewer, bench)
  bench
}

fn undo(caller: SignedIn<Text>, request: Request, id: Str) -> Response {
  database.write(request, caller, (state, tx) => {
    http.json_of(200, view(record_undo(edit state, access.writer_for(tx), id)))
  })
}

fn record_undo(edit state: State, viewer: Viewer, id: Str) -> Bench {
  claim if succeeds {
    is_saved(state, viewer, id, result)
      and result.id == id
      and access.mixture(old state, viewer, id) is some(was)
      and access.kit(old state, viewer, was.palette) is some(stocked)
      and result.undoes(was, stocked)
  }

  var bench = open_bench(state, viewer, id)
  bench.undo()
  save(edit state, viewer, bench)
  bench
}

data NewMeasurement is Json { color: Color }

fn measure(caller: SignedIn<Text>, request: Request, id: Str, new: NewMeasurement) -> Response {
  database.write(request, caller, (state, tx) => {
    viewer = access.writer_for(tx)
    var bench = open_bench(state, viewer, id)
    bench.measure(new.color, tx.now)
    save(edit state, viewer, bench)
    advice = advice_for(bench)
    Created(MixtureView { ..view(bench), advice }).respond()
  })
}

// Advice isn't stored, so it always suits what's in the kit now.
fn show_advice(caller: SignedIn<Text>, request: Request, id: Str) -> AdviceView {
  database.read(request, state => {
    bench = open_bench(state, access.viewer_for(caller), id)
    advice_for(bench)
  })
}

fn show_mixture(caller: SignedIn<Text>, request: Request, id: Str) -> MixtureView {
  database.read(request, state => view(open_bench(state, access.viewer_for(caller), id)))
}

data Summary is Json { id: Text, palette: Text, target: Text, is_matched: Bool }

fn list_mixtures(caller: SignedIn<Text>, request: Request, wanted: Wanted) -> Listing<Summary> {
  database.read(request, state => {
    viewer = access.viewer_for(caller)
    rows = state.mixtures.all().under(viewer.student())
    page = rows.page(wanted.from, wanted.limit, ((_, id), stored) => {
      found = try viewer.open(stored)
      Summary {
        id,
        palette: found.palette,
        target: found.target.name,
        is_matched: found.is_matched(),
      }
    })

    Listing { items: page.items, next: page.next }
  })
}

// The paint doesn't go back in the tubes. The measurements are forgotten, since a student deletes a
// mixture that she's recorded wrongly.
fn delete_mixture(caller: SignedIn<Text>, request: Request, id: Str) -> Response {
  database.write(request, caller, (state, tx) => {
    viewer = access.writer_for(tx)
    var bench = open_bench(state, viewer, id)
    bench.kit.strengths.forget(bench.palette, id)
    state.kits.put(viewer.key(bench.mixture.palette), Private(viewer.student(), bench.kit))
    state.mixtures.remove(viewer.key(id))
    http.empty(204)
  })
}
