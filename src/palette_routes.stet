// What the teacher supplies, which every student can read.
import error
import json { Json }
import server/http { Created, Reply, Request, Response, SignedIn, Staff }
import server/verbs { Verbs }
import ./color { Color, Distance }
import ./paging { Listing, Wanted }
import ./palette { Paint, Palette }
import ./state { database }
import ./target { Target }

pub fn add_routes(edit router: http.Router<Text>) {
  router.with(http.Options { max_body: 262_144 }, group => {
    // allow(mass-assignment): the teacher supplies every field of a palette.
    group.write("POST /palettes", publish_palette)
  })

  router.read("GET /palettes", list_palettes)

  // allow(mass-assignment): the teacher supplies every field of a target.
  router.write("POST /palettes/:palette/targets", set_target)
  router.read("GET /palettes/:palette/targets", list_targets)
  router.write("DELETE /palettes/:palette/targets/:id", withdraw_target)
}

data PaletteView is Json { id: Text, name: Text, bands: List<Text>, paints: List<Paint> }

fn palette_view(id: Str, palette: Palette) -> PaletteView {
  bands = palette.bands.map(band => Text(band))
  PaletteView { id, name: palette.name, bands, paints: palette.paints }
}

fn publish_palette(teacher: Staff<Text>, request: Request, palette: Palette) -> Response {
  database.write(request, teacher, (state, tx) => {
    id = tx.new_id()
    state.palettes.insert(id, palette)
    Created(palette_view(id, palette)).respond()
  })
}

fn list_palettes(_: SignedIn<Text>, request: Request, wanted: Wanted) -> Listing<PaletteView> {
  database.read(request, state => {
    page = state.palettes.all().page(wanted.from, wanted.limit, (id, row) => palette_view(id, row))
    Listing { items: page.items, next: page.next }
  })
}

data TargetView is Json { id: Text, name: Text, color: Color, tolerance: Distance }

fn target_view(id: Str, target: Target) -> TargetView {
  TargetView { id, name: target.name, color: target.color, tolerance: target.tolerance }
}

fn set_target(teacher: Staff<Text>, request: Request, palette: Str, target: Target) -> Response {
  database.write(request, teacher, (state, tx) => {
    error.found(state.palettes.get(palette)).check_bands(target.color)
    id = tx.new_id()
    state.targets.insert((palette, id), target)
    Created(target_view(id, target)).respond()
  })
}

fn list_targets(
  _: SignedIn<Text>,
  request: Request,
  palette: Str,
  wanted: Wanted,
) -> Listing<TargetView> {
  database.read(request, state => {
    if not state.palettes.has(palette) { fail error.not_found() }
    rows = state.targets.all().under(palette)
    page = rows.page(wanted.from, wanted.limit, ((_, id), target) => target_view(id, target))
    Listing { items: page.items, next: page.next }
  })
}

fn withdraw_target(teacher: Staff<Text>, request: Request, palette: Str, id: Str) -> Response {
  database.write(request, teacher, (state, _) => {
    if not state.targets.has((palette, id)) { fail error.not_found() }
    state.targets.remove((palette, id))
    http.empty(204)
  })
}
