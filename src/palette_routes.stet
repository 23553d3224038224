// What the teacher supplies, which every student can read.
import json { Json }
import server/http { Created, Reply, Request, Response, SignedIn, Staff }
import server/verbs { Verbs }
import ./paging { Listing, Wanted }
import ./palette { Paint, Palette }
import ./state { database }

pub fn add_routes(edit router: http.Router<Text>) {
  // allow(mass-assignment): the teacher supplies every field of a palette.
  router.write("POST /palettes", publish_palette)
  router.read("GET /palettes", list_palettes)
}

data PaletteView is Json { id: Text, name: Text, bands: List<Text>, paints: List<Paint> }

fn palette_view(id: Str, palette: Palette) -> PaletteView {
  bands = palette.bands.map(band => Text(band))
  PaletteView { id, name: palette.name, bands, paints: palette.paints }
}

fn publish_palette(teacher: Staff<Text>, request: Request, palette: Palette) -> Response {
  database.write(request, teacher, (state, tx) => {
    id = tx.new_id()
    state.palettes.insert(id, palette)
    Created(palette_view(id, palette)).respond()
  })
}

fn list_palettes(_: SignedIn<Text>, request: Request, wanted: Wanted) -> Listing<PaletteView> {
  database.read(request, state => {
    page = state.palettes.all().page(wanted.from, wanted.limit, (id, row) => palette_view(id, row))
    Listing { items: page.items, next: page.next }
  })
}
