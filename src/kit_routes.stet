// A student says which paints she has, and reads back what's left and how strong they are.
import error
import json { Json }
import server/http { Request, Response, SignedIn }
import server/private_rows { Private }
import server/verbs { Verbs }
import ./access { Viewer }
import ./dabs { DabCount, Dabs, DabWeight }
import ./kit { Kit, Spoonful }
import ./palette { Palette }
import ./state { database, State }
import ./strengths { Strengths }

pub fn add_routes(edit router: http.Router<Text>) {
  router.write("PUT /kits/:palette", stock_kit)
  router.read("GET /kits/:palette", show_kit)
  router.write("DELETE /kits/:palette/strengths", forget_strengths)
}

data TubeView is Json { dabs: Int, dab_mg: Int, strength: F64, measurements: Int }
data KitView is Json { palette: Text, spoonful_mg: Int, tubes: Map<Text, TubeView> }

fn kit_view(palette_id: Str, palette: Palette, kit: Kit) -> KitView {
  evidence = kit.strengths.evidence()
  tubes = palette.by_name(paint => {
    tube = kit.tubes[paint]
    if tube.each_mg == 0 { return none }
    TubeView {
      dabs: tube.count,
      dab_mg: tube.each_mg,
      strength: kit.strengths.factors[paint].round_to(3),
      measurements: evidence[paint],
    }
  })

  KitView { palette: palette_id, spoonful_mg: kit.spoonful_mg, tubes }
}

data SentTube is Json { dabs: DabCount, dab_mg: DabWeight }
data SentKit is Json { spoonful_mg: Spoonful, tubes: Map<Text, SentTube> }

// A handler's `palette` is named after the path's `:palette`, which the audit log shows.
fn stock_kit(caller: SignedIn<Text>, request: Request, palette: Str, sent: SentKit) -> Response {
  database.write(request, caller, (state, tx) => {
    http.json_of(200, record_kit(edit state, access.writer_for(tx), sent, palette_id: palette))
  })
}

fn record_kit(edit state: State, viewer: Viewer, sent: SentKit, palette_id: Str) -> KitView {
  palette = error.found(state.palettes.get(palette_id))
  var tubes = List.filled(palette.paints.size, Dabs {})
  for name, tube in sent.tubes {
    paint = palette.position_of(name, field: "tubes")
    tubes[paint] = Dabs { count: tube.dabs, each_mg: tube.dab_mg }
  }

  strengths = access.kit(state, viewer, palette_id)?.strengths else Strengths(tubes.size)
  kit = Kit { tubes, spoonful_mg: sent.spoonful_mg, strengths }
  state.kits.put(viewer.key(palette_id), Private(viewer.student(), kit))
  kit_view(palette_id, palette, kit)
}

fn show_kit(caller: SignedIn<Text>, request: Request, palette: Str) -> KitView {
  database.read(request, state => {
    kit = error.found(access.kit(state, access.viewer_for(caller), palette))
    kit_view(palette, error.found(state.palettes.get(palette)), kit)
  })
}

// For a student who has changed to tubes of another make.
fn forget_strengths(caller: SignedIn<Text>, request: Request, palette: Str) -> Response {
  database.write(request, caller, (state, tx) => {
    viewer = access.writer_for(tx)
    var kit = error.found(access.kit(state, viewer, palette))
    kit.strengths = Strengths(kit.tubes.size)
    state.kits.put(viewer.key(palette), Private(tx.user_id, kit))
    http.empty(204)
  })
}
