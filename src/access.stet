// Who may see what. A student's rows are hers alone, and are read only through these functions.
import server/http
import server/private_rows { Private, Reader }
import server/saved_state { Tx }
import ./kit { Kit }
import ./mixture { Mixture }
import ./state { State }

// Who is asking. The field is private, so that handlers can't read a row themselves.
pub check Viewer { reader: Reader }

pub fn viewer_for(caller: http.SignedIn<Text>) -> Viewer {
  claim result.reader.owner == caller.id

  Viewer { reader: private_rows.read_as(caller.id) }
}

// Who a change is for, which a handler can't set.
pub fn writer_for(tx: Tx) -> Viewer {
  claim result.reader.owner == tx.user_id

  Viewer { reader: private_rows.read_as(tx.user_id) }
}

pub fn Viewer.student(self) -> Str { @reader.owner }

// The key of one of the viewer's rows.
pub fn Viewer.key(self, id: Str) -> (Text, Text) { (@student(), id) }

// Returns none if the row is someone else's.
pub fn Viewer.open<T>(self, stored: Private<T>) -> read T? {
  claim if result is not none { stored.owner == @reader.owner }

  stored.read(@reader)
}

pub fn kit(state: State, viewer: Viewer, palette_id: Str) -> Kit? {
  stored = try state.kits.get(viewer.key(palette_id))
  viewer.open(stored)
}

pub fn mixture(state: State, viewer: Viewer, id: Str) -> Mixture? {
  stored = try state.mixtures.get(viewer.key(id))
  viewer.open(stored)
}
