// Who may see and do what. Handlers look inside rows only through these functions.
import error
import server/http
import server/private_rows { Private, Reader }
import server/saved_state { Tx }
import ./state { SavedDrill, State }

// Who is asking. The field is private, so that handlers can't read a row themselves.
pub check Viewer { reader: Reader }

pub fn viewer_for(caller: http.SignedIn<Text>) -> Viewer {
  claim result.reader.owner == caller.id

  Viewer { reader: private_rows.read_as(caller.id) }
}

// Who a change is for, which a handler can't set.
pub fn writer_for(tx: Tx) -> Viewer {
  claim result.reader.owner == tx.user_id

  Viewer { reader: private_rows.read_as(tx.user_id) }
}

pub fn Viewer.id(self) -> Str { @reader.owner }

// Returns none unless the viewer is the drill's trainer.
pub fn read_drill(viewer: Viewer, stored: Private<SavedDrill>) -> read SavedDrill? {
  claim (result is not none) == (stored.owner == viewer.reader.owner)

  stored.read(viewer.reader)
}

// Someone else's drill gets 404, as if it didn't exist.
pub fn drill(state: State, viewer: Viewer, id: Str) -> SavedDrill {
  stored = error.found(state.drills.get((viewer.id(), id)))
  read_drill(viewer, stored) else fail error.not_found()
}
