// Who may see what. An account is an estate, and it may do anything with its own rows. Other
// modules look inside a row only through a Viewer.

import error
import server/http
import server/private_rows { Private, Reader }
import server/saved_state { Operator, Tx }
import ./state { Backfill, Block, State }

// Which estate is asking. The field is private, so that handlers can't read a row themselves.
pub check Viewer { reader: Reader }

pub fn viewer_for(caller: http.SignedIn<Text>) -> Viewer {
  claim result.reader.owner == caller.id

  Viewer { reader: private_rows.read_as(caller.id) }
}

// The estate that a change is for, which a handler can't set.
pub fn writer_for(tx: Tx) -> Viewer {
  claim result.reader.owner == tx.user_id

  Viewer { reader: private_rows.read_as(tx.user_id) }
}

// The estate whose backfill a worker is doing. Only background work has an Operator.
pub fn worker_for(_operator: Operator, estate: Str) -> Viewer {
  claim result.reader.owner == estate

  Viewer { reader: private_rows.read_as(estate) }
}

pub fn Viewer.estate(self) -> Str { @reader.owner }

pub fn Viewer.owns<T>(self, stored: Private<T>) -> Bool { stored.owner == @reader.owner }

// What a claim knows of a row that may be missing, or someone else's.
pub spec fn Viewer.sees<T: Copy + Owned>(self, stored: Private<T>?) -> T? {
  (try stored).read(@reader)
}

// Returns a row that was found under the viewer's own key.
pub fn Viewer.open<T: Copy + Owned>(self, stored: Private<T>) -> T {
  claim stored.owner == @reader.owner

  stored.read(@reader) else panic("a row under an estate's key belongs to that estate")
}

// Another estate's block or backfill gets 404, as if it didn't exist.
pub fn block(state: State, viewer: Viewer, name: Str) -> Block {
  viewer.open(error.found(state.blocks.get((viewer.estate(), name))))
}

pub fn backfill(state: State, viewer: Viewer, id: Str) -> Backfill {
  viewer.open(error.found(state.backfills.get((viewer.estate(), id))))
}
