// Who may see which boxes. Handlers look inside a box only through these functions.
import error
import server/http
import server/private_rows { Private, Reader }
import server/saved_state { Tx }
import ./boxes { GiftBox, SavedBox }
import ./state { State }

// The right to read one sender's boxes.
pub check Viewer { reader: Reader }

pub fn viewer_for(caller: http.SignedIn<Text>) -> Viewer {
  claim result.reader.owner == caller.id

  Viewer { reader: private_rows.read_as(caller.id) }
}

// Use this inside a change, so that a proof of the rules knows who the change is for.
pub fn writer_for(tx: Tx) -> Viewer {
  claim result.reader.owner == tx.user_id

  Viewer { reader: private_rows.read_as(tx.user_id) }
}

// The specialist may read any sender's boxes.
pub fn inspector_for(_specialist: http.Staff<Text>, sender: Str) -> Viewer {
  Viewer { reader: private_rows.read_as(sender) }
}

pub fn Viewer.sender(self) -> Str { @reader.owner }

pub fn Viewer.key(self, box_id: Str) -> (Text, Text) { (@sender(), box_id) }

// Opens a row that was found under this viewer's sender.
pub fn Viewer.open(self, stored: Private<GiftBox>) -> GiftBox {
  claim stored.owner == @reader.owner

  stored.read(@reader) else panic("a box is stored under its owner")
}

// Someone else's box gets 404, as if it didn't exist.
pub fn Viewer.box(self, state: State, id: Str) -> GiftBox {
  @open(error.found(state.boxes.get(@key(id))))
}

// Returns all of the sender's boxes, oldest first.
pub fn Viewer.boxes(self, state: State) -> List<SavedBox> {
  state.boxes.all()
    .under(@sender())
    .map(row => SavedBox { id: row.key().1, box: @open(row.value()) })
}
