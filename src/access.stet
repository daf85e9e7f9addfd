// Who may see which boxes. Handlers look inside a box only through these functions.
import error
import server/http
import server/private_rows { Private, Reader }
import server/saved_state { Tx }
import ./boxes { GiftBox, SavedBox }
import ./state { State }

// The right to read one sender's boxes.
pub check Viewer { reader: Reader }

pub fn viewer_for(caller: http.SignedIn<Text>) -> Viewer {
  claim result.reader.owner == caller.id

  Viewer { reader: private_rows.read_as(caller.id) }
}

// Use this inside a change, so that a proof of the rules knows who the change is for.
pub fn writer_for(tx: Tx) -> Viewer {
  claim result.reader.owner == tx.user_id

  Viewer { reader: private_rows.read_as(tx.user_id) }
}

// The specialist may read any sender's boxes.
pub fn inspector_for(_specialist: http.Staff<Text>, sender: Str) -> Viewer {
  claim result.sender() == sender

  Viewer { reader: private_rows.read_as(sender) }
}

pub fn Viewer.sender(self) -> Str { @reader.owner }

pub fn Viewer.key(self, box_id: Str) -> (Text, Text) { (@sender(), box_id) }

// Opens a row that was found under this viewer's sender.
pub fn Viewer.open(self, stored: Private<GiftBox>) -> GiftBox {
  claim stored.owner == @reader.owner

  stored.read(@reader) else panic("a box is stored under its owner")
}

// Someone else's box gets 404, as if it didn't exist.
pub fn Viewer.box(self, state: State, id: Str) -> GiftBox {
  claim if succeeds {
    stored_box(state, @sender(), id) == result
  } else {
    stored_box(state, @sender(), id) is none
  }

  @open(error.found(state.boxes.get(@key(id))))
}

// Returns all of the sender's boxes, oldest first.
pub fn Viewer.boxes(self, state: State) -> List<SavedBox> {
  claim are_boxes_of(result, state, @sender())

  state.boxes.keys_in(:under(@sender())).map(key => {
    SavedBox { id: key.1, box: @open(state.boxes.get(key) else panic("a listed key has a row")) }
  })
}

pub fn Viewer.plans_booked(self, state: State) -> Int {
  stored = state.plans_booked.get(@sender()) else return 0
  stored.read(@reader) else panic("a count is stored under its owner")
}

// What's stored as a sender's box with this id.
pub spec fn stored_box(state: State, sender: Str, id: Str) -> GiftBox? {
  stored = try state.boxes.row((sender, id))
  stored.read(private_rows.read_as(stored.owner))
}

// Whether these are all of a sender's stored boxes and no others, in the order of their ids.
pub spec fn are_boxes_of(boxes: [SavedBox], state: State, sender: Str) -> Bool {
  (every saved in boxes { stored_box(state, sender, saved.id) == saved.box })
    and (every id: Text {
      stored_box(state, sender, id) is none or boxes.any(saved => saved.id == id)
    })
    and boxes.strictly_sorted((one, other) => one.id < other.id)
}

// Whether the sender has a box under each of these ids, and no other box is added, changed or
// removed.
pub spec fn changes_only(ids: [Text], sender: Str, before: State, after: State) -> Bool {
  every key: (Text, Text) {
    if key.0 == sender and ids.has(key.1) {
      after.boxes.row(key) is some(row) and row.owner == sender
    } else {
      identical(after.boxes.row(key), before.boxes.row(key))
    }
  }
}
