// Registering a grave.
import server/backend { Staff, Tx }
import server/private_rows { Private }
import ./grave { Details, Grave }
import ./state { State }

// Returns the new grave's id.
export mutation register(_: Staff, edit db: State, edit tx: Tx, details: Details) -> Text {
  id = tx.new_id()
  db.graves.insert(id, Private(id, Grave(details)))
  id
}
