// Registering a grave.
import calls
import server/backend { Staff, Tx }
import server/private_rows { Private }
import ./grave { Details, Grave }
import ./state { State }

// Returns the new grave's id.
export mutation register(_: Staff, edit db: State, edit tx: Tx, details: Details) -> Text {
  if details.capacity.levels + details.capacity.urn_places == 0 {
    fail calls.invalid("A grave needs at least one coffin level or urn place.")
  }

  id = tx.new_id()
  db.graves.insert(id, Private(id, Grave(details)))
  id
}
