// A holder keeps a place for someone, or releases one.
import calls
import server/backend { Tx }
import ../share/ground { Kind, Note, PersonName, Promise }
import ../share/spelling
import ./access
import ./state { State }

const most_changes_in_a_day = 200

export mutation keep(
  edit db: State,
  edit tx: Tx,
  id: Text,
  name: PersonName,
  note: Note,
  kind: Kind,
) {
  saved = access.grave_to(:promise, db, tx, id)
  if saved.plot.promises.any(other => spelling.is_same_name(other.name, name)) {
    fail calls.invalid(
      "A place is already kept for that name. If this is someone else, add a middle name or a year of birth.",
      field: "name",
    )
  }

  check_pace(db, tx, id)
  promise = Promise { id: saved.next_id(), name, note, kind }
  db.save(edit tx, id, saved.with_plot(saved.plot.with_promise(promise)), :promised(promise))
}

// The history is kept for good, so without this, one holder could fill the server by keeping and
// releasing a place. A release is never held up, since there can only be one for each promise.
fn check_pace(db: State, tx: Tx, id: Str) {
  seen = access.visible(db, access.writer(tx), id)
  if seen.entry(db, seen.grave.next_id() - most_changes_in_a_day) is some(entry)
      and entry.at > tx.now - 24h {
    fail calls.invalid("This grave has been changed very often today. Please try again tomorrow.")
  }
}

// A promise is never edited, so its id is enough to say which one the holder saw.
export mutation release(edit db: State, edit tx: Tx, id: Text, promise_id: Int, note: Note) {
  saved = access.grave_to(:release_or_decline, db, tx, id)
  promise = saved.plot.promise(promise_id)
  plot = saved.plot.with_release(promise)
  db.save(edit tx, id, saved.with_plot(plot), :released(promise: promise, note: note))
}
