// Staff ask a holder to release a place. The holder answers by releasing it, in promises.stet, or
// by declining.
import calls
import server/backend { Staff, Tx }
import ../share/ground { Note }
import ../share/release_request { Request }
import ./access
import ./grave { Grave }
import ./holder_mail
import ./state { State }

export mutation ask(
  _: Staff,
  edit db: State,
  edit tx: Tx,
  id: Text,
  promise_id: Int,
  reason: Note,
) {
  var changed = access.grave_to(:ask_for_release, db, tx, id)
  promise = copy changed.plot.promise(promise_id)
  if changed.plot.bookings.any(it => it.promise?.id == promise_id) {
    fail calls.invalid("A funeral is booked for {promise.name}, so this place can't be released.")
  }

  holder_id = db.holders.get(id) else fail calls.invalid("This grave has no holder to ask.")
  if tx.members.get(holder_id)?.disabled == true {
    fail calls.invalid(
      "The holder's account is disabled, so they can't answer. It has to be enabled, or the grave transferred."
    )
  }

  if reason.is_blank() {
    fail calls.invalid("Tell the holder why you're asking.", field: "reason")
  }

  if changed.is_awaiting_release_of(promise_id) {
    fail calls.invalid("The holder has already been asked about this place.")
  }

  changed.requests.retain(it => it.promise_id != promise_id)
  changed.requests.push(Request { id: changed.next_id(), promise_id, reason })
  db.save(edit tx, id, changed, :release_asked(promise: promise, reason: reason))
  holder_mail.queue(edit tx, holder_id, id, :release_asked)
}

export mutation withdraw(_: Staff, edit db: State, edit tx: Tx, id: Text, request_id: Int) {
  var changed = access.grave_to(:ask_for_release, db, tx, id)
  request = changed.requests.remove(find_waiting(changed, request_id))
  db.save(edit tx, id, changed, :request_withdrawn(changed.plot.promise(request.promise_id)))
}

export mutation decline(edit db: State, edit tx: Tx, id: Text, request_id: Int) {
  var changed = access.grave_to(:release_or_decline, db, tx, id)
  at = find_waiting(changed, request_id)
  spec asked = changed.requests
  changed.requests[at].is_declined = true
  promise = changed.plot.promise(changed.requests[at].promise_id)

  // The proofs of the store's rules need to be told that only this promise's request has changed.
  prove changed.requests != asked
  prove every i, request in asked {
    changed.requests[i] == request
      or (request.promise_id == promise.id
        and changed.requests[i] == Request { ..request, is_declined: true })
  }

  db.save(edit tx, id, changed, :request_declined(promise))
}

fn find_waiting(grave: Grave, request_id: Int) -> Size {
  grave.requests.find_where(it => it.id == request_id and not it.is_declined)
    else fail calls.invalid("That request has already been answered or withdrawn.")
}
