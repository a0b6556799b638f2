// Naming a grave's holder, and transferring a grave to another.
import calls { Seen }
import server/backend { Staff, Tx }
import ../share/ground { Note }
import ../share/release_request { is_awaiting_holder }
import ./access
import ./account
import ./holder_mail
import ./state { State }

// With no `holder_id`, the grave is left with no holder on record.
export mutation change(
  _: Staff,
  edit db: State,
  edit tx: Tx,
  id: Text,
  revision: Seen<Int>,
  holder_id: Text?,
  reason: Note,
) {
  grave = access.grave_to(:change_holder, db, tx, id)
  revision.check_unchanged(grave.revision)
  former_id = db.holders.get(id)
  if holder_id == former_id {
    fail calls.invalid("Choose a new holder.", field: "holder_id")
  }

  if former_id is not none and reason.is_blank() {
    fail calls.invalid("Say why the grave is leaving its holder.", field: "reason")
  }

  if holder_id is some(new_holder) {
    access.check_new_holder(tx, new_holder)
    check_can_sign_in(tx, new_holder)
    db.holders.put(id, new_holder)
  } else {
    db.holders.remove(id)
  }

  name = holder_id.map(new_holder => account.name_of(db, new_holder))
  db.save(edit tx, id, grave, :holder_changed(name: name, reason: reason))
  if former_id is some(former) { holder_mail.queue(edit tx, former, id, :transferred) }
  if holder_id is some(successor) and is_awaiting_holder(grave.requests) {
    holder_mail.queue(edit tx, successor, id, :release_asked)
  }

  if holder_id is some(successor) and not grave.plot.bookings.is_empty() {
    holder_mail.queue(edit tx, successor, id, :funeral_taken_over)
  }
}

fn check_can_sign_in(tx: Tx, member_id: Str) {
  if tx.members.get(member_id)?.disabled else true {
    fail calls.invalid("That person's account has been disabled or deleted.", field: "holder_id")
  }
}
