// Proves that the queries tell someone who isn't on the staff only about the graves that they hold.
// Nothing calls this code. Each proof calls the exports themselves, with the signed-in user.
import server/backend { Tx, User }
import ../share/ground { Kind, Note, PersonName }
import ./graves
import ./promises
import ./requests
import ./state { State }

type Outcome<T, E> = replied(T) | refused(E)

fn outcome<T, E>(ask: fn() -> T fails E) -> Outcome<T, E> {
  :replied(ask() catch refusal { return :refused(refusal) })
}

// This doesn't ask access.stet or roles.stet, so that a mistake there isn't made here too.
fn is_outsider(db: State, user_id: Str, rank: Int, id: Str) -> Bool {
  rank < 1 and db.holders.get(id) != user_id
}

// Someone else's grave gets the very refusal that an empty register would give, whatever is in it.
pub fn other_grave_seems_not_to_exist(
  db: State,
  user: User,
  id: Text,
  skipped: Size,
) -> ProofOnly<Bool> fails nothing {
  claim result

  if not is_outsider(db, user.id, user.role, id) { return proof_only(true) }
  empty = State.empty()
  grave = outcome(() => graves.one(user, db, id))
  no_grave = outcome(() => graves.one(user, empty, id))
  entries = outcome(() => graves.history_of(user, db, id, skipped))
  no_entries = outcome(() => graves.history_of(user, empty, id, skipped))
  proof_only(
    grave is :refused(_)
      and identical(grave, no_grave)
      and entries is :refused(_)
      and identical(entries, no_entries)
  )
}

// Whether the user holds this grave in both registers, and it's the same in each. Everything else
// may differ, including which other graves there are.
spec fn agree_on(db: State, other: State, user: User, id: Str) -> Bool {
  db.holders.row(id) == user.id
    and other.holders.row(id) == user.id
    and identical(db.graves.row(id), other.graves.row(id))
    and identical(db.names.row(user.id), other.names.row(user.id))
}

// What a holder is shown of their own grave doesn't depend on any other.
pub fn own_grave_tells_of_no_other(db: State, other: State, user: User, id: Text) -> ProofOnly<Bool>
    fails nothing {
  claim result

  reply = outcome(() => graves.one(user, db, id))
  other_reply = outcome(() => graves.one(user, other, id))
  proof_only(if agree_on(db, other, user, id) { identical(reply, other_reply) })
}

// A holder's list has each of their graves and no other, just as it's shown by itself.
pub fn list_has_just_own_graves(db: State, user: User) -> ProofOnly<Bool> fails nothing {
  claim result

  listed = graves.mine(user, db) catch _ {
    // It's only refused if they hold a grave that isn't in the register, which no change can save.
    return proof_only(any id: Text { db.holders.row(id) == user.id and db.graves.row(id) is none })
  }

  proof_only(
    every shown in listed {
      db.holders.row(shown.id) == user.id and identical(shown, graves.one(user, db, shown.id))
    }
      and every id: Text {
        if db.holders.row(id) == user.id {
          any shown in listed { shown.id == id }
        }
      }
  )
}

// A grave's history is the same in any two registers that have the same entries under that grave.
// So it doesn't depend on the accounts either, which is where email addresses are kept.
pub fn own_history_tells_of_no_other(
  db: State,
  other: State,
  user: User,
  id: Text,
  skipped: Size,
) -> ProofOnly<Bool> fails nothing {
  claim result

  reply = outcome(() => graves.history_of(user, db, id, skipped))
  other_reply = outcome(() => graves.history_of(user, other, id, skipped))
  proof_only(
    if agree_on(db, other, user, id) and agree_on_history(db, other, id) {
      identical(reply, other_reply)
    }
  )
}

spec fn agree_on_history(db: State, other: State, id: Str) -> Bool {
  every revision: Int {
    identical(db.history.row((id, revision)), other.history.row((id, revision)))
  }
}

// An entry's overlaps tell of other graves, so nobody outside the staff is sent any.
pub fn history_gives_no_overlap(db: State, user: User, id: Text, skipped: Size) -> ProofOnly<Bool>
    fails nothing {
  claim result

  entries = graves.history_of(user, db, id, skipped) catch _ { return proof_only(true) }
  proof_only(user.role >= 1 or every entry in entries { entry.overlaps.is_empty() })
}

// What someone who isn't on the staff can ask to have done to a grave.
pub type Write =
  | keep(name: PersonName, note: Note, kind: Kind)
  | release(promise_id: Int, note: Note)
  | decline(request_id: Int)

fn attempt(edit db: State, edit tx: Tx, id: Text, write: Write) {
  match write {
    :keep(name, note, kind) => promises.keep(edit db, edit tx, id, name, note, kind)
    :release(promise_id, note) => promises.release(edit db, edit tx, id, promise_id, note)
    :decline(request_id) => requests.decline(edit db, edit tx, id, request_id)
  }
}

// A write to someone else's grave is refused as it would be in an empty register.
pub fn write_to_other_grave_tells_nothing(
  edit db: State,
  edit tx: Tx,
  id: Text,
  write: Write,
) -> ProofOnly<Bool> fails nothing {
  claim result

  if not is_outsider(db, tx.user_id, tx.role, id) { return proof_only(true) }
  var empty = State.empty()
  reply = outcome(() => attempt(edit db, edit tx, id, write))

  // allow(lost-edit): Only the reply is compared.
  empty_reply = outcome(() => attempt(edit empty, edit tx, id, write))
  proof_only(reply is :refused(_) and identical(reply, empty_reply))
}
