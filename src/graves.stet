// Registering a grave, amending it and looking at it.
import calls { Edit }
import server/backend { Staff, Tx, User }
import server/http
import ../share/plot { Plot }
import ../share/release_request { Request }
import ../share/spelling
import ./access { Action, Visible }
import ./account
import ./grave { Details, Grave }
import ./history { Event }
import ./overlap { Overlap }
import ./state { database, State }

pub data ShownGrave {
  key id: Text,
  revision: Int,
  details: Details,
  plot: Plot,
  requests: List<Request>,
  holder: Text?,
  allowed: List<Action>,
}

// Two accounts can have one name, so `is_own` says that the reader's made this entry, and staff can
// ask for the author's address.
pub data ShownEntry {
  revision: Int,
  at: Moment,
  author: Text,
  is_own: Bool,
  event: Event,
  overlaps: List<Overlap>,
}

fn shown(db: State, user: User, seen: Visible) -> ShownGrave {
  ShownGrave {
    id: seen.id,
    revision: seen.grave.revision,
    details: seen.grave.details(),
    plot: seen.grave.plot,
    requests: seen.grave.requests,
    holder: account.holder_name(db, seen.id),
    allowed: access.allowed(db, access.reader(user), seen),
  }
}

export query one(user: User, db: State, id: Text) -> ShownGrave {
  shown(db, user, access.visible(db, access.reader(user), id))
}

export query mine(user: User, db: State) -> List<ShownGrave> {
  access.own_graves(db, access.reader(user)).map(seen => shown(db, user, seen))
}

export query history_of(user: User, db: State, id: Text, skipped: Size = 0) -> List<ShownEntry> {
  access.visible(db, access.reader(user), id)
    .history(db, skipped)
    .map(((revision, entry)) => ShownEntry {
      revision,
      at: entry.at,
      author: entry.author,
      is_own: entry.author_id == user.id,
      event: entry.event,
      overlaps: entry.overlaps,
    })
}

// The authors' addresses for a page of the history, by revision. No proof can follow a query that
// reads the accounts, so this is kept apart from the call that a holder makes.
export query author_emails(
  staff: Staff,
  request: http.Request,
  id: Text,
  skipped: Size = 0,
) -> Map<Int, Text> {
  accounts = database.members()
  database.read(request, db => {
    var emails = Map<Int, Text>()
    for (revision, entry) in access.visible(db, access.of_staff(staff), id).history(db, skipped) {
      if accounts.get(entry.author_id) is some(author) { emails[revision] = author.name }
    }

    emails
  })
}

// Returns the new grave's id.
export mutation register(_: Staff, edit db: State, edit tx: Tx, details: Details) -> Text {
  id = tx.new_id()
  if db.graves.has(id) { panic("a new id has no grave") }
  check_reference(db, id, details.reference)
  db.save(edit tx, id, Grave(details), :registered(details))
  id
}

export mutation amend(
  _: Staff,
  edit db: State,
  edit tx: Tx,
  id: Text,
  change: Edit<Details>,
) -> Details {
  saved = access.grave_to(:amend, db, tx, id)
  details = change.over(saved.details())
  if details != saved.details() {
    // An earlier build may have saved this reference twice, and both graves may keep it.
    if details.reference != saved.reference { check_reference(db, id, details.reference) }
    db.save(edit tx, id, saved.with_details(details), :amended(was: saved.details(), now: details))
  }

  details
}

fn check_reference(db: State, id: Str, reference: Str) {
  sharing = db.graves.all_with_key(it => it.reference, spelling.name_key(reference)).keys()
  if sharing.any(other_id => other_id != id) {
    fail calls.invalid("Another grave has that reference.", field: "reference")
  }
}
