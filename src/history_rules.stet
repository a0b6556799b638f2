// The rules that make a grave's history true: each change has one entry, and each entry says all
// that changed. They spell out what each event means, as a second opinion on the mutations.
part of state

// Each change to a grave makes its next revision, and has an entry under that number.
fn is_recorded(before: State, after: State, tx: Tx) -> Bool {
  after.graves.all_changes(
    before.graves,
    (id, _, _) => new_entry(before, after, id)?.author_id == tx.user_id,
  )
    and after.holders.all_changes(
      before.holders,
      (id, _, _) => new_entry(before, after, id)?.event is some(:holder_changed(..)),
    )
}

// Nobody adds an entry with no change behind it, or under another name or time.
fn has_genuine_entries(before: State, after: State, tx: Tx) -> Bool {
  after.history.all_changes(before.history, (key, _, row) => {
    (id, revision) = key
    entry = opened(row) else return true
    row?.owner == id
      and opened(after.graves.get(id))?.revision == revision
      and revision == (opened(before.graves.get(id))?.revision else 0) + 1
      and entry.at == tx.now
      and entry.author_id == tx.user_id
      and entry.author == (after.names.get(tx.user_id) else "")
  })
}

// Tests each new entry against its grave, as it was and as it is now.
fn every_entry(before: State, after: State, tells: fn(Event, Grave, Grave) -> Bool) -> Bool {
  after.history.all_changes(before.history, (key, _, row) => {
    entry = opened(row) else return true
    was = opened(before.graves.get(key.0)) else return true
    now = opened(after.graves.get(key.0)) else return true
    tells(entry.event, was, now)
  })
}

fn tells_of_new_graves(before: State, after: State) -> Bool {
  after.history.all_changes(before.history, (key, _, row) => {
    entry = opened(row) else return true
    match entry.event {
      :registered(details) =>
        not before.graves.has(key.0) and opened(after.graves.get(key.0))?.details() == details
      else => before.graves.has(key.0)
    }
  })
}

fn tells_of_holders(before: State, after: State) -> Bool {
  after.history.all_changes(before.history, (key, _, row) => {
    some(:holder_changed(name, _)) = opened(row)?.event else return true
    holder_id = after.holders.get(key.0)
    holder_id != before.holders.get(key.0)
      and name == holder_id.map(it => Text(after.names.get(it) else ""))
  })
}

fn tells_of_details(event: Event, was: Grave, now: Grave) -> Bool {
  match event {
    :amended(earlier, later) => earlier == was.details() and later == now.details()
    else => now.details() == was.details()
  }
}

fn tells_of_promises(event: Event, was: Grave, now: Grave) -> Bool {
  (earlier, later) = (was.plot.promises, now.plot.promises)
  match event {
    :promised(promise) => later == earlier + [promise]
    :released(promise, _) => earlier.has(promise) and later == earlier.filter(it => it != promise)
    :buried(burial, _) => later == earlier.filter(it => some(it) != burial.promise)
    :struck_out(burial, _) => if burial.promise is some(promise) {
      later == earlier + [promise]
    } else {
      later == earlier
    }
    else => later == earlier
  }
}

fn tells_of_burials(event: Event, was: Grave, now: Grave) -> Bool {
  (earlier, later) = (was.plot.ground.burials, now.plot.ground.burials)
  match event {
    :buried(burial, levels_closed) => later == earlier + [burial]
      and levels_closed == was.plot.ground.levels_closed_by(burial.place).size
    :corrected(wrong, right) => earlier.has(wrong)
      and later.size == earlier.size
      and every i, it in earlier {
        if it == wrong { later[i] == right } else { later[i] == it }
      }
    :struck_out(burial, _) => earlier.has(burial) and later == earlier.filter(it => it != burial)
    else => later == earlier
  }
}

fn tells_of_requests(event: Event, was: Grave, now: Grave) -> Bool {
  (earlier, later) = (was.requests, now.requests)
  match event {
    :release_asked(promise, reason) => was.plot.promises.has(promise)
      and later
        == earlier.filter(it => it.promise_id != promise.id)
          + [Request { id: now.revision, promise_id: promise.id, reason }]
    :request_withdrawn(promise) => was.plot.promises.has(promise) and any i, it in earlier {
      it.promise_id == promise.id and later == earlier[..i] + earlier[i + 1..]
    }
    :request_declined(promise) => was.plot.promises.has(promise)
      and later.size == earlier.size
      and later != earlier
      and every i, it in earlier {
        later[i] == it
          or (it.promise_id == promise.id and later[i] == Request { ..it, is_declined: true })
      }
    :registered(_) | :amended(..) | :holder_changed(..) => later == earlier
    else => later == was.requests_left_by(now.plot)
  }
}

// So a booking never lapses. It only ends by a cancellation, or by that person's burial.
fn tells_of_bookings(event: Event, was: Grave, now: Grave) -> Bool {
  (earlier, later) = (was.plot.bookings, now.plot.bookings)
  match event {
    :booked(booking) => later == earlier + [booking]
    :booking_changed(former, booking) => earlier.has(former)
      and (booking.id, booking.promise) == (former.id, former.promise)
      and later == earlier.filter(it => it.id != former.id) + [booking]
    :booking_cancelled(booking, _) =>
      earlier.has(booking) and later == earlier.filter(it => it.id != booking.id)
    :buried(burial, _) => later == earlier.filter(it => some(it.id) != burial.booking_id)
      and (burial.booking_id is none or earlier.any(it => {
        burial.booking_id == it.id and it.name == burial.name and it.promise == burial.promise
      }))
    else => later == earlier
  }
}

// An entry only has overlaps if it gives a funeral its date or time, and then it leaves none out.
fn tells_of_overlaps(before: State, after: State) -> Bool {
  after.history.all_changes(before.history, (key, _, row) => {
    entry = opened(row) else return true
    booking = match entry.event {
      :booked(now) => now
      :booking_changed(was, now) if (was.date, was.time) != (now.date, now.time) => now
      else => return entry.overlaps.is_empty()
    }

    gives_all(before, overlap.appointment(key.0, booking), entry.overlaps)
  })
}

fn gives_all(db: State, booked: Appointment, given: [Overlap]) -> Bool {
  claim result == db.has_no_overlap_but(booked, given)

  db.graves.all_with_key(it => it.funeral_date, booked.date).keys().all(id => {
    grave = opened(db.graves.get(id)) else return true
    grave.plot.bookings.all(other => {
      not booked.overlaps(overlap.appointment(id, other))
        or given.any(it => it.grave_id == id and it.booking_id == other.id)
    })
  })
}

// The same test for claims, with no index. `opaque` keeps it out of the other rules' proofs.
pub spec fn State.has_no_overlap_but(self, booked: Appointment, given: [Overlap]) -> Bool {
  opaque
  every id: Text {
    if @saved_grave(id) is some(grave) {
      every other in grave.plot.bookings {
        if booked.overlaps(overlap.appointment(id, other)) {
          any it in given { it.grave_id == id and it.booking_id == other.id }
        }
      }
    }
  }
}

// The entry that this change has added for a grave's latest revision.
fn new_entry(before: State, after: State, id: Str) -> Entry? {
  revision = (try opened(after.graves.get(id))).revision
  if before.history.has((id, revision)) { none } else { opened(after.history.get((id, revision))) }
}
