// Staff record a burial, and put right one that was entered wrongly.
import calls { Edit, Seen }
import time
import server/backend { Now, ServerZone, Staff, Tx }
import ../share/ground { Burial, Ground, Note, PersonName, Place }
import ../share/plot { Booking, Plot }
import ./access
import ./history { Event }
import ./overlap { Appointment }
import ./state { State }

const earliest_year = 1500

// `promise_id` is the promise that the burial fulfills, if there is one, and `booking_id` the
// booking that it ends. `accepts_closing` says that staff have been warned of the empty levels that
// it closes.
pub data NewBurial {
  name: PersonName,
  date: time.Date,
  place: Place,
  promise_id: Int?,
  booking_id: Int? = none,
  accepts_closing: Bool,
}

// What can be corrected without striking a burial out.
pub data Particulars { name: PersonName, date: time.Date }

// The date at the cemetery.
export query today(_: Staff, now: Now, zone: ServerZone) -> time.Date { zone.to_local(now).date }

// The warning that staff saw was worked out from `revision`, so it has to be the latest.
export mutation record(
  _: Staff,
  edit db: State,
  edit tx: Tx,
  zone: ServerZone,
  id: Text,
  revision: Seen<Int>,
  entered: NewBurial,
) {
  // No depth is lost unless staff have confirmed it. The store's rules see that `closed` is right.
  claim before State.save(_, _, _, _, event) {
    event is :buried(_, closed) and (closed == 0 or entered.accepts_closing)
  }

  claim before State.save(_, _, grave_id, _, event) {
    keeps_to_promise_day(old db, old tx, zone, grave_id, event)
  }

  claim never uses Appointment.overlaps

  saved = access.grave_to(:record_burial, db, tx, id)
  revision.check_unchanged(saved.revision)

  NewBurial { name, date, place, promise_id, booking_id, accepts_closing } = entered
  promise = promise_id.map(it => saved.plot.promise(it))
  burial = Burial { id: saved.next_id(), name, date, place, promise, booking_id }
  check_year(date)
  check_promise_day(db, tx, zone, id, burial)
  plot = saved.plot.with_burial(burial)
  check_date(saved.plot.ground, burial, zone.to_local(tx.now).date)

  levels_closed = saved.plot.ground.levels_closed_by(place).size
  check_closing(levels_closed, accepts_closing)
  db.save(edit tx, id, saved.with_plot(plot), :buried(burial: burial, levels_closed: levels_closed))
}

export mutation correct(
  _: Staff,
  edit db: State,
  edit tx: Tx,
  zone: ServerZone,
  id: Text,
  burial_id: Int,
  change: Edit<Particulars>,
) -> Particulars {
  claim before State.save(_, _, grave_id, _, event) {
    keeps_to_promise_day(old db, old tx, zone, grave_id, event)
  }

  saved = access.grave_to(:correct_burial, db, tx, id)
  was = saved.plot.ground.burial(burial_id)
  typed = change.over(Particulars { name: was.name, date: was.date })
  if was.promise is not none and typed.name != was.name {
    fail calls.invalid("This place was promised to {was.name}, so the name can't change.")
  }

  now = Burial { ..was, name: typed.name, date: typed.date }
  if now != was {
    check_year(now.date)
    check_promise_day(db, tx, zone, id, now)
    check_date(saved.plot.ground, now, zone.to_local(tx.now).date)
    plot = saved.plot.with_correction(was, now)
    db.save(edit tx, id, saved.with_plot(plot), :corrected(was: was, now: now))
  }

  typed
}

export mutation strike_out(
  _: Staff,
  edit db: State,
  edit tx: Tx,
  id: Text,
  revision: Seen<Int>,
  burial_id: Int,
  reason: Note,
) {
  saved = access.grave_to(:strike_out, db, tx, id)
  revision.check_unchanged(saved.revision)
  if reason.is_blank() {
    fail calls.invalid("Say why this entry is wrong.", field: "reason")
  }

  burial = saved.plot.ground.burial(burial_id)
  plot = saved.plot.without_burial(burial)
  db.save(edit tx, id, saved.with_plot(plot), :struck_out(burial: burial, reason: reason))
}

pub fn check_closing(levels_closed: Int, accepts_closing: Bool) {
  if levels_closed > 0 and not accepts_closing {
    fail calls.invalid(
      "Confirm that the empty levels beneath this one will be lost.",
      field: "accepts_closing",
    )
  }
}

// Call this before check_promise_day, which would take such a slip for a namesake's burial.
fn check_year(date: time.Date) {
  if date.year < earliest_year {
    fail calls.invalid("That date is too long ago. Check the year.", field: "date")
  }
}

// Whether this event's burial or funeral is dated no earlier than the entry for its promise. The
// store's rules see that an event tells of all that changed, but they can't see the cemetery's time
// zone.
pub spec fn keeps_to_promise_day(
  db: State,
  tx: Tx,
  zone: ServerZone,
  id: Str,
  event: Event,
) -> Bool {
  burial = match event {
    :buried(it, _) | :corrected(_, it) => it
    :booked(booking) | :booking_changed(_, booking) => booking.burial()
    else => return true
  }

  is_from_promise_day(db, tx, zone, id, burial)
}

// It's opaque so that the proofs of the store's rules aren't slowed by it.
spec fn is_from_promise_day(db: State, tx: Tx, zone: ServerZone, id: Str, burial: Burial) -> Bool {
  opaque
  promise = burial.promise else return true
  access.visible(db, access.writer(tx), id) returns seen
    and seen.entry(db, promise.id) is some(made)
    and made.event == :promised(promise)
    and zone.to_local(made.at).date <= burial.date
}

// Nobody keeps a place for someone who is already buried, so an earlier burial is a namesake's. A
// promise's id is the revision that made it, which a strike-out doesn't change.
pub fn check_promise_day(db: State, tx: Tx, zone: ServerZone, id: Str, burial: Burial) {
  claim if succeeds { is_from_promise_day(db, tx, zone, id, burial) }

  promise = burial.promise else return
  made = access.visible(db, access.writer(tx), id).entry(db, promise.id)
    else panic("each revision has an entry")
  if made.event != :promised(promise) { panic("a promise's id is the revision that made it") }
  if burial.date < zone.to_local(made.at).date {
    fail calls.invalid(
      "That's before this place was promised, on {zone.format("%-d %B %Y", made.at)}. If this is a namesake, enter them as someone else.",
      field: "date",
    )
  }
}

// Coffins lie in the order that they were buried, so a date out of that order is a slip.
fn check_date(ground: Ground, burial: Burial, today: time.Date) {
  claim if is_in_order(ground, burial, today) { succeeds }

  if burial.date > today {
    fail calls.invalid(
      "That date is in the future. Record a burial once it has taken place.",
      field: "date",
    )
  }

  for other in ground.burials {
    if other.place.is_beneath(burial.place) and other.date > burial.date {
      fail calls.invalid(
        "That's before the burial of {other.name}, who lies beneath.",
        field: "date",
      )
    }

    if burial.place.is_beneath(other.place) and other.date < burial.date {
      fail calls.invalid("That's after the burial of {other.name}, who lies above.", field: "date")
    }
  }
}

// It's opaque so that the proofs of the store's rules aren't slowed by it.
spec fn is_in_order(ground: Ground, burial: Burial, today: time.Date) -> Bool {
  opaque
  burial.date <= today and every other in ground.burials {
    if other.place.is_beneath(burial.place) { other.date <= burial.date }
      and if burial.place.is_beneath(other.place) { burial.date <= other.date }
  }
}

// Once its day has come, a booked funeral's date is accepted.
pub proof fn booked_date_is_accepted(plot: Plot, booking: Booking, id: Int, today: time.Date) {
  require plot.holds_bookings_spec() and plot.bookings.has(booking) and booking.date <= today

  spec burial = Burial { ..booking.burial(), id }
  claim check_date(plot.ground, burial, today) returns _
  claim if booking.date.year >= 1500 { check_year(burial.date) returns _ }
}
