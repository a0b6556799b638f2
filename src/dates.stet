// The date at the cemetery, and which dates a burial or a funeral may have.
import calls
import time
import server/backend { Now, ServerZone, Staff, Tx }
import ../share/ground { Burial, Ground }
import ../share/plot { Booking, Plot }
import ./access
import ./history { Event }
import ./state { State }

const earliest_year = 1500
const most_days_ahead = 365

export query today(_: Staff, now: Now, zone: ServerZone) -> time.Date { zone.to_local(now).date }

// ## A burial

// Call this before check_not_before_promise, which would take such a slip for a namesake's burial.
pub fn check_not_too_long_ago(date: time.Date) {
  if date.year < earliest_year {
    fail calls.invalid("That date is too long ago. Check the year.", field: "date")
  }
}

pub fn check_not_in_future(date: time.Date, today: time.Date) {
  if date > today {
    fail calls.invalid(
      "That date is in the future. Record a burial once it has taken place.",
      field: "date",
    )
  }
}

// Coffins lie in the order that they were buried, so a date out of that order is a slip.
pub fn check_coffin_order(ground: Ground, burial: Burial) {
  claim if fits_coffin_order(ground, burial) { succeeds }

  for other in ground.burials {
    if other.place.is_beneath(burial.place) and other.date > burial.date {
      fail calls.invalid(
        "That's before the burial of {other.name}, who lies beneath.",
        field: "date",
      )
    }

    if burial.place.is_beneath(other.place) and other.date < burial.date {
      fail calls.invalid("That's after the burial of {other.name}, who lies above.", field: "date")
    }
  }
}

// It's opaque so that the proofs of the store's rules aren't slowed by it.
spec fn fits_coffin_order(ground: Ground, burial: Burial) -> Bool {
  opaque
  every other in ground.burials {
    if other.place.is_beneath(burial.place) { other.date <= burial.date }
      and if burial.place.is_beneath(other.place) { burial.date <= other.date }
  }
}

// Once its day has come, a booked funeral's date is accepted.
pub proof fn booked_date_is_accepted(plot: Plot, booking: Booking, id: Int, today: time.Date) {
  require plot.holds_bookings_spec() and plot.bookings.has(booking) and booking.date <= today

  spec burial = Burial { ..booking.burial(), id }
  claim check_not_in_future(burial.date, today) returns _
  claim check_coffin_order(plot.ground, burial) returns _
  claim if booking.date.year >= 1500 { check_not_too_long_ago(burial.date) returns _ }
}

// ## A funeral that's being booked

// `opaque` keeps the calendar out of the proofs of the store's rules.
spec fn is_in_booking_range(date: time.Date, zone: ServerZone, now: Moment) -> Bool {
  opaque
  0 <= time.days_between(zone.to_local(now).date, date) <= 365
}

pub fn check_in_booking_range(date: time.Date, zone: ServerZone, now: Moment) {
  claim succeeds == is_in_booking_range(date, zone, now)

  today = zone.to_local(now).date
  if not (0 <= time.days_between(today, date) <= most_days_ahead) {
    fail calls.invalid("Choose a date from today to {most_days_ahead} days ahead.", field: "date")
  }
}

// ## A burial or a funeral that fulfills a promise

// Whether this event's burial or funeral is dated no earlier than the entry for its promise. The
// store's rules see that an event tells of all that changed, but they can't see the cemetery's time
// zone.
pub spec fn keeps_to_promise_day(
  db: State,
  tx: Tx,
  zone: ServerZone,
  id: Str,
  event: Event,
) -> Bool {
  burial = match event {
    :buried(it, _) | :corrected(_, it) => it
    :booked(booking) | :booking_changed(_, booking) => booking.burial()
    else => return true
  }

  is_from_promise_day(db, tx, zone, id, burial)
}

// It's opaque so that the proofs of the store's rules aren't slowed by it.
spec fn is_from_promise_day(db: State, tx: Tx, zone: ServerZone, id: Str, burial: Burial) -> Bool {
  opaque
  promise = burial.promise else return true
  access.visible(db, access.writer(tx), id) returns seen
    and seen.entry(db, promise.id) is some(made)
    and made.event == :promised(promise)
    and zone.to_local(made.at).date <= burial.date
}

// Nobody keeps a place for someone who is already buried, so an earlier burial is a namesake's. A
// promise's id is the revision that made it, which a strike-out doesn't change.
pub fn check_not_before_promise(db: State, tx: Tx, zone: ServerZone, id: Str, burial: Burial) {
  claim if succeeds { is_from_promise_day(db, tx, zone, id, burial) }

  promise = burial.promise else return
  made = access.visible(db, access.writer(tx), id).entry(db, promise.id)
    else panic("each revision has an entry")
  if made.event != :promised(promise) { panic("a promise's id is the revision that made it") }
  if burial.date < zone.to_local(made.at).date {
    fail calls.invalid(
      "That's before this place was promised, on {zone.format("%-d %B %Y", made.at)}. If this is a namesake, enter them as someone else.",
      field: "date",
    )
  }
}
