// Staff book a funeral, change it or cancel it. They record its burial in burials.stet.
import calls { Seen }
import time
import server/backend { ServerZone, Staff, Tx }
import ../share/ground { Note, PersonName, Place, Promise }
import ../share/plot { Booking, Plot }
import ./access
import ./burial_checks { check_keeps_promised_name, check_lost_depth_is_confirmed }
import ./dates { keeps_to_promise_day }
import ./diary
import ./grave { Grave }
import ./history { Event }
import ./overlap { Appointment, Overlap }
import ./state { State }

// `accepts_closing` says that staff have been warned of the empty levels that the burial will
// close. `accepts_overlaps` says that they can attend this funeral and those in `shown_overlaps`.
pub data Arrangements {
  name: PersonName,
  date: time.Date,
  time: time.TimeOfDay,
  place: Place,
  note: Note,
  accepts_closing: Bool,
  shown_overlaps: List<Overlap> = [],
  accepts_overlaps: Bool = false,
}

fn Arrangements.booking(self, id: Int, promise: Promise?) -> Booking {
  Booking { id, name: @name, date: @date, time: @time, place: @place, note: @note, promise }
}

// `promise_id` is the promise that the burial will fulfill, if there is one.
export mutation book(
  staff: Staff,
  edit db: State,
  edit tx: Tx,
  zone: ServerZone,
  id: Text,
  revision: Seen<Int>,
  promise_id: Int?,
  entered: Arrangements,
) {
  claim before State.save(_, _, grave_id, _, event) {
    keeps_to_promise_day(old db, old tx, zone, grave_id, event)
  }

  claim before State.save(_, _, _, grave, event) { lost_depth_is_confirmed(grave, event, entered) }
  claim before State.save(_, _, _, _, _, overlaps) { overlaps_are_confirmed(overlaps, entered) }

  saved = access.grave_to(:arrange_funeral, db, tx, id)
  revision.check_unchanged(saved.revision)

  booking = entered.booking(saved.next_id(), promise_to_book(saved, promise_id))
  dates.check_in_booking_range(booking.date, zone, tx.now)
  plot = with_funeral(db, tx, zone, id, saved.plot, booking, entered)
  overlaps = confirmed_overlaps(db, staff, id, booking, entered)
  db.save(edit tx, id, saved.with_plot(plot), :booked(booking), overlaps: overlaps)
}

export mutation change(
  staff: Staff,
  edit db: State,
  edit tx: Tx,
  zone: ServerZone,
  id: Text,
  revision: Seen<Int>,
  booking_id: Int,
  entered: Arrangements,
) {
  claim before State.save(_, _, grave_id, _, event) {
    keeps_to_promise_day(old db, old tx, zone, grave_id, event)
  }

  claim before State.save(_, _, _, grave, event) { lost_depth_is_confirmed(grave, event, entered) }
  claim before State.save(_, _, _, _, _, overlaps) { overlaps_are_confirmed(overlaps, entered) }

  saved = access.grave_to(:arrange_funeral, db, tx, id)
  revision.check_unchanged(saved.revision)

  was = saved.plot.booking(booking_id)
  now = entered.booking(was.id, was.promise)
  if now == was { return }
  check_keeps_promised_name(was.promise, was.name, now.name)

  // A booking never lapses, so it may keep a date that has passed.
  if now.date != was.date { dates.check_in_booking_range(now.date, zone, tx.now) }
  plot = with_funeral(db, tx, zone, id, saved.plot.without_booking(was.id), now, entered)
  is_moved = (now.date, now.time) != (was.date, was.time)
  overlaps: List<Overlap> = if is_moved {
    confirmed_overlaps(db, staff, id, now, entered)
  } else {
    []
  }

  db.save(
    edit tx,
    id,
    saved.with_plot(plot),
    :booking_changed(was: was, now: now),
    overlaps: overlaps,
  )
}

export mutation cancel(
  _: Staff,
  edit db: State,
  edit tx: Tx,
  id: Text,
  revision: Seen<Int>,
  booking_id: Int,
  reason: Note,
) {
  claim never uses Appointment.overlaps

  saved = access.grave_to(:arrange_funeral, db, tx, id)
  revision.check_unchanged(saved.revision)
  if reason.is_blank() {
    fail calls.invalid("Say why the funeral is cancelled.", field: "reason")
  }

  booking = saved.plot.booking(booking_id)
  plot = saved.plot.with_cancellation(booking)
  db.save(edit tx, id, saved.with_plot(plot), :booking_cancelled(booking: booking, reason: reason))
}

fn promise_to_book(grave: Grave, promise_id: Int?) -> Promise? {
  claim if succeeds and result is some(it) { not grave.is_awaiting_release_of(it.id) }

  promise = grave.plot.promise(try promise_id)
  if grave.is_awaiting_release_of(promise.id) {
    fail calls.invalid(
      "The holder has been asked to release this place. Withdraw that request first."
    )
  }

  promise
}

// Adds a new or changed booking to a plot, after the checks that any burial has to pass.
fn with_funeral(
  db: State,
  tx: Tx,
  zone: ServerZone,
  id: Str,
  plot: Plot,
  booking: Booking,
  entered: Arrangements,
) -> Plot {
  dates.check_not_before_promise(db, tx, zone, id, booking.burial())
  booked = plot.with_booking(booking)
  check_lost_depth_is_confirmed(
    plot.ground.levels_closed_by(booking.place).size,
    entered.accepts_closing,
  )
  booked
}

// No funeral is booked over an empty level unless staff have confirmed that it will be lost.
spec fn lost_depth_is_confirmed(grave: Grave, event: Event, entered: Arrangements) -> Bool {
  (:booked(booking) | :booking_changed(_, booking)) = event else return false
  grave.plot.ground.levels_closed_by(booking.place).is_empty() or entered.accepts_closing
}

// Staff were shown each of these, and confirmed. The store's rules see that none is left out.
spec fn overlaps_are_confirmed(overlaps: [Overlap], entered: Arrangements) -> Bool {
  opaque
  every other in overlaps {
    entered.shown_overlaps.has(other) and entered.accepts_overlaps
  }
}

// Gives the funerals that this one would overlap, and fails unless staff have confirmed them all.
// One that was shown and no longer overlaps is left out.
fn confirmed_overlaps(
  db: State,
  staff: Staff,
  id: Str,
  booking: Booking,
  entered: Arrangements,
) -> List<Overlap> {
  claim if succeeds {
    db.has_no_overlap_but(overlap.appointment(id, booking), result)
  }

  claim if succeeds { overlaps_are_confirmed(result, entered) }

  overlaps = diary.overlapping(db, staff, overlap.appointment(id, booking))
  for other in overlaps {
    if not entered.shown_overlaps.has(other) {
      fail calls.invalid(
        "This would overlap a funeral that you hadn't been shown. Please look again."
      )
    }
  }

  if not overlaps.is_empty() and not entered.accepts_overlaps {
    fail calls.invalid(
      "Choose another time, or confirm that we can attend them all.",
      field: "accepts_overlaps",
    )
  }

  overlaps
}
