// Staff record a burial, and put right one that was entered wrongly.
import calls { Edit, Seen }
import time
import server/backend { ServerZone, Staff, Tx }
import ../share/ground { Burial, Note, PersonName, Place }
import ./access
import ./burial_checks { check_keeps_promised_name, check_lost_depth_is_confirmed }
import ./dates { keeps_to_promise_day }
import ./overlap { Appointment }
import ./state { State }

// `promise_id` is the promise that the burial fulfills, if there is one, and `booking_id` the
// booking that it ends. `accepts_closing` says that staff have been warned of the empty levels that
// it closes.
pub data NewBurial {
  name: PersonName,
  date: time.Date,
  place: Place,
  promise_id: Int?,
  booking_id: Int? = none,
  accepts_closing: Bool,
}

// What can be corrected without striking a burial out.
pub data Particulars { name: PersonName, date: time.Date }

// The warning that staff saw was worked out from `revision`, so it has to be the latest.
export mutation record(
  _: Staff,
  edit db: State,
  edit tx: Tx,
  zone: ServerZone,
  id: Text,
  revision: Seen<Int>,
  entered: NewBurial,
) {
  // No depth is lost unless staff have confirmed it. The store's rules see that `closed` is right.
  claim before State.save(_, _, _, _, event) {
    event is :buried(_, closed) and (closed == 0 or entered.accepts_closing)
  }

  claim before State.save(_, _, grave_id, _, event) {
    keeps_to_promise_day(old db, old tx, zone, grave_id, event)
  }

  claim never uses Appointment.overlaps

  saved = access.grave_to(:record_burial, db, tx, id)
  revision.check_unchanged(saved.revision)

  NewBurial { name, date, place, promise_id, booking_id, accepts_closing } = entered
  promise = promise_id.map(it => saved.plot.promise(it))
  burial = Burial { id: saved.next_id(), name, date, place, promise, booking_id }
  dates.check_not_too_long_ago(date)
  dates.check_not_before_promise(db, tx, zone, id, burial)
  plot = saved.plot.with_burial(burial)
  dates.check_not_in_future(date, zone.to_local(tx.now).date)
  dates.check_coffin_order(saved.plot.ground, burial)

  levels_closed = saved.plot.ground.levels_closed_by(place).size
  check_lost_depth_is_confirmed(levels_closed, accepts_closing)
  db.save(edit tx, id, saved.with_plot(plot), :buried(burial: burial, levels_closed: levels_closed))
}

export mutation correct(
  _: Staff,
  edit db: State,
  edit tx: Tx,
  zone: ServerZone,
  id: Text,
  burial_id: Int,
  change: Edit<Particulars>,
) -> Particulars {
  claim before State.save(_, _, grave_id, _, event) {
    keeps_to_promise_day(old db, old tx, zone, grave_id, event)
  }

  saved = access.grave_to(:correct_burial, db, tx, id)
  was = saved.plot.ground.burial(burial_id)
  typed = change.over(Particulars { name: was.name, date: was.date })
  check_keeps_promised_name(was.promise, was.name, typed.name)

  now = Burial { ..was, name: typed.name, date: typed.date }
  if now != was {
    dates.check_not_too_long_ago(now.date)
    dates.check_not_before_promise(db, tx, zone, id, now)
    dates.check_not_in_future(now.date, zone.to_local(tx.now).date)
    dates.check_coffin_order(saved.plot.ground, now)
    plot = saved.plot.with_correction(was, now)
    db.save(edit tx, id, saved.with_plot(plot), :corrected(was: was, now: now))
  }

  typed
}

export mutation strike_out(
  _: Staff,
  edit db: State,
  edit tx: Tx,
  id: Text,
  revision: Seen<Int>,
  burial_id: Int,
  reason: Note,
) {
  saved = access.grave_to(:strike_out, db, tx, id)
  revision.check_unchanged(saved.revision)
  if reason.is_blank() {
    fail calls.invalid("Say why this entry is wrong.", field: "reason")
  }

  burial = saved.plot.ground.burial(burial_id)
  plot = saved.plot.without_burial(burial)
  db.save(edit tx, id, saved.with_plot(plot), :struck_out(burial: burial, reason: reason))
}
