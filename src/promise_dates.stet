// Proves that no burial which is recorded or corrected fulfills a promise made on a later day. That
// depends on the cemetery's time zone, which the store's rules can't see. Nothing calls this code.
import calls { Edit, Seen }
import server/backend { ServerZone, Staff, Tx }
import ./access { Caller }
import ./burials { NewBurial, Particulars }
import ./state { State }

// Whether each burial that's new or altered is dated no earlier than the entry for its promise.
fn keeps_to_promise_days(
  before: State,
  after: State,
  caller: Caller,
  zone: ServerZone,
  id: Str,
) -> Bool fails nothing {
  was = access.visible(before, caller, id) catch _ { return false }
  now = access.visible(after, caller, id) catch _ { return false }
  now.grave.plot.ground.burials.all(burial => {
    promise = burial.promise else return true
    was.grave.plot.ground.burials.has(burial)
      or (was.entry(before, promise.id) is some(made)
        and made.event == :promised(promise)
        and zone.to_local(made.at).date <= burial.date)
  })
}

pub fn record_keeps_to_promise_days(
  staff: Staff,
  edit db: State,
  edit tx: Tx,
  zone: ServerZone,
  id: Text,
  revision: Seen<Int>,
  entered: NewBurial,
) -> Bool fails nothing {
  claim result

  (before, caller) = (copy db, access.writer(tx))
  burials.record(staff, edit db, edit tx, zone, id, revision, entered) catch _ { return true }
  keeps_to_promise_days(before, db, caller, zone, id)
}

pub fn correction_keeps_to_promise_days(
  staff: Staff,
  edit db: State,
  edit tx: Tx,
  zone: ServerZone,
  id: Text,
  burial_id: Int,
  change: Edit<Particulars>,
) -> Bool fails nothing {
  claim result

  (before, caller) = (copy db, access.writer(tx))
  _ = burials.correct(staff, edit db, edit tx, zone, id, burial_id, change) catch _ { return true }
  keeps_to_promise_days(before, db, caller, zone, id)
}
