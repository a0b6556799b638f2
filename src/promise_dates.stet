// Proves that no burial which is recorded or corrected fulfills a promise made on a later day. That
// depends on the cemetery's time zone, which the store's rules can't see. Nothing calls this code.
import calls { Edit, Seen }
import server/backend { ServerZone, Staff, Tx }
import ./access
import ./burials { NewBurial, Particulars }
import ./state { State }

// The calls that give a burial its date.
pub type Dating =
  | record(revision: Seen<Int>, entered: NewBurial)
  | correct(burial_id: Int, change: Edit<Particulars>)

fn attempt(staff: Staff, edit db: State, edit tx: Tx, zone: ServerZone, id: Text, dating: Dating) {
  match dating {
    :record(revision, entered) =>
      burials.record(staff, edit db, edit tx, zone, id, revision, entered)
    :correct(burial_id, change) =>
      _ = burials.correct(staff, edit db, edit tx, zone, id, burial_id, change)
  }
}

pub fn no_burial_is_dated_before_its_promise(
  staff: Staff,
  edit db: State,
  edit tx: Tx,
  zone: ServerZone,
  id: Text,
  dating: Dating,
) -> ProofOnly<Bool> fails nothing {
  claim result

  (earlier, caller) = (copy db, access.writer(tx))
  attempt(staff, edit db, edit tx, zone, id, dating) catch _ { return proof_only(true) }
  (was, now) = (access.visible(earlier, caller, id), access.visible(db, caller, id)) catch _ {
    return proof_only(false)
  }

  proof_only(
    every burial in now.grave.plot.ground.burials {
      if burial.promise is some(promise) and not was.grave.plot.ground.burials.has(burial) {
        was.entry(earlier, promise.id) is some(made)
          and made.event == :promised(promise)
          and zone.to_local(made.at).date <= burial.date
      }
    }
  )
}
