// What a grave's history is made of. An entry has people's names as they were at the time.
import ../share/ground { Burial, Note, Promise }
import ../share/plot { Booking }
import ./grave { Details }
import ./overlap { Overlap }

// An ordinary grave's whole history fits on one page.
pub const entries_per_page = 200

pub type Event =
  | registered(Details)
  | amended(was: Details, now: Details)
  | holder_changed(name: Text?, reason: Note)
  | promised(Promise)
  | released(promise: Promise, note: Note)
  | release_asked(promise: Promise, reason: Note)
  | request_withdrawn(Promise)
  | request_declined(Promise)
  | buried(burial: Burial, levels_closed: Int)
  | corrected(was: Burial, now: Burial)
  | struck_out(burial: Burial, reason: Note)
  | booked(Booking)
  | booking_changed(was: Booking, now: Booking)
  | booking_cancelled(booking: Booking, reason: Note)

// `overlaps` has the funerals that staff confirmed as they booked or moved this one. Those are in
// other graves, so only staff may read them.
pub data Entry {
  at: Moment,
  author_id: Text,
  author: Text,
  event: Event,
  overlaps: List<Overlap> = [],
}

// Whether it changes a grave's burials, size or reference. A false one could get round a promise.
pub fn Event.changes_record(self) -> Bool {
  match self {
    :buried(..) | :corrected(..) | :struck_out(..) => true
    :amended(was, now) => was.reference != now.reference or was.capacity != now.capacity
    else => false
  }
}
