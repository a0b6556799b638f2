// The people and the grave that most scenes begin with, and the calls that they make. A method in
// -ing, such as `amending`, gives a call for anyone to send. One such as `amend` sends it too.
import calls { Edit, ExportCall, Seen }
import test_tabs { BrowserTab, css }
import time
import server/scenarios { Checkpoint, OutgoingCall, TestClient, checkpoint, move_clock, wait }
import ../share/ground { Burial, Capacity, Kind, Place, Promise, day, level }
import ../share/plot { Booking }
import ./account { signed_in }
import ./burials { NewBurial, Particulars }
import ./diary
import ./funerals { Arrangements }
import ./grave { Details }
import ./graves { ShownGrave }
import ./holders
import ./people { invited }
import ./promises

// Sam is on the staff. Ann holds the grave `id`, which usually has three levels and two urn places.
pub data Cemetery { admin: TestClient, sam: TestClient, ann: TestClient, ann_id: Text, id: Text }

pub fn open_cemetery(grave: Details = details("A 1", 3, 2), holder_name: Str = "ann") -> Cemetery {
  ((sam, _), (ann, ann_id)) = (invited("sam", :staff), invited("ann", shown_as: holder_name))
  id = sam.send(Server.graves.register(grave))
  cemetery = Cemetery { admin: signed_in("admin"), sam, ann, ann_id, id }
  sam.send(cemetery.giving_to(ann_id))
  cemetery
}

pub fn details(reference: Str, levels: Int, urn_places: Int) -> Details {
  Details { reference, family: "Hale", location: "", capacity: Capacity { levels, urn_places } }
}

pub fn Cemetery.grave(self) -> ShownGrave { @sam.send(Server.graves.one(@id)) }

pub fn Cemetery.amending(self, to: Details) -> ExportCall<Details> {
  Server.graves.amend(@id, Edit.of(@grave().details, to))
}

// Has Sam amend the grave.
pub fn Cemetery.amend(self, to: Details) { _ = @sam.send(@amending(to)) }

pub fn Cemetery.giving_to(self, holder_id: Text?, reason: Str = "By deed") -> ExportCall<()> {
  Server.holders.change(@id, Seen.of(@grave().revision), holder_id, reason)
}

// Has Ann keep a place.
pub fn Cemetery.keep(self, name: Str, kind: Kind) -> Promise {
  @ann.send(Server.promises.keep(@id, name, "", kind))
  @grave().plot.promises.last() else panic("it was just kept")
}

pub fn Cemetery.promised_names(self) -> List<Text> { @grave().plot.promises.map(it => it.name) }

pub fn burial_of(name: Str, place: Place, date: Str = "2020-05-01") -> NewBurial {
  NewBurial { name, date: day(date), place, promise_id: none, accepts_closing: true }
}

// It's dated the day on which a scene starts, unless it says otherwise.
pub fn promised_burial(promise: Promise, place: Place, date: Str = "2027-03-01") -> NewBurial {
  NewBurial { ..burial_of(promise.name, place, date: date), promise_id: promise.id }
}

pub fn Cemetery.burying(self, burial: NewBurial) -> ExportCall<()> {
  Server.burials.record(@id, Seen.of(@grave().revision), burial)
}

pub fn Cemetery.correcting(self, burial: Burial, name: Str, date: Str) -> ExportCall<Particulars> {
  was = Particulars { name: burial.name, date: burial.date }
  Server.burials.correct(@id, burial.id, Edit.of(was, Particulars { name, date: day(date) }))
}

pub fn Cemetery.striking_out_latest(self, reason: Str = "A slip") -> ExportCall<()> {
  shown = @grave()
  burial = shown.plot.ground.burials.last() else panic("nobody is buried")
  Server.burials.strike_out(@id, Seen.of(shown.revision), burial.id, reason)
}

// The sentences of the history that this tab shows, newest first.
pub fn history_in(tab: BrowserTab) -> List<Text> { tab.texts(css(".history p")) }

// Has someone open the grave's page, and read its history.
pub fn Cemetery.history_for(self, reader: TestClient) -> List<Text> {
  tab = reader.open_tab("/graves/{@id}")
  sentences = history_in(tab)
  tab.close()
  sentences
}

// The scenes about funerals begin on Monday 11 January 2027, with a level kept for each of `kept`.
pub fn open_in_january(
  levels: Int,
  kept: [Str] = [],
  urn_places: Int = 0,
  holder_name: Str = "ann",
) -> Cemetery {
  set_clock("2027-01-11T09:00:00Z")
  c = open_cemetery(grave: details("A 1", levels, urn_places), holder_name: holder_name)
  for name in kept { _ = c.keep(name, :coffin) }
  c
}

// Registers another grave, which Ann holds too.
pub fn Cemetery.with_grave(self, grave: Details) -> Cemetery {
  other = Cemetery { ..self, id: @sam.send(Server.graves.register(grave)) }
  @sam.send(other.giving_to(@ann_id))
  other
}

// Three graves that Ann holds, each with two levels and two urn places. Pat is on the staff too.
pub data Graves { a1: Cemetery, b2: Cemetery, c1: Cemetery, pat: TestClient, joe: Booking }

// The scenes about overlaps begin with Joe Stranger booked in B 2, on 15 January at 11:00.
pub fn joe_at_eleven() -> Graves {
  a1 = open_in_january(2, urn_places: 2)
  (b2, c1) = (a1.with_grave(details("B 2", 2, 2)), a1.with_grave(details("C 1", 2, 2)))
  joe = b2.book(funeral_of("Joe Stranger", level(2)))
  Graves { a1, b2, c1, pat: invited("pat", :staff).0, joe }
}

pub fn Cemetery.promise_to(self, name: Str) -> Promise {
  @grave().plot.promises.first_where(it => it.name == name) else panic("no place is kept for them")
}

pub fn funeral_of(
  name: Str,
  place: Place,
  date: Str = "2027-01-15",
  at: Str = "11:00",
) -> Arrangements {
  of_day = time.TimeOfDay.parse(at) else panic("that isn't a time")
  Arrangements { name, date: day(date), time: of_day, place, note: "", accepts_closing: true }
}

pub fn may_at(at: Str) -> Arrangements { funeral_of("May", level(2), at: at) }

// It's for the promise in that name, if there is one.
pub fn Cemetery.booking(self, funeral: Arrangements) -> ExportCall<()> {
  grave = @grave()
  promise_id = grave.plot.promises.first_where(it => it.name == funeral.name)?.id
  Server.funerals.book(@id, Seen.of(grave.revision), promise_id, funeral)
}

// Has Sam look at what this funeral would overlap just now, and confirm it.
pub fn Cemetery.confirmed(self, funeral: Arrangements) -> Arrangements {
  shown_overlaps = @sam.send(Server.diary.overlaps_at(@id, (funeral.date, funeral.time)))
  Arrangements { ..funeral, shown_overlaps, accepts_overlaps: true }
}

// Has Sam book a funeral.
pub fn Cemetery.book(self, funeral: Arrangements) -> Booking {
  @sam.send(@booking(funeral))
  @grave().plot.bookings.last() else panic("it was just booked")
}

pub fn Cemetery.changing(self, booking: Booking, to: Arrangements) -> ExportCall<()> {
  Server.funerals.change(@id, Seen.of(@grave().revision), booking.id, to)
}

pub fn booked_burial(booking: Booking) -> NewBurial {
  NewBurial {
    ..burial_of(booking.name, booking.place, date: "{booking.date}"),
    promise_id: booking.promise?.id,
    booking_id: booking.id,
  }
}

pub fn Cemetery.cancelling(self, booking: Booking, reason: Str = "Put off") -> ExportCall<()> {
  Server.funerals.cancel(@id, Seen.of(@grave().revision), booking.id, reason)
}

// Moves the server's clock to a time such as "2027-01-10T09:00:00Z".
pub fn set_clock(to: Str) {
  moment = time.parse(to) else panic("that isn't a time")
  move_clock(Duration.from_ms(moment.ms() - checkpoint().at))
}

// Lets the queued mail go out, and returns all that this person has been sent.
pub fn mail_to(name: Str, since: Checkpoint) -> List<OutgoingCall> {
  wait(5s)
  since.outgoing_calls("MAIL {name}@example.com")
}
