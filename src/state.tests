// These tests break each rule in `State.rules` on purpose. The mutations never do, so nothing else
// would notice if a rule were weakened or removed.
import ../share/ground { Burial, Ground, Place, Promise, day, level }
import ../share/plot { Booking, booking_of }
import ./cemetery { details }

// For setting up, and for changes that an earlier rule stops. An allowed one needs a true event.
const any_event = Event.holder_changed(name: none, reason: "")

const may = Promise { id: 1, name: "May", note: "", kind: :coffin }

// Ann holds the grave "hale", where a level is kept for May. Nobody holds "spare", where Joe
// lies in level 2.
fn sample_state() -> State {
  var sample = State {}
  var tx = saved_state.fake_tx("sam", Moment.epoch())
  hale = Grave(details("A 1", 3, 2))
  sample.save(edit tx, "hale", Grave { ..hale, plot: hale.plot.with_promise(may) }, any_event)
  sample.save(edit tx, "spare", Grave(details("A 2", 3, 2)), any_event)
  set_burials(edit sample, edit tx, [level(2)])
  sample.holders.put("hale", "ann")
  for name in ["ann", "bo", "sam", "admin"] { sample.names.put(name, name) }
  sample
}

fn role_of(user_id: Str) -> Role {
  match user_id {
    "admin" => :admin
    "sam" => :staff
    else => :member
  }
}

// Returns the name of the rule that stops this edit, or "" if it's allowed.
fn broken_by(user_id: Str, make_edit: fn(edit State, edit Tx)) -> Text {
  broken_from(sample_state(), user_id, make_edit)
}

fn broken_from(before: State, user_id: Str, make_edit: fn(edit State, edit Tx)) -> Text {
  var after = copy before
  var tx = saved_state.fake_tx(user_id, Moment.epoch(), role_of(user_id).rank())
  make_edit(edit after, edit tx)
  saved_state.run_rules(before, after, edit tx)
  tx.broken_rule.map(rule => "{rule.text()}") else ""
}

fn stored(current: State, id: Str) -> Grave {
  opened(current.graves.get(id)) else panic("no such grave")
}

fn give(edit current: State, edit tx: Tx, id: Str, holder_id: Str) {
  current.holders.put(id, holder_id)
  current.save(edit tx, id, stored(current, id), :holder_changed(name: holder_id, reason: ""))
}

fn set_promises(edit current: State, edit tx: Tx, promises: List<Promise>, event: Event) {
  hale = stored(current, "hale")
  current.save(edit tx, "hale", Grave { ..hale, plot: Plot { ..hale.plot, promises } }, event)
}

fn set_burials(edit current: State, edit tx: Tx, places: [Place]) {
  spare = stored(current, "spare")
  burials = places.map(place => Burial { id: 1, name: "Joe", date: day("1990-01-01"), place })
  plot = Plot { ground: Ground { ..spare.plot.ground, burials } }
  event: Event = if burials.last() is some(last) {
    :buried(burial: last, levels_closed: 0)
  } else {
    :struck_out(burial: spare.plot.ground.burials[0], reason: "")
  }

  current.save(edit tx, "spare", Grave { ..spare, plot }, event)
}

test "only staff can set someone else's name" {
  expect broken_by(each("bo", "sam"), (current, _) => current.names.put("bo", "Bo")) == ""
  expect broken_by("ann", (current, _) => current.names.put("bo", "Bo")) != ""
}

test "a holder's name doesn't change" {
  (user_id, rule) = (each("ann", "sam", "admin"), "a holder's name doesn't change")
  expect broken_by(user_id, (current, _) => current.names.put("ann", "Cy")) == rule
  expect broken_by(user_id, (current, _) => current.names.remove("ann")) == rule
}

test "only staff register or amend a grave" {
  user_id = each("sam", "ann")
  hale = stored(sample_state(), "hale")
  renamed = Grave { ..hale, family: "Hall" }
  (id, changed, event) = each(
    ("new", Grave(details("A 3", 4, 2)), Event.registered(details("A 3", 4, 2))),
    ("hale", copy renamed, Event.amended(was: hale.details(), now: renamed.details())),
  )
  rule = broken_by(user_id, (current, tx) => current.save(edit tx, id, changed, event))
  expect rule == if user_id == "sam" { "" } else { "only staff register or amend a grave" }
}

test "no grave is given another's reference" {
  (spare, twin) = (stored(sample_state(), "spare"), details("a1", 3, 2))
  (id, changed, event) = each(
    ("new", Grave(twin), Event.registered(twin)),
    ("spare", spare.with_details(twin), Event.amended(was: spare.details(), now: twin)),
  )
  expect broken_by("admin", (current, tx) => current.save(edit tx, id, changed, event))
    == "no grave is given another's reference"
}

test "two graves that an earlier build gave one reference can be used, and told apart" {
  var twins = sample_state()
  twin = Grave { ..stored(twins, "spare"), reference: "A\u{a0}1" }
  twins.graves.put("spare", Private("spare", twin))
  amended = each(Grave { ..twin, family: "Hall" }, Grave { ..twin, reference: "A 1 (void)" })
  event = Event.amended(was: twin.details(), now: amended.details())
  expect broken_from(twins, "sam", (current, tx) => current.save(edit tx, "spare", amended, event))
    == ""
}

test "a new grave is empty" {
  used = Grave { ..stored(sample_state(), each("hale", "spare")), reference: "A 3" }
  expect broken_by("admin", (current, tx) => current.save(edit tx, "new", used, any_event))
    == "a new grave is empty"

  var with_booking = Grave(details("A 3", 3, 2))
  with_booking.plot.bookings.push(booking_of(1, "Joe", level(3)))
  expect broken_by("admin", (current, tx) => current.save(edit tx, "new", with_booking, any_event))
    == "a new grave is empty"

  with_request = Grave { ..Grave(details("A 3", 3, 2)), requests: [declined] }
  expect broken_by("admin", (current, tx) => current.save(edit tx, "new", with_request, any_event))
    == "a new grave is empty"
}

test "only the holder promises a place" {
  (user_id, tom) = (each("ann", "bo", "admin"), Promise { ..may, id: 2, name: "Tom" })
  rule = broken_by(
    user_id,
    (current, tx) => set_promises(edit current, edit tx, [may, tom], :promised(tom)),
  )
  expect rule == if user_id == "ann" { "" } else { "only the holder promises a place" }
}

test "no holder keeps a second place under the same name" {
  double = Promise { ..may, id: 2, name: "M AY", kind: each(:coffin, :urn) }
  rule = broken_by(
    "ann",
    (current, tx) => set_promises(edit current, edit tx, [may, double], :promised(double)),
  )
  expect rule == "no holder keeps a second place under the same name"
}

test "a promised place isn't given away without the holder's recorded release" {
  release = Event.released(promise: may, note: "")
  expect broken_by("ann", (current, tx) => set_promises(edit current, edit tx, [], release)) == ""

  other_release = Event.released(promise: Promise { ..may, id: 2 }, note: "")
  (user_id, event) = each(
    ("admin", copy release),
    ("bo", copy release),
    ("ann", any_event),
    ("ann", copy other_release),
  )
  expect broken_by(user_id, (current, tx) => set_promises(edit current, edit tx, [], event))
    .contains("recorded release")
}

test "a promise isn't fulfilled by burying someone else" {
  (name, hale) = (each("May", "Joe"), stored(sample_state(), "hale"))
  burial = Burial { id: 2, name, date: day("1990-01-01"), place: level(3), promise: may }
  changed = Grave { ..hale, plot: Plot { ground: hale.plot.ground.with_burial(burial) } }
  event = Event.buried(burial: burial, levels_closed: 0)
  rule = broken_by("sam", (current, tx) => current.save(edit tx, "hale", changed, event))
  expect if name == "May" { rule == "" } else { rule.contains("recorded release") }
}

const joe = Burial { id: 2, name: "Joe", date: day("1990-01-01"), place: level(3) }

const may_buried = Burial {
  id: 3,
  name: "May",
  date: day("2020-05-01"),
  place: level(2),
  promise: may,
}

// What's in Ann's grave.
data Contents {
  promises: List<Promise> = [],
  burials: List<Burial> = [],
  bookings: List<Booking> = [],
  requests: List<Request> = [],
}

fn fill(edit current: State, edit tx: Tx, contents: Contents, event: Event) {
  var hale = stored(current, "hale")
  hale.plot.promises = contents.promises
  hale.plot.ground.burials = contents.burials
  hale.plot.bookings = contents.bookings
  hale.requests = contents.requests
  current.save(edit tx, "hale", hale, event)
}

// Returns the rule that stops this change to Ann's grave.
fn broken_between(was: Contents, now: Contents, event: Event, by: Str = "admin") -> Text {
  var before = sample_state()
  var setup = saved_state.fake_tx("sam", Moment.epoch())
  fill(edit before, edit setup, was, any_event)
  broken_from(before, by, (current, tx) => fill(edit current, edit tx, now, event))
}

test "a correction can't give a promised burial another name, or drop its promise" {
  was = Contents { burials: [may_buried] }
  redated = Burial { ..may_buried, date: day("2020-06-01") }
  expect broken_between(
    was,
    Contents { burials: [redated] },
    :corrected(was: may_buried, now: redated),
  ) == ""

  now = each(
    Burial { ..may_buried, name: "Kit" },
    Burial { ..may_buried, promise: none },
    Burial { ..may_buried, name: "Kit", promise: Promise { ..may, name: "Kit" } },
  )
  expect broken_between(was, Contents { burials: [now] }, :corrected(was: may_buried, now: now))
    .contains("buried as promised")
}

test "no burial is recorded or corrected with a date before 1500, but a saved one can be put right" {
  rule = "no burial is recorded or corrected with a date before 1500"
  slip = Burial { ..joe, date: day("1499-12-31") }
  (wrong, right) = (Contents { burials: [slip] }, Contents { burials: [joe] })
  expect broken_between(Contents {}, wrong, :buried(burial: slip, levels_closed: 0)) == rule
  expect broken_between(right, wrong, :corrected(was: joe, now: slip)) == rule
  expect broken_between(wrong, right, :corrected(was: slip, now: joe)) == ""
  expect broken_between(wrong, Contents {}, :struck_out(burial: slip, reason: "")) == ""
}

test "a strike-out has to restore the promise" {
  (was, event) =
    (Contents { burials: [may_buried] }, Event.struck_out(burial: may_buried, reason: ""))
  expect broken_between(was, Contents { promises: [may] }, event) == ""
  expect broken_between(was, Contents {}, event).contains("gets their promise back")
}

test "a burial only fulfills a promise that was being kept, and uses it up" {
  (kept, event) = (Contents { promises: [may] }, Event.buried(burial: may_buried, levels_closed: 1))
  expect broken_between(kept, Contents { burials: [may_buried] }, event) == ""
  expect broken_between(Contents {}, Contents { burials: [may_buried] }, event)
    .contains("was being kept")
  expect broken_between(kept, Contents { ..kept, burials: [may_buried] }, event)
    .contains("was being kept")
}

test "a promise can't be ended by pinning it on an old burial" {
  relabeled = Burial { ..joe, name: "May", promise: may }
  (was, now) = (Contents { promises: [may], burials: [joe] }, Contents { burials: [relabeled] })
  expect broken_between(was, now, :corrected(was: joe, now: relabeled))
    == "a burial's place and promise never change"
}

test "a burial isn't moved, even by an admin" {
  kit = Burial { ..joe, id: 3, name: "Kit", place: level(2) }
  moved = Burial { ..kit, place: each(level(1), level(3)) }
  burials: List<Burial> =
    each([joe, copy moved], [copy moved], [Burial { ..joe, place: level(2) }, copy moved])
  expect broken_between(
    Contents { burials: [joe, kit] },
    Contents { burials },
    :corrected(was: kit, now: moved),
  ) == "a burial's place and promise never change"
}

test "no two people lie in one place" {
  (kit, twin) =
    (Burial { ..joe, id: 3, name: "Kit", place: level(2) }, Burial { ..joe, name: "Kit" })
  (was, now) = (Contents { burials: [joe, kit] }, Contents { burials: [joe, twin] })
  expect broken_between(was, now, :corrected(was: kit, now: twin)).contains("no two people")
}

test "nobody is buried in a place that's taken, or beneath a burial" {
  expect broken_by("sam", (current, tx) => set_burials(edit current, edit tx, [level(2), level(1)]))
    == ""
  place = each(level(2), level(3))
  expect broken_by("admin", (current, tx) => set_burials(edit current, edit tx, [level(2), place]))
    .contains("beneath a burial")
}

test "only staff record a burial, and only an admin strikes one out" {
  expect broken_by("ann", (current, tx) => set_burials(edit current, edit tx, [level(2), level(1)]))
    .contains("only staff record")
  expect broken_by("sam", (current, tx) => set_burials(edit current, edit tx, []))
    .contains("only an admin")
  expect broken_by("admin", (current, tx) => set_burials(edit current, edit tx, [])) == ""
}

test "only an admin transfers a grave, and nobody takes one for themselves" {
  expect broken_by("admin", (current, tx) => give(edit current, edit tx, "hale", "bo")) == ""
  expect broken_by("sam", (current, tx) => give(edit current, edit tx, "spare", "bo")) == ""
  (user_id, id, holder_id) = each(
    ("sam", "hale", "bo"),
    ("ann", "hale", "bo"),
    ("ann", "spare", "bo"),
    ("sam", "spare", "sam"),
    ("admin", "hale", "admin"),
  )
  expect broken_by(user_id, (current, tx) => give(edit current, edit tx, id, holder_id))
    .contains("only an admin transfers")
}

const waiting = Request { id: 3, promise_id: 1, reason: "Rock" }
const declined = Request { ..waiting, is_declined: true }

fn set_requests(edit current: State, edit tx: Tx, requests: List<Request>, event: Event) {
  current.save(edit tx, "hale", Grave { ..stored(current, "hale"), requests }, event)
}

// Returns the rule that stops this change to the requests about May's place.
fn broken_by_requests(user_id: Str, was: List<Request>, now: List<Request>, event: Event) -> Text {
  var before = sample_state()
  var setup = saved_state.fake_tx("sam", Moment.epoch())
  set_requests(edit before, edit setup, was, any_event)
  broken_from(before, user_id, (current, tx) => set_requests(edit current, edit tx, now, event))
}

test "only staff ask for a release, and only about a place that's kept" {
  asking = Event.release_asked(promise: may, reason: "Rock")
  expect broken_by_requests("sam", [], [waiting], asking) == ""
  expect broken_by_requests("ann", [], [waiting], asking).contains("only staff ask")
  expect broken_by_requests("sam", [], [Request { ..waiting, promise_id: 9 }], asking)
    .contains("only staff ask")
}

test "a disabled account is never asked for a release, or given a grave" {
  (is_disabled, is_transfer) = (each(false, true), each(false, true))
  var before = sample_state(), tx = saved_state.fake_tx("admin", Moment.epoch(), Role.admin.rank())
  cy = members.add_account(edit tx, "cy@example.com", members.no_password(), database)
  if is_disabled {
    members.disable(edit tx, cy.id, members.allowed_by_app(), database)
  }

  before.names.put(cy.id, cy.id)
  if not is_transfer { before.holders.put("hale", cy.id) }

  var after = copy before
  if is_transfer {
    give(edit after, edit tx, "hale", cy.id)
  } else {
    request = Request { ..waiting, id: 2 }
    set_requests(edit after, edit tx, [request], :release_asked(promise: may, reason: "Rock"))
  }

  saved_state.run_rules(before, after, edit tx)
  expect tx.broken_rule.map(rule => "{rule.text()}".contains("disabled account"))
    == if is_disabled { some(true) } else { none }
}

test "only the holder declines, and only what was asked" {
  declining = Event.request_declined(may)
  expect broken_by_requests("ann", [waiting], [declined], declining) == ""
  expect broken_by_requests(each("admin", "bo"), [waiting], [declined], declining)
    .contains("only the holder declines")
  expect broken_by_requests("ann", [], [declined], declining).contains("only the holder declines")
}

test "only staff withdraw a request, and they can't erase a refusal without asking again" {
  withdrawing = Event.request_withdrawn(may)
  expect broken_by_requests("sam", [waiting], [], withdrawing) == ""
  expect broken_by_requests("ann", [waiting], [], withdrawing).contains("a request stands")
  expect broken_by_requests("admin", [declined], [], withdrawing).contains("a request stands")
  expect broken_by_requests(
    "sam",
    [declined],
    [waiting],
    :release_asked(promise: may, reason: "Rock"),
  ) == ""
}

test "every change to a grave is in its history, and no grave is deleted" {
  renamed = Private("hale", Grave { ..stored(sample_state(), "hale"), family: "Hall" })
  expect broken_by("admin", (current, _) => current.graves.put("hale", renamed))
    .contains("in its history")
  expect broken_by("admin", (current, _) => current.graves.remove("spare"))
    .contains("in its history")
  expect broken_by("admin", (current, _) => current.holders.put("hale", "bo"))
    .contains("in its history")
}

test "the history is never altered" {
  expect broken_by("admin", (current, _) => current.history.remove(("hale", 1)))
    == "the history is never altered"
}

test "no more places are promised than remain" {
  four = [1, 2, 3, 4].map(id => Promise { ..may, id, name: "Child {id}" })
  var before = sample_state()
  var setup = saved_state.fake_tx("ann", Moment.epoch())
  set_promises(edit before, edit setup, four[..3], any_event)
  rule = broken_from(
    before,
    "ann",
    (current, tx) => set_promises(edit current, edit tx, four, :promised(four[3])),
  )
  expect rule == "no more places are promised than remain"
}

test "every burial is in a place that the grave has" {
  var shallower = stored(sample_state(), "spare")
  shallower.plot.ground.capacity.levels = 1
  event = Event.amended(was: details("A 2", 3, 2), now: shallower.details())
  rule = broken_by("admin", (current, tx) => current.save(edit tx, "spare", shallower, event))
  expect rule == "every burial is in a place that the grave has"
}

// ## Bookings

const kits = booking_of(4, "Kit", level(2))
const mays = booking_of(5, "May", level(3), promise: may)

test "only staff book, change or cancel a funeral" {
  (booked, later) = (Contents { bookings: [kits] }, Booking { ..kits, date: day("2027-02-01") })
  (was, now, event) = each(
    (Contents {}, copy booked, Event.booked(kits)),
    (copy booked, Contents { bookings: [later] }, Event.booking_changed(was: kits, now: later)),
    (copy booked, Contents {}, Event.booking_cancelled(booking: kits, reason: "")),
  )
  expect broken_between(was, now, event, by: "sam") == ""
  expect broken_between(was, now, event, by: "ann").contains("only staff book")
}

test "no funeral is booked that couldn't be recorded, or that would cost a promise" {
  (was, booking) = each(
    (Contents {}, Booking { ..kits, place: level(4) }),
    (Contents { burials: [joe] }, Booking { ..kits, place: level(3) }),
    (Contents { burials: [joe] }, Booking { ..kits, date: day("1989-12-31") }),
    (Contents { promises: [may] }, Booking { ..kits, place: level(1) }),
    (Contents { promises: [may] }, Booking { ..mays, name: "Kit" }),
    (Contents { promises: [may], bookings: [mays] }, copy kits),
    (Contents {}, copy mays),
  )
  now = Contents { ..was, bookings: was.bookings + [booking] }
  expect broken_between(was, now, :booked(booking)).contains("every booked funeral")
}

test "no other change stops a booked funeral" {
  was = Contents { promises: [may], bookings: [Booking { ..mays, place: level(1) }] }
  (tom, late) = (Promise { ..may, id: 2, name: "Tom" }, Burial { ..joe, date: day("2027-01-16") })
  (user_id, now, event) = each(
    ("ann", Contents { ..was, promises: [may, tom] }, Event.promised(tom)),
    ("ann", Contents { ..was, promises: [] }, Event.released(promise: may, note: "")),
    ("sam", Contents { ..was, burials: [late] }, Event.buried(burial: late, levels_closed: 0)),
  )
  expect broken_between(was, now, event, by: user_id).contains("every booked funeral")
}

test "no request waits on a place whose funeral is booked" {
  both = Contents { promises: [may], bookings: [mays], requests: [waiting] }
  (was, event) = each(
    (Contents { ..both, bookings: [] }, Event.booked(mays)),
    (Contents { ..both, requests: [] }, Event.release_asked(promise: may, reason: "Rock")),
  )
  expect broken_between(was, both, event).contains("no request waits")
}

test "no funeral is booked or moved over another unless its entry gives that one" {
  (lous, later) = (booking_of(2, "Lou", level(1)), Booking { ..kits, date: day("2027-02-01") })
  var before = sample_state(), setup = saved_state.fake_tx("sam", Moment.epoch())
  spare = stored(before, "spare")
  before.save(edit setup, "spare", spare.with_plot(spare.plot.with_booking(lous)), any_event)

  (was, event, is_new_time) = each(
    (Contents {}, Event.booked(kits), true),
    (Contents { bookings: [later] }, Event.booking_changed(was: later, now: kits), true),
    (Contents { bookings: [kits] }, Event.booking_changed(was: kits, now: kits), false),
  )
  fill(edit before, edit setup, was, any_event)

  lou = Overlap {
    grave_id: "spare",
    booking_id: 2,
    name: "Lou",
    reference: "A 2",
    date: lous.date,
    time: lous.time,
  }

  overlaps: List<Overlap> =
    each([], [copy lou], [Overlap { ..lou, booking_id: 9 }], [Overlap { ..lou, grave_id: "hale" }])
  var hale = stored(before, "hale")
  hale.plot.bookings = [kits]
  rule = broken_from(
    before,
    "sam",
    (current, tx) => current.save(edit tx, "hale", hale, event, overlaps: overlaps),
  )
  is_true = if is_new_time { overlaps == [lou] } else { overlaps.is_empty() }
  expect if is_true { rule == "" } else { rule.contains("moved to overlap") }
}

// ## What the history says

test "the history says how the bookings changed, so none ends unless it's cancelled or buried" {
  (lous, other) = (Booking { ..kits, name: "Lou" }, Burial { ..joe, booking_id: kits.id })
  (now, event) = each(
    (Contents {}, Event.amended(was: details("A 1", 3, 2), now: details("A 1", 3, 2))),
    (Contents {}, Event.booking_cancelled(booking: lous, reason: "")),
    (Contents { burials: [joe] }, Event.buried(burial: joe, levels_closed: 0)),
    (Contents { burials: [other] }, Event.buried(burial: other, levels_closed: 0)),
    (Contents { bookings: [lous] }, Event.booked(lous)),
    (Contents { bookings: [lous] }, Event.booking_changed(was: kits, now: kits)),
    (Contents { bookings: [kits] }, Event.booking_cancelled(booking: kits, reason: "")),
  )
  expect broken_between(
    Contents { promises: [may], bookings: [kits] },
    Contents { ..now, promises: [may] },
    event,
  ) == "the history says how the bookings changed"
}

test "an entry can't be added with no change, or under another name or time" {
  true_entry = Entry {
    at: Moment.epoch(),
    author_id: "ann",
    author: "ann",
    event: :released(promise: may, note: ""),
  }

  expect broken_by(
    "ann",
    (current, _) => current.history.insert(("hale", 2), Private("hale", true_entry)),
  ).contains("each entry is of a change")

  (row, is_true) = each(
    (Private("hale", copy true_entry), true),
    (Private("hale", Entry { ..true_entry, author: "sam" }), false),
    (Private("hale", Entry { ..true_entry, at: Moment.epoch() + 1h }), false),
    (Private("spare", copy true_entry), false),
  )
  rule = broken_by("ann", (current, tx) => {
    set_promises(edit current, edit tx, [], true_entry.event)
    current.history.put(("hale", 2), row)
  })

  expect if is_true { rule == "" } else { rule.contains("each entry is of a change") }
}

test "a revision isn't skipped" {
  skipping = Grave { ..stored(sample_state(), "hale"), requests: [waiting], revision: 5 }
  expect broken_by("sam", (current, tx) => current.save(edit tx, "hale", skipping, any_event))
    .contains("each entry is of a change")
}

test "the history says how a grave was registered and amended" {
  (first, hale) = (details("A 3", 4, 2), stored(sample_state(), "hale"))
  (id, changed, event) = each(
    ("new", Grave(first), Event.registered(details("A 3", 3, 2))),
    ("new", Grave(first), Event.amended(was: first, now: first)),
    ("hale", copy hale, Event.registered(hale.details())),
  )
  expect broken_by("sam", (current, tx) => current.save(edit tx, id, changed, event))
    == "a grave's history begins with what was registered"
}

test "an amendment's entry has the details as they were and as they are" {
  hale = stored(sample_state(), "hale")
  (renamed, other) = (Grave { ..hale, family: "Hall" }, details("A 3", 4, 2))
  event = each(
    Event.amended(was: other, now: renamed.details()),
    Event.amended(was: hale.details(), now: other),
    Event.request_withdrawn(may),
  )
  expect broken_by("sam", (current, tx) => current.save(edit tx, "hale", renamed, event))
    == "the history says how the details changed"
}

test "the history names each new holder" {
  (holder_id, name) = each(("bo", some("sam")), ("bo", none), ("ann", some("ann")))
  rule = broken_by("admin", (current, tx) => {
    current.holders.put("hale", holder_id)
    current.save(
      edit tx,
      "hale",
      stored(current, "hale"),
      :holder_changed(name: name.map(it => Text(it)), reason: ""),
    )
  })

  expect rule == "the history names each new holder"
}

test "the history says how the promises changed" {
  tom = Promise { ..may, id: 2, name: "Tom" }
  (has_tom, event) = each(
    (true, Event.promised(Promise { ..tom, name: "Kit" })),
    (true, Event.request_declined(may)),
    (false, Event.promised(tom)),
    (false, Event.released(promise: may, note: "")),
    (false, Event.released(promise: tom, note: "")),
  )
  promises: List<Promise> = if has_tom { [may, tom] } else { [may] }
  expect broken_by("ann", (current, tx) => set_promises(edit current, edit tx, promises, event))
    == "the history says how the promises changed"
}

test "the history says how the burials changed, and how much depth was lost" {
  (kit, shallow) = (Burial { ..joe, name: "Kit" }, Burial { ..joe, place: level(1) })
  (was, now, event) = each(
    (Contents {}, Contents { burials: [joe] }, Event.buried(burial: kit, levels_closed: 0)),
    (Contents {}, Contents { burials: [shallow] }, Event.buried(burial: shallow, levels_closed: 0)),
    (Contents {}, Contents { burials: [joe] }, Event.request_withdrawn(may)),
    (Contents { burials: [joe] }, Contents { burials: [kit] }, Event.corrected(was: joe, now: joe)),
    (Contents { burials: [kit] }, Contents { burials: [kit] }, Event.corrected(was: joe, now: kit)),
    (Contents { burials: [joe] }, Contents {}, Event.struck_out(burial: kit, reason: "")),
    (
      Contents { burials: [joe] },
      Contents { burials: [joe] },
      Event.struck_out(burial: joe, reason: ""),
    ),
  )
  expect broken_between(was, now, event) == "the history says how the burials changed"
}

test "the history says how the requests changed" {
  rule = "the history says how the requests changed"
  (tom, hale) = (Promise { ..may, id: 2, name: "Tom" }, details("A 1", 3, 2))
  expect broken_by_requests("sam", [], [waiting], :release_asked(promise: may, reason: "Flooding"))
    == rule
  expect broken_by_requests("sam", [waiting], [waiting], :request_declined(may)) == rule
  expect broken_by_requests(
    "sam",
    [waiting],
    [],
    each(
      Event.request_declined(may),
      Event.request_withdrawn(tom),
      Event.amended(was: hale, now: hale),
    ),
  ) == rule
  expect broken_by_requests("ann", [waiting], [declined], :request_withdrawn(may)) == rule
}
