// The store's rules would also hold of a server that refused everything. So this plays generated
// steps against the real server and a plain model of NOTES.md, and expects the same answers.
import calls { Edit, Seen }
import test_tabs
import time
import server/scenarios { Reply, checkpoint, move_clock }
import ../share/ground { Burial, Capacity, Kind, Place, Promise, day }
import ./burials { NewBurial, Particulars }
import ./cemetery { Cemetery, booked_burial, details, funeral_of, mail_to, open_cemetery }
import ./funerals { Arrangements }
import ./grave { Details }
import ./graves { ShownEntry }
import ./main { play }
import ./promises
import ./requests

// There are few of each, so that steps often meet.
type Person = may | tom | ida
type Number = Int where 1 <= it <= 3
type PlaceCount = Int where 0 <= it <= 3
type DaysAgo = Int where 0 <= it <= 2
type DaysAhead = Int where -1 <= it <= 2
type Which = Int where 1 <= it <= 2

data Funeral { who: Person, kind: Kind, number: Number, days_ahead: DaysAhead, is_confirmed: Bool }

type Step =
  | keep(Person, Kind)
  | release(Person)
  | ask(Person)
  | withdraw(Person)
  | decline(Person)
  | bury(who: Person, kind: Kind, number: Number, days_ago: DaysAgo, is_confirmed: Bool)
  | correct(which: Number, who: Person, days_ago: DaysAgo)
  | strike_out(which: Number)
  | book(Funeral)
  | rebook(which: Which, to: Funeral)
  | cancel(which: Which)
  | bury_booked(which: Which, kind: Kind, number: Number, days_ago: DaysAgo, is_confirmed: Bool)
  | resize(levels: PlaceCount, urn_places: PlaceCount)
  | relabel(reference: Number, location: Number)
  | next_day

type Steps = List<Step> where it.size <= 30

type Asking = not_asked | waiting | declined

// Days are counted from the one on which a scene starts.
data Kept {
  who: Person,
  kind: Kind,
  since: Int,
  asking: Asking = :not_asked,
  is_booked: Bool = false,
}

data Buried { who: Person, kind: Kind, number: Int, on: Int, kept_since: Int? }

data Model {
  reference: Int = 1,
  location: Int = 1,
  levels: Int = 3,
  urn_places: Int = 2,
  kept: List<Kept> = [],
  buried: List<Buried> = [],
  booked: List<Buried> = [],
}

fn Model.left(self, kind: Kind) -> Int {
  numbers = @buried.filter(it => it.kind == kind).map(it => it.number)
  if kind is :urn { @urn_places - numbers.size } else { (numbers.min() else (@levels + 1)) - 1 }
}

// A step is accepted only if the grave makes sense afterward.
fn Model.makes_sense(self) -> Bool {
  @levels + @urn_places > 0
    and Kind.all.all(kind => @kept.count(it => it.kind == kind) <= @left(kind))
    and every i, later in @buried {
      later.number <= (if later.kind is :urn { @urn_places } else { @levels })
        and later.on >= (later.kept_since else later.on)
        and every earlier in @buried[..i] {
          earlier.kind != later.kind
            or if later.kind is :urn {
              later.number != earlier.number
            } else {
              later.number < earlier.number and later.on >= earlier.on
            }
        }
    }
}

// It also has to make sense once every booked funeral has taken place.
fn Model.holds_bookings(self) -> Bool {
  later = Model { ..self, kept: @kept.filter(it => not it.is_booked), buried: @buried + @booked }
  later.makes_sense() and @booked.count(it => it.kind is :coffin) <= 1
}

fn Model.closes_a_level(self, kind: Kind, number: Int) -> Bool {
  kind is :coffin and number < @left(:coffin)
}

// Where the promise that a booking is for comes among those kept.
fn Model.promise_of(self, booked: Buried) -> Size? {
  if booked.kept_since is none { return none }
  @kept.find_where(it => it.is_booked and it.who == booked.who and it.kind == booked.kind)
}

fn Model.position(self, who: Person) -> Size? { @kept.find_where(it => it.who == who) }

// Returns none if the step has to be refused.
fn Model.after(self, step: Step, today: Int) -> Model? {
  var next = copy self
  match step {
    :keep(who, kind) => {
      if @position(who) is not none { return none }
      next.kept.push(Kept { who, kind, since: today })
    }
    :release(who) => if next.kept.remove(try @position(who)).is_booked { return none }
    :ask(who) | :withdraw(who) | :decline(who) => {
      at = try @position(who)
      if (@kept[at].asking is :waiting) == (step is :ask(_)) or @kept[at].is_booked { return none }
      next.kept[at].asking = match step {
        :ask(_) => :waiting
        :decline(_) => :declined
        else => :not_asked
      }
    }
    :bury(who, kind, number, days_ago, is_confirmed) => {
      if @closes_a_level(kind, number) and not is_confirmed { return none }
      at = @kept.find_where(it => it.who == who and it.kind == kind)
      kept_since = at.map(found => @kept[found].since)
      if at is some(found) and next.kept.remove(found).is_booked { return none }
      next.buried.push(Buried { who, kind, number, on: today - days_ago, kept_since })
    }
    :correct(which, who, days_ago) => {
      was = try @buried.get(which - 1)
      if was.kept_since is not none and was.who != who { return none }
      next.buried[which - 1] = Buried { ..was, who, on: today - days_ago }
    }
    :strike_out(which) => {
      was = try @buried.get(which - 1)
      if was.kind is :coffin and was.number != @left(:coffin) + 1 { return none }
      _ = next.buried.remove(which - 1)
      if was.kept_since is some(since) {
        next.kept.push(Kept { who: was.who, kind: was.kind, since })
      }
    }
    :book(Funeral { who, kind, number, days_ahead, is_confirmed }) => {
      if days_ahead < 0 or (@closes_a_level(kind, number) and not is_confirmed) { return none }
      at = @kept.find_where(it => it.who == who and it.kind == kind)
      if at is some(found) {
        if @kept[found].is_booked or @kept[found].asking is :waiting { return none }
        next.kept[found].is_booked = true
      }

      kept_since = at.map(found => @kept[found].since)
      next.booked.push(Buried { who, kind, number, on: today + days_ahead, kept_since })
    }
    :rebook(which, Funeral { who, kind, number, days_ahead, is_confirmed }) => {
      was = try @booked.get(which - 1)
      now = Buried { ..was, who, kind, number, on: today + days_ahead }
      if now == was { return next }
      if was.kept_since is not none and (who, kind) != (was.who, was.kind) { return none }
      if now.on != was.on and days_ahead < 0 { return none }
      if @closes_a_level(kind, number) and not is_confirmed { return none }
      _ = next.booked.remove(which - 1)
      next.booked.push(now)
    }
    :cancel(which) => {
      if @promise_of(try @booked.get(which - 1)) is some(at) { next.kept[at].is_booked = false }
      _ = next.booked.remove(which - 1)
    }
    :bury_booked(which, kind, number, days_ago, is_confirmed) => {
      was = try @booked.get(which - 1)
      if was.kept_since is not none and kind != was.kind { return none }
      if @closes_a_level(kind, number) and not is_confirmed { return none }
      if @promise_of(was) is some(at) { _ = next.kept.remove(at) }
      _ = next.booked.remove(which - 1)
      next.buried.push(Buried { ..was, kind, number, on: today - days_ago })
    }
    :resize(levels, urn_places) => (next.levels, next.urn_places) = (levels, urn_places)
    :relabel(reference, location) => (next.reference, next.location) = (reference, location)
    :next_day => {}
  }

  if next.makes_sense() and next.holds_bookings() { next } else { none }
}

// The holder is mailed when any of this changes.
fn Model.watched(self) -> (Int, Int, Int, List<Buried>, List<Buried>) {
  (@reference, @levels, @urn_places, @buried, @booked)
}

// Sends a step as the person who has the right to it. Something that isn't there gets the id 0.
fn send(c: Cemetery, step: Step, today: Int) -> Reply {
  shown = c.grave()
  (kept, buried, seen) = (shown.plot.promises, shown.plot.ground.burials, Seen.of(shown.revision))
  booked = shown.plot.bookings
  (promise_id, request_id) = match step {
    :release(who) | :ask(who) | :withdraw(who) | :decline(who) => {
      id = kept.first_where(it => it.name == who.name)?.id else 0
      (id, shown.requests.first_where(it => it.promise_id == id)?.id else 0)
    }
    else => (0, 0)
  }

  match step {
    :keep(who, kind) => c.ann.post_call(Server.promises.keep(c.id, who.name, "", kind))
    :release(_) => c.ann.post_call(Server.promises.release(c.id, promise_id, ""))
    :ask(_) => c.sam.post_call(Server.requests.ask(c.id, promise_id, "Rock"))
    :withdraw(_) => c.sam.post_call(Server.requests.withdraw(c.id, request_id))
    :decline(_) => c.ann.post_call(Server.requests.decline(c.id, request_id))
    :bury(who, kind, number, days_ago, is_confirmed) => c.sam.post_call(
      Server.burials.record(c.id, seen, NewBurial {
        name: who.name,
        date: date_of(today - days_ago),
        place: Place { kind, number },
        promise_id: kept.first_where(it => it.name == who.name and it.kind == kind)?.id,
        accepts_closing: is_confirmed,
      })
    )
    :correct(which, who, days_ago) => {
      (burial, now) =
        (buried.get(which - 1), Particulars { name: who.name, date: date_of(today - days_ago) })
      was = burial.map(it => Particulars { name: it.name, date: it.date }) else now
      c.sam.post_call(Server.burials.correct(c.id, burial?.id else 0, Edit.of(was, now)))
    }
    :strike_out(which) => c.admin.post_call(
      Server.burials.strike_out(c.id, seen, buried.get(which - 1)?.id else 0, "A slip")
    )
    :book(funeral) => {
      promise = kept.first_where(it => it.name == funeral.who.name and it.kind == funeral.kind)
      c.sam.post_call(Server.funerals.book(c.id, seen, promise?.id, arrangements(funeral, today)))
    }
    :rebook(which, to) => c.sam.post_call(
      Server.funerals.change(c.id, seen, booked.get(which - 1)?.id else 0, arrangements(to, today))
    )
    :cancel(which) => c.sam.post_call(
      Server.funerals.cancel(c.id, seen, booked.get(which - 1)?.id else 0, "Put off")
    )
    :bury_booked(which, kind, number, days_ago, is_confirmed) => {
      booking = booked.get(which - 1)
      c.sam.post_call(Server.burials.record(c.id, seen, NewBurial {
        name: booking?.name else "may",
        date: date_of(today - days_ago),
        place: Place { kind, number },
        promise_id: booking?.promise?.id,
        booking_id: booking?.id else 0,
        accepts_closing: is_confirmed,
      }))
    }
    :resize(levels, urn_places) => {
      resized = Details { ..shown.details, capacity: Capacity { levels, urn_places } }
      c.sam.post_call(c.amending(resized))
    }
    :relabel(reference, location) => {
      relabeled = Details { ..shown.details, reference: "{reference}", location: "{location}" }
      c.sam.post_call(c.amending(relabeled))
    }
    :next_day => panic("nobody sends that")
  }
}

fn arrangements(funeral: Funeral, today: Int) -> Arrangements {
  Arrangements {
    ..funeral_of(funeral.who.name, Place { kind: funeral.kind, number: funeral.number }),
    date: date_of(today + funeral.days_ahead),
    accepts_closing: funeral.is_confirmed,
  }
}

// Reads the grave as its holder is shown it.
fn as_model(c: Cemetery) -> Model {
  shown = c.ann.send(Server.graves.one(c.id))
  entries = c.ann.send(Server.graves.history_of(c.id))
  kept = shown.plot.promises.map(promise => {
    request = shown.requests.first_where(it => it.promise_id == promise.id)
    asking: Asking = match request?.is_declined {
      none => :not_asked
      some(false) => :waiting
      some(true) => :declined
    }

    Kept {
      who: person(promise.name),
      kind: promise.kind,
      since: day_kept(entries, promise),
      asking,
      is_booked: shown.plot.bookings.any(it => it.promise == promise),
    }
  })

  Model {
    reference: shown.details.reference.to_int() else panic("it's a number"),
    location: shown.details.location.to_int() else panic("it's a number"),
    levels: shown.details.capacity.levels,
    urn_places: shown.details.capacity.urn_places,
    kept,
    buried: shown.plot.ground.burials.map(it => as_buried(entries, it)),
    booked: shown.plot.bookings.map(it => as_buried(entries, it.burial())),
  }
}

fn as_buried(entries: [ShownEntry], burial: Burial) -> Buried {
  Buried {
    who: person(burial.name),
    kind: burial.place.kind,
    number: burial.place.number,
    on: time.days_between(date_of(0), burial.date),
    kept_since: burial.promise.map(promise => day_kept(entries, promise)),
  }
}

fn day_kept(entries: [ShownEntry], promise: Promise) -> Int {
  entry = entries.first_where(it => it.event == :promised(promise)) else panic("it has no entry")
  time.days_between(date_of(0), time.date(entry.at))
}

fn date_of(number: Int) -> time.Date { day("2027-03-01").plus_days(number) else panic("too far") }

fn person(name: Str) -> Person { Person.from_name(name) else panic("nobody has that name") }

// Returns the grave as the steps leave it, and how many of them changed it.
fn compare(steps: [Step]) -> (Model, Int) {
  c = open_cemetery(grave: Details { ..details("1", 3, 2), location: "1" })
  var model = Model {}, changes = 0, today = 0
  for step in steps {
    if step is :next_day {
      move_clock(24h)
      today += 1
      continue
    }

    since = checkpoint()
    next = model.after(step, today) else {
      expect send(c, step, today).status() == 400 and as_model(c) == model
      expect mail_to("ann", since).is_empty()
      continue
    }

    expect send(c, step, today).status() == 200 and as_model(c) == next
    is_mailed = step is :ask(_) or next.watched() != model.watched()
    expect mail_to("ann", since).size == if is_mailed { 1 } else { 0 }
    if next != model { changes += 1 }
    model = next
  }

  // The history began with the grave's registration and its holder.
  expect c.ann.send(Server.graves.history_of(c.id)).size == 2 + changes

  // Whatever the steps did, each funeral can be recorded as booked once its day has come.
  move_clock(48h)
  for booking in c.grave().plot.bookings { c.sam.send(c.burying(booked_burial(booking))) }
  expect as_model(c).kept == model.kept.filter(it => not it.is_booked)
  (model, changes)
}

test "the server accepts and refuses the same steps as a plain model" (steps: Steps)
    with scenarios {
  set_time_limit(5m)
  play(() => { _ = compare(steps) })
}

// Few bookings that are drawn at random get accepted, so this begins with three.
test "it agrees with the model in a grave that has bookings, too" (steps: Steps) with scenarios {
  set_time_limit(5m)
  play(() => { _ = compare(three_bookings + steps) })
}

const mays = Funeral { who: :may, kind: :coffin, number: 2, days_ahead: 0, is_confirmed: true }

const three_bookings: List<Step> = [
  :keep(:may, :coffin),
  :book(mays),
  :book(Funeral { ..mays, who: :tom, kind: :urn, days_ahead: 1 }),
  :book(Funeral { ..mays, who: :ida, kind: :urn, number: 1 }),
  :next_day,
]

test "every kind of step with a booking is accepted" with scenarios {
  play(() => {
    (last, changes) = compare(
      three_bookings + [
        :rebook(which: 1, to: Funeral { ..mays, number: 3, days_ahead: -1 }),
        :cancel(which: 1),
        :bury_booked(which: 1, kind: :urn, number: 2, days_ago: 0, is_confirmed: false),
      ]
    )
    expect changes == 7 and last.buried.map(it => it.who) == [:ida]
    expect last.booked == [Buried { who: :may, kind: :coffin, number: 3, on: 0, kept_since: 0 }]
  })
}

test "every kind of step is accepted, and a strike-out restores a promise beside a namesake's"
    with scenarios {
  play(() => {
    (last, changes) = compare([
      :keep(:may, :coffin),
      :ask(:may),
      :withdraw(:may),
      :ask(:may),
      :decline(:may),
      :next_day,
      :bury(who: :may, kind: :coffin, number: 2, days_ago: 0, is_confirmed: true),
      :correct(which: 1, who: :may, days_ago: 1),
      :keep(:may, :coffin),
      :keep(:ida, :urn),
      :release(:ida),
      :resize(levels: 2, urn_places: 0),
      :relabel(reference: 1, location: 2),
      :relabel(reference: 2, location: 2),
      :strike_out(which: 1),
    ])
    may = Kept { who: :may, kind: :coffin, since: 0 }
    expect last == Model {
      reference: 2,
      location: 2,
      levels: 2,
      urn_places: 0,
      kept: [Kept { ..may, since: 1 }, may],
    } and changes == 14
  })
}

// ## The history, as the holder reads it

// How many more places an entry's words say are kept.
fn gain_told_by(entry: Str) -> Int {
  if entry.starts_with("The holder kept") or entry.ends_with("The place is kept for them again.") {
    1
  } else if entry.starts_with("The holder released")
      or entry.ends_with("This used the place kept for them.") {
    -1
  } else {
    0
  }
}

// Few burials that are drawn at random fulfill a promise, so these leave one to strike out, a
// namesake's beside it, a booked promise and an unbooked one.
const promises_under_way: List<Step> = [
  :keep(:ida, :urn),
  :bury(who: :ida, kind: :urn, number: 1, days_ago: 0, is_confirmed: true),
  :bury(who: :ida, kind: :urn, number: 2, days_ago: 0, is_confirmed: true),
  :keep(:may, :coffin),
  :book(mays),
  :keep(:tom, :coffin),
]

test "an entry says that a kept place has come or gone exactly when one has" (steps: Steps)
    with scenarios, test_tabs {
  set_time_limit(5m)
  play(() => {
    c = open_cemetery()
    var gains: List<Int> = [0, 0]  // for the registration and the holder
    for step in promises_under_way + steps {
      if step is :next_day { continue }
      was = c.grave()
      _ = send(c, step, 0)
      now = c.grave()
      if now != was { gains.push(now.plot.promises.size - was.plot.promises.size) }
    }

    entries = c.history_for(c.ann)
    expect entries.reversed().map(entry => gain_told_by(entry)) == gains
  })
}
