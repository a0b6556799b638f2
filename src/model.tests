// The store's rules would also hold of a server that refused everything. So this plays generated
// steps against the real server and a plain model of NOTES.md, and expects the same answers.
import calls { Edit, Seen }
import time
import server/scenarios { Reply, checkpoint, move_clock }
import ../share/ground { Capacity, Kind, Place, Promise, day }
import ./burials { NewBurial, Particulars }
import ./cemetery { Cemetery, details, mail_to, open_cemetery }
import ./grave { Details }
import ./graves { ShownEntry }
import ./main { play }
import ./promises
import ./requests

// There are few of each, so that steps often meet.
type Person = may | tom | ida
type Number = Int where 1 <= it <= 3
type PlaceCount = Int where 0 <= it <= 3
type DaysAgo = Int where 0 <= it <= 2

type Step =
  | keep(Person, Kind)
  | release(Person)
  | ask(Person)
  | withdraw(Person)
  | decline(Person)
  | bury(who: Person, kind: Kind, number: Number, days_ago: DaysAgo, is_confirmed: Bool)
  | correct(which: Number, who: Person, days_ago: DaysAgo)
  | strike_out(which: Number)
  | resize(levels: PlaceCount, urn_places: PlaceCount)
  | relabel(reference: Number, location: Number)
  | next_day

type Steps = List<Step> where it.size <= 30

type Asking = not_asked | waiting | declined

// Days are counted from the one on which a scene starts.
data Kept { who: Person, kind: Kind, since: Int, asking: Asking = :not_asked }
data Buried { who: Person, kind: Kind, number: Int, on: Int, kept_since: Int? }

data Model {
  reference: Int = 1,
  location: Int = 1,
  levels: Int = 3,
  urn_places: Int = 2,
  kept: List<Kept> = [],
  buried: List<Buried> = [],
}

fn Model.left(self, kind: Kind) -> Int {
  numbers = @buried.filter(it => it.kind == kind).map(it => it.number)
  if kind is :urn { @urn_places - numbers.size } else { (numbers.min() else (@levels + 1)) - 1 }
}

// A step is accepted only if the grave makes sense afterward.
fn Model.makes_sense(self) -> Bool {
  @levels + @urn_places > 0
    and Kind.all.all(kind => @kept.count(it => it.kind == kind) <= @left(kind))
    and every i, later in @buried {
      later.number <= (if later.kind is :urn { @urn_places } else { @levels })
        and later.on >= (later.kept_since else later.on)
        and every earlier in @buried[..i] {
          earlier.kind != later.kind
            or if later.kind is :urn {
              later.number != earlier.number
            } else {
              later.number < earlier.number and later.on >= earlier.on
            }
        }
    }
}

fn Model.position(self, who: Person) -> Size? { @kept.find_where(it => it.who == who) }

// Returns none if the step has to be refused.
fn Model.after(self, step: Step, today: Int) -> Model? {
  var next = copy self
  match step {
    :keep(who, kind) => {
      if @position(who) is not none { return none }
      next.kept.push(Kept { who, kind, since: today })
    }
    :release(who) => _ = next.kept.remove(try @position(who))
    :ask(who) | :withdraw(who) | :decline(who) => {
      at = try @position(who)
      if (@kept[at].asking is :waiting) == (step is :ask(_)) { return none }
      next.kept[at].asking = match step {
        :ask(_) => :waiting
        :decline(_) => :declined
        else => :not_asked
      }
    }
    :bury(who, kind, number, days_ago, is_confirmed) => {
      if kind is :coffin and number < @left(:coffin) and not is_confirmed { return none }
      at = @kept.find_where(it => it.who == who and it.kind == kind)
      kept_since = at.map(found => @kept[found].since)
      if at is some(found) { _ = next.kept.remove(found) }
      next.buried.push(Buried { who, kind, number, on: today - days_ago, kept_since })
    }
    :correct(which, who, days_ago) => {
      was = try @buried.get(which - 1)
      if was.kept_since is not none and was.who != who { return none }
      next.buried[which - 1] = Buried { ..was, who, on: today - days_ago }
    }
    :strike_out(which) => {
      was = try @buried.get(which - 1)
      if was.kind is :coffin and was.number != @left(:coffin) + 1 { return none }
      _ = next.buried.remove(which - 1)
      if was.kept_since is some(since) {
        next.kept.push(Kept { who: was.who, kind: was.kind, since })
      }
    }
    :resize(levels, urn_places) => (next.levels, next.urn_places) = (levels, urn_places)
    :relabel(reference, location) => (next.reference, next.location) = (reference, location)
    :next_day => {}
  }

  if next.makes_sense() { next } else { none }
}

// The holder is mailed when any of this changes.
fn Model.watched(self) -> (Int, Int, Int, List<Buried>) {
  (@reference, @levels, @urn_places, @buried)
}

// Sends a step as the person who has the right to it. Something that isn't there gets the id 0.
fn send(c: Cemetery, step: Step, today: Int) -> Reply {
  shown = c.grave()
  (kept, buried, seen) = (shown.plot.promises, shown.plot.ground.burials, Seen.of(shown.revision))
  (promise_id, request_id) = match step {
    :release(who) | :ask(who) | :withdraw(who) | :decline(who) => {
      id = kept.first_where(it => it.name == who.name)?.id else 0
      (id, shown.requests.first_where(it => it.promise_id == id)?.id else 0)
    }
    else => (0, 0)
  }

  match step {
    :keep(who, kind) => c.ann.post_call(Server.promises.keep(c.id, who.name, "", kind))
    :release(_) => c.ann.post_call(Server.promises.release(c.id, promise_id, ""))
    :ask(_) => c.sam.post_call(Server.requests.ask(c.id, promise_id, "Rock"))
    :withdraw(_) => c.sam.post_call(Server.requests.withdraw(c.id, request_id))
    :decline(_) => c.ann.post_call(Server.requests.decline(c.id, request_id))
    :bury(who, kind, number, days_ago, is_confirmed) => c.sam.post_call(
      Server.burials.record(c.id, seen, NewBurial {
        name: who.name,
        date: date_of(today - days_ago),
        place: Place { kind, number },
        promise_id: kept.first_where(it => it.name == who.name and it.kind == kind)?.id,
        accepts_closing: is_confirmed,
      })
    )
    :correct(which, who, days_ago) => {
      (burial, now) =
        (buried.get(which - 1), Particulars { name: who.name, date: date_of(today - days_ago) })
      was = burial.map(it => Particulars { name: it.name, date: it.date }) else now
      c.sam.post_call(Server.burials.correct(c.id, burial?.id else 0, Edit.of(was, now)))
    }
    :strike_out(which) => c.admin.post_call(
      Server.burials.strike_out(c.id, seen, buried.get(which - 1)?.id else 0, "A slip")
    )
    :resize(levels, urn_places) => {
      resized = Details { ..shown.details, capacity: Capacity { levels, urn_places } }
      c.sam.post_call(Server.graves.amend(c.id, Edit.of(shown.details, resized)))
    }
    :relabel(reference, location) => {
      relabeled = Details { ..shown.details, reference: "{reference}", location: "{location}" }
      c.sam.post_call(Server.graves.amend(c.id, Edit.of(shown.details, relabeled)))
    }
    :next_day => panic("nobody sends that")
  }
}

// Reads the grave as its holder is shown it.
fn as_model(c: Cemetery) -> Model {
  shown = c.ann.send(Server.graves.one(c.id))
  entries = c.ann.send(Server.graves.history_of(c.id))
  kept = shown.plot.promises.map(promise => {
    request = shown.requests.first_where(it => it.promise_id == promise.id)
    asking: Asking = match request?.is_declined {
      none => :not_asked
      some(false) => :waiting
      some(true) => :declined
    }

    Kept {
      who: person(promise.name),
      kind: promise.kind,
      since: day_kept(entries, promise),
      asking,
    }
  })

  buried = shown.plot.ground.burials.map(it => Buried {
    who: person(it.name),
    kind: it.place.kind,
    number: it.place.number,
    on: time.days_between(date_of(0), it.date),
    kept_since: it.promise.map(promise => day_kept(entries, promise)),
  })

  Model {
    reference: shown.details.reference.to_int() else panic("it's a number"),
    location: shown.details.location.to_int() else panic("it's a number"),
    levels: shown.details.capacity.levels,
    urn_places: shown.details.capacity.urn_places,
    kept,
    buried,
  }
}

fn day_kept(entries: [ShownEntry], promise: Promise) -> Int {
  entry = entries.first_where(it => it.event == :promised(promise)) else panic("it has no entry")
  time.days_between(date_of(0), time.date(entry.at))
}

fn date_of(number: Int) -> time.Date { day("2027-03-01").plus_days(number) else panic("too far") }

fn person(name: Str) -> Person { Person.from_name(name) else panic("nobody has that name") }

// Returns the grave as the steps leave it, and how many of them changed it.
fn compare(steps: [Step]) -> (Model, Int) {
  c = open_cemetery(grave: Details { ..details("1", 3, 2), location: "1" })
  var model = Model {}, changes = 0, today = 0
  for step in steps {
    if step is :next_day {
      move_clock(24h)
      today += 1
      continue
    }

    since = checkpoint()
    next = model.after(step, today) else {
      expect send(c, step, today).status() == 400 and as_model(c) == model
      expect mail_to("ann", since).is_empty()
      continue
    }

    expect send(c, step, today).status() == 200 and as_model(c) == next
    is_mailed = step is :ask(_) or next.watched() != model.watched()
    expect mail_to("ann", since).size == if is_mailed { 1 } else { 0 }
    if next != model { changes += 1 }
    model = next
  }

  // The history began with the grave's registration and its holder.
  expect c.ann.send(Server.graves.history_of(c.id)).size == 2 + changes
  (model, changes)
}

test "the server accepts and refuses the same steps as a plain model" (steps: Steps)
    with scenarios {
  set_time_limit(5m)
  play(() => { _ = compare(steps) })
}

test "every kind of step is accepted, and a strike-out restores a promise beside a namesake's"
    with scenarios {
  play(() => {
    (last, changes) = compare([
      :keep(:may, :coffin),
      :ask(:may),
      :withdraw(:may),
      :ask(:may),
      :decline(:may),
      :next_day,
      :bury(who: :may, kind: :coffin, number: 2, days_ago: 0, is_confirmed: true),
      :correct(which: 1, who: :may, days_ago: 1),
      :keep(:may, :coffin),
      :keep(:ida, :urn),
      :release(:ida),
      :resize(levels: 2, urn_places: 0),
      :relabel(reference: 1, location: 2),
      :relabel(reference: 2, location: 2),
      :strike_out(which: 1),
    ])
    may = Kept { who: :may, kind: :coffin, since: 0 }
    expect last == Model {
      reference: 2,
      location: 2,
      levels: 2,
      urn_places: 0,
      kept: [Kept { ..may, since: 1 }, may],
    } and changes == 14
  })
}
