// A grave's ground together with the promises and bookings that it has to honor. Each change gives
// a new Plot, or is refused in words for the person who asked.
part bookings
part booking_proofs

import calls
import time
import zone
import ./ground { Burial, Capacity, Ground, Kind, Note, PersonName, Place, Promise, place_numbers }

pub data Plot { ground: Ground, promises: List<Promise> = [], bookings: List<Booking> = [] }

pub fn Plot.new(capacity: Capacity) -> Plot {
  Plot { ground: Ground { capacity } }.with_capacity(capacity)
}

pub fn Plot.promised(self, kind: Kind) -> Size { @promises.count(promise => promise.kind == kind) }

// How many places remain that no promise or booking needs.
pub fn Plot.free(self, kind: Kind) -> Int { @left(kind) - @unbooked(kind) }

pub fn Plot.has_room_for_promises(self) -> Bool {
  @promised(:coffin) <= @ground.remaining(:coffin) and @promised(:urn) <= @ground.remaining(:urn)
}

// The server's rule and the code both go by has_room_for_promises, so this says what it has to
// mean. Above all, nobody is promised a level that could only be reached by lifting a coffin.
pub proof fn promises_can_be_kept(plot: Plot, kind: Kind, burial: Burial) {
  require plot.has_room_for_promises()

  spec promised = plot.promises.count(promise => promise.kind == kind)
  claim promised <= plot.ground.remaining(kind)
  claim if kind is :coffin and burial.place.kind is :coffin and plot.ground.burials.has(burial) {
    promised < burial.place.number
  }
}

// Whether each of the earlier promises is still kept, has been fulfilled, or is the one released.
// Only claims and the server's rules call this, so it's a second opinion on the code below.
pub fn Plot.honors(self, earlier: Plot, released: Promise?) -> Bool {
  earlier.promises.all(promise => {
    @promises.has(promise) or @ground.fulfills(promise) or released == promise
  })
}

// Refuses a plot that has no room for its promises, or would stop a booked funeral.
fn Plot.checked(take self) -> Plot {
  claim succeeds == (@has_room_for_promises() and @holds_bookings_spec())
  claim if succeeds { identical(result, self) }

  if not (@has_room_for_promises() and @holds_bookings()) { fail calls.invalid(@refusal()) }
  self
}

// The loop keeps this out of the proofs of the store's rules, which it would slow past their limit.
fn Plot.refusal(self) -> Text {
  for booking in @bookings {
    if not @can_record(booking) {
      return "That would stop {booking.label()} from being recorded as it's booked."
    }
  }

  kind: Kind = if @free(:coffin) < 0 { :coffin } else { :urn }
  "That would take away a promised {kind.noun}{@counting_funerals(kind)}. The holder has to release it first."
}

// ## Promises

pub fn Plot.promise(self, id: Int) -> Promise {
  @promises.first_where(promise => promise.id == id)
    else fail calls.invalid("That place is no longer being kept.")
}

pub fn Plot.with_promise(self, promise: Promise) -> Plot {
  claim if succeeds {
    result.promises == @promises + [promise]
      and result.ground == @ground
      and result.bookings == @bookings
  }

  claim if succeeds {
    result.has_room_for_promises() and result.holds_bookings_spec()
  }

  // It's accepted exactly when the bookings leave a place for it, beside the other promises.
  spec has_room = @unbooked(promise.kind) < @left(promise.kind)
  claim if succeeds { has_room }
  claim if has_room and @holds_bookings_spec() and not @promises.has(promise) { succeeds }

  if @free(promise.kind) <= 0 {
    fail calls.invalid(
      "There's no {promise.kind.noun} left to promise in this grave{@counting_funerals(promise.kind)}."
    )
  }

  after = Plot { ..self, promises: @promises + [promise] }
  proof if @holds_bookings_spec() and not @promises.has(promise) {
    promising_holds_bookings(self, promise, after)
  }

  after.checked()
}

pub fn Plot.with_release(self, promise: Promise) -> Plot {
  claim succeeds == not @is_booked(promise)
  claim if succeeds { result == @without_promise(promise) }
  claim if succeeds and @holds_bookings_spec() { result.holds_bookings_spec() }

  if @is_booked(promise) {
    fail calls.invalid(
      "A funeral is booked for {promise.name}, so this place can't be released. Please contact the office."
    )
  }

  proof if @holds_bookings_spec() { releasing_holds_bookings(self, promise) }
  @without_promise(promise)
}

pub fn Plot.without_promise(self, released: Promise?) -> Plot {
  claim result.honors(self, released)

  Plot { ..self, promises: @promises.filter(promise => some(promise) != released) }
}

// ## Burials

// What a burial would do. `shortfall` is how many promises the holder would have to release first,
// and `stopped` is a booked funeral that couldn't then be recorded.
pub data Forecast { after: Plot, closed_levels: List<Place>, shortfall: Int, stopped: Booking? }

pub fn Forecast.is_clear(self) -> Bool { @shortfall == 0 and @stopped is none }

pub fn Plot.forecast(self, burial: Burial) -> Forecast {
  claim result.closed_levels == @ground.levels_closed_by(burial.place)
  claim result.after == @after(burial)

  // The holder is asked for no more releases than are needed.
  spec kind = burial.place.kind
  claim result.shortfall == max(0, result.after.unbooked(kind) - result.after.left(kind))

  after = @after(burial)
  Forecast {
    closed_levels: @ground.levels_closed_by(burial.place),
    shortfall: max(0, -after.free(burial.place.kind)),
    stopped: after.bookings.first_where(booking => not after.can_record(booking)),
    after,
  }
}

fn Plot.after(self, burial: Burial) -> Plot {
  Plot {
    ground: @ground.with_burial(burial),
    promises: @without_promise(burial.promise).promises,
    bookings: @without_booking(burial.booking_id).bookings,
  }
}

// Whether a burial is of the person that its booking was for, if it ends one.
fn Plot.is_as_named(self, burial: Burial) -> Bool {
  id = burial.booking_id else return true
  @bookings.any(it => it.id == id and it.name == burial.name and it.promise == burial.promise)
}

// Staff are warned exactly when a burial would leave no room for a promise, or stop a funeral.
pub proof fn warning_is_exact(plot: Plot, burial: Burial) {
  require plot.holds_bookings()

  spec after = plot.after(burial)
  claim plot.forecast(burial).is_clear()
    == (after.has_room_for_promises() and after.holds_bookings())

  other = if burial.place.kind is :coffin { Kind.urn } else { Kind.coffin }
  rest = plot.without_booking(burial.booking_id)
  cancelling_holds_the_rest(plot, burial.booking_id)
  leaves_as_much(rest, after, other)
  needs_no_more(rest, after, burial.promise, other)
  if after.holds_bookings_spec() { bookings_leave_room(after) }
}

pub fn Plot.with_burial(self, burial: Burial) -> Plot {
  claim if succeeds {
    result.ground.capacity == @ground.capacity
      and result.ground.burials == @ground.burials + [burial]
      and result.promises == @promises.filter(it => some(it) != burial.promise)
      and result.bookings == @bookings.filter(it => some(it.id) != burial.booking_id)
      and @is_as_named(burial)
      and @ground.is_open(burial.place)
      and if burial.promise is some(promise) {
        promise.name == burial.name and promise.kind == burial.place.kind
      }
  }

  claim if succeeds {
    result.has_room_for_promises() and result.holds_bookings_spec()
  }

  claim if succeeds and ground.lie_in_order_spec(@ground.burials) {
    ground.lie_in_order_spec(result.ground.burials)
  }

  if not @ground.is_open(burial.place) {
    fail calls.invalid("Nobody can be buried in {burial.place.label()}, as it isn't available.")
  }

  if burial.promise is some(promise)
      and (promise.name != burial.name or promise.kind != burial.place.kind) {
    fail calls.invalid("That isn't the place that was promised to them.")
  }

  if not @is_as_named(burial) {
    fail calls.invalid("That funeral is no longer booked for them.")
  }

  @after(burial).checked()
}

// Nobody else loses their place. As a claim on with_burial, this would slow the proofs of the
// store's rules.
pub proof fn burial_costs_nobody_else(plot: Plot, burial: Burial) {
  claim if plot.with_burial(burial) returns after {
    after.honors(plot, none) and after.ground.keeps_places_of(plot.ground)
  }
}

// A burial in an open place is accepted exactly when there's no warning, and then leaves
// the grave as it was forecast.
pub proof fn burial_goes_as_forecast(plot: Plot, burial: Burial) {
  require plot.holds_bookings() and plot.is_as_named(burial) and plot.ground.is_open(burial.place)
  require if burial.promise is some(promise) {
    promise.name == burial.name and promise.kind == burial.place.kind
  }

  spec forecast = plot.forecast(burial)
  claim if forecast.is_clear() { plot.with_burial(burial) == forecast.after }
  claim if plot.with_burial(burial) returns _ { forecast.is_clear() }

  warning_is_exact(plot, burial)
}

pub fn Plot.with_correction(self, was: Burial, now: Burial) -> Plot {
  require was.id == now.id and was.place == now.place and was.promise == now.promise
  claim if succeeds {
    result.ground.keeps_places_of(@ground) and result.ground.moves_nobody_in(@ground)
  }

  claim if succeeds {
    result.ground.burials.size == @ground.burials.size and every i, it in @ground.burials {
      if it == was { result.ground.burials[i] == now } else { result.ground.burials[i] == it }
    }
  }

  claim if succeeds {
    result.has_room_for_promises() and result.holds_bookings_spec()
  }

  claim if succeeds and @ground.has_place_for_each() { result.ground.has_place_for_each() }
  claim if succeeds and ground.lie_in_order_spec(@ground.burials) {
    ground.lie_in_order_spec(result.ground.burials)
  }

  burials = @ground.burials.map(burial => if burial == was { copy now } else { copy burial })
  Plot { ..self, ground: Ground { ..@ground, burials } }.checked()
}

// Undoes a burial that was recorded in error, and restores the promise that it had fulfilled.
pub fn Plot.without_burial(self, struck: Burial) -> Plot {
  claim if succeeds and ground.lie_in_order_spec(@ground.burials) {
    ground.lie_in_order_spec(result.ground.burials)
  }

  if @ground.burials.any(other => struck.place.is_beneath(other.place)) {
    fail calls.invalid("There's a burial above this one, which has to be struck out first.")
  }

  var plot = copy self
  plot.ground.burials = @ground.burials.filter(burial => burial != struck)
  if struck.promise is some(promise) { plot.promises.push(promise) }
  plot.checked()
}

// ## Size

pub fn Plot.with_capacity(self, capacity: Capacity) -> Plot {
  if capacity.levels + capacity.urn_places == 0 {
    fail calls.invalid("A grave needs at least one coffin level or urn place.")
  }

  if @ground.burials.first_where(burial => not capacity.has(burial.place)) is some(burial) {
    fail calls.invalid("{burial.name} is buried in {burial.place.label()}, so that has to stay.")
  }

  Plot { ..self, ground: Ground { ..@ground, capacity } }.checked()
}
