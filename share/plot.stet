// A grave's ground together with the promises that it has to honor. Each change gives a new Plot,
// or is refused in words for the person who asked.
import calls
import ./ground { Burial, Capacity, Ground, Kind, Place, Promise }

pub data Plot { ground: Ground, promises: List<Promise> = [] }

pub fn Plot.new(capacity: Capacity) -> Plot {
  Plot { ground: Ground { capacity } }.with_capacity(capacity)
}

pub fn Plot.promised(self, kind: Kind) -> Size { @promises.count(promise => promise.kind == kind) }

// How many places remain that nobody has been promised.
pub fn Plot.free(self, kind: Kind) -> Int { @ground.remaining(kind) - @promised(kind) }

pub fn Plot.has_room_for_promises(self) -> Bool {
  @promised(:coffin) <= @ground.remaining(:coffin) and @promised(:urn) <= @ground.remaining(:urn)
}

// The server's rule and the code both go by has_room_for_promises, so this says what it has to
// mean. Above all, nobody is promised a level that could only be reached by lifting a coffin.
pub proof fn promises_can_be_kept(plot: Plot, kind: Kind, burial: Burial) {
  require plot.has_room_for_promises()

  spec promised = plot.promises.count(promise => promise.kind == kind)
  claim promised <= plot.ground.remaining(kind)
  claim if kind is :coffin and burial.place.kind is :coffin and plot.ground.burials.has(burial) {
    promised < burial.place.number
  }
}

// Whether each of the earlier promises is still kept, has been fulfilled, or is the one released.
// Only claims and the server's rules call this, so it's a second opinion on the code below.
pub fn Plot.honors(self, earlier: Plot, released: Promise?) -> Bool {
  earlier.promises.all(promise => {
    @promises.has(promise) or @ground.fulfills(promise) or released == promise
  })
}

// Refuses a plot that has no room for its promises.
fn Plot.checked(take self) -> Plot {
  claim succeeds == @has_room_for_promises()
  claim if succeeds { identical(result, self) }

  if not @has_room_for_promises() {
    kind: Kind = if @free(:coffin) < 0 { :coffin } else { :urn }
    fail calls.invalid(
      "That would take away a promised {kind.noun}. The holder has to release it first."
    )
  }

  self
}

// ## Promises

pub fn Plot.promise(self, id: Int) -> Promise {
  @promises.first_where(promise => promise.id == id)
    else fail calls.invalid("That place is no longer being kept.")
}

pub fn Plot.with_promise(self, promise: Promise) -> Plot {
  claim succeeds
    == (@promises.count(it => it.kind == promise.kind) < @ground.remaining(promise.kind))
  claim if succeeds {
    result.promises == @promises + [promise] and result.ground == @ground
  }

  if @free(promise.kind) <= 0 {
    fail calls.invalid("There's no {promise.kind.noun} left to promise in this grave.")
  }

  Plot { ground: @ground, promises: @promises + [promise] }
}

pub fn Plot.without_promise(self, released: Promise?) -> Plot {
  claim result.honors(self, released)

  Plot { ground: @ground, promises: @promises.filter(promise => some(promise) != released) }
}

// ## Burials

// What a burial would do. `shortfall` is how many promises the holder would have to release first.
pub data Forecast { after: Plot, closed_levels: List<Place>, shortfall: Int }

pub fn Plot.forecast(self, burial: Burial) -> Forecast {
  claim result.closed_levels == @ground.levels_closed_by(burial.place)
  claim result.after == @after(burial)

  // The holder is asked for no more releases than are needed.
  spec kind = burial.place.kind
  claim result.shortfall == max(
    0,
    @promises.count(it => it.kind == kind and burial.promise != it)
      - @ground.with_burial(burial).remaining(kind),
  )

  after = @after(burial)
  shortfall = max(0, -after.free(burial.place.kind))
  Forecast { after, closed_levels: @ground.levels_closed_by(burial.place), shortfall }
}

fn Plot.after(self, burial: Burial) -> Plot {
  Plot { ..@without_promise(burial.promise), ground: @ground.with_burial(burial) }
}

// Staff are warned of a shortfall exactly when a burial would leave no room for a promise.
pub proof fn warning_is_exact(plot: Plot, burial: Burial) {
  require plot.has_room_for_promises()
  claim (plot.forecast(burial).shortfall == 0) == plot.after(burial).has_room_for_promises()

  ground.other_kind_is_untouched(plot.ground, burial)
}

pub fn Plot.with_burial(self, burial: Burial) -> Plot {
  claim if succeeds {
    result.ground.capacity == @ground.capacity
      and result.ground.burials == @ground.burials + [burial]
      and result.promises == @promises.filter(it => some(it) != burial.promise)
  }

  claim if succeeds { result.has_room_for_promises() }

  claim if succeeds and ground.are_in_order(@ground.burials) {
    ground.are_in_order(result.ground.burials)
  }

  // Nobody else loses their place.
  claim if succeeds {
    result.honors(self, none) and result.ground.keeps_places_of(@ground)
  }

  if not @ground.is_open(burial.place) {
    fail calls.invalid("Nobody can be buried in {burial.place.label()}, as it isn't available.")
  }

  if burial.promise is some(promise)
      and (promise.name != burial.name or promise.kind != burial.place.kind) {
    fail calls.invalid("That isn't the place that was promised to them.")
  }

  @after(burial).checked()
}

// A burial in an open place is accepted exactly when there's no warning of a shortfall, and then
// leaves the grave as it was forecast.
pub proof fn burial_goes_as_forecast(plot: Plot, burial: Burial) {
  require plot.has_room_for_promises() and plot.ground.is_open(burial.place)
  require if burial.promise is some(promise) {
    promise.name == burial.name and promise.kind == burial.place.kind
  }

  spec forecast = plot.forecast(burial)
  claim if forecast.shortfall == 0 { plot.with_burial(burial) == forecast.after }
  claim if plot.with_burial(burial) returns _ { forecast.shortfall == 0 }

  warning_is_exact(plot, burial)
}

pub fn Plot.with_correction(self, was: Burial, now: Burial) -> Plot {
  require was.id == now.id and was.place == now.place and was.promise == now.promise
  claim if succeeds {
    result.ground.keeps_places_of(@ground) and result.ground.moves_nobody_in(@ground)
  }

  claim if succeeds { result.has_room_for_promises() }
  claim if succeeds and @ground.has_place_for_each() { result.ground.has_place_for_each() }
  claim if succeeds and ground.are_in_order(@ground.burials) {
    ground.are_in_order(result.ground.burials)
  }

  burials = @ground.burials.map(burial => if burial == was { copy now } else { copy burial })
  Plot { ..self, ground: Ground { ..@ground, burials } }.checked()
}

// Undoes a burial that was recorded in error, and restores the promise that it had fulfilled.
pub fn Plot.without_burial(self, struck: Burial) -> Plot {
  claim if succeeds and ground.are_in_order(@ground.burials) {
    ground.are_in_order(result.ground.burials)
  }

  if @ground.burials.any(other => struck.place.is_beneath(other.place)) {
    fail calls.invalid("There's a burial above this one, which has to be struck out first.")
  }

  var plot = copy self
  plot.ground.burials = @ground.burials.filter(burial => burial != struck)
  if struck.promise is some(promise) { plot.promises.push(promise) }
  plot.checked()
}

// ## Size

pub fn Plot.with_capacity(self, capacity: Capacity) -> Plot {
  if capacity.levels + capacity.urn_places == 0 {
    fail calls.invalid("A grave needs at least one coffin level or urn place.")
  }

  if @ground.burials.first_where(burial => not capacity.has(burial.place)) is some(burial) {
    fail calls.invalid("{burial.name} is buried in {burial.place.label()}, so that has to stay.")
  }

  Plot { ..self, ground: Ground { ..@ground, capacity } }.checked()
}
