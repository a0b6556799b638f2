// A grave's ground together with the promises that it has to honor. Each change gives a new Plot,
// or is refused in words for the person who asked.
import calls
import ./ground { Burial, Capacity, Ground, Kind, Place, Promise }

// There's no such thing as a Plot with more places promised than remain.
pub data Plot { ground: Ground, promises: List<Promise> = [] }
  where has_room_for(ground, promises, :coffin) and has_room_for(ground, promises, :urn)

fn count_of(promises: [Promise], kind: Kind) -> Size {
  promises.count(promise => promise.kind == kind)
}

fn has_room_for(ground: Ground, promises: [Promise], kind: Kind) -> Bool {
  claim result == (promises.count(promise => promise.kind == kind) <= ground.remaining(kind))

  count_of(promises, kind) <= ground.remaining(kind)
}

// Refuses ground that has no room for these promises.
fn plot_keeping(promises: [Promise], ground: Ground) -> Plot {
  if not has_room_for(ground, promises, :coffin) { fail promise_at_stake(:coffin) }
  if not has_room_for(ground, promises, :urn) { fail promise_at_stake(:urn) }
  Plot { ground, promises }
}

fn promise_at_stake(kind: Kind) -> calls.CallError {
  calls.invalid("That would take away a promised {kind.noun}. The holder has to release it first.")
}

pub fn Plot.promised(self, kind: Kind) -> Size { count_of(@promises, kind) }

// How many places remain that nobody has been promised.
pub fn Plot.free(self, kind: Kind) -> Int {
  claim result >= 0

  @ground.remaining(kind) - @promised(kind)
}

pub fn Plot.promise(self, id: Int) -> Promise {
  claim if succeeds { @promises.has(result) and result.id == id }

  @promises.first_where(promise => promise.id == id)
    else fail calls.invalid("That place is no longer being kept.")
}

// ## Promises

pub fn Plot.with_promise(self, promise: Promise) -> Plot {
  claim never panics
  claim succeeds == (@promised(promise.kind) < @ground.remaining(promise.kind))
  claim if succeeds {
    result.promises == @promises + [promise] and result.ground == @ground
  }

  if @free(promise.kind) == 0 {
    fail calls.invalid("There's no {promise.kind.noun} left to promise in this grave.")
  }

  Plot { ground: @ground, promises: @promises + [promise] }
}

pub fn Plot.without_promise(self, released: Promise) -> Plot {
  claim never panics

  Plot { ground: @ground, promises: @promises_besides(released) }
}

fn Plot.promises_besides(self, other: Promise?) -> List<Promise> {
  claim count_of(result, :coffin) <= @promised(:coffin)
    and count_of(result, :urn) <= @promised(:urn)
  claim every promise: Promise {
    result.has(promise) == (@promises.has(promise) and other != promise)
  }

  @promises.filter(promise => some(promise) != other)
}

// ## Burials

// What a burial would do. `remaining` and `promised` are about its kind of place, and are as they
// would be afterward.
pub data Forecast { closed_levels: List<Place>, remaining: Size, promised: Size }

// How many promises the holder would have to release first.
pub fn Forecast.shortfall(self) -> Int { max(0, @promised - @remaining) }

pub fn Plot.forecast(self, burial: Burial) -> Forecast {
  Forecast {
    closed_levels: @ground.levels_closed_by(burial.place),
    remaining: @ground.with_burial(burial).remaining(burial.place.kind),
    promised: count_of(@promises_besides(burial.promise), burial.place.kind),
  }
}

pub fn Plot.with_burial(self, burial: Burial) -> Plot {
  // The warning that staff see is exactly the test that their burial meets.
  claim succeeds
    == (@ground.is_open(burial.place)
      and @is_as_promised(burial)
      and @forecast(burial).shortfall() == 0)

  // Nobody else loses their place.
  claim if succeeds {
    every promise in @promises { result.promises.has(promise) or burial.promise == promise }
  }

  if not @ground.is_open(burial.place) {
    fail calls.invalid("Nobody can be buried in {burial.place.label()}, as it isn't available.")
  }

  if not @is_as_promised(burial) {
    fail calls.invalid("That isn't the kind of place that was promised to them.")
  }

  // The other kind of place isn't affected, so the forecast can leave it out.
  proof ground.other_kind_is_untouched(@ground, burial)

  plot_keeping(@promises_besides(burial.promise), @ground.with_burial(burial))
}

// A burial only fulfills a promise of its kind that was made to that person.
fn Plot.is_as_promised(self, burial: Burial) -> Bool {
  promise = burial.promise else return true
  @promises.has(promise) and promise.name == burial.name and promise.kind == burial.place.kind
}

// Undoes a burial that was recorded in error, and restores the promise that it had fulfilled.
pub fn Plot.without_burial(self, struck: Burial) -> Plot {
  if @ground.burials.any(other => struck.place.is_beneath(other.place)) {
    fail calls.invalid("There's a burial above this one, which has to be struck out first.")
  }

  var promises = copy @promises
  if struck.promise is some(promise) { promises.push(promise) }
  plot_keeping(promises, Ground { ..@ground, burials: @ground.burials.filter(it => it != struck) })
}

// ## Size

pub fn Plot.with_capacity(self, capacity: Capacity) -> Plot {
  if capacity.levels + capacity.urn_places == 0 {
    fail calls.invalid("A grave needs at least one coffin level or urn place.")
  }

  if @ground.burials.first_where(burial => not capacity.has(burial.place)) is some(burial) {
    fail calls.invalid("{burial.name} is buried in {burial.place.label()}, so that has to stay.")
  }

  plot_keeping(@promises, Ground { ..@ground, capacity })
}

pub fn Plot.new(capacity: Capacity) -> Plot {
  Plot { ground: Ground { capacity } }.with_capacity(capacity)
}
