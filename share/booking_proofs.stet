// What it means for a plot to hold its bookings, and why recording, cancelling and releasing keep
// that true.
part of plot

// ## What the rule promises

// A booked funeral is accepted just as it was booked. Every other promise is then still kept, with
// room for it, and every other funeral can still be recorded.
pub proof fn booked_funeral_can_be_recorded(plot: Plot, booking: Booking, id: Int) {
  require plot.holds_bookings_spec() and plot.bookings.has(booking)

  spec burial = Burial { ..booking.burial(), id }
  claim plot.with_burial(burial).ground.burials == plot.ground.burials + [burial]
  claim plot.with_burial(burial).has_room_for_promises()
    and plot.with_burial(burial).holds_bookings_spec()
  claim every promise in plot.promises {
    booking.promise == promise or plot.with_burial(burial).promises.has(promise)
  }

  claim every other in plot.bookings {
    plot.with_burial(burial).bookings.has(other) == (other != booking)
  }

  recording_holds_the_rest(plot, booking, burial)
  bookings_leave_room(plot.after(burial))
}

// No promise is counted on a place that a booking takes or closes, and each has one that remains.
pub proof fn bookings_leave_room(plot: Plot) {
  require plot.holds_bookings_spec()
  claim plot.has_room_for_promises()
  decreases plot.bookings.size

  if plot.bookings.first() is some(booking) {
    cancelling_holds_the_rest(plot, booking.id)
    bookings_leave_room(plot.without_booking(booking.id))
  } else {
    nothing_booked_leaves_all(plot, :coffin)
    nothing_booked_leaves_all(plot, :urn)  // The argument is the same for both kinds.
  }
}

// A grave with no bookings is counted just as it was before there were any.
pub proof fn nothing_booked_leaves_all(plot: Plot, kind: Kind) {
  require plot.bookings.is_empty()
  claim plot.left(kind) == plot.ground.remaining(kind)
    and plot.unbooked(kind) == plot.promised(kind)

  count_same(
    place_numbers,
    number => plot.is_left(Place { kind, number }),
    number => plot.ground.is_open(Place { kind, number }),
  )
}

// What's left is what will remain once every booked funeral has taken place.
pub proof fn as_booked_is_what_is_left(plot: Plot, later: Plot, kind: Kind) {
  require plot.as_booked() returns _ and identical(plot.as_booked(), later)
  claim every place: Place { later.ground.is_open(place) == plot.is_left(place) }
  claim later.ground.remaining(kind) == plot.left(kind)
  claim later.promised(kind) == plot.unbooked(kind)

  count_same(
    place_numbers,
    number => plot.is_left(Place { kind, number }),
    number => later.ground.is_open(Place { kind, number }),
  )
}

// ## Each change

proof fn recording_holds_the_rest(plot: Plot, booking: Booking, burial: Burial) {
  require plot.holds_bookings_spec() and plot.bookings.has(booking)
  require burial == Burial { ..booking.burial(), id: burial.id }

  spec after = plot.after(burial)
  claim after.holds_bookings_spec()

  prove every other in after.bookings { after.can_record(other) }
  prove every place: Place { after.is_left(place) == plot.is_left(place) }
  leaves_as_much(plot, after, :coffin)
  leaves_as_much(plot, after, :urn)
  needs_no_more(plot, after, booking.promise, :coffin)
  needs_no_more(plot, after, booking.promise, :urn)
}

proof fn cancelling_holds_the_rest(plot: Plot, id: Int?) {
  require plot.holds_bookings_spec()

  spec after = plot.without_booking(id)
  claim after.holds_bookings_spec()

  if plot.bookings.first_where(it => some(it.id) == id) is some(booking) {
    cancelling_leaves_room(plot, booking, :coffin)
    cancelling_leaves_room(plot, booking, :urn)
  }
}

// The place that a cancellation frees is enough for the promise that it was for.
proof fn cancelling_leaves_room(plot: Plot, booking: Booking, kind: Kind) {
  require plot.bookings.has(booking) and plot.can_record(booking)

  spec after = plot.without_booking(booking.id)
  claim after.free(kind) >= plot.free(kind)

  count_within(
    plot.promises,
    promise => promise.kind == kind and not after.is_booked(promise),
    promise => promise.kind == kind and not plot.is_booked(promise),
    promise => booking.place.kind == kind and booking.promise == promise,
  )
  if booking.place.kind == kind {
    prove after.unbooked(kind) <= plot.unbooked(kind) + 1
    count_grows(
      place_numbers,
      booking.place.number - 1,
      number => plot.is_left(Place { kind, number }),
      number => after.is_left(Place { kind, number }),
    )
  } else {
    leaves_as_much(plot, after, kind)
  }
}

proof fn promising_holds_bookings(plot: Plot, promise: Promise, after: Plot) {
  require plot.holds_bookings_spec()
    and not plot.promises.has(promise)
    and plot.free(promise.kind) > 0
  require after.promises == plot.promises + [promise]
  require identical(after.ground, plot.ground) and identical(after.bookings, plot.bookings)
  claim after.holds_bookings_spec() and after.has_room_for_promises()

  bookings_leave_room(after)
}

proof fn releasing_holds_bookings(plot: Plot, promise: Promise) {
  require plot.holds_bookings_spec() and not plot.is_booked(promise)

  spec after = plot.without_promise(promise)
  claim after.holds_bookings_spec()

  prove every booking in after.bookings { after.can_record(booking) }
  leaves_as_much(plot, after, :coffin)
  leaves_as_much(plot, after, :urn)  // A release takes no place of either kind.
  needs_no_more(plot, after, promise, :coffin)
  needs_no_more(plot, after, promise, :urn)  // Nor does it add a promise.
}

// ## Counting

proof fn leaves_as_much(plot: Plot, after: Plot, kind: Kind) {
  require every place: Place {
    if place.kind == kind and plot.is_left(place) { after.is_left(place) }
  }

  claim after.left(kind) >= plot.left(kind)

  count_within(
    place_numbers,
    number => plot.is_left(Place { kind, number }),
    number => after.is_left(Place { kind, number }),
    _ => false,
  )
}

proof fn needs_no_more(plot: Plot, after: Plot, ended: Promise?, kind: Kind) {
  require after.promises == plot.promises.filter(it => some(it) != ended)
  require every promise in after.promises {
    if plot.is_booked(promise) { after.is_booked(promise) }
  }

  claim after.unbooked(kind) <= plot.unbooked(kind)
}

proof fn count_within<T: Exact>(xs: [T], f: fn(T) -> Bool, g: fn(T) -> Bool, h: fn(T) -> Bool) {
  require every x in xs {
    if f(x) { g(x) or h(x) }
  }

  claim xs.count(f) <= xs.count(g) + xs.count(h)
}

proof fn count_grows<T: Exact>(xs: [T], at: Int, f: fn(T) -> Bool, g: fn(T) -> Bool) {
  require every x in xs {
    if f(x) { g(x) }
  }

  require 0 <= at < xs.size and g(xs[at]) and not f(xs[at])
  claim xs.count(f) < xs.count(g)
}
