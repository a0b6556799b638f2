// Booked funerals, each of which holds its place until the burial is recorded.
part of plot

// `promise` is the one that the burial will fulfill, if there is one. It stays kept until then.
pub data Booking {
  key id: Int,
  name: PersonName,
  date: time.Date,
  time: time.TimeOfDay,
  place: Place,
  note: Note = "",
  promise: Promise? = none,
}

// The burial as it was booked.
pub fn Booking.burial(self) -> Burial {
  Burial { id: @id, name: @name, date: @date, place: @place, promise: @promise, booking_id: @id }
}

// How a refusal names it.
fn Booking.label(self) -> Text {
  "the funeral of {@name} ({@place.label()}, {zone.format("%-d %B %Y", @date.start_of_day())})"
}

// Whether one grave can have both. Of two coffins, the upper could be buried first.
fn Booking.fits_with(self, other: Booking) -> Bool {
  @id != other.id
    and @place != other.place
    and (@place.kind is :urn or other.place.kind is :urn)
    and (@promise is none or @promise != other.promise)
}

pub fn Plot.booking(self, id: Int) -> Booking {
  @bookings.first_where(booking => booking.id == id)
    else fail calls.invalid("That funeral is no longer booked.")
}

pub fn Plot.is_booked(self, promise: Promise) -> Bool {
  @bookings.any(booking => booking.promise == promise)
}

// ## What the bookings leave

// Whether this place will still be open once every booked funeral has taken place.
pub fn Plot.is_left(self, place: Place) -> Bool {
  @ground.is_open(place)
    and @bookings.all(booking => booking.place != place and not place.is_beneath(booking.place))
}

pub fn Plot.left(self, kind: Kind) -> Size {
  claim result == @left_count(kind)

  var count: Size = 0
  for number in place_numbers {
    if @is_left(Place { kind, number }) { count += 1 }
  }

  count
}

// As with Ground.open_count, the loop above and `opaque` keep proofs small.
spec fn Plot.left_count(self, kind: Kind) -> Int {
  opaque
  place_numbers.count(number => @is_left(Place { kind, number }))
}

// How many promises have no funeral booked, and so need one of the places that are left.
pub fn Plot.unbooked(self, kind: Kind) -> Size {
  @promises.count(promise => promise.kind == kind and not @is_booked(promise))
}

// The plot as it will be once every booked funeral has taken place.
pub fn Plot.as_booked(self) -> Plot {
  burials = @ground.burials + @bookings.map(booking => booking.burial())
  Plot {
    ground: Ground { capacity: @ground.capacity, burials },
    promises: @promises.filter(promise => not @is_booked(promise)),
    bookings: [],
  }
}

// ## Holding a place

// Whether this funeral could be recorded in its place and on its date, if there's room.
fn Plot.can_record(self, booking: Booking) -> Bool {
  @ground.is_open(booking.place)
    and @ground.burials.all(it => not it.place.is_beneath(booking.place) or it.date <= booking.date)
    and @bookings.all(other => other == booking or booking.fits_with(other))
    and if booking.promise is some(promise) {
      (promise.name, promise.kind) == (booking.name, booking.place.kind)
        and @promises.count(it => it == promise) == 1
    } else {
      true
    }
}

// Whether every booked funeral can be recorded as booked, with room for every other promise.
pub fn Plot.holds_bookings(self) -> Bool {
  claim result == @holds_bookings_spec()

  for booking in @bookings {
    if not @can_record(booking) { return false }
  }

  @free(:coffin) >= 0 and @free(:urn) >= 0
}

// The same rule for claims, which `opaque` and the loop above keep out of the server's proofs.
pub spec fn Plot.holds_bookings_spec(self) -> Bool {
  opaque
  every booking in @bookings { @can_record(booking) }
    and @unbooked(:coffin) <= @left(:coffin)
    and @unbooked(:urn) <= @left(:urn)
}

// Ends a refusal for lack of room, by naming any funerals that take some of it.
fn Plot.counting_funerals(self, kind: Kind) -> Text {
  labels = @bookings.filter(booking => booking.place.kind == kind).map(booking => booking.label())
  if labels.is_empty() { "" } else { ", counting {labels.join(" and ")}" }
}

// ## Booking and cancelling

// The booking that stands in the way of this one.
pub fn Plot.clash_with(self, booking: Booking) -> Booking? {
  @bookings.first_where(other => not booking.fits_with(other))
}

pub fn Plot.with_booking(self, booking: Booking) -> Plot {
  claim if succeeds {
    result.bookings == @bookings + [booking]
      and result.promises == @promises
      and result.ground == @ground
  }

  claim if succeeds {
    result.has_room_for_promises() and result.holds_bookings_spec()
  }

  @check_bookable(booking)
  Plot { ..self, bookings: @bookings + [booking] }.checked()
}

// This only chooses a refusal's words, since `checked` has the last say.
fn Plot.check_bookable(self, booking: Booking) {
  if @clash_with(booking) is some(other) {
    if booking.place.kind is :coffin and other.place.kind is :coffin {
      fail calls.invalid("A grave can have only one coffin booked, and this has {other.label()}.")
    }

    fail calls.invalid("That clashes with {other.label()}.")
  }

  // The other refusals are a burial's, counting the other bookings as buried.
  _ = @as_booked().with_burial(Burial { ..booking.burial(), booking_id: none })
}

pub fn Plot.with_cancellation(self, booking: Booking) -> Plot {
  claim if @holds_bookings_spec() { result.holds_bookings_spec() }

  proof if @holds_bookings_spec() { cancelling_holds_the_rest(self, booking.id) }
  @without_booking(booking.id)
}

pub fn Plot.without_booking(self, id: Int?) -> Plot {
  Plot { ..self, bookings: @bookings.filter(booking => some(booking.id) != id) }
}
