// What each of a grave's places is used for, as the drawings show it.
import time
import ./ground { Kind, Place, Promise }
import ./plot { Plot, as_booked_is_what_is_left }

pub table Use | label: Str {
  free        | "Free"
  kept        | "Kept"
  booked      | "Booked"
  buried      | "Burial"
  closing     | "Will be closed off"
  closed      | "Closed off"
}

// `name` is who lies in the place, or whom it's kept or booked for. `date` is that of the burial.
pub data Slot { place: Place, use: Use, name: Text = "", date: time.Date? = none }

// Gives the levels from the top down, or the urn places in order.
pub fn slots(plot: Plot, kind: Kind) -> List<Slot> {
  claim result.size == plot.ground.capacity.of_kind(kind)
  claim every i, slot in result { slot.place.kind == kind and slot.place.number == i + 1 }

  // Only a place that can still be used is drawn as one, and the figures agree.
  claim every slot in result {
    (slot.use is :free | :kept | :booked | :closing) == plot.ground.is_open(slot.place)
  }

  claim every slot in result { (slot.use is :free | :kept) == plot.is_left(slot.place) }
  claim result.count(slot => slot.use is :kept) == min(plot.unbooked(kind), plot.left(kind))
  claim result.count(slot => slot.use is :free) == max(0, plot.left(kind) - plot.unbooked(kind))

  // Each name is that of whoever lies in the place, or of someone for whom one is kept or booked.
  claim every slot in result {
    if slot.use is :buried {
      any burial in plot.ground.burials { burial.place == slot.place and burial.name == slot.name }
    } else {
      every burial in plot.ground.burials { burial.place != slot.place }
    }
  }

  claim every slot in result {
    if slot.use is :kept {
      any promise in plot.promises { promise.kind == kind and promise.name == slot.name }
    }
  }

  claim every slot in result {
    if slot.use is :booked {
      any booking in plot.bookings {
        booking.place == slot.place and booking.name == slot.name and slot.date == booking.date
      }
    }
  }

  // No booking or promise is left out of the drawing.
  claim if plot.holds_bookings_spec() {
    every booking in plot.bookings {
      if booking.place.kind == kind {
        any slot in result {
          slot.use is :booked and slot.place == booking.place and slot.name == booking.name
        }
      }
    }
  }

  claim if plot.holds_bookings_spec() {
    every promise in plot.promises {
      if promise.kind == kind {
        any slot in result { slot.use is :kept | :booked and slot.name == promise.name }
      }
    }
  }

  rest = plot.as_booked()
  usable = order_of_use(rest, kind)
  promises = rest.promises.filter(promise => promise.kind == kind)
  places = plot.ground.capacity.places(kind)
  drawn = places.map(place => slot_at(plot, usable, promises, place))

  proof as_booked_is_what_is_left(plot, rest, kind)
  proof filter_is(rest.promises, promise => promise.kind == kind)
  prove every place in usable { places[place.number - 1] == place }
  spec kept = min(promises.size, usable.size)
  proof turns_are_counted(places, usable, 0, kept)
  proof turns_are_counted(places, usable, kept, usable.size)
  proof count_same(
    places,
    place => slot_at(plot, usable, promises, place).use is :kept,
    place => has_turn(usable, place, 0, kept),
  )
  proof count_same(
    places,
    place => slot_at(plot, usable, promises, place).use is :free,
    place => has_turn(usable, place, kept, usable.size),
  )
  prove every turn in 0..kept {
    drawn[usable[turn].number - 1]
      == Slot { place: usable[turn], use: :kept, name: promises[turn].name }
  }

  prove if plot.holds_bookings_spec() {
    every booking in plot.bookings {
      if booking.place.kind == kind {
        drawn[booking.place.number - 1]
          == Slot { place: booking.place, use: :booked, name: booking.name, date: booking.date }
      }
    }
  }

  drawn
}

// The first promise is drawn in the first usable place, and so on.
fn slot_at(plot: Plot, usable: [Place], promises: [Promise], place: Place) -> Slot {
  if plot.ground.burial_at(place) is some(burial) {
    return Slot { place, use: :buried, name: burial.name, date: burial.date }
  }

  if not plot.ground.is_open(place) { return Slot { place, use: :closed } }
  if plot.bookings.first_where(it => it.place == place) is some(booking) {
    return Slot { place, use: :booked, name: booking.name, date: booking.date }
  }

  turn = usable.find(place) else return Slot { place, use: :closing }
  promise = promises.get(turn) else return Slot { place, use: :free }
  Slot { place, use: :kept, name: promise.name }
}

spec fn has_turn(usable: [Place], place: Place, from: Int, to: Int) -> Bool {
  usable.find(place) is some(turn) and from <= turn < to
}

// Each turn belongs to just one of the grave's places.
proof fn turns_are_counted(places: [Place], usable: [Place], from: Int, to: Int) {
  require 0 <= from <= to <= usable.size
  require every i, place in places { place.number == i + 1 }
  require every place in usable { places.get(place.number - 1) == place }
  require every i in 0..usable.size {
    every j in 0..i { usable[j] != usable[i] }
  }

  claim places.count(place => has_turn(usable, place, from, to)) == to - from
  decreases to

  if from < to {
    turns_are_counted(places, usable, from, to - 1)
    count_differs_at(
      places,
      usable[to - 1].number - 1,
      place => has_turn(usable, place, from, to),
      place => has_turn(usable, place, from, to - 1),
    )
  } else {
    count_range(places, place => has_turn(usable, place, from, to))
  }
}

// The open places, in the order that wastes none. For coffins that's the deepest first.
pub fn order_of_use(plot: Plot, kind: Kind) -> List<Place> {
  claim result.size == plot.ground.remaining(kind)
  claim every place: Place {
    result.has(place) == (place.kind == kind and plot.ground.is_open(place))
  }

  claim every i in 0..result.size {
    every j in 0..i {
      if kind is :coffin {
        result[j].number > result[i].number
      } else {
        result[j].number < result[i].number
      }
    }
  }

  open = plot.ground.open_places(kind)
  if kind is :coffin { open.reversed() } else { open }
}

// The place that the burial form suggests never closes a level off.
pub proof fn first_choice_loses_no_depth(plot: Plot, kind: Kind) {
  claim if order_of_use(plot, kind).first() is some(place) {
    plot.ground.levels_closed_by(place).is_empty()
  }
}
