// What each of a grave's places is used for, as the drawings show it.
import ./ground { Kind, Place }
import ./plot { Plot }

pub table Use | label: Str {
  free        | "Free"
  kept        | "Kept"
  buried      | "Burial"
  closed      | "Closed off"
}

// `name` is who lies in the place or whom it's kept for, and `year` is that of a burial.
pub data Slot { place: Place, use: Use, name: Text = "", year: Int? = none }

// Gives the levels from the top down, or the urn places in order.
pub fn slots(plot: Plot, kind: Kind) -> List<Slot> {
  usable = order_of_use(plot, kind)
  promises = plot.promises.filter(promise => promise.kind == kind)
  plot.ground.capacity.places(kind).map(place => {
    if plot.ground.burial_at(place) is some(burial) {
      return Slot { place, use: :buried, name: burial.name, year: Int(burial.date.year) }
    }

    turn = usable.find(place) else return Slot { place, use: :closed }
    promise = promises.get(turn) else return Slot { place, use: :free }
    Slot { place, use: :kept, name: promise.name }
  })
}

// The open places, in the order that wastes none. For coffins that's the deepest first.
pub fn order_of_use(plot: Plot, kind: Kind) -> List<Place> {
  open = plot.ground.open_places(kind)
  if kind is :coffin { open.reversed() } else { open }
}
