// The ground of one grave: the places that it has, who lies in them, and which can still be used.
// The server decides by these functions and the page draws by them.
must only panic explicitly

import calls
import time

// A form shows the message that follows each `where`.
pub type LevelCount = Int where 0 <= it <= 6, "Enter from 0 to 6 coffin levels."
pub type UrnCount = Int where 0 <= it <= 12, "Enter from 0 to 12 urn places."
pub type PlaceNumber = Int where 1 <= it <= 12, "Choose one of the grave's places."

pub type PersonName = Text
  where not it.is_blank() and it.char_count() <= 80, "Enter a name of up to 80 characters."

pub type Note = Text where it.char_count() <= 300, "Keep this to 300 characters."

pub table Kind | noun: Str      | one: Str         | title: Str {
  coffin       | "coffin level" | "a coffin level" | "Coffin level"
  urn          | "urn place"    | "an urn place"   | "Urn place"
}

pub fn Kind.counted(self, count: Int) -> Text { count.with_noun(@noun, "{@noun}s") }

// Coffin levels are numbered from the surface down, so a higher number is deeper.
pub data Place { kind: Kind, number: PlaceNumber }

pub data Capacity { levels: LevelCount, urn_places: UrnCount }

// A promise is for a kind of place, since nobody knows who will be buried first.
pub data Promise { key id: Int, name: PersonName, note: Note, kind: Kind }

// `promise` is the one that the burial fulfilled, and `booking_id` the booking that it ended.
pub data Burial {
  key id: Int,
  name: PersonName,
  date: time.Date,
  place: Place,
  promise: Promise? = none,
  booking_id: Int? = none,
}

pub data Ground { capacity: Capacity, burials: List<Burial> = [] }

pub const place_numbers: [PlaceNumber] = [1, 2, 3, 4, 5, 6, 7, 8, 9, 10, 11, 12]

pub fn Capacity.of_kind(self, kind: Kind) -> Int {
  if kind is :coffin { @levels } else { @urn_places }
}

pub fn Capacity.has(self, place: Place) -> Bool { place.number <= @of_kind(place.kind) }

// Gives the levels from the top down, or the urn places in order.
pub fn Capacity.places(self, kind: Kind) -> List<Place> {
  claim result.size == @of_kind(kind)
  claim every i, place in result { place.kind == kind and place.number == i + 1 }

  place_numbers[..@of_kind(kind)].map(number => Place { kind, number })
}

pub fn Place.label(self) -> Text {
  if @kind is :coffin { "level {@number}" } else { "urn place {@number}" }
}

pub fn Place.title(self) -> Text {
  if @kind is :coffin { "Level {@number}" } else { "Urn place {@number}" }
}

pub fn Place.is_beneath(self, other: Place) -> Bool {
  @kind is :coffin and other.kind is :coffin and @number > other.number
}

// Whether someone can still be buried in this place.
pub fn Ground.is_open(self, place: Place) -> Bool {
  claim if place.kind is :coffin {
    result
      == (place.number <= @capacity.levels and every burial in @burials {
        if burial.place.kind is :coffin { place.number < burial.place.number }
      })
  } else {
    result
      == (place.number <= @capacity.urn_places
        and every burial in @burials { burial.place != place })
  }

  @capacity.has(place)
    and @burials.all(burial => burial.place != place and not place.is_beneath(burial.place))
}

// How many more burials of this kind the grave can take, whether or not they're promised.
pub fn Ground.remaining(self, kind: Kind) -> Size {
  claim result == @open_count(kind)

  var count: Size = 0
  for number in place_numbers {
    if @is_open(Place { kind, number }) { count += 1 }
  }

  count
}

// Most proofs only need to know that the same ground gives the same count. The loop above and
// `opaque` keep them from going through all twelve places each time.
spec fn Ground.open_count(self, kind: Kind) -> Int {
  opaque
  place_numbers.count(number => @is_open(Place { kind, number }))
}

pub fn Ground.is_full(self) -> Bool { @remaining(:coffin) + @remaining(:urn) == 0 }

pub fn Ground.open_places(self, kind: Kind) -> List<Place> {
  claim @are_open_places(result, kind)

  var open = List<Place>()
  for i, number in place_numbers {
    invariant open.size == place_numbers[..i].count(it => @is_open(Place { kind, number: it }))
    invariant every place: Place {
      open.has(place) == (place.kind == kind and place.number <= i and @is_open(place))
    }

    if @is_open(Place { kind, number }) { open.push(Place { kind, number }) }
  }

  open
}

// Whether this lists each place that's counted as remaining, and no other, in order. It's opaque
// so that the proofs of the server's rules aren't slowed by it.
pub spec fn Ground.are_open_places(self, places: [Place], kind: Kind) -> Bool {
  opaque
  places.size == @remaining(kind)
    and every place: Place {
      places.has(place) == (place.kind == kind and @is_open(place))
    }
    and every i in 0..places.size {
      every j in 0..i { places[j].number < places[i].number }
    }
}

pub fn Ground.burial(self, id: Int) -> Burial {
  @burials.first_where(burial => burial.id == id)
    else fail calls.invalid("That burial has been struck out.")
}

// Whether the person who was promised a place lies in one of that kind.
pub fn Ground.fulfills(self, promise: Promise) -> Bool {
  @burials.any(burial => {
    burial.promise == promise and burial.name == promise.name and burial.place.kind == promise.kind
  })
}

// Whether every place that had been used still is.
pub fn Ground.keeps_places_of(self, earlier: Ground) -> Bool {
  earlier.burials.all(burial => @burials.any(it => it.place == burial.place))
}

// Whether each burial is one of the earlier ones, in the same place and tied to the same promise.
pub fn Ground.moves_nobody_in(self, earlier: Ground) -> Bool {
  @burials.all(burial => earlier.burials.any(it => {
    it.id == burial.id and it.place == burial.place and it.promise == burial.promise
  }))
}

pub fn Ground.has_place_for_each(self) -> Bool { @burials.all(it => @capacity.has(it.place)) }

// Whether each burial is in a place of its own, and not beneath one that was recorded before it.
pub fn lie_in_order(burials: [Burial]) -> Bool {
  claim result == lie_in_order_spec(burials)

  for i, later in burials {
    if burials[..i].any(it => later.place == it.place or later.place.is_beneath(it.place)) {
      return false
    }
  }

  true
}

// The same rule for claims. As with open_count, `opaque` and the loop above keep proofs small.
pub spec fn lie_in_order_spec(burials: [Burial]) -> Bool {
  opaque
  every i, later in burials {
    every j in 0..i {
      later.place != burials[j].place and not later.place.is_beneath(burials[j].place)
    }
  }
}

pub fn Ground.burial_at(self, place: Place) -> Burial? {
  @burials.first_where(burial => burial.place == place)
}

// The first coffin that digging on down from this place would reach.
pub fn Ground.burial_beneath(self, place: Place) -> Burial? {
  claim if result is some(nearest) { @burials.has(nearest) and nearest.place.is_beneath(place) }

  claim every burial in @burials {
    if burial.place.is_beneath(place) {
      result is some(nearest) and nearest.place.number <= burial.place.number
    }
  }

  @burials.filter(it => it.place.is_beneath(place)).min_by(it => it.place.number)
}

// The empty levels that a burial in this place would put out of reach.
pub fn Ground.levels_closed_by(self, place: Place) -> List<Place> {
  @open_places(:coffin).filter(level => level.is_beneath(place))
}

pub fn Ground.with_burial(self, burial: Burial) -> Ground {
  Ground { capacity: @capacity, burials: @burials + [burial] }
}

// A level beneath a burial is never counted, so only those above every coffin can be.
pub proof fn nothing_remains_beneath(ground: Ground, burial: Burial) {
  require ground.burials.has(burial) and burial.place.kind is :coffin
  claim ground.remaining(:coffin) < burial.place.number
}

// A coffin leaves every level above it, and no others.
pub proof fn coffin_leaves_the_levels_above(ground: Ground, burial: Burial) {
  require burial.place.kind is :coffin and ground.is_open(burial.place)
  claim ground.with_burial(burial).remaining(:coffin) == burial.place.number - 1
}

// An urn takes its own place, and no other.
pub proof fn urn_takes_one_place(ground: Ground, burial: Burial) {
  require burial.place.kind is :urn and ground.is_open(burial.place)
  claim ground.with_burial(burial).remaining(:urn) == ground.remaining(:urn) - 1

  after = ground.with_burial(burial)
  count_differs_at(
    place_numbers,
    burial.place.number - 1,
    number => ground.is_open(Place { kind: :urn, number }),
    number => after.is_open(Place { kind: :urn, number }),
  )
}

// A coffin takes no urn place, and an urn closes no level.
pub proof fn other_kind_is_untouched(ground: Ground, burial: Burial) {
  spec kind = if burial.place.kind is :coffin { Kind.urn } else { Kind.coffin }
  claim ground.with_burial(burial).remaining(kind) == ground.remaining(kind)

  after = ground.with_burial(burial)
  count_same(
    place_numbers,
    number => ground.is_open(Place { kind, number }),
    number => after.is_open(Place { kind, number }),
  )
}

pub proof fn unused_grave_has_every_place(capacity: Capacity) {
  claim Ground { capacity }.remaining(:coffin) == capacity.levels
  claim Ground { capacity }.remaining(:urn) == capacity.urn_places
}

// Staff are told of exactly the places that a burial would put out of reach, apart from its own.
pub proof fn closed_levels_are_exact(ground: Ground, burial: Burial, place: Place) {
  spec is_lost = ground.is_open(place) and not ground.with_burial(burial).is_open(place)
  claim ground.levels_closed_by(burial.place).has(place) == (is_lost and place != burial.place)
}

// A burial costs its own place and the levels that staff are told of, and no more.
pub proof fn no_depth_is_lost_unannounced(ground: Ground, burial: Burial) {
  require ground.is_open(burial.place)

  spec kind = burial.place.kind
  claim ground.levels_closed_by(burial.place).size
    == ground.remaining(kind) - ground.with_burial(burial).remaining(kind) - 1

  open = ground.open_places(:coffin)
  if kind is :coffin {
    coffin_leaves_the_levels_above(ground, burial)
    prove open.size <= 6
    prove every i, level in open { level.kind is :coffin and level.number == i + 1 }
  } else {
    urn_takes_one_place(ground, burial)
  }
}
