pub fn level(number: PlaceNumber) -> Place { Place { kind: :coffin, number } }
pub fn urn_place(number: PlaceNumber) -> Place { Place { kind: :urn, number } }
pub fn day(text: Str) -> time.Date { time.Date.parse(text) else panic("that isn't a date") }

// A grave with four levels and three urn places, of which these have been used.
fn ground_with(used: [Place]) -> Ground {
  Ground {
    capacity: Capacity { levels: 4, urn_places: 3 },
    burials: used.map(place => Burial { id: 0, name: "Someone", date: day("1990-01-01"), place }),
  }
}

test "a burial at the bottom leaves the levels above it" {
  expect ground_with([level(4)]).open_places(:coffin) == [level(1), level(2), level(3)]
  expect ground_with([]).levels_closed_by(level(4)).is_empty()
}

test "a shallow burial closes the empty levels beneath it" {
  expect ground_with([]).levels_closed_by(level(2)) == [level(3), level(4)]
  expect ground_with([level(4)]).levels_closed_by(level(2)) == [level(3)]
  expect ground_with([level(2)]).remaining(:coffin) == 1
  expect ground_with([level(1)]).remaining(:coffin) == 0
}

test "the burial beneath a level is the nearest coffin, and an urn has none" {
  ground = ground_with([level(4), urn_place(2), level(3)])
  expect ground.burial_beneath(level(1))?.place == level(3)
  expect ground.burial_beneath(each(level(4), urn_place(1))) is none
}

test "urns and coffins don't take each other's places" {
  ground = ground_with([urn_place(2), level(3)])
  expect ground.open_places(:urn) == [urn_place(1), urn_place(3)]
  expect ground.remaining(:coffin) == 2
  expect ground.levels_closed_by(urn_place(1)).is_empty()
}

test "what remains is what a gravedigger would find" (ground: Ground) {
  var depth = 0
  while depth < ground.capacity.levels and ground.burial_at(level(depth + 1)) is none { depth += 1 }
  empty_urn_places = ground.capacity.places(:urn).count(place => ground.burial_at(place) is none)

  expect ground.remaining(:coffin) == depth and ground.open_places(:coffin).size == depth
  expect ground.remaining(:urn) == empty_urn_places
}

test "burials lie in order only if each has its own place, above the earlier coffins" {
  expect lie_in_order(ground_with([level(4), urn_place(2), level(2), urn_place(3)]).burials)
  used: List<Place> =
    each([level(2), level(3)], [level(2), level(2)], [urn_place(1), level(1), urn_place(1)])
  expect not lie_in_order(ground_with(used).burials)
}
