import ./ground { Burial, Capacity, Promise, day, level }

test "promises are drawn in the deepest open levels, and never in a closed one" {
  plot = Plot(Capacity { levels: 5, urn_places: 2 })
    .with_burial(Burial { id: 1, name: "Joe", date: day("1990-01-01"), place: level(4) })
    .with_promise(Promise { id: 2, name: "May", note: "", kind: :coffin })
    .with_promise(Promise { id: 3, name: "Ida", note: "", kind: :urn })
    .with_promise(Promise { id: 4, name: "Tom", note: "", kind: :coffin })

  expect slots(plot, :coffin).map(slot => "{slot.use.name} {slot.name}")
    == ["free ", "kept Tom", "kept May", "buried Joe", "closed "]
  expect slots(plot, :urn).map(slot => "{slot.use.name} {slot.name}") == ["kept Ida", "free "]
}
