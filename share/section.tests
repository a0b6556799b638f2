import ./ground { Burial, Capacity, Promise, day, level, urn_place }
import ./plot { booking_of }

test "promises are drawn in the deepest open levels, and never in a closed one" {
  plot = Plot(Capacity { levels: 5, urn_places: 2 })
    .with_burial(Burial { id: 1, name: "Joe", date: day("1990-01-01"), place: level(4) })
    .with_promise(Promise { id: 2, name: "May", note: "", kind: :coffin })
    .with_promise(Promise { id: 3, name: "Ida", note: "", kind: :urn })
    .with_promise(Promise { id: 4, name: "Tom", note: "", kind: :coffin })

  expect slots(plot, :coffin).map(slot => "{slot.use.name} {slot.name}")
    == ["free ", "kept Tom", "kept May", "buried Joe", "closed "]
  expect slots(plot, :urn).map(slot => "{slot.use.name} {slot.name}") == ["kept Ida", "free "]
}

test "a booking is drawn in its place, and the other promises in the places that it leaves" {
  may = Promise { id: 2, name: "May", note: "", kind: :coffin }
  plot = Plot(Capacity { levels: 6, urn_places: 2 })
    .with_burial(Burial { id: 1, name: "Joe", date: day("1990-01-01"), place: level(5) })
    .with_promise(may)
    .with_promise(Promise { id: 3, name: "Ida", note: "", kind: :urn })
    .with_promise(Promise { id: 4, name: "Tom", note: "", kind: :coffin })
    .with_booking(booking_of(5, "May", level(3), promise: may))
    .with_booking(booking_of(6, "Kit", urn_place(1)))

  expect slots(plot, :coffin).map(slot => "{slot.use.name} {slot.name}")
    == ["free ", "kept Tom", "booked May", "closing ", "buried Joe", "closed "]
  expect slots(plot, :urn).map(slot => "{slot.use.name} {slot.name}") == ["booked Kit", "kept Ida"]
}
