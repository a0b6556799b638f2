import ./ground { day, level, urn_place }

const may = Promise { id: 1, name: "May", note: "", kind: :coffin }
const tom = Promise { id: 2, name: "Tom", note: "", kind: :coffin }
const ida = Promise { id: 3, name: "Ida", note: "", kind: :urn }

// Three levels and one urn place, with levels kept for May and Tom, and the urn place for Ida.
fn sample_plot() -> Plot {
  Plot(Capacity { levels: 3, urn_places: 1 }).with_promise(may).with_promise(tom).with_promise(ida)
}

fn burial_of(promise: Promise?, place: Place) -> Burial {
  Burial { id: 9, name: promise?.name else "A cousin", date: day("2020-05-01"), place, promise }
}

test "a promise can't exceed what remains" {
  plot = sample_plot()
  expect plot.free(:coffin) == 1 and plot.free(:urn) == 0
  expect plot.with_promise(Promise { ..ida, id: 4 }) fails e
    and e.message == "There's no urn place left to promise in this grave."
  expect plot.with_burial(burial_of(may, level(2))).with_promise(Promise { ..may, id: 4 }) fails _
}

test "a shallow burial may close a spare level, but not one that a promise needs" {
  plot = sample_plot()
  forecast = plot.forecast(burial_of(may, level(2)))
  expect forecast.closed_levels == [level(3)] and forecast.shortfall == 0
  expect plot.with_burial(burial_of(may, level(2))).promises == [tom, ida]
  expect plot.forecast(burial_of(none, level(1))).shortfall == 2
  expect plot.with_burial(burial_of(may, level(1))) fails e
    and e.message.contains("release it first")
  expect plot.without_promise(tom).with_burial(burial_of(may, level(1))).promises == [ida]
}

test "a promised place can't go to someone else" {
  plot = sample_plot()
  expect plot.with_burial(burial_of(none, urn_place(1))) fails _
  expect plot.with_burial(Burial { ..burial_of(ida, urn_place(1)), name: "A cousin" }) fails _
  expect plot.with_burial(burial_of(ida, level(3))) fails _
}

test "a grave can't shrink past a burial or a promise" {
  plot = sample_plot()
  expect plot.with_capacity(Capacity { levels: 2, urn_places: 1 }).free(:coffin) == 0
  expect plot.with_capacity(Capacity { levels: 1, urn_places: 1 }) fails _
  expect plot.with_capacity(Capacity { levels: 3, urn_places: 0 }) fails _
  expect plot.with_burial(burial_of(may, level(3)))
      .with_capacity(Capacity { levels: 2, urn_places: 1 }) fails e
    and e.message == "May is buried in level 3, so that has to stay."
}

test "deepening a grave adds nothing beneath a burial" {
  plot = sample_plot().with_burial(burial_of(may, level(3)))
  expect plot.with_capacity(Capacity { levels: 6, urn_places: 1 }).ground.remaining(:coffin) == 2
}

test "striking out goes from the top, and restores the promise" {
  (lower, upper) = (burial_of(may, level(3)), burial_of(tom, level(2)))
  plot = sample_plot().with_burial(lower).with_burial(upper)
  expect plot.without_burial(lower) fails e and e.message.contains("above this one")
  restored = plot.without_burial(upper).without_burial(lower)
  expect restored.promises == [ida, tom, may] and restored.ground == sample_plot().ground
}

// ## Against a plain model

type Depth = Int where 1 <= it <= 5
type Step = keep | release | bury(level: Depth, was_promised: Bool)

// The model of a grave's coffins is just two numbers: how deep it can be dug, and how many are
// kept.
test "any run of promises, releases and burials agrees with a plain model" (steps: List<Step>) {
  var plot = Plot(Capacity { levels: 4, urn_places: 0 }), depth = 4, kept = 0
  for id, step in steps {
    var (new_depth, new_kept, is_possible) = (depth, kept, true)
    match step {
      :keep => new_kept += 1
      :release => new_kept = max(0, kept - 1)
      :bury(number, was_promised) => {
        (new_depth, is_possible) = (number - 1, number <= depth)
        if was_promised { new_kept = max(0, kept - 1) }
      }
    }

    if is_possible and new_kept <= new_depth {
      plot = after_step(plot, id, step)
      (depth, kept) = (new_depth, new_kept)
    } else {
      expect after_step(plot, id, step) fails _
    }

    expect plot.ground.remaining(:coffin) == depth and plot.free(:coffin) == depth - kept
  }
}

fn after_step(plot: Plot, id: Int, step: Step) -> Plot {
  oldest = plot.promises.first()
  match step {
    :keep => plot.with_promise(Promise { ..may, id })
    :release => plot.without_promise(oldest)
    :bury(number, was_promised) =>
      plot.with_burial(burial_of(if was_promised { oldest } else { none }, level(number)))
  }
}

// ## Bookings

pub fn booking_of(id: Int, name: PersonName, place: Place, promise: Promise? = none) -> Booking {
  eleven = time.TimeOfDay.of(11, 0, 0) else panic("that's a time")
  Booking { id, name, date: day("2027-01-15"), time: eleven, place, promise }
}

const joes_funeral = "the funeral of Joe (level 3, 15 January 2027)"

test "a booked place remains, but isn't free, and nor are the levels beneath it" {
  plot = Plot(Capacity { levels: 4, urn_places: 0 })
    .with_promise(may)
    .with_booking(booking_of(4, "Joe", level(3)))
  expect plot.ground.remaining(:coffin) == 4 and plot.free(:coffin) == 1
  expect plot.without_booking(4).free(:coffin) == 3
}

test "a booked promise stays kept, and needs no second place" {
  plot = sample_plot().with_booking(booking_of(4, "May", level(3), promise: may))
  expect plot.promises == [may, tom, ida] and plot.free(:coffin) == 1
  expect plot.without_booking(4) == sample_plot()
}

test "a booking is refused as its burial would be, counting the others as buried" {
  expect sample_plot().with_booking(booking_of(4, "Joe", each(level(2), urn_place(1)))) fails e
    and e.message.contains("release it first")
  expect sample_plot().with_booking(booking_of(4, "Joe", level(4))) fails e
    and e.message.contains("isn't available")
  expect sample_plot().with_booking(booking_of(4, "Joe", level(3), promise: may)) fails e
    and e.message.contains("promised to them")

  plot = sample_plot().with_booking(booking_of(4, "Joe", level(3)))
  expect plot.with_booking(booking_of(5, "May", level(2), promise: may)) fails e
    and e.message == "A grave can have only one coffin booked, and this has {joes_funeral}."
}

test "whatever would stop a booked funeral is refused by its name" {
  plot = sample_plot().with_booking(booking_of(4, "Joe", level(3)))
  expect plot.with_promise(Promise { ..may, id: 5 }) fails e and e.message.contains(joes_funeral)
  expect plot.with_burial(burial_of(may, each(level(2), level(3)))) fails e
    and e.message.contains(joes_funeral)
  expect plot.with_capacity(Capacity { levels: 2, urn_places: 1 }) fails e
    and e.message.contains(joes_funeral)
  expect plot.with_burial(burial_of(ida, urn_place(1))).bookings == plot.bookings
}

test "a burial ends its own booking, and only if it's of that person" {
  booking = booking_of(4, "May", level(3), promise: may)
  plot = sample_plot().with_booking(booking)
  moved = plot.with_burial(Burial { ..booking.burial(), place: each(level(2), level(3)) })
  expect moved.bookings.is_empty() and moved.promises == [tom, ida]
  expect plot.with_burial(Burial { ..burial_of(tom, level(3)), booking_id: 4 }) fails e
    and e.message.contains("no longer booked for them")
  expect plot.forecast(burial_of(may, level(3))).stopped == booking
}
