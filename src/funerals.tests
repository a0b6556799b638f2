import tasks
import server/scenarios { kill, start }
import ../share/ground { level, urn_place }
import ../share/section
import ./burials { NewBurial }
import ./cemetery {
  booked_burial, burial_of, details, funeral_of, open_in_january, promised_burial, set_clock,
}
import ./graves
import ./main { play }
import ./promises
import ./requests

with scenarios

test "a booking holds its level against a promise, an amendment and a burial" {
  play(() => {
    c = open_in_january(2, kept: ["May"])
    _ = c.book(funeral_of("Joe Stranger", level(2)))
    (grave, joes) = (c.grave(), "the funeral of Joe Stranger (level 2, 15 January 2027)")
    expect c.ann.send(Server.promises.keep(c.id, "Tom", "", :coffin)) fails e
      and e.message == "There's no coffin level left to promise in this grave, counting {joes}."
    expect c.sam.send(c.amending(details("A 1", 1, 0))) fails e and e.message.contains(joes)
    for place in [level(1), level(2)] {
      may = promised_burial(c.promise_to("May"), place, date: "2027-01-11")
      expect c.sam.send(c.burying(may)) fails e and e.message.contains(joes)
    }

    kill()
    start([])
    expect c.grave() == grave
  })
}

test "a booking needs a burial's release and confirmation, and can be moved deeper" {
  play(() => {
    c = open_in_january(2, kept: ["May", "Tom"])
    shallow = funeral_of("May", level(1))
    for funeral in [funeral_of("Joe", level(2)), copy shallow] {
      expect c.sam.send(c.booking(funeral)) fails e
        and e.message
          == "That would take away a promised coffin level. The holder has to release it first."
    }

    c.ann.send(Server.promises.release(c.id, c.promise_to("Tom").id, ""))
    expect c.sam.send(c.booking(Arrangements { ..shallow, accepts_closing: false })) fails e
      and e.message.contains("will be lost")
    may = c.book(shallow)
    expect c.ann.send(Server.promises.keep(c.id, "Kit", "", :coffin)) fails e
      and e.message.contains("the funeral of May")

    c.sam.send(c.changing(may, Arrangements { ..shallow, place: level(2), accepts_closing: false }))
    _ = c.keep("Kit", :coffin)
    expect c.sam.send(c.changing(may, shallow)) fails e and e.message.contains("release it first")
  })
}

test "a grave takes one coffin and several urns, each in a place of its own" {
  play(() => {
    c = open_in_january(2, urn_places: 2)
    _ = c.keep("Ida", :urn)
    (_, _) = (c.book(funeral_of("Joe", level(2))), c.book(funeral_of("Kit", urn_place(1))))
    expect c.sam.send(c.booking(funeral_of("Lou", level(1)))) fails e
      and e.message.contains("only one coffin")
    expect c.sam.send(c.booking(funeral_of("Lou", urn_place(2)))) fails e
      and e.message.contains("promised urn place")
    expect c.sam.send(c.booking(funeral_of("Ida", urn_place(1)))) fails e
      and e.message.contains("the funeral of Kit")
    _ = c.book(funeral_of("Ida", urn_place(2)))
  })
}

test "a funeral is booked from today to 365 days ahead, at the cemetery" {
  play(() => {
    c = open_in_january(0, urn_places: 3)
    for date in ["2027-01-10", "2028-01-12"] {
      expect c.sam.send(c.booking(funeral_of("Joe", urn_place(1), date: date))) fails e
        and e.message == "Choose a date from today to 365 days ahead."
    }

    joe = c.book(funeral_of("Joe", urn_place(1), date: "2027-01-11"))
    _ = c.book(funeral_of("Kit", urn_place(2), date: "2028-01-11"))
    expect c.sam.send(c.changing(joe, funeral_of("Joe", urn_place(1), date: "2028-01-12"))) fails e
      and e.message.contains("365 days")

    // It's already the 12th in Auckland.
    set_clock("2027-01-11T12:00:00Z")
    start(["TZ=Pacific/Auckland"])
    expect c.sam.send(c.booking(funeral_of("Lou", urn_place(3), date: "2027-01-11"))) fails _
    _ = c.book(funeral_of("Lou", urn_place(3), date: "2028-01-12"))
  })
}

test "an unpromised name can change, even once the day has passed, but not a promised one" {
  play(() => {
    c = open_in_january(2, kept: ["May"], urn_places: 1)
    (may, jo) = (c.book(funeral_of("May", level(2))), c.book(funeral_of("Jo", urn_place(1))))
    expect c.sam.send(c.changing(may, funeral_of("Kit", level(2)))) fails e
      and e.message.contains("promised to May")

    set_clock("2027-01-18T09:00:00Z")
    c.sam.send(c.changing(jo, funeral_of("Joe", urn_place(1))))
    expect c.sam.send(c.changing(jo, funeral_of("Joe", urn_place(1), date: "2027-01-16"))) fails _
    expect c.grave().plot.bookings == [may, Booking { ..jo, name: "Joe" }]
  })
}

test "only staff book, change or cancel, and not from a screen that's out of date" {
  play(() => {
    c = open_in_january(2, urn_places: 1)
    joe = c.book(funeral_of("Joe", level(2)))
    call = each(
      c.booking(funeral_of("Kit", urn_place(1))),
      c.changing(joe, funeral_of("Joe", level(2), at: "14:00")),
      c.cancelling(joe),
    )
    expect c.ann.send(call) fails e and e.kind is :forbidden
    _ = c.keep("May", :coffin)
    expect c.sam.send(call) fails e and e.code == "changed_elsewhere"
  })
}

test "a strike-out is refused if its promise would have no room beside a booking" {
  play(() => {
    c = open_in_january(2, kept: ["May"])
    c.sam.send(c.burying(promised_burial(c.promise_to("May"), level(2), date: "2027-01-11")))
    joe = c.book(funeral_of("Joe", level(1)))
    expect c.admin.send(c.striking_out_latest()) fails e
      and e.message.contains("the funeral of Joe")
    c.sam.send(c.cancelling(joe))
    c.admin.send(c.striking_out_latest())

    like = c.with_grave(details("A 2", 2, 0))
    c.sam.send(like.burying(burial_of("May", level(2), date: "2027-01-11")))
    still_booked = like.book(funeral_of("Joe", level(1)))
    c.admin.send(like.striking_out_latest())
    expect like.grave().plot.bookings == [still_booked]
    expect section.slots(like.grave().plot, :coffin).map(slot => slot.use) == [:booked, :closing]
  })
}

test "a coffin beneath an overdue booking can't be dated after it" {
  play(() => {
    c = open_in_january(3)
    _ = c.book(funeral_of("Joe", level(2), date: "2027-01-12"))
    set_clock("2027-01-14T09:00:00Z")
    expect c.sam.send(c.burying(burial_of("Walter", level(3), date: "2027-01-13"))) fails e
      and e.message.contains("the funeral of Joe")
    c.sam.send(c.burying(burial_of("Walter", level(3), date: "1950-05-03")))
    walter = copy c.grave().plot.ground.burials[0]
    expect c.sam.send(c.correcting(walter, "Walter", "2027-01-13")) fails e
      and e.message.contains("the funeral of Joe")
    _ = c.sam.send(c.correcting(walter, "Walter", "2027-01-12"))
  })
}

test "when a promise, a booking and a burial race for the last level, only one gets it" {
  play(() => {
    c = open_in_january(1)
    (booking, burying) =
      (c.booking(funeral_of("Joe", level(1))), c.burying(burial_of("Kit", level(1))))
    _ = simulate(only: [], () => tasks.map_index(3, i => match i {
      0 => c.ann.post_call(Server.promises.keep(c.id, "May", "", :coffin))
      1 => c.sam.post_call(booking)
      else => c.admin.post_call(burying)
    }))

    plot = copy c.grave().plot
    expect plot.promises.size + plot.bookings.size + plot.ground.burials.size == 1
  })
}

// ## A booked promise

test "a booked promise can't be released or asked about, and outlasts a cancellation" {
  play(() => {
    c = open_in_january(2, kept: ["May", "Tom"])
    (may, funeral) = (c.promise_to("May"), funeral_of("May", level(2)))
    (asking, releasing) =
      (Server.requests.ask(c.id, may.id, "Rock"), Server.promises.release(c.id, may.id, ""))
    c.sam.send(asking)
    expect c.sam.send(c.booking(funeral)) fails e and e.message.contains("Withdraw that request")
    c.sam.send(Server.requests.withdraw(c.id, c.grave().requests[0].id))
    booking = c.book(funeral)

    expect c.ann.send(releasing) fails e and e.message.contains("contact the office")
    expect c.sam.send(asking) fails e and e.message.contains("A funeral is booked for May")
    expect c.sam.send(c.booking(funeral_of("Tom", level(1)))) fails e
      and e.message.contains("only one coffin")
    expect c.sam.send(c.cancelling(booking, reason: " ")) fails e and e.field == "reason"

    c.sam.send(c.changing(booking, funeral))
    c.sam.send(c.cancelling(booking))
    expect c.promised_names() == ["May", "Tom"]
    expect c.ann.send(Server.graves.history_of(c.id))[..3].map(it => it.event) == [
      :booking_cancelled(booking: booking, reason: "Put off"),
      :booked(booking),
      :request_withdrawn(may),
    ]
    c.ann.send(releasing)
  })
}

test "a request that was declined doesn't hold up a booking, and still stands" {
  play(() => {
    c = open_in_january(2, kept: ["May"])
    c.sam.send(Server.requests.ask(c.id, c.promise_to("May").id, "Rock"))
    c.ann.send(Server.requests.decline(c.id, c.grave().requests[0].id))
    _ = c.book(funeral_of("May", level(2)))
    expect c.grave().requests[0].is_declined
  })
}

// ## Recording

test "a funeral is recorded from its booking once its day has come, which ends the booking" {
  play(() => {
    c = open_in_january(2, kept: ["May"])
    booking = c.book(funeral_of(each("Joe Stranger", "May"), level(2)))
    set_clock("2027-01-14T23:59:00Z")
    expect c.sam.send(c.burying(booked_burial(booking))) fails e
      and e.message.contains("in the future")

    set_clock("2027-01-15T00:01:00Z")
    expect c.sam.send(c.burying(NewBurial { ..booked_burial(booking), booking_id: none })) fails e
      and e.message.contains("the funeral of {booking.name}")
    c.sam.send(c.burying(booked_burial(booking)))
    plot = copy c.grave().plot
    expect plot.bookings.is_empty() and plot.ground.burials.map(it => it.name) == [booking.name]
    expect plot.promises.is_empty() == (booking.name == "May")
    expect c.sam.send(c.burying(NewBurial { ..booked_burial(booking), place: level(1) })) fails _
  })
}

test "a burial that's moved to a shallower level follows the usual rules, or the booking stays" {
  play(() => {
    c = open_in_january(3, kept: ["May", "Tom"])
    joe = c.book(funeral_of("Joe", level(3)))
    set_clock("2027-01-15T11:00:00Z")
    shallower = NewBurial { ..booked_burial(joe), place: level(2) }
    expect c.sam.send(c.burying(shallower)) fails e and e.message.contains("release it first")
    expect c.grave().plot.bookings == [joe]

    c.ann.send(Server.promises.release(c.id, c.promise_to("Tom").id, ""))
    expect c.sam.send(c.burying(NewBurial { ..shallower, accepts_closing: false })) fails e
      and e.message.contains("will be lost")
    c.sam.send(c.burying(shallower))
    expect c.grave().plot.bookings.is_empty() and c.promised_names() == ["May"]
    expect c.grave().plot.ground.open_places(:coffin) == [level(1)]
  })
}

test "a crash never leaves a funeral both booked and buried, or neither" {
  play(() => {
    c = open_in_january(2, kept: ["May"])
    burying = c.burying(booked_burial(c.book(funeral_of("May", level(2), date: "2027-01-11"))))
    _ = simulate(() => c.sam.post_call(burying))
    plot = copy c.grave().plot
    expect plot.bookings.size + plot.ground.burials.size == 1
    expect plot.promises.size == plot.bookings.size
  })
}
