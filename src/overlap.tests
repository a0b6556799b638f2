import tasks
import extra/data_table { Query }
import server/scenarios
import ../share/ground { day, level, urn_place }
import ./cemetery { Cemetery, booked_burial, details, funeral_of, joe_at_eleven, may_at, set_clock }
import ./diary
import ./funerals { Arrangements }
import ./main { play }

fn at(grave_id: Str, of_day: Str, date: Str = "2027-01-15") -> Appointment {
  Appointment {
    grave_id,
    date: day(date),
    time: time.TimeOfDay.parse(of_day) else panic("that isn't a time"),
  }
}

expect at("a", each("10:01", "10:00:01", "11:00", "11:59")).overlaps(at("b", "11:00"))
expect not at("a", each("10:00", "12:00", "23:00")).overlaps(at("b", "11:00"))
expect not at("a", "11:00", date: "2027-01-16").overlaps(at("b", "11:00"))
expect not at("a", "00:10", date: "2027-01-16").overlaps(at("b", "23:50"))
expect not at("b", "11:00").overlaps(at("b", "11:00"))

// ## Confirming

const look_again = "This would overlap a funeral that you hadn't been shown. Please look again."

// The names on the diary's rows that are marked.
fn marked(c: Cemetery) -> List<Text> {
  c.sam.send(Server.diary.list(Query {})).rows.filter(row => row.overlaps).map(row => row.name)
}

test "an overlap is refused unless it was both shown and confirmed" with scenarios {
  play(() => {
    c = joe_at_eleven().a1
    (grave, may) = (c.grave(), c.confirmed(may_at(each("10:01", "11:00", "11:59"))))
    expect c.sam.send(c.booking(Arrangements { ..may, shown_overlaps: [] })) fails e
      and e.message == look_again
    expect c.sam.send(c.booking(Arrangements { ..may, accepts_overlaps: false })) fails e
      and e.field == "accepts_overlaps"
    expect c.grave() == grave
    _ = c.book(may)
    expect marked(c).sorted() == ["Joe Stranger", "May"]
  })
}

test "one confirmation covers two funerals, and a cancellation needs none" with scenarios {
  play(() => {
    g = joe_at_eleven()
    _ = g.c1.book(funeral_of("Kit", level(2), at: "12:00"))
    expect marked(g.a1).is_empty()
    funeral = g.a1.confirmed(may_at("11:30"))
    expect funeral.shown_overlaps.map(it => it.name) == ["Joe Stranger", "Kit"]
    may = g.a1.book(funeral)
    expect marked(g.a1) == ["Joe Stranger", "May", "Kit"]
    g.a1.sam.send(g.a1.cancelling(may))
    expect marked(g.a1).is_empty()
  })
}

test "funerals at one time are listed by plot, as in the diary" with scenarios {
  play(() => {
    g = joe_at_eleven()
    for reference in ["B 10", "a 9"] {
      c = g.a1.with_grave(details(reference, 2, 0))
      _ = c.book(c.confirmed(funeral_of(reference, level(2))))
    }

    expect g.a1.confirmed(may_at("11:30")).shown_overlaps.map(it => it.name)
      == ["a 9", "Joe Stranger", "B 10"]
    expect marked(g.a1) == ["a 9", "Joe Stranger", "B 10"]
  })
}

test "only a change of date or time needs a new confirmation" with scenarios {
  play(() => {
    g = joe_at_eleven()
    c = g.a1
    may = c.book(c.confirmed(may_at("11:30")))
    c.sam.send(c.changing(may, Arrangements { ..may_at("11:30"), note: "Wicker coffin" }))
    c.sam.send(c.changing(may, funeral_of("Mae", urn_place(1), at: "11:30")))
    expect c.sam.send(c.changing(may, may_at("11:45"))) fails e and e.message == look_again
    c.sam.send(c.changing(may, c.confirmed(may_at("11:45"))))

    c.sam.send(c.changing(may, Arrangements { ..may_at("11:45"), date: day("2027-01-16") }))
    expect c.sam.send(c.changing(may, may_at("11:45"))) fails e and e.message == look_again
    c.sam.send(c.changing(may, c.confirmed(may_at("11:45"))))
    c.sam.send(g.b2.changing(g.joe, funeral_of("Joe Stranger", level(2), at: "14:00")))
    expect marked(c).is_empty()
  })
}

test "a confirmation doesn't cover a funeral that has since been booked, moved or renamed"
    with scenarios {
  play(() => {
    g = joe_at_eleven()
    (c, may) = (g.a1, g.a1.confirmed(may_at("11:30")))
    match each(0..4) {
      0 => g.pat.send(g.c1.booking(funeral_of("Kit", level(2), at: "12:15")))
      1 => g.pat.send(g.b2.changing(g.joe, funeral_of("Joe Stranger", level(2), at: "11:30")))
      2 => g.pat.send(g.b2.changing(g.joe, funeral_of("Lou", level(2))))
      else => _ = g.pat.send(g.b2.amending(details("Z 9", 2, 2)))
    }

    grave = c.grave()
    expect c.sam.send(c.booking(may)) fails e and e.message == look_again
    expect c.grave() == grave
    _ = c.book(c.confirmed(may))
  })
}

test "an overlap doesn't hold up a burial, and a recorded funeral no longer counts" with scenarios {
  play(() => {
    g = joe_at_eleven()
    _ = g.a1.book(g.a1.confirmed(may_at("11:30")))
    set_clock("2027-01-15T09:00:00Z")
    g.b2.sam.send(g.b2.burying(booked_burial(g.joe)))
    expect marked(g.a1).is_empty()
    d1 = g.a1.with_grave(details("D 1", 2, 2))
    lou = funeral_of("Lou", level(2), at: "10:30")
    expect d1.confirmed(lou).shown_overlaps.is_empty()
    _ = d1.book(lou)
  })
}

test "when a booking and a move race for a free hour, only one gets it" with scenarios {
  play(() => {
    g = joe_at_eleven()
    (may, kit) = (
      g.a1.booking(g.a1.confirmed(may_at("14:00"))),
      g.c1.booking(funeral_of("Kit", level(2), at: "14:15")),
    )
    joe = g.b2.changing(g.joe, funeral_of("Joe Stranger", level(2), at: "14:30"))
    replies = simulate(only: [], () => tasks.map_index(3, i => match i {
      0 => g.a1.sam.post_call(may)
      1 => g.pat.post_call(kit)
      else => g.a1.admin.post_call(joe)
    }))

    expect replies.map(reply => reply.status()).sorted() == [200, 400, 400]
    expect marked(g.a1).is_empty()
  })
}
