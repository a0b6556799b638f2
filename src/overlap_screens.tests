// What staff see of funerals that overlap.
import test_tabs { BrowserTab, css }
import server/scenarios { becomes_true, checkpoint, kill, start, wait }
import ../share/ground { level, urn_place }
import ./cemetery { Cemetery, funeral_of, joe_at_eleven, mail_to, may_at }
import ./funerals { Arrangements }
import ./main { play }
import ./people { invited }

with scenarios, test_tabs

// Sam has filled in the form for May, but hasn't sent it.
fn form_for_may(
  c: Cemetery,
  at: Str,
  date: Str = "2027-01-15",
  kind: Str = "a coffin level",
) -> BrowserTab {
  tab = c.sam.open_tab("/graves/{c.id}/funeral")
  tab.click("Someone else, in {kind} 2 free")
  tab.type("Their full name", "May")
  tab.type("Date", date)
  tab.type("Time", at)
  tab
}

fn listed(tab: BrowserTab) -> List<Text> { tab.texts(css(".overlaps li")) }

const joes = "Joe Stranger (B 2, 11:00 AM)"

test "the form warns of a funeral that's less than an hour away, on the same day" {
  play(() => {
    tab = form_for_may(joe_at_eleven().a1, "11:00", kind: each("a coffin level", "an urn place"))
    for at in ["10:01", "11:00", "11:59"] {
      tab.type("Time", at)
      expect listed(tab) == [joes]
    }

    for (date, at) in [("2027-01-15", "10:00"), ("2027-01-15", "12:00"), ("2027-01-16", "11:00")] {
      tab.type("Date", date)
      tab.type("Time", at)
      expect tab.count(css(".alert")) == 0
    }
  })
}

test "a funeral in the same grave gets no warning, and neither row is marked" {
  play(() => {
    tab = form_for_may(joe_at_eleven().b2, "11:00", kind: "an urn place")
    expect tab.count(css(".alert")) == 0
    tab.click("Book this funeral")
    tab.click("Diary")
    expect tab.count(css("tbody tr")) == 2 and tab.count(css("tbody .badge")) == 0
  })
}

test "the form lists the others by time and then plot, and follows a colleague's changes" {
  play(() => {
    g = joe_at_eleven()
    kit = g.b2.book(funeral_of("Kit", urn_place(1), at: "12:15"))
    _ = g.b2.book(funeral_of("Ida", urn_place(2), at: "10:45"))
    tab = form_for_may(g.a1, "11:30")
    expect listed(tab) == ["Ida (B 2, 10:45 AM)", joes, "Kit (B 2, 12:15 PM)"]
    g.pat.send(g.b2.cancelling(kit))
    expect becomes_true(15s, () => listed(tab) == ["Ida (B 2, 10:45 AM)", joes])
  })
}

test "the form that changes a booking warns only once its date or time is changed" {
  play(() => {
    g = joe_at_eleven()
    may = g.a1.book(g.a1.confirmed(may_at("11:30")))
    tab = g.a1.sam.open_tab("/graves/{g.a1.id}/funerals/{may.id}")
    expect listed(tab).is_empty()
    tab.type("Time", "11:45")
    expect listed(tab) == [joes]
    tab.type("Time", "11:30")
    expect listed(tab).is_empty()
  })
}

test "a reload brings back the time that was typed, and its warning" {
  play(() => {
    g = joe_at_eleven()
    may = g.a1.book(may_at("09:00"))
    tab = g.a1.sam.open_tab("/graves/{g.a1.id}/funerals/{may.id}")
    for at in ["14:00", "11:30"] { tab.type("Time", at) }
    tab.reload()
    expect tab.value("Time") == "11:30" and listed(tab) == [joes]
  })
}

// ## Confirming

const tick = "We can attend them all"

test "a booking that overlaps is refused until staff confirm, and again when they move it" {
  play(() => {
    c = joe_at_eleven().a1
    tab = form_for_may(c, "11:30")
    expect listed(tab) == [joes]
    tab.click("Book this funeral")
    expect tab.has_text(css("form"), "Choose another time, or confirm that we can attend them all.")
    expect c.grave().plot.bookings.is_empty()
    tab.click(tick)
    tab.click("Book this funeral")

    tab.click("Change the funeral of May")
    tab.type(css("textarea"), "Wicker coffin")
    tab.click("Save the booking")
    tab.click("Change the funeral of May")
    tab.type("Time", "11:45")
    tab.click("Save the booking")
    expect tab.has_text(css("form"), "confirm that we can attend them all.")
    tab.click(tick)
    tab.click("Save the booking")
    expect tab.texts(css(".bookings :is(small, q)"))
      == ["January 15, 2027 at 11:45 AM, in level 2", "Wicker coffin"]
  })
}

test "staff who are refused can choose another time instead" {
  play(() => {
    tab = form_for_may(joe_at_eleven().a1, "11:30")
    tab.click("Book this funeral")
    tab.type("Time", "12:00")
    tab.click("Book this funeral")
    expect tab.is_visible("January 15, 2027 at 12:00 PM, in level 2")
  })
}

test "a booking that a colleague's overtakes is stopped, until staff confirm both funerals" {
  play(() => {
    g = joe_at_eleven()
    (tab, grave) = (form_for_may(g.a1, "11:30"), g.a1.grave())
    tab.click(tick)
    tab.set_network(:late_request(1500ms))
    tab.click("Book this funeral")
    g.pat.send(g.c1.booking(funeral_of("Kit", level(2), at: "12:15")))
    tab.set_network(:ok)
    expect becomes_true(15s, () => tab.has_text(css("form"), "Please look again."))
    expect g.a1.grave() == grave
    expect listed(tab) == [joes, "Kit (C 1, 12:15 PM)"] and not tab.is_checked(tick)

    tab.click(tick)
    tab.click("Book this funeral")
    expect tab.is_visible("January 15, 2027 at 11:30 AM, in level 2")
  })
}

test "a tick doesn't carry over to another time or a longer list, however the form comes back" {
  play(() => {
    g = joe_at_eleven()
    may = g.a1.book(may_at("09:00"))
    tab = g.a1.sam.open_tab("/graves/{g.a1.id}/funerals/{may.id}")
    tab.type("Time", "11:30")
    tab.click(tick)
    tab.type("Time", "11:45")
    expect not tab.is_checked(tick)
    tab.click(tick)
    tab.type("Their full name", "May Hale")
    wait(15s)
    expect tab.is_checked(tick)

    way = each("stay", "reload", "back")
    if way == "back" { tab.click("Diary") }
    g.pat.send(g.c1.booking(funeral_of("Kit", level(2), at: "12:15")))
    if way == "back" { tab.back() }
    if way == "reload" { tab.reload() }
    wait(15s)
    if way != "stay" { tab.type("Time", "11:45") }  // A form that was ticked isn't refilled.
    expect listed(tab) == [joes, "Kit (C 1, 12:15 PM)"] and not tab.is_checked(tick)
  })
}

// ## The history

const may_booked = "A funeral was booked for May in level 2 on Jan 15, 2027 at 11:30 AM."

test "a colleague reads of the overlap in that grave alone, and the holder gets the usual email" {
  play(() => {
    g = joe_at_eleven()
    wait(5s)
    (since, joes_history) = (checkpoint(), g.b2.history_for(g.pat))
    tab = form_for_may(g.a1, "11:30")
    tab.click(tick)
    tab.click("Book this funeral")

    expect g.a1.history_for(g.pat)[0]
      == "{may_booked} Overlaps the funeral of Joe Stranger (B 2, 11:00 AM)."
    expect g.b2.history_for(g.pat) == joes_history
    tab.click("Diary")
    expect tab.texts(css("tbody td:nth-child(2)")) == ["11:00 AM Overlaps", "11:30 AM Overlaps"]
    expect mail_to("ann", since) is [mail]
      and mail.body.contains("has booked a funeral")
      and mail.body.contains(g.a1.id)
      and not mail.body.contains("verlap")
  })
}

test "the entry gives each confirmed funeral, apart from one that had just been cancelled" {
  play(() => {
    g = joe_at_eleven()
    (ida, _) = (
      g.c1.book(funeral_of("Ida", urn_place(1), at: "12:10")),
      g.c1.book(funeral_of("Kit", level(2), at: "12:00")),
    )
    may = g.a1.confirmed(may_at("11:30"))
    expect may.shown_overlaps.size == 3
    g.pat.send(g.c1.cancelling(ida))
    _ = g.a1.book(may)
    expect g.a1.history_for(g.pat)[0]
      == "{may_booked} Overlaps the funeral of {joes}. Overlaps the funeral of Kit (C 1, 12:00 PM)."
  })
}

test "an entry stays as written when the other funeral moves, and a new note's gives no overlap" {
  play(() => {
    g = joe_at_eleven()
    c = g.a1
    may = c.book(c.confirmed(may_at("11:30")))
    c.sam.send(c.changing(may, Arrangements {
      ..c.confirmed(may_at("11:30")),
      note: "Wicker coffin",
    }))

    c.sam.send(c.changing(may, c.confirmed(may_at("11:45"))))
    c.sam.send(g.b2.changing(g.joe, funeral_of("Joe Stranger", level(2), at: "14:00")))
    kill()
    start([])
    expect c.history_for(g.pat)[..3] == [
      "The funeral of May in level 2 on Jan 15, 2027 at 11:30 AM was changed to May in level 2 on Jan 15, 2027 at 11:45 AM. Overlaps the funeral of {joes}.",
      "The note about the funeral of May was changed.",
      "{may_booked} Overlaps the funeral of {joes}.",
    ]
  })
}

test "a holder reads the entry without its overlaps" {
  play(() => {
    (g, (bo, bo_id)) = (joe_at_eleven(), invited("bo"))
    _ = g.a1.book(g.a1.confirmed(may_at("11:30")))
    expect g.a1.history_for(g.a1.ann)[0] == may_booked
    g.a1.admin.send(g.a1.giving_to(bo_id))
    expect g.a1.history_for(bo)[1] == may_booked
  })
}
