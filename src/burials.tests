import tasks
import test_tabs { css }
import server/scenarios { becomes_true, checkpoint, wait }
import ../share/ground { day, level, urn_place }
import ./cemetery {
  Cemetery, booked_burial, burial_of, details, funeral_of, history_in, mail_to, open_cemetery,
  open_in_january, promised_burial, set_clock,
}
import ./main { play }
import ./promises
import ./graves

with scenarios

test "a promised burial uses up the promise, and only staff record one" {
  play(() => {
    c = open_cemetery()
    (may, _) = (c.keep("May", :coffin), c.keep("Tom", :coffin))
    burying = c.burying(promised_burial(may, level(3)))
    expect c.ann.send(burying) fails e and e.kind is :forbidden
    c.sam.send(burying)
    expect c.promised_names() == ["Tom"] and c.grave().plot.ground.remaining(:coffin) == 2
    expect c.sam.send(c.burying(promised_burial(may, level(2)))) fails e
      and e.message == "That place is no longer being kept."
  })
}

test "a shallow burial has to be confirmed, and nobody is buried beneath it" {
  play(() => {
    c = open_cemetery()
    shallow = burial_of("Joe", level(2))
    expect c.sam.send(c.burying(NewBurial { ..shallow, accepts_closing: false })) fails e
      and e.message.contains("will be lost")
    c.sam.send(c.burying(shallow))
    expect c.sam.send(
      c.burying(burial_of("Kit", each(level(2), level(3), level(4), urn_place(3))))
    ) fails e and e.message.contains("isn't available")
  })
}

test "a promised place goes to someone else only after the holder has released it" {
  play(() => {
    c = open_cemetery()
    may = c.keep("May", :coffin)
    expect c.admin.send(c.burying(burial_of("Joe", level(1)))) fails e
      and e.message
        == "That would take away a promised coffin level. The holder has to release it first."
    in_her_name = NewBurial { ..promised_burial(may, level(1)), name: "Joe" }
    expect c.admin.send(c.burying(in_her_name)) fails e and e.message.contains("promised to them")

    c.ann.send(Server.promises.release(c.id, may.id, ""))
    c.sam.send(c.burying(burial_of("Joe", level(1))))
  })
}

test "a burial isn't dated in the future, or before the one beneath it" {
  play(() => {
    c = open_cemetery()
    c.sam.send(c.burying(burial_of("Joe", level(3), date: "2001-06-15")))
    expect c.sam.send(c.burying(burial_of("Kit", level(2), date: "2027-03-02"))) fails e
      and e.message.contains("in the future")
    expect c.sam.send(c.burying(burial_of("Kit", level(2), date: "2001-06-14"))) fails e
      and e.message == "That's before the burial of Joe, who lies beneath."
    c.sam.send(c.burying(burial_of("Lou", urn_place(1), date: "1950-01-01")))
    c.sam.send(c.burying(burial_of("Kit", level(2), date: each("2001-06-15", "2027-03-01"))))
  })
}

const too_long_ago = "That date is too long ago. Check the year."

test "a burial isn't recorded or corrected to a date before 1500" {
  play(() => {
    c = open_in_january(2, kept: ["May"])
    wait(5s)
    (grave, since) = (c.grave(), checkpoint())
    for date in ["0026-05-01", "1499-12-31"] {
      expect c.sam.send(c.burying(burial_of("Joe", level(2), date: date))) fails e
        and e.message == too_long_ago
      expect c.sam.send(
        c.burying(promised_burial(c.promise_to("May"), level(2), date: date))
      ) fails e and e.message == too_long_ago
    }

    expect c.grave() == grave and mail_to("ann", since).is_empty()
    c.sam.send(c.burying(burial_of("Joe", level(2), date: "1500-01-01")))
    joe = copy c.grave().plot.ground.burials[0]
    expect c.sam.send(c.correcting(joe, "Joe", "0202-05-01")) fails e and e.message == too_long_ago
    _ = c.sam.send(c.correcting(joe, "Joe", "1887-03-02"))
    expect c.grave().plot.ground.burials[0].date == day("1887-03-02")
  })
}

test "a burial is stopped if the grave has changed since the warning was read" {
  play(() => {
    c = open_cemetery()
    from_old_screen = c.burying(burial_of("Joe", level(2)))
    _ = c.keep("May", :coffin)
    expect c.sam.send(from_old_screen) fails e and e.code == "changed_elsewhere"
  })
}

test "when a promise and a burial race for the last level, only one gets it" {
  play(() => {
    simulate(only: [], () => {
      c = open_cemetery()
      c.sam.send(c.burying(burial_of("Joe", level(2))))
      burying = c.burying(burial_of("Kit", level(1)))
      replies = tasks.map_index(3, i => match i {
        0 => c.ann.post_call(Server.promises.keep(c.id, "May", "", :coffin))
        1 => c.sam.post_call(burying)
        else => c.admin.post_call(burying)
      })

      plot = copy c.grave().plot
      expect replies.count(reply => reply.status() == 200) == 1
      expect plot.promises.size + plot.ground.burials.size == 2
    })
  })
}

test "a burial is recorded once, even if the server crashes or its disk fails" {
  play(() => {
    c = open_cemetery()
    burying = c.burying(promised_burial(c.keep("May", :coffin), level(3)))
    same_call = c.sam.with_header("idempotency-key", "first-burial")
    _ = simulate(() => same_call.post_call(burying))
    same_call.send(burying)
    expect c.grave().plot.ground.burials.size == 1 and c.promised_names().is_empty()
    expect c.ann.send(Server.graves.history_of(c.id)).size == 4
  })
}

test "staff correct a name or a date, but can't give a promised burial another name" {
  play(() => {
    c = open_cemetery()
    c.sam.send(c.burying(burial_of("Jo", level(3))))
    c.sam.send(c.burying(promised_burial(c.keep("May", :coffin), level(2))))
    [joe, may] = c.grave().plot.ground.burials else panic("there are two")
    set_clock("2027-03-02T09:00:00Z")

    expect c.ann.send(c.correcting(joe, "Joe", "1999-01-01")) fails e and e.kind is :forbidden
    expect c.sam.send(c.correcting(joe, "Joe", "2027-03-02")) fails e
      and e.message.contains("who lies above")
    expect c.sam.send(c.correcting(may, "Kit", "2027-03-01")) fails e
      and e.message.contains("promised to May")
    _ = c.sam.send(c.correcting(joe, "Joe", "1999-01-01"))
    expect c.grave().plot.ground.burials
      == [Burial { ..joe, name: "Joe", date: day("1999-01-01") }, may]
  })
}

test "a coffin can be corrected to the day of the one above it, and no later" {
  play(() => {
    c = open_in_january(2)
    c.sam.send(c.burying(burial_of("Joe", level(2), date: "1990-03-01")))
    c.sam.send(c.burying(burial_of("Kit", level(1), date: "2005-06-01")))
    joe = copy c.grave().plot.ground.burials[0]
    expect c.sam.send(c.correcting(joe, "Joe", "2005-06-02")) fails e
      and e.field == "date"
      and e.message == "That's after the burial of Kit, who lies above."
    _ = c.sam.send(c.correcting(joe, "Joe", "2005-06-01"))
    expect c.grave().plot.ground.burials[0].date == day("2005-06-01")
  })
}

test "a promised person's name is checked first, then the year, and then the promise's day" {
  play(() => {
    c = open_in_january(2, kept: ["May"])
    booking = c.book(funeral_of("May", level(2), date: "2027-01-11"))
    no_renaming = "This place was promised to May, so the name can't change."
    expect c.sam.send(c.changing(booking, funeral_of("Mary", level(2), date: "2027-01-11"))) fails e
      and e.message == no_renaming

    c.sam.send(c.burying(booked_burial(booking)))
    may = copy c.grave().plot.ground.burials[0]
    expect c.sam.send(c.correcting(may, "Mary", "1499-01-01")) fails e and e.message == no_renaming
    expect c.sam.send(c.correcting(may, "May", "1499-01-01")) fails e and e.message == too_long_ago
    expect c.sam.send(c.correcting(may, "May", "2027-01-10")) fails e
      and e.message
        == "That's before this place was promised, on 11 January 2027. If this is a namesake, enter them as someone else."
  })
}

test "only an admin strikes a burial out, which reopens the levels and restores the promise" {
  play(() => {
    c = open_cemetery()
    c.sam.send(c.burying(promised_burial(c.keep("May", :coffin), level(1))))
    striking = c.striking_out_latest()
    expect c.sam.send(striking) fails e and e.message == "Only an admin can do that."
    expect c.admin.send(c.striking_out_latest(reason: "")) fails e and e.message.contains("Say why")
    c.admin.send(striking)
    expect c.promised_names() == ["May"] and c.grave().plot.ground.remaining(:coffin) == 3
  })
}

// ## Through the page

test "staff are offered the deepest level, and the drawing shows the burial first" with test_tabs {
  play(() => {
    set_clock("2027-02-22T09:00:00Z")
    c = open_cemetery()
    (_, _) = (c.keep("May", :coffin), c.keep("Tom", :coffin))
    set_clock("2027-03-01T09:00:00Z")
    tab = c.sam.open_tab("/graves/{c.id}")
    tab.click("Record a burial")
    expect tab.is_disabled("Record this burial")
    tab.click("Tom Coffin level kept")
    expect tab.texts(css(".places label")) == [
      "Level 3 Deepest, so nothing is lost",
      "Level 2 Closes off 1 spare level",
      "Level 1 Needs the holder's release",
    ]
    expect tab.texts(css(".level")) == ["1 Free", "2 Kept for May", "3 Tom This burial"]
    expect tab.count(css(".alert")) == 0

    tab.type("Date of burial", "2027-03-02")
    tab.click("Record this burial")
    expect tab.has_text(css("form"), "That date is in the future.")
    tab.type("Date of burial", "2027-02-26")
    tab.click("Record this burial")
    expect tab.is_visible("Buried on February 26, 2027 in level 3, as promised")
    expect c.promised_names() == ["May"]
  })
}

test "staff are warned before a shallow burial breaks a promise, until it's released"
    with test_tabs {
  play(() => {
    c = open_cemetery()
    (may, tom, _) = (c.keep("May", :coffin), c.keep("Tom", :coffin), c.keep("Ida", :urn))
    tab = c.sam.open_tab("/graves/{c.id}/burial")
    tab.click("Someone else, in a coffin level 1 free")
    tab.type("Their full name", "Joe")
    tab.click("Level 1 Needs the holder's release")
    expect tab.texts(css(".alert p")) == [
      "A burial in level 1 closes off levels 2 and 3. The grave would have 0 coffin levels left, with 2 still kept for May and Tom.",
      "It can't be recorded until ann has released 2 places.",
    ]
    expect tab.texts(css(".level"))
      == ["1 Joe This burial", "2 Would be closed off", "3 Would be closed off"]
    expect tab.is_disabled("Record this burial")

    for promise in [may, tom] { c.ann.send(Server.promises.release(c.id, promise.id, "")) }
    expect becomes_true(15s, () => tab.is_visible("This isn't the deepest level"))
  })
}

test "staff confirm that spare depth will be lost, for each level that they try" with test_tabs {
  play(() => {
    c = open_cemetery()
    tab = c.sam.open_tab("/graves/{c.id}/burial")
    tab.click("Someone else, in a coffin level 3 free")
    tab.type("Their full name", "Joe")
    tab.click("Level 2 Closes off 1 spare level")
    tab.click("I understand that this depth will be lost")
    tab.click("Level 1 Closes off 2 spare levels")
    tab.click("Record this burial")
    expect tab.has_text(css("form"), "Confirm that the empty levels beneath this one will be lost.")

    tab.click("I understand that this depth will be lost")
    tab.click("Record this burial")
    expect tab.texts(css(".level")) == ["1 Joe 2027", "2 Closed off", "3 Closed off"]
    expect tab.texts(css(".stats dd"))
      == ["0 of 3", "None left · 2 closed off", "2 of 2", "0 kept, 2 free"]
  })
}

test "a form that a colleague's burial has moved to another place isn't sent unread"
    with test_tabs {
  play(() => {
    c = open_cemetery()
    tab = c.sam.open_tab("/graves/{c.id}/burial")
    tab.click("Someone else, in an urn place 2 free")
    tab.type("Their full name", "Joe")
    c.admin.send(c.burying(burial_of("Kit", urn_place(1))))
    wait(15s)
    tab.click("Record this burial")
    expect tab.has_text(css("body"), "has changed since")
      and c.grave().plot.ground.burials.size == 1
    tab.click("Record this burial")
    expect tab.texts(css(".urn")) == ["1 Kit 2020", "2 Joe 2027"]
  })
}

test "staff who type a promised person's name are told that it won't use their place"
    with test_tabs {
  play(() => {
    c = open_cemetery()
    _ = c.keep(each("May O'Neill", "May  O’Neill"), :coffin)
    tab = c.sam.open_tab("/graves/{c.id}/burial")
    tab.click("Someone else, in a coffin level 2 free")
    expect not tab.has_text(css("form"), "A place is kept under this name.")
    tab.type("Their full name", "may o'neill")
    expect tab.has_text(css("form"), "A place is kept under this name.")
  })
}

test "both forms say at the date that it's too long ago" with test_tabs {
  play(() => {
    c = open_cemetery()
    tab = c.sam.open_tab("/graves/{c.id}/burial")
    tab.click("Someone else, in a coffin level 3 free")
    tab.type("Their full name", "Joe")
    tab.type("Date of burial", "0026-05-01")
    tab.click("Record this burial")
    expect tab.is_visible(too_long_ago)
      and tab.attribute("Date of burial", "aria-invalid") == "true"

    tab.type("Date of burial", "2026-05-01")
    tab.click("Record this burial")
    tab.click("Correct the burial of Joe")
    tab.type("Date of burial", "0202-05-01")
    tab.click("Save")
    expect tab.is_visible(too_long_ago)
      and tab.attribute("Date of burial", "aria-invalid") == "true"
  })
}

test "a holder isn't offered the burial form, and can't open it" with test_tabs {
  play(() => {
    c = open_cemetery()
    tab = c.ann.open_tab("/graves/{c.id}")
    expect not tab.is_visible("Record a burial")
    tab.visit("/graves/{c.id}/burial")
    expect tab.is_visible("Go to the first page") and tab.count(css("form")) == 0
  })
}

test "staff correct a burial, and an admin strikes it out" with test_tabs {
  play(() => {
    c = open_cemetery()
    c.sam.send(c.burying(burial_of("Jo", level(1))))
    tab = c.sam.open_tab("/graves/{c.id}")
    expect not tab.is_visible("Strike out")
    tab.click("Correct the burial of Jo")
    tab.type("Their full name", "Joe")
    tab.type("Date of burial", "2002-05-01")
    tab.click("Save")
    expect tab.texts(css(".level"))[0] == "1 Joe 2002"

    office = c.admin.open_tab("/graves/{c.id}")
    office.click("Strike out the burial of Joe")
    office.type(css("textarea"), "He is in A 11")
    office.click("Strike it out")
    expect office.texts(css(".level")) == ["1 Free", "2 Free", "3 Free"]
    expect history_in(office)[..2] == [
      "The burial of Joe in level 1 was struck out.",
      "The burial of Jo on May 1, 2020 was corrected to Joe on May 1, 2002.",
    ]
  })
}

test "the history says when a burial uses a kept place, and when a strike-out restores it"
    with test_tabs {
  play(() => {
    a1 = open_in_january(2, kept: ["May"])
    (b1, c1) = (a1.with_grave(details("B 1", 2, 0)), a1.with_grave(details("C 1", 2, 0)))
    (_, _) = (b1.keep("May", :coffin), c1.keep("May", :coffin))
    a1.sam.send(a1.burying(promised_burial(a1.promise_to("May"), level(2), date: "2027-01-11")))
    b1.sam.send(b1.burying(burial_of("May", level(2), date: "2027-01-11")))
    c1.sam.send(c1.burying(booked_burial(c1.book(funeral_of("May", level(1), date: "2027-01-11")))))
    both_read(a1, "May was buried in level 2 on Jan 11, 2027. This used the place kept for them.")
    both_read(b1, "May was buried in level 2 on Jan 11, 2027.")
    both_read(
      c1,
      "May was buried in level 1 on Jan 11, 2027, which closed off 1 level. This used the place kept for them.",
    )

    for c in [a1, b1] { c.admin.send(c.striking_out_latest()) }
    both_read(a1, "The burial of May in level 2 was struck out. The place is kept for them again.")
    both_read(b1, "The burial of May in level 2 was struck out.")
  })
}

// Expects this to be the newest entry, for the holder and for staff.
fn both_read(c: Cemetery, words: Str) {
  for reader in [c.ann, c.sam] { expect c.history_for(reader)[0] == words }
}
