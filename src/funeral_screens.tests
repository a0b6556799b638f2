// What staff and holders see of a funeral, and the forms that book and record one.
import test_tabs { css }
import server/scenarios { becomes_true, wait }
import ../share/ground { level, urn_place }
import ./cemetery { burial_of, funeral_of, history_in, open_in_january, set_clock }
import ./funerals { Arrangements }
import ./main { play }
import ./promises

with scenarios, test_tabs

test "a booked level is drawn with its name and date, and remains without being free" {
  play(() => {
    c = open_in_january(2, kept: ["May"])
    _ = c.book(funeral_of("Joe Stranger", level(2)))
    tab = c.ann.open_tab(each("/", "/graves/{c.id}"))
    expect tab.texts(css(".level")) == ["1 Kept for May", "2 Booked for Joe Stranger Jan 15, 2027"]
    expect tab.texts(css(".stats dd")) == ["2 of 2", "1 booked, 1 kept, 0 free"]
  })
}

test "the levels beneath a booking are drawn as ones that will be closed off" {
  play(() => {
    c = open_in_january(2, kept: ["May"], urn_places: 2)
    (_, _) = (c.book(funeral_of("May", level(1))), c.book(funeral_of("Kit", urn_place(2))))
    tab = c.sam.open_tab("/graves/{c.id}")
    expect tab.texts(css(".level")) == ["1 Booked for May Jan 15, 2027", "2 Will be closed off"]
    expect tab.texts(css(".urn")) == ["1 Free", "2 Booked for Kit Jan 15, 2027"]
    expect tab.texts(css(".stats dd")) == [
      "2 of 2",
      "1 booked, 0 kept, 0 free · 1 will be closed off",
      "2 of 2",
      "1 booked, 0 kept, 1 free",
    ]

    tab.visit("/")
    expect tab.texts(css("tbody .places")) == ["0 of 2 free", "1 of 2 free"]
    expect tab.count(css("tbody .mark.booked")) == 2 and tab.count(css("tbody .mark.closing")) == 1
  })
}

test "a holder sees each booking's time and note, and can't release a booked place" {
  play(() => {
    c = open_in_january(2, kept: ["May", "Tom"], urn_places: 1)
    _ = c.book(Arrangements { ..funeral_of("May", level(2)), note: "Meet at the north gate" })
    _ = c.book(funeral_of("Kit", urn_place(1), at: "09:30"))
    tab = c.ann.open_tab("/graves/{c.id}")
    expect tab.texts(css(".bookings small")) == [
      "January 15, 2027 at 9:30 AM, in urn place 1",
      "January 15, 2027 at 11:00 AM, in level 2, as promised",
    ]
    expect tab.texts(css(".bookings q")) == ["Meet at the north gate"]
    expect tab.count(css(".bookings :is(a, button)")) == 0

    expect not tab.is_visible("Release the place for May")
      and tab.is_visible("Release the place for Tom")
    expect tab.has_text(css(".promises"), "Please contact the office")
    expect tab.is_visible(
      "There's no free place left to promise, counting the funeral of May and the funeral of Kit."
    )
  })
}

test "staff cancel a funeral with a reason, and the history tells of each step" {
  play(() => {
    c = open_in_january(2, kept: ["May"])
    (funeral, later) = (funeral_of("May", level(2)), funeral_of("May", level(1), at: "14:00"))
    may = c.book(funeral)
    c.sam.send(c.changing(may, Arrangements { ..funeral, note: "Wicker coffin" }))
    c.sam.send(c.changing(may, later))
    tab = c.sam.open_tab("/graves/{c.id}")
    expect not tab.is_visible("Ask to release the place for May")
    tab.click("Cancel the funeral of May")
    tab.click("Cancel the funeral")
    expect c.grave().plot.bookings.size == 1
    tab.type(css("textarea"), "The coroner needs longer")
    tab.click("Cancel the funeral")

    expect tab.texts(css(".level")) == ["1 Free", "2 Kept for May"]
    expect not tab.is_visible("Funerals booked")
      and tab.is_visible("Ask to release the place for May")
    expect history_in(tab)[..4] == [
      "The funeral of May in level 1 on Jan 15, 2027 at 2:00 PM was cancelled.",
      "The funeral of May in level 2 on Jan 15, 2027 at 11:00 AM was changed to May in level 1 on Jan 15, 2027 at 2:00 PM.",
      "The note about the funeral of May was changed.",
      "A funeral was booked for May in level 2 on Jan 15, 2027 at 11:00 AM.",
    ]
    expect tab.texts(css(".history q"))[..2] == ["The coroner needs longer", "Wicker coffin"]
  })
}

test "a full grave offers neither form, and each says so if it's opened by its address" {
  play(() => {
    c = open_in_january(1)
    c.sam.send(c.burying(burial_of("Joe", level(1))))
    tab = c.sam.open_tab("/graves/{c.id}")
    expect tab.is_visible("Amend")
    expect not tab.is_visible("Record a burial") and not tab.is_visible("Book a funeral")
    for (path, button) in [("burial", "Record this burial"), ("funeral", "Book this funeral")] {
      tab.visit("/graves/{c.id}/{path}")
      expect tab.is_visible("This grave has no place left.") and tab.is_disabled(button)
    }
  })
}

// ## Booking

test "staff book a funeral, and see it in the drawing first" {
  play(() => {
    c = open_in_january(2, kept: ["May"])
    tab = c.sam.open_tab("/graves/{c.id}")
    tab.click("Book a funeral")
    tab.click("Someone else, in a coffin level 1 free")
    tab.type("Their full name", "Joe Stranger")
    expect tab.texts(css(".level")) == ["1 Kept for May", "2 Booked for Joe Stranger This funeral"]
    tab.type("Date", "2027-01-10")
    tab.type("Time", "11:00")
    tab.type(css("textarea"), "Oversize coffin")
    tab.click("Book this funeral")
    expect tab.has_text(css("form"), "Choose a date from today to 365 days ahead.")
    tab.type("Date", "2027-01-15")
    tab.click("Book this funeral")
    expect tab.texts(css(".bookings :is(small, q)"))
      == ["January 15, 2027 at 11:00 AM, in level 2", "Oversize coffin"]

    tab.click("Book a funeral")
    tab.click("May Coffin level kept")
    expect tab.is_visible("A grave can have only one coffin booked at a time.")
    expect tab.is_disabled("Book this funeral")
  })
}

test "a shallow booking offers to ask for a release, needs confirming, and can be moved deeper" {
  play(() => {
    c = open_in_january(2, kept: ["May", "Tom"])
    tab = c.sam.open_tab("/graves/{c.id}/funeral")
    tab.click("May Coffin level kept")
    tab.click("Level 1 Needs the holder's release")
    expect tab.texts(css(".alert p")) == [
      "A burial in level 1 closes off level 2. The grave would have 0 coffin levels left, with 1 still kept for Tom.",
      "It can't be booked until ann has released 1 place.",
    ]
    expect tab.texts(css(".alert button")) == ["Ask about Tom"]
      and tab.is_disabled("Book this funeral")

    c.ann.send(Server.promises.release(c.id, c.promise_to("Tom").id, ""))
    tab.reload()
    tab.click("May Coffin level kept")
    tab.click("Level 1 Closes off 1 spare level")
    tab.type("Date", "2027-01-15")
    tab.type("Time", "11:00")
    tab.click("Book this funeral")
    expect tab.has_text(css("form"), "Confirm that the empty levels beneath this one will be lost.")
    tab.click("I understand that this depth will be lost")
    tab.click("Book this funeral")
    expect tab.texts(css(".level")) == ["1 Booked for May Jan 15, 2027", "2 Will be closed off"]

    tab.click("Change the funeral of May")
    expect (tab.value("Date"), tab.value("Time")) == ("2027-01-15", "11:00")
    tab.click("Level 2 Deepest, so nothing is lost")
    tab.click("Save the booking")
    expect tab.texts(css(".level")) == ["1 Free", "2 Booked for May Jan 15, 2027"]
  })
}

test "an urn with no name yet is drawn in the first free place, and can't take a booked one" {
  play(() => {
    c = open_in_january(2, urn_places: 2)
    _ = c.book(funeral_of("Kit", urn_place(1)))
    tab = c.sam.open_tab("/graves/{c.id}/funeral")
    tab.click("Someone else, in an urn place 1 free")
    expect tab.texts(css(".urn"))
      == ["1 Booked for Kit Jan 15, 2027", "2 Booked for Name to come This funeral"]

    tab.click("Urn place 1 Booked")
    expect tab.texts(css(".alert p"))
      == ["The funeral of Kit is booked for January 15, 2027 at 11:00 AM, in urn place 1."]
    expect tab.is_disabled("Book this funeral")
    expect c.sam.send(c.booking(funeral_of("Lou", urn_place(1)))) fails e
      and e.message == "That clashes with the funeral of Kit (urn place 1, 15 January 2027)."
  })
}

test "the form that changes a booking says what's booked, and gives way once it's cancelled" {
  play(() => {
    c = open_in_january(2)
    joe = c.book(funeral_of("Joe", level(2)))
    tab = c.sam.open_tab("/graves/{c.id}/funerals/{joe.id}")
    expect tab.texts(css("main hgroup > *")) == [
      "Change the funeral of Joe",
      "Hale family grave, plot A 1. Booked for January 15, 2027 at 11:00 AM, in level 2.",
    ]
    expect not tab.is_visible("Kind of place")

    c.admin.send(c.cancelling(joe))
    expect becomes_true(15s, () => tab.count(css("form")) == 0)
    expect tab.texts(css("main > *"))
      == ["That funeral is no longer booked", "It has been recorded or cancelled. Go to the grave."]
  })
}

test "a booking that's saved unchanged from its form stays just as it was" {
  play(() => {
    c = open_in_january(2, urn_places: 2)
    joe = c.book(Arrangements {
      ..funeral_of("Joe", each(level(1), urn_place(2))),
      note: "One\nTwo",
    })

    grave = c.grave()
    tab = c.sam.open_tab("/graves/{c.id}/funerals/{joe.id}")
    tab.click("Save the booking")
    expect tab.address() == "/graves/{c.id}" and c.grave() == grave
  })
}

test "a colleague's change stops a save once, and isn't then undone" {
  play(() => {
    c = open_in_january(1, urn_places: 1)
    jo = c.book(funeral_of("Jo", level(1)))
    tab = c.sam.open_tab("/graves/{c.id}/funerals/{jo.id}")
    tab.type("Their full name", "Joe")
    tab.click("Urn place")
    c.admin.send(c.changing(jo, funeral_of("Jo", level(1), at: "14:00")))
    wait(15s)
    tab.click("Save the booking")
    expect tab.has_text(css("body"), "has changed since")
    tab.click("Save the booking")
    expect tab.is_visible("January 15, 2027 at 2:00 PM, in urn place 1")
    expect c.grave().plot.bookings[0].name == "Joe"
  })
}

test "a holder isn't offered the forms about a funeral, and can't open them" {
  play(() => {
    c = open_in_january(2)
    joe = c.book(funeral_of("Joe", level(2)))
    tab = c.ann.open_tab("/graves/{c.id}")
    expect not tab.is_visible("Book a funeral")
    path = each("funeral", "funerals/{joe.id}", "funerals/{joe.id}/burial")
    tab.visit("/graves/{c.id}/{path}")
    expect tab.is_visible("Go to the first page") and tab.count(css("form")) == 0
  })
}

// ## Recording

test "staff record a burial from its booking, on a form that's filled in" {
  play(() => {
    c = open_in_january(2, kept: ["May"])
    _ = c.book(funeral_of("Joe Stranger", level(2)))
    set_clock("2027-01-14T09:00:00Z")
    tab = c.sam.open_tab("/graves/{c.id}")
    tab.click("Record the burial of Joe Stranger")
    expect tab.value("Date of burial") == "2027-01-15"
    expect tab.texts(css(".level")) == ["1 Kept for May", "2 Joe Stranger This burial"]
    tab.click("Record this burial")
    expect tab.has_text(css("form"), "That date is in the future.")

    set_clock("2027-01-15T12:00:00Z")
    tab.click("Record this burial")
    expect tab.is_visible("Buried on January 15, 2027 in level 2")
    expect not tab.is_visible("Funerals booked")
  })
}

test "a burial that's moved from its booked level is warned about like any other" {
  play(() => {
    c = open_in_january(3, kept: ["May", "Tom"])
    joe = c.book(funeral_of("Joe", level(3)))
    set_clock("2027-01-15T09:00:00Z")
    tab = c.sam.open_tab("/graves/{c.id}/funerals/{joe.id}/burial")
    tab.click("Level 2 Needs the holder's release")
    expect tab.is_disabled("Record this burial") and tab.is_visible("Ask about Tom")

    c.ann.send(Server.promises.release(c.id, c.promise_to("Tom").id, ""))
    expect becomes_true(15s, () => tab.is_visible("This isn't the deepest level"))
    tab.click("I understand that this depth will be lost")
    tab.click("Record this burial")
    expect tab.has_text(css("body"), "has changed since")
    tab.click("Record this burial")
    expect tab.texts(css(".level")) == ["1 Kept for May", "2 Joe 2027", "3 Closed off"]

    tab.visit("/graves/{c.id}/funerals/{joe.id}/burial")
    expect tab.is_visible("That funeral is no longer booked")
  })
}

test "the burial form names the funeral that a burial would stop" {
  play(() => {
    c = open_in_january(2, kept: ["May"], urn_places: 2)
    (ida, _) = (c.keep("Ida", :urn), c.book(funeral_of("Joe", level(2))))
    _ = c.book(funeral_of(ida.name, urn_place(1)))
    tab = c.sam.open_tab("/graves/{c.id}/burial")
    tab.click("May Coffin level kept")
    for choice in ["Level 1 Clashes with a booked funeral", "Level 2 Booked"] {
      tab.click(choice)
      expect tab.texts(css(".alert p"))
        == ["The funeral of Joe is booked for January 15, 2027 at 11:00 AM, in level 2."]
      expect tab.is_disabled("Record this burial")
    }

    tab.click("Someone else, in an urn place 1 free")
    tab.type("Their full name", "joe")
    expect tab.texts(css(".urn")) == ["1 Booked for Ida Jan 15, 2027", "2 joe This burial"]
    expect tab.has_text(css("form"), "A funeral is booked under this name.")

    tab.click("Ida Funeral booked")
    tab.click("Record the burial from that booking.")
    expect tab.is_visible("Record the burial of Ida")
  })
}

test "an old burial is recorded beneath an overdue booking, once its date is entered" {
  play(() => {
    c = open_in_january(3)
    _ = c.book(funeral_of("Joe", level(2), date: "2027-01-12"))
    set_clock("2027-01-14T09:00:00Z")
    tab = c.sam.open_tab("/graves/{c.id}/burial")
    tab.click("Someone else, in a coffin level 1 free")
    tab.type("Their full name", "Walter")
    tab.type("Date of burial", "2027-01-13")
    expect tab.is_visible("A burial beneath it can't have a later date.")
    tab.type("Date of burial", "1950-05-03")
    tab.click("Record this burial")
    expect tab.texts(css(".level")) == ["1 Free", "2 Booked for Joe Jan 12, 2027", "3 Walter 1950"]
  })
}
