// What staff and holders see of a funeral, and the forms that book and record one.
import test_tabs { css }
import server/scenarios
import ../share/ground { level, urn_place }
import ./cemetery { funeral_of, open_in_january }
import ./funerals { Arrangements }
import ./main { play }

with scenarios, test_tabs

test "a booked level is drawn with its name and date, and remains without being free" {
  play(() => {
    c = open_in_january(2, kept: ["May"])
    _ = c.book(funeral_of("Joe Stranger", level(2)))
    tab = c.ann.open_tab(each("/", "/graves/{c.id}"))
    expect tab.texts(css(".level")) == ["1 Kept for May", "2 Booked for Joe Stranger Jan 15, 2027"]
    expect tab.texts(css(".stats dd")) == ["2 of 2", "1 booked, 1 kept, 0 free"]
  })
}

test "the levels beneath a booking are drawn as ones that will be closed off" {
  play(() => {
    c = open_in_january(2, kept: ["May"], urn_places: 2)
    (_, _) = (c.book(funeral_of("May", level(1))), c.book(funeral_of("Kit", urn_place(2))))
    tab = c.sam.open_tab("/graves/{c.id}")
    expect tab.texts(css(".level")) == ["1 Booked for May Jan 15, 2027", "2 Will be closed off"]
    expect tab.texts(css(".urn")) == ["1 Free", "2 Booked for Kit Jan 15, 2027"]
    expect tab.texts(css(".stats dd")) == [
      "2 of 2",
      "1 booked, 0 kept, 0 free · 1 will be closed off",
      "2 of 2",
      "1 booked, 0 kept, 1 free",
    ]

    tab.visit("/")
    expect tab.texts(css("tbody .places")) == ["0 of 2 free", "1 of 2 free"]
    expect tab.count(css("tbody .mark.booked")) == 2 and tab.count(css("tbody .mark.closing")) == 1
  })
}

test "a holder sees each booking's time and note, and can't release a booked place" {
  play(() => {
    c = open_in_january(2, kept: ["May", "Tom"], urn_places: 1)
    _ = c.book(Arrangements { ..funeral_of("May", level(2)), note: "Meet at the north gate" })
    _ = c.book(funeral_of("Kit", urn_place(1), at: "09:30"))
    tab = c.ann.open_tab("/graves/{c.id}")
    expect tab.texts(css(".bookings small")) == [
      "January 15, 2027 at 9:30 AM, in urn place 1",
      "January 15, 2027 at 11:00 AM, in level 2, as promised",
    ]
    expect tab.texts(css(".bookings q")) == ["Meet at the north gate"]
    expect tab.count(css(".bookings :is(a, button)")) == 0

    expect not tab.is_visible("Release the place for May")
      and tab.is_visible("Release the place for Tom")
    expect tab.has_text(css(".promises"), "Please contact the office")
    expect tab.is_visible(
      "There's no free place left to promise, counting the funeral of May and the funeral of Kit."
    )
  })
}

test "staff cancel a funeral with a reason, and the history tells of each step" {
  play(() => {
    c = open_in_january(2, kept: ["May"])
    (funeral, later) = (funeral_of("May", level(2)), funeral_of("May", level(1), at: "14:00"))
    may = c.book(funeral)
    c.sam.send(c.changing(may, Arrangements { ..funeral, note: "Wicker coffin" }))
    c.sam.send(c.changing(may, later))
    tab = c.sam.open_tab("/graves/{c.id}")
    expect not tab.is_visible("Ask to release the place for May")
    tab.click("Cancel the funeral of May")
    tab.click("Cancel the funeral")
    expect c.grave().plot.bookings.size == 1
    tab.type(css("textarea"), "The coroner needs longer")
    tab.click("Cancel the funeral")

    expect tab.texts(css(".level")) == ["1 Free", "2 Kept for May"]
    expect not tab.is_visible("Funerals booked")
      and tab.is_visible("Ask to release the place for May")
    expect tab.texts(css(".history p"))[..4] == [
      "The funeral of May in level 1 on Jan 15, 2027 at 2:00 PM was cancelled.",
      "The funeral of May in level 2 on Jan 15, 2027 at 11:00 AM was changed to May in level 1 on Jan 15, 2027 at 2:00 PM.",
      "The note about the funeral of May was changed.",
      "A funeral was booked for May in level 2 on Jan 15, 2027 at 11:00 AM.",
    ]
    expect tab.texts(css(".history q"))[..2] == ["The coroner needs longer", "Wicker coffin"]
  })
}
