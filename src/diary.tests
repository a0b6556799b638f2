import test_tabs { css }
import server/scenarios { becomes_true, kill, start }
import ../share/ground { level, urn_place }
import ./cemetery {
  Cemetery, booked_burial, burial_of, details, funeral_of, open_in_january, set_clock,
}
import ./funerals { Arrangements }
import ./grave { Details }
import ./main { play }

with scenarios

// It's 14 January, and the funeral in D 1 was two days ago.
fn busy_week() -> Cemetery {
  c = open_in_january(1)
  _ = c.with_grave(details("B 10", 2, 0)).book(funeral_of("Joe", level(2)))
  b2 = c.with_grave(details("B 2", 0, 3))
  _ = b2.book(b2.confirmed(funeral_of("Kit", urn_place(3))))
  _ = c.with_grave(details("C 1", 1, 0)).book(funeral_of("Lou", level(1), at: "09:30"))
  _ = c.with_grave(Details { ..details("D 1", 3, 0), location: "North terrace" })
    .book(funeral_of("Ida", level(3), date: "2027-01-12"))
  set_clock("2027-01-14T09:00:00Z")
  c
}

fn rows(c: Cemetery) -> List<Row> { c.sam.send(Server.diary.list(Query {})).rows }

test "the diary goes by date, time and plot, after a restart too, and marks a day that has passed" {
  play(() => {
    c = busy_week()
    kill()
    start([])
    expect rows(c).map(row => row.reference) == ["D 1", "C 1", "B 2", "B 10"]
    expect rows(c).map(row => row.is_overdue) == [true, false, false, false]
    expect c.sam.send(Server.diary.list(Query { page: 2, page_size: 3 })).rows == rows(c)[3..]
    expect c.ann.send(Server.diary.list(Query {})) fails e and e.kind is :forbidden
  })
}

test "a funeral isn't overdue until its day has passed at the cemetery" {
  play(() => {
    c = open_in_january(1)
    _ = c.book(funeral_of("Joe", level(1)))
    set_clock("2027-01-15T23:30:00Z")
    expect not rows(c)[0].is_overdue
    start(["TZ=Europe/Berlin"])
    expect rows(c)[0].is_overdue
  })
}

test "a booking leaves the diary when it's recorded or cancelled" {
  play(() => {
    c = open_in_january(1, urn_places: 1)
    (joe, kit) = (c.book(funeral_of("Joe", level(1))), c.book(funeral_of("Kit", urn_place(1))))
    set_clock("2027-01-15T12:00:00Z")
    c.sam.send(c.burying(booked_burial(joe)))
    expect rows(c).map(row => row.name) == ["Kit"]
    c.sam.send(c.cancelling(kit))
    expect rows(c).is_empty()
  })
}

test "a row is marked if another grave's funeral is near it, even with its own grave's between" {
  play(() => {
    c = open_in_january(0, urn_places: 4)
    for i, at in ["10:00", "10:20", "10:40", "12:00"] {
      _ = c.book(funeral_of("Kit", urn_place(i + 1), at: at))
    }

    expect rows(c).all(row => not row.overlaps)
    b2 = c.with_grave(details("B 2", 2, 0))
    _ = b2.book(b2.confirmed(funeral_of("Joe", level(2))))
    expect rows(c).map(row => row.overlaps) == [false, true, true, true, false]
  })
}

// ## Through the page

test "each row of the diary has the funeral's details, and leads to its grave" with test_tabs {
  play(() => {
    tab = busy_week().sam.open_tab("/")
    tab.click("Diary")
    expect tab.texts(css("tbody td"))[..6] == [
      "Tue, Jan 12, 2027 Not yet recorded",
      "11:00 AM",
      "Ida",
      "D 1",
      "North terrace",
      "Level 3",
    ]
    expect tab.texts(css(".row-link")) == ["D 1", "C 1", "B 2", "B 10"]
    expect tab.texts(css("tbody .badge")) == ["Not yet recorded", "Overlaps", "Overlaps"]
    tab.click("B 2")
    expect tab.is_visible("January 15, 2027 at 11:00 AM, in urn place 3")
  })
}

test "two funerals that overlap are both marked, though they fall on two pages" with test_tabs {
  play(() => {
    c = busy_week()
    for i in 0..7 {
      _ = c.with_grave(details("E {i}", 1, 0))
        .book(funeral_of("Tom", level(1), date: "2027-01-14", at: "1{i}:00"))
    }

    tab = c.sam.open_tab("/diary?page_size=10")
    expect tab.texts(css("tbody td:nth-child(2)"))[8..] == ["9:30 AM", "11:00 AM Overlaps"]
    tab.click("Next page")
    expect tab.texts(css("tbody td:nth-child(2)")) == ["11:00 AM Overlaps"]
  })
}

test "an open diary begins empty, and gains a colleague's booking" with test_tabs {
  play(() => {
    c = open_in_january(1)
    tab = c.admin.open_tab("/diary")
    expect tab.is_visible("No funeral is booked.")
    _ = c.book(funeral_of("Joe", level(1)))
    expect becomes_true(15s, () => tab.is_visible("Joe"))
  })
}

test "a holder isn't offered the diary, and can't open it" with test_tabs {
  play(() => {
    tab = busy_week().ann.open_tab("/")
    expect not tab.is_visible("Diary")
    tab.visit("/diary")
    expect tab.is_visible("Go to the first page") and tab.count(css("table")) == 0
  })
}

// ## Digging orders

test "a digging order has the details, the note, the drawing and the burial beneath"
    with test_tabs {
  play(() => {
    c = open_in_january(1).with_grave(Details { ..details("B 2", 4, 0), location: "North terrace" })
    c.sam.send(c.burying(burial_of("Edith", level(4), date: "1931-03-14")))
    _ = c.book(Arrangements { ..funeral_of("Joe", level(2), date: "2027-01-12"), note: "Shore it" })
    set_clock("2027-01-14T09:00:00Z")
    c.sam.send(c.burying(burial_of("Walter", level(3), date: "1950-05-03")))

    tab = c.sam.open_tab(each("/diary", "/graves/{c.id}"))
    tab.click("Digging order for Joe")
    expect tab.texts(css("dd")) == [
      "Tuesday, January 12, 2027",
      "11:00 AM",
      "Joe",
      "B 2",
      "North terrace",
      "Level 2, counting from the surface",
      "Walter lies beneath, in level 3, buried on May 3, 1950.",
      "Shore it",
    ]
    expect tab.texts(css(".level"))
      == ["1 Free", "2 Booked for Joe Jan 12, 2027", "3 Walter 1950", "4 Edith 1931"]
  })
}

test "an order says when nobody lies beneath a coffin, and nothing of that for an urn"
    with test_tabs {
  play(() => {
    c = open_in_january(2, urn_places: 2)
    c.sam.send(c.burying(burial_of("Edith", urn_place(2))))
    (joe, kit) = (c.book(funeral_of("Joe", level(1))), c.book(funeral_of("Kit", urn_place(1))))
    tab = c.sam.open_tab("/diary/{c.id}/{joe.id}")
    expect tab.is_visible("No burial is recorded beneath.")
    tab.visit("/diary/{c.id}/{kit.id}")
    expect tab.texts(css("dt")) == ["Date", "Time", "Name", "Plot", "Place"]

    c.sam.send(c.cancelling(kit))
    expect becomes_true(15s, () => tab.is_visible("That funeral is no longer booked."))
  })
}

test "a holder is refused the digging order, even for their own grave" with test_tabs {
  play(() => {
    c = open_in_january(1)
    joe = c.book(funeral_of("Joe", level(1)))
    expect c.ann.send(Server.diary.order(c.id, joe.id)) fails e and e.kind is :forbidden
    tab = c.ann.open_tab("/diary/{c.id}/{joe.id}")
    expect tab.is_visible("Go to the first page") and tab.count(css("dl")) == 0
  })
}
