// What staff and holders see of a funeral, and the forms that book and record one.
import test_tabs { css }
import server/scenarios
import ../share/ground { level, urn_place }
import ./cemetery { funeral_of, open_in_january }
import ./main { play }

with scenarios, test_tabs

test "a booked level is drawn with its name and date, and remains without being free" {
  play(() => {
    c = open_in_january(2, kept: ["May"])
    _ = c.book(funeral_of("Joe Stranger", level(2)))
    tab = c.ann.open_tab(each("/", "/graves/{c.id}"))
    expect tab.texts(css(".level")) == ["1 Kept for May", "2 Booked for Joe Stranger Jan 15, 2027"]
    expect tab.texts(css(".stats dd")) == ["2 of 2", "1 booked, 1 kept, 0 free"]
  })
}

test "the levels beneath a booking are drawn as ones that will be closed off" {
  play(() => {
    c = open_in_january(2, kept: ["May"], urn_places: 2)
    (_, _) = (c.book(funeral_of("May", level(1))), c.book(funeral_of("Kit", urn_place(2))))
    tab = c.sam.open_tab("/graves/{c.id}")
    expect tab.texts(css(".level")) == ["1 Booked for May Jan 15, 2027", "2 Will be closed off"]
    expect tab.texts(css(".urn")) == ["1 Free", "2 Booked for Kit Jan 15, 2027"]
    expect tab.texts(css(".stats dd")) == [
      "2 of 2",
      "1 booked, 0 kept, 0 free · 1 will be closed off",
      "2 of 2",
      "1 booked, 0 kept, 1 free",
    ]

    tab.visit("/")
    expect tab.texts(css("tbody .places")) == ["0 of 2 free", "1 of 2 free"]
    expect tab.count(css("tbody .mark.booked")) == 2 and tab.count(css("tbody .mark.closing")) == 1
  })
}
