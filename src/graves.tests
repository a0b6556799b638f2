import test_tabs { css }
import server/scenarios { anonymous }
import ../share/ground { level, urn_place }
import ./cemetery { burial_of, details, history_in, open_cemetery, promised_burial }
import ./main { play }
import ./people { invited }

with scenarios

test "only staff register a grave, which needs a place and a reference of its own" {
  play(() => {
    c = open_cemetery()
    expect c.sam.send(Server.graves.register(details("A 2", 0, 0))) fails e
      and e.message == "A grave needs at least one coffin level or urn place."
    expect c.sam.send(Server.graves.register(details("a1", 1, 0))) fails e
      and e.message == "Another grave has that reference."
    expect c.ann.send(Server.graves.register(details("A 2", 3, 2))) fails e and e.kind is :forbidden
  })
}

test "a reference that's pasted with a no-break space doesn't register the grave again" {
  play(() => {
    expect open_cemetery().sam.send(Server.graves.register(details("A\u{a0}1", 3, 2))) fails e
      and e.message == "Another grave has that reference."
  })
}

test "staff amend a grave, but not over a colleague's change" {
  play(() => {
    c = open_cemetery()
    (was, deeper) = (details("A 1", 3, 2), details("A 1", 4, 2))
    from_old_screen = c.amending(details("A 9", 3, 2))
    expect c.ann.send(c.amending(deeper)) fails e and e.kind is :forbidden
    c.amend(deeper)
    expect c.admin.send(from_old_screen) fails _

    latest = copy c.ann.send(Server.graves.history_of(c.id))[0]
    expect latest.author == "sam" and latest.event == :amended(was: was, now: deeper)
    expect c.grave().details == deeper
  })
}

test "a holder sees their own graves, and can't tell another from one that doesn't exist" {
  play(() => {
    (c, (bo, _)) = (open_cemetery(), invited("bo"))
    _ = c.sam.send(Server.graves.register(details("A 2", 1, 0)))
    expect c.ann.send(Server.graves.mine()).map(it => it.id) == [c.id]
    expect bo.send(Server.graves.mine()).is_empty()

    id = each(copy c.id, "no-such-id")
    expect bo.send(Server.graves.one(id)) fails e
      and e.message == "That grave isn't in the register, or isn't one of yours."
    expect bo.send(Server.graves.history_of(id)) fails e and e.kind is :not_found
    expect anonymous().send(Server.graves.one(id)) fails e and e.kind is :signed_out
  })
}

test "a grave's actions are sent under the names that an earlier build's page knows" {
  play(() => {
    c = open_cemetery()
    asking = Server.graves.one(c.id)
    expect c.ann.post_call(asking).contains(`"release"`)
    expect c.sam.post_call(asking).contains(`"book_funeral"`)
  })
}

// ## Through the page

test "a grave's drawing, figures, lists and history say what has happened" with test_tabs {
  play(() => {
    c = open_cemetery()
    c.amend(details("A 1", 5, 3))
    c.sam.send(c.burying(burial_of("Joe", level(5), date: "1988-11-02")))
    c.sam.send(c.burying(promised_burial(c.keep("May", :coffin), level(3))))
    c.sam.send(c.burying(burial_of("Lou", urn_place(1), date: "1999-01-31")))
    (_, _) = (c.keep("Tom", :coffin), c.keep("Ida", :urn))

    tab = c.ann.open_tab("/")
    expect tab.is_visible("Kept for: Tom, Ida.") and tab.is_visible("2 of 5")
    tab.click("Open grave A 1")
    expect tab.texts(css(".level"))
      == ["1 Free", "2 Kept for Tom", "3 May 2027", "4 Closed off", "5 Joe 1988"]
    expect tab.texts(css(".urn")) == ["1 Lou 1999", "2 Kept for Ida", "3 Free"]
    expect tab.texts(css(".stats dd"))
      == ["2 of 5", "1 kept, 1 free · 1 closed off", "2 of 3", "1 kept, 1 free"]
    expect tab.texts(css(".promises li > div")) == ["Tom Coffin level", "Ida Urn place"]
    expect tab.texts(css(".burials small")) == [
      "Buried on November 2, 1988 in level 5",
      "Buried on January 31, 1999 in urn place 1",
      "Buried on March 1, 2027 in level 3, as promised",
    ]
    expect history_in(tab) == [
      "The holder kept an urn place for Ida.",
      "The holder kept a coffin level for Tom.",
      "Lou was buried in urn place 1 on Jan 31, 1999.",
      "May was buried in level 3 on Mar 1, 2027, which closed off 1 level. This used the place kept for them.",
      "The holder kept a coffin level for May.",
      "Joe was buried in level 5 on Nov 2, 1988.",
      "Amended from A 1 (Hale, 3 coffin levels and 2 urn places) to A 1 (Hale, 5 coffin levels and 3 urn places).",
      "ann became the holder.",
      "Registered with 3 coffin levels and 2 urn places.",
    ]
  })
}

test "someone who holds no grave is told so, and can't open another's" with test_tabs {
  play(() => {
    (c, tab) = (open_cemetery(), invited("bo").0.open_tab("/"))
    expect tab.has_text(css("main"), "No grave is in your name yet.")
    tab.visit("/graves/{c.id}")
    expect tab.is_visible("That grave isn't in the register, or isn't one of yours.")
  })
}

test "staff can't amend a promised place away" with test_tabs {
  play(() => {
    c = open_cemetery()
    _ = c.keep("Ida", :urn)
    tab = c.sam.open_tab("/graves/{c.id}")
    tab.click("Amend")
    tab.type("Urn places", "0")
    tab.click("Save")
    expect tab.has_text(css("dialog"), "That would take away a promised urn place.")
    tab.type("Urn places", "1")
    tab.click("Save")
    expect tab.texts(css(".urn")) == ["1 Kept for Ida"]
    expect not c.ann.open_tab("/graves/{c.id}").is_visible("Amend")
  })
}
