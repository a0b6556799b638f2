import tasks
import test_tabs { css }
import server/scenarios { becomes_true, kill, start, wait }
import ../share/ground { level }
import ./cemetery { burial_of, open_cemetery }
import ./main { play }
import ./people { invited }
import ./graves

with scenarios

test "a holder keeps places until none remain, and a release frees one" {
  play(() => {
    c = open_cemetery()
    (may, _) = (c.keep("May", :urn), c.keep("Tom", :urn))
    expect c.ann.send(Server.promises.keep(c.id, "Ida", "", :urn)) fails e
      and e.message == "There's no urn place left to promise in this grave."

    c.ann.send(Server.promises.release(c.id, may.id, "She has moved abroad"))
    latest = copy c.sam.send(Server.graves.history_of(c.id))[0]
    expect latest.author == "ann"
      and latest.event == :released(promise: may, note: "She has moved abroad")

    _ = c.keep("Ida", :urn)
    expect c.ann.send(Server.promises.release(c.id, may.id, "")) fails e
      and e.message == "That place is no longer being kept."
    expect c.promised_names() == ["Tom", "Ida"]
  })
}

test "two places aren't kept under one name" {
  play(() => {
    c = open_cemetery()
    _ = c.keep("May Hale", :coffin)
    expect c.ann.send(Server.promises.keep(c.id, " may hale", "", :urn)) fails e
      and e.message.contains("already kept")
  })
}

test "a doubled space or a phone's apostrophe doesn't make a new name" {
  play(() => {
    c = open_cemetery()
    _ = c.keep("May O'Neill", :coffin)
    name = each("May  O'Neill", "May O’Neill")
    expect c.ann.send(Server.promises.keep(c.id, name, "", :urn)) fails e
      and e.message.contains("already kept")
  })
}

test "neither staff nor a stranger can keep or release a place" {
  play(() => {
    (c, (bo, _)) = (open_cemetery(), invited("bo"))
    may = c.keep("May", :coffin)
    for call in [
      Server.promises.keep(c.id, "Tom", "", :urn),
      Server.promises.release(c.id, may.id, ""),
    ] {
      expect c.sam.send(call) fails e and e.message == "Only the grave's holder can do that."
      expect c.admin.send(call) fails e and e.kind is :forbidden
      expect bo.send(call) fails e and e.kind is :not_found
    }
  })
}

test "promises stay through a transfer, and staff can't pass on a grave that has them" {
  play(() => {
    (c, (bo, bo_id)) = (open_cemetery(), invited("bo"))
    may = c.keep("May", :coffin)
    c.admin.send(c.giving_to(none))
    expect c.sam.send(c.giving_to(bo_id)) fails e and e.kind is :forbidden
    c.admin.send(c.giving_to(bo_id))
    expect c.ann.send(Server.promises.release(c.id, may.id, "")) fails e and e.kind is :not_found
    bo.send(Server.promises.release(c.id, may.id, ""))
  })
}

test "of five promises that race for three levels, exactly three are kept" {
  play(() => {
    simulate(only: [], () => {
      c = open_cemetery()
      replies = tasks.map_index(
        5,
        i => c.ann.post_call(Server.promises.keep(c.id, "Child {i}", "", :coffin)),
      )
      expect replies.count(reply => reply.status() == 200) == 3 and c.promised_names().size == 3
    })
  })
}

test "a promise is kept once, even if it's sent again after the server is killed" {
  play(() => {
    c = open_cemetery()
    same_call = c.ann.with_header("idempotency-key", "first-promise")
    same_call.send(Server.promises.keep(c.id, "May", "", :coffin))
    kill()
    start([])
    same_call.send(Server.promises.keep(c.id, "May", "", :coffin))
    expect c.promised_names() == ["May"]
  })
}

// ## Through the page

test "a holder keeps a place and releases it, and staff see both without asking" with test_tabs {
  play(() => {
    c = open_cemetery()
    (tab, office) = (c.ann.open_tab("/graves/{c.id}"), c.sam.open_tab("/graves/{c.id}"))
    tab.click("Keep a place")
    tab.type("Their full name", "May")
    tab.type("Who they are (optional)", "My sister")
    tab.click("Urn place 2 free")
    tab.click("Keep this place")
    expect tab.texts(css(".promises li > div")) == ["May Urn place · My sister"]
    expect becomes_true(15s, () => office.texts(css(".urn")) == ["1 Kept for May", "2 Free"])
    expect not office.is_visible("Keep a place") and not office.is_visible("Release")

    tab.click("Release the place for May")
    tab.click("Cancel")
    expect c.promised_names() == ["May"]
    tab.click("Release the place for May")
    tab.type("A note for the record (optional)", "She has a grave of her own")
    tab.click("Release this place")
    expect tab.is_visible("No place is being kept for anyone.")
    expect tab.is_visible("Your release has been recorded.")
    expect becomes_true(
      15s,
      () => office.is_visible("The holder released the urn place kept for May."),
    )
    expect office.is_visible("She has a grave of her own")
  })
}

test "a holder whose form was open during a burial is told that the level has gone" with test_tabs {
  play(() => {
    c = open_cemetery()
    tab = c.ann.open_tab("/graves/{c.id}")
    tab.click("Keep a place")
    tab.type("Their full name", "May")
    c.sam.send(c.burying(burial_of("Joe", level(1))))
    wait(15s)
    tab.click("Keep this place")
    expect tab.has_text(css("dialog"), "There's no coffin level left to promise in this grave.")
    expect tab.value("Their full name") == "May" and c.promised_names().is_empty()
  })
}

test "a place is kept once, whatever the network does" with test_tabs {
  play(() => {
    c = open_cemetery()
    tab = c.ann.open_tab("/graves/{c.id}")
    tab.click("Keep a place")
    tab.type("Their full name", "May")
    tab.set_network(each(:lost_request(1), :lost_reply(1), :repeat(5s)))
    tab.click("Keep this place")
    wait(45s)
    expect c.promised_names() == ["May"] and tab.count(css("dialog")) == 0
  })
}
