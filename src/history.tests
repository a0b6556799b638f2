// The history is never shortened, so these see that nobody can make it a burden.
import test_tabs { css }
import server/scenarios { wait }
import ../share/ground { Kind, level }
import ./cemetery { Cemetery, burial_of, details, history_in, open_cemetery }
import ./graves
import ./main { play }
import ./promises
import ./requests

with scenarios

test "a holder who keeps and releases a place over and over is stopped" {
  play(() => {
    c = open_cemetery()
    for _ in 0..99 {
      c.ann.send(Server.promises.release(c.id, c.keep("May", :urn).id, ""))
    }

    expect c.ann.send(Server.promises.keep(c.id, "May", "", :urn)) fails e
      and e.message.contains("try again tomorrow")
  })
}

type Call = keep(Kind) | release_first | release_last
type Habit = List<Call> where 1 <= it.size <= 4

// Has Ann go through these calls until she has made 300.
fn pester(c: Cemetery, habit: [Call]) {
  for turn in 0..300 {
    kept = copy c.grave().plot.promises
    _ = c.ann.post_call(match habit[turn % habit.size] {
      :keep(kind) => Server.promises.keep(c.id, "Child {turn}", "", kind)
      :release_first => Server.promises.release(c.id, kept.first()?.id else 0, "")
      :release_last => Server.promises.release(c.id, kept.last()?.id else 0, "")
    })
  }
}

// A day allows 200 changes, and then the release of the grave's five places.
test "whatever a holder does, the history grows slowly and a reply stays small" (habit: Habit) {
  set_time_limit(5m)
  play(() => {
    c = open_cemetery()
    for days in 1..=2 {
      pester(c, habit)
      expect c.grave().revision <= days * 205
      expect c.admin.send(Server.graves.history_of(c.id)).size <= 200
      wait(24h)
    }
  })
}

test "the largest grave can be promised, released and promised again in a day" {
  play(() => {
    c = open_cemetery()
    c.amend(details("A 1", 6, 12))
    for _ in 0..3 {
      for i in 0..18 {
        _ = c.keep("Child {i}", if i < 6 { :coffin } else { :urn })
      }

      for promise in c.grave().plot.promises {
        c.sam.send(Server.requests.ask(c.id, promise.id, "Rock"))
        c.ann.send(Server.promises.release(c.id, promise.id, ""))
      }
    }
  })
}

// Leaves 201 entries, and a place kept for Tom.
fn busy_cemetery() -> Cemetery {
  c = open_cemetery()
  tom = c.keep("Tom", :coffin)
  for _ in 0..98 {
    c.ann.send(Server.promises.release(c.id, c.keep("May", :urn).id, ""))
  }

  c.sam.send(Server.requests.ask(c.id, tom.id, "Rock"))
  c.ann.send(Server.requests.decline(c.id, c.grave().requests[0].id))
  c
}

test "a busy day holds up only new promises, and only until the next" {
  play(() => {
    c = busy_cemetery()
    c.ann.send(Server.promises.release(c.id, c.grave().plot.promises[0].id, ""))
    c.sam.send(c.burying(burial_of("Joe", level(3))))
    wait(23h)
    expect c.ann.send(Server.promises.keep(c.id, "Ida", "", :urn)) fails e
      and e.message.contains("try again tomorrow")
    wait(1h)
    _ = c.keep("Ida", :urn)
  })
}

test "a long history is read a page at a time, back to its first entry" with test_tabs {
  play(() => {
    c = busy_cemetery()
    expect c.ann.send(Server.graves.history_of(c.id, 5_000)).is_empty()
    tab = c.ann.open_tab("/graves/{c.id}")
    newest = history_in(tab)
    expect newest.size == 200 and newest[199] == "ann became the holder."
    expect newest[0] == "The holder declined to release the place kept for Tom."

    tab.click("Earlier entries")
    expect history_in(tab) == ["Registered with 3 coffin levels and 2 urn places."]
    expect tab.is_disabled("Earlier entries")
    tab.click("Newest entries")
    expect history_in(tab) == newest
  })
}

test "staff are shown the authors' addresses on each page of a long history" with test_tabs {
  play(() => {
    c = busy_cemetery()
    tab = c.admin.open_tab("/graves/{c.id}")
    expect tab.texts(css(".history small"))[0].starts_with("ann, ann@example.com")
    tab.click("Earlier entries")
    expect tab.texts(css(".history small"))[0].starts_with("sam, sam@example.com")
  })
}
