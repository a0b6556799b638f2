// What staff see of funerals that overlap.
import test_tabs { BrowserTab, css }
import server/scenarios { becomes_true }
import ../share/ground { level, urn_place }
import ./cemetery { Cemetery, funeral_of, joe_at_eleven }
import ./main { play }

with scenarios, test_tabs

// Sam has filled in the form for May, but hasn't sent it.
fn form_for_may(
  c: Cemetery,
  at: Str,
  date: Str = "2027-01-15",
  kind: Str = "a coffin level",
) -> BrowserTab {
  tab = c.sam.open_tab("/graves/{c.id}/funeral")
  tab.click("Someone else, in {kind} 2 free")
  tab.type("Their full name", "May")
  tab.type("Date", date)
  tab.type("Time", at)
  tab
}

fn listed(tab: BrowserTab) -> List<Text> { tab.texts(css(".overlaps li")) }

const joes = "Joe Stranger (B 2, 11:00 AM)"

test "the form warns of a funeral that's less than an hour away, on the same day" {
  play(() => {
    tab = form_for_may(joe_at_eleven().a1, "11:00", kind: each("a coffin level", "an urn place"))
    for at in ["10:01", "11:00", "11:59"] {
      tab.type("Time", at)
      expect listed(tab) == [joes]
    }

    for (date, at) in [("2027-01-15", "10:00"), ("2027-01-15", "12:00"), ("2027-01-16", "11:00")] {
      tab.type("Date", date)
      tab.type("Time", at)
      expect tab.count(css(".alert")) == 0
    }
  })
}

test "a funeral in the same grave gets no warning, and neither row is marked" {
  play(() => {
    tab = form_for_may(joe_at_eleven().b2, "11:00", kind: "an urn place")
    expect tab.count(css(".alert")) == 0
    tab.click("Book this funeral")
    tab.click("Diary")
    expect tab.count(css("tbody tr")) == 2 and tab.count(css("tbody .badge")) == 0
  })
}

test "the form lists the others by time and then plot, and follows a colleague's changes" {
  play(() => {
    g = joe_at_eleven()
    kit = g.b2.book(funeral_of("Kit", urn_place(1), at: "12:15"))
    _ = g.b2.book(funeral_of("Ida", urn_place(2), at: "10:45"))
    tab = form_for_may(g.a1, "11:30")
    expect listed(tab) == ["Ida (B 2, 10:45 AM)", joes, "Kit (B 2, 12:15 PM)"]
    g.pat.send(g.b2.cancelling(kit))
    expect becomes_true(15s, () => listed(tab) == ["Ida (B 2, 10:45 AM)", joes])
  })
}

test "the form that changes a booking warns only once its date or time is changed" {
  play(() => {
    g = joe_at_eleven()
    may = g.a1.book(funeral_of("May", level(2), at: "11:30"))
    tab = g.a1.sam.open_tab("/graves/{g.a1.id}/funerals/{may.id}")
    expect listed(tab).is_empty()
    tab.type("Time", "11:45")
    expect listed(tab) == [joes]
    tab.type("Time", "11:30")
    expect listed(tab).is_empty()
  })
}
