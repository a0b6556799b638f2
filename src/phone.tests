// These need a real browser's layout, so they only run with `stet test --browser`.
import test_tabs { browser_only, css }
import server/scenarios
import ../share/ground { level, urn_place }
import ../share/plot { Booking }
import ./cemetery { Cemetery, burial_of, details, funeral_of, open_cemetery, open_in_january }
import ./funerals { Arrangements }
import ./grave { Details }
import ./main { play }
import ./people { invited }
import ./promises
import ./requests

with scenarios, test_tabs

test "a link in a reason and a long name don't run off a phone's screen" {
  browser_only()
  play(() => {
    c = open_cemetery()
    (promise, _) =
      (c.keep("Margaret Elizabeth Richardson-Whitfield", :coffin), c.keep("Tom", :coffin))
    reason = "https://cemetery.example/surveys/2027/north_terrace_groundwater_report_final.pdf"
    c.sam.send(Server.requests.ask(c.id, promise.id, reason))
    c.ann.send(Server.requests.decline(c.id, c.grave().requests[0].id))

    tab = c.sam.open_tab("/graves/{c.id}")
    tab.resize(390, 800)
    if each(false, true) {
      tab.click("Record a burial")
      tab.click("Someone else, in a coffin level 1 free")
      tab.click("Level 1 Needs the holder's release")
    }

    expect not tab.overflows_horizontally(css("html"))
  })
}

test "no screen runs off a phone, even if every text is one word of the greatest length" {
  browser_only()
  play(() => {
    (c, word) = (open_cemetery(), "W".repeat(300))
    longest = Details { ..details(word[..20], 3, 2), family: word[..60], location: word[..120] }
    c.amend(longest)
    c.sam.send(c.burying(burial_of(word[..80], level(3))))
    c.ann.send(Server.promises.keep(c.id, word[..80], word, :coffin))
    c.sam.send(Server.requests.ask(c.id, c.grave().plot.promises[0].id, word))
    _ = c.keep(word[..79], :coffin)

    (who, path) = each(
      (copy c.ann, ""),
      (copy c.ann, "graves/{c.id}"),
      (copy c.admin, ""),
      (copy c.admin, "graves/{c.id}"),
      (copy c.admin, "graves/{c.id}/burial"),
    )
    tab = who.open_tab("/{path}")
    tab.resize(390, 800)
    if path.ends_with("burial") { tab.click("Someone else, in a coffin level 0 free") }
    expect not tab.overflows_horizontally(css("html"))
  })
}

test "a long name and address in the history don't run off a phone" {
  browser_only()
  play(() => {
    c = open_cemetery()
    (clerk, _) = invited("w".repeat(64), :staff, shown_as: "W".repeat(100))
    clerk.send(c.burying(burial_of("Joe", level(3))))
    tab = clerk.open_tab("/graves/{c.id}")
    tab.resize(390, 800)
    expect not tab.overflows_horizontally(css("html"))
  })
}

// The largest grave, with every urn place booked, and every text one word of the greatest length.
fn crowded_grave() -> (Cemetery, Booking) {
  word = "W".repeat(300)
  longest = Details { ..details(word[..20], 6, 12), family: word[..60], location: word[..120] }
  c = open_in_january(1).with_grave(longest)
  c.sam.send(c.burying(burial_of(word[..80], level(6))))
  for number in 1..=12 { _ = c.book(funeral_of(word[..80], urn_place(number))) }
  for i in 0..4 { _ = c.keep(word[..79 - i], :coffin) }
  (c, c.book(Arrangements { ..funeral_of(word[..80], level(5)), note: word }))
}

test "no screen about a funeral runs off a phone, even with the longest texts" {
  browser_only()
  play(() => {
    (c, booking) = crowded_grave()
    tab = c.sam.open_tab("/")
    tab.resize(390, 800)
    for path in [
      "diary",
      "diary/{c.id}/{booking.id}",
      "graves/{c.id}",
      "graves/{c.id}/funerals/{booking.id}",
      "graves/{c.id}/funerals/{booking.id}/burial",
      "graves/{c.id}/funeral",
    ] {
      tab.visit("/{path}")
      if path.ends_with("funeral") { tab.click("Someone else, in a coffin level 0 free") }
      expect not tab.overflows_horizontally(css("html"))
    }
  })
}

test "no warning, mark or entry about an overlap runs off a phone, even with the longest texts" {
  browser_only()
  play(() => {
    (crowded, _) = crowded_grave()
    c = crowded.with_grave(details("B 2", 2, 0))
    joe = c.book(c.confirmed(funeral_of("Joe", level(2))))
    tab = c.sam.open_tab("/")
    tab.resize(390, 800)
    for path in ["diary", "graves/{c.id}", "graves/{c.id}/funerals/{joe.id}"] {
      tab.visit("/{path}")
      if path.contains("funerals") { tab.type("Time", "11:30") }
      expect tab.screen().contains("verlaps") and not tab.overflows_horizontally(css("html"))
    }
  })
}

// With half-inch margins, this is as wide as A4 and as high as US Letter, the lesser of each.
const sheet = (697, 960)

test "the fullest digging order fits on one sheet of paper" {
  browser_only()
  play(() => {
    (c, booking) = crowded_grave()
    tab = c.sam.open_tab("/diary/{c.id}/{booking.id}")
    tab.resize(sheet.0, sheet.1)
    tab.set_printing(true)
    page = tab.bounding_box(css("main"))
    expect page.y + page.height <= F64(sheet.1) and not tab.overflows_horizontally(css("html"))
  })
}
