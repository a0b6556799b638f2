// These need a real browser's layout, so they only run with `stet test --browser`.
import test_tabs { browser_only, css }
import server/scenarios
import ./cemetery { open_cemetery }
import ./main { play }
import ./requests

with scenarios, test_tabs

test "a link in a reason and a long name don't run off a phone's screen" {
  browser_only()
  play(() => {
    c = open_cemetery()
    (promise, _) =
      (c.keep("Margaret Elizabeth Richardson-Whitfield", :coffin), c.keep("Tom", :coffin))
    reason = "https://cemetery.example/surveys/2027/north_terrace_groundwater_report_final.pdf"
    c.sam.send(Server.requests.ask(c.id, promise.id, reason))
    c.ann.send(Server.requests.decline(c.id, c.grave().requests[0].id))

    tab = c.sam.open_tab("/graves/{c.id}")
    tab.resize(390, 800)
    if each(false, true) {
      tab.click("Record a burial")
      tab.click("Someone else, in a coffin level 1 free")
      tab.click("Level 1 Needs the holder's release")
    }

    expect not tab.overflows_horizontally(css("html"))
  })
}
