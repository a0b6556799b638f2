// A name in Arabic or Hebrew mustn't turn round what's drawn after it. The page's text is in the
// right order either way, so these look at what a <bdi> sets apart, and where that's drawn.
import test_tabs { BrowserTab, browser_only, css }
import server/scenarios
import ../share/ground { level }
import ./cemetery { details, funeral_of, open_in_january }
import ./main { play }

with scenarios, test_tabs

const muhammad = "محمد علي"
const sarah = "שרה כהן"

// Sam has filled in the form for May, which warns of both their funerals.
fn warned_of_both() -> BrowserTab {
  a1 = open_in_january(2)
  (first, second) = (a1.with_grave(details("12", 2, 0)), a1.with_grave(details("4/17", 2, 0)))
  _ = first.book(funeral_of(muhammad, level(2), at: "11:15"))
  _ = second.book(second.confirmed(funeral_of(sarah, level(2), at: "11:20")))
  tab = a1.sam.open_tab("/graves/{a1.id}/funeral")
  tab.click("Someone else, in a coffin level 2 free")
  tab.type("Their full name", "May")
  tab.type("Date", "2027-01-15")
  tab.type("Time", "11:30")
  tab
}

fn confirm(tab: BrowserTab) {
  tab.click("We can attend them all")
  tab.click("Book this funeral")
}

test "an overlap's name and plot are each set apart, in the warning and in the history" {
  play(() => {
    tab = warned_of_both()
    expect tab.texts(css(".overlaps li"))
      == ["{muhammad} (12, 11:15 AM)", "{sarah} (4/17, 11:20 AM)"]
    expect tab.texts(css(".overlaps bdi")) == [muhammad, "12", sarah, "4/17"]
    confirm(tab)
    expect tab.texts(css(".history p bdi")) == [muhammad, "12", sarah, "4/17"]
  })
}

test "an overlap's plot is drawn just to the right of the name" {
  browser_only()
  play(() => {
    tab = warned_of_both()
    for pair in tab.bounding_boxes(css(".overlaps bdi")).chunks(2) {
      (name, plot) = (pair[0], pair[1])
      expect 0.0 < plot.x - (name.x + name.width) < 20.0
    }
  })
}
