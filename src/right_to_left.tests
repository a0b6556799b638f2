// A name in Arabic or Hebrew mustn't turn round what's drawn after it. The page's text is in the
// right order either way, so these look at what a <bdi> sets apart, and where that's drawn.
import test_tabs { BrowserTab, browser_only, css }
import server/scenarios { wait }
import ../share/ground { level, urn_place }
import ./cemetery { burial_of, details, funeral_of, open_cemetery, open_in_january }
import ./funerals { Arrangements }
import ./grave { Details }
import ./main { play }
import ./promises
import ./requests

with scenarios, test_tabs

const muhammad = "محمد علي"
const sarah = "שרה כהן"

// Sam has filled in the form for May, which warns of both their funerals.
fn warned_of_both() -> BrowserTab {
  a1 = open_in_january(2)
  (first, second) = (a1.with_grave(details("12", 2, 0)), a1.with_grave(details("4/17", 2, 0)))
  _ = first.book(funeral_of(muhammad, level(2), at: "11:15"))
  _ = second.book(second.confirmed(funeral_of(sarah, level(2), at: "11:20")))
  tab = a1.sam.open_tab("/graves/{a1.id}/funeral")
  tab.click("Someone else, in a coffin level 2 free")
  tab.type("Their full name", "May")
  tab.type("Date", "2027-01-15")
  tab.type("Time", "11:30")
  tab
}

fn confirm(tab: BrowserTab) {
  tab.click("We can attend them all")
  tab.click("Book this funeral")
}

test "an overlap's name and plot are each set apart, in the warning and in the history" {
  play(() => {
    tab = warned_of_both()
    expect tab.texts(css(".overlaps li"))
      == ["{muhammad} (12, 11:15 AM)", "{sarah} (4/17, 11:20 AM)"]
    expect tab.texts(css(".overlaps bdi")) == [muhammad, "12", sarah, "4/17"]
    confirm(tab)
    expect tab.texts(css(".history li:first-child p bdi")) == ["May", muhammad, "12", sarah, "4/17"]
  })
}

test "an overlap's plot is drawn just to the right of the name" {
  browser_only()
  play(() => {
    tab = warned_of_both()
    for pair in tab.bounding_boxes(css(".overlaps bdi")).chunks(2) {
      (name, plot) = (pair[0], pair[1])
      expect 0.0 < plot.x - (name.x + name.width) < 20.0
    }
  })
}

// ## Every screen

// Each text that's typed here is a run of one letter, and texts are told apart by their lengths.
test "nothing that's typed from right to left runs into a number or another such text" {
  play(() => {
    letter = each("ع", "ש")
    word = List.filled_by(8, i => letter.repeat(i + 1))
    plain = Details { ..details(word[0], 4, 2), family: word[1] }
    c = open_cemetery(grave: plain, holder_name: word[2])
    c.amend(Details { ..plain, location: word[3] })
    c.sam.send(c.burying(burial_of(word[4], level(4))))
    for name in word[5..] {
      c.ann.send(Server.promises.keep(c.id, name, word[0], :coffin))
    }

    c.sam.send(Server.requests.ask(c.id, c.promise_to(word[5]).id, word[1]))
    funeral = Arrangements {
      ..funeral_of(word[3], urn_place(1), date: "2027-03-05"),
      note: word[2],
    }

    _ = c.with_grave(details(word[1], 0, 1)).book(funeral)
    booking = c.book(c.confirmed(funeral))

    own = c.ann.open_tab("/")
    var lines = jumbled_lines(own, letter)
    own.visit("/graves/{c.id}")
    lines += jumbled_lines(own, letter)

    tab = c.admin.open_tab("/")
    tab.type(css("input[type=search]"), letter)
    wait(5s)
    lines += jumbled_lines(tab, letter)
    for path in [
      "people",
      "diary",
      "diary/{c.id}/{booking.id}",
      "graves/{c.id}",
      "graves/{c.id}/burial",
      "graves/{c.id}/funerals/{booking.id}/burial",
      "graves/{c.id}/funerals/{booking.id}",
    ] {
      tab.visit("/{path}")
      if path == "graves/{c.id}/burial" { tab.click("Someone else, in a coffin level 0 free") }
      if path.ends_with("funerals/{booking.id}") { tab.type("Time", "11:30") }
      lines += jumbled_lines(tab, letter)
    }

    expect lines == []
  })
}

// A browser turns round everything from a right-to-left word up to the next Latin letter. So a line
// has to set each such word apart, or else have nothing there whose order matters.
fn jumbled_lines(tab: BrowserTab, letter: Str) -> List<Text> {
  expect tab.screen().contains(letter)
  set_apart = tab.texts(css("bdi")).join("").split_text(letter).list().size
  expect tab.texts(css("body :has(> bdi)")).join("").split_text(letter).list().size == set_apart
  tab.texts(css("body :not(:has(*))")).filter(line => runs_on(line, letter))
}

fn runs_on(line: Str, letter: Str) -> Bool {
  words = line.words().list().filter(word => word != "·")
  any i in 1..words.size {
    words[i - 1].contains(letter) and not words[i].lower_ascii().bytes.any(c => c is 'a'..='z')
  }
}
