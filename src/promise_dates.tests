// A burial can't fulfill a promise that was made on a later day.
import test_tabs
import time
import server/scenarios { checkpoint, start }
import ../share/ground { day, level, urn_place }
import ./cemetery { burial_of, details, mail_to, open_cemetery, promised_burial, set_clock }
import ./graves
import ./main { play }

with scenarios

test "a grandmother's burial doesn't use up the place that's kept for her namesake" {
  play(() => {
    set_clock("2027-01-10T09:00:00Z")
    c = open_cemetery(grave: details("A 1", 2, 0))
    mary = c.keep("Mary Hale", :coffin)
    set_clock("2027-01-12T09:00:00Z")
    (grave, entries) = (c.grave(), c.sam.send(Server.graves.history_of(c.id)))
    since = checkpoint()
    for date in ["1931-03-14", "2027-01-09"] {
      expect c.sam.send(c.burying(promised_burial(mary, level(2), date: date))) fails e
        and e.message.contains("10 January 2027")
        and e.message.contains("enter them as someone else")
    }

    expect c.grave() == grave and c.sam.send(Server.graves.history_of(c.id)) == entries
    expect mail_to("ann", since).is_empty()

    c.sam.send(c.burying(burial_of("Mary Hale", level(2), date: "1931-03-14")))
    expect c.grave().plot.promises == [mary] and c.grave().plot.ground.remaining(:coffin) == 1
    expect mail_to("ann", since).size == 1
  })
}

test "neither a correction nor a strike-out changes a promise's first day" {
  play(() => {
    set_clock("2027-01-10T09:00:00Z")
    c = open_cemetery(grave: details("A 1", 2, 0))
    on_first_day = promised_burial(c.keep("Mary Hale", :coffin), level(2), date: "2027-01-10")
    set_clock("2027-01-12T09:00:00Z")
    since = checkpoint()
    c.sam.send(c.burying(on_first_day))
    burial = copy c.grave().plot.ground.burials[0]
    expect c.sam.send(c.correcting(burial, "Mary Hale", "2027-01-09")) fails e
      and e.message.contains("10 January 2027")
    _ = c.sam.send(c.correcting(burial, "Mary Hale", "2027-01-11"))

    set_clock("2027-01-20T09:00:00Z")
    c.admin.send(c.striking_out_latest())
    c.sam.send(c.burying(on_first_day))
    expect mail_to("ann", since).size == 4
  })
}

test "a promise's day is the cemetery's, in summer time too" {
  play(() => {
    start(["TZ=Europe/London"])
    set_clock("2027-07-01T23:30:00Z")
    c = open_cemetery(grave: details("A 1", 2, 0))
    mary = c.keep("Mary Hale", :coffin)
    set_clock("2027-07-02T14:00:00Z")
    expect c.sam.send(c.burying(promised_burial(mary, level(2), date: "2027-07-01"))) fails e
      and e.message.contains("on 2 July 2027")
    c.sam.send(c.burying(promised_burial(mary, level(2), date: "2027-07-02")))
  })
}

// A change of zone leaves what an earlier build could save: a burial dated before its promise.
test "a burial that's already before its promise stays, and can only be corrected to a day that fits" {
  play(() => {
    set_clock("2027-07-01T23:30:00Z")
    c = open_cemetery()
    c.sam.send(c.burying(promised_burial(c.keep("May", :coffin), level(3), date: "2027-07-01")))
    early = copy c.grave().plot.ground.burials[0]
    start(["TZ=Europe/London"])
    c.sam.send(c.burying(burial_of("Joe", urn_place(1))))
    _ = c.sam.send(c.correcting(early, "May", "2027-07-01"))
    expect c.sam.send(c.correcting(early, "May", "2027-06-30")) fails e and e.field == "date"
    expect c.grave().plot.ground.burials[0] == early
    _ = c.sam.send(c.correcting(early, "May", "2027-07-02"))
  })
}

type HoursEast = Int where -12 <= it <= 14
type Route = recorded | corrected | recorded_again

// Whatever the zone and the hour, the promise is made on 2 July at the cemetery.
test "a promised burial can be dated from the day of its promise, however it gets its date" (
  east: HoursEast,
  hour: time.Hour,
  route: Route,
) {
  set_time_limit(5m)
  play(() => {
    start(["TZ=CEM{-east}"])
    set_clock(time.format(day("2027-07-02").start_of_day() + 1h * (hour - east) + 30m))
    c = open_cemetery()
    may = c.keep("May", :urn)
    set_clock("2027-07-06T12:00:00Z")
    if route is not :recorded {
      c.sam.send(c.burying(promised_burial(may, urn_place(1), date: "2027-07-05")))
    }

    if route is :recorded_again { c.admin.send(c.striking_out_latest()) }
    for date in ["2027-07-01", "2027-07-02"] {
      reply = if route is :corrected {
        c.sam.post_call(c.correcting(c.grave().plot.ground.burials[0], "May", date))
      } else {
        c.sam.post_call(c.burying(promised_burial(may, urn_place(1), date: date)))
      }

      expect reply.status() == if date == "2027-07-02" { 200 } else { 400 }
    }
  })
}

// ## Through the page

test "both forms give the promise's day at the date" with test_tabs {
  play(() => {
    c = open_cemetery()
    _ = c.keep("Mary Hale", :coffin)
    refusal = "That's before this place was promised, on 1 March 2027. If this is a namesake, enter them as someone else."
    tab = c.sam.open_tab("/graves/{c.id}/burial")
    tab.click("Mary Hale Coffin level kept")
    tab.type("Date of burial", "1931-03-14")
    tab.click("Record this burial")
    expect tab.is_visible(refusal) and tab.attribute("Date of burial", "aria-invalid") == "true"

    tab.type("Date of burial", "2027-03-01")
    tab.click("Record this burial")
    tab.click("Correct the burial of Mary Hale")
    tab.type("Date of burial", "1931-03-14")
    tab.click("Save")
    expect tab.is_visible(refusal) and tab.attribute("Date of burial", "aria-invalid") == "true"
  })
}
