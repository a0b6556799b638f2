// A burial can't fulfill a promise that was made on a later day.
import time
import server/scenarios { start }
import ../share/ground { day, level, urn_place }
import ./burials { correcting }
import ./cemetery { Cemetery, burial_of, details, open_cemetery, promised_burial, set_clock }
import ./graves
import ./main { play }

with scenarios

test "a grandmother's burial doesn't use up the place that's kept for her namesake" {
  play(() => {
    set_clock("2027-01-10T09:00:00Z")
    c = open_cemetery(grave: details("A 1", 2, 0))
    mary = c.keep("Mary Hale", :coffin)
    set_clock("2027-01-12T09:00:00Z")
    (grave, entries) = (c.grave(), c.sam.send(Server.graves.history_of(c.id)))
    for date in ["1931-03-14", "2027-01-09"] {
      expect c.sam.send(c.burying(promised_burial(mary, level(2), date: date))) fails e
        and e.message.contains("10 January 2027")
        and e.message.contains("enter them as someone else")
    }

    expect c.grave() == grave and c.sam.send(Server.graves.history_of(c.id)) == entries

    c.sam.send(c.burying(burial_of("Mary Hale", level(2), date: "1931-03-14")))
    expect c.grave().plot.promises == [mary] and c.grave().plot.ground.remaining(:coffin) == 1
  })
}

type HoursEast = Int where -12 <= it <= 14
type Route = recorded | corrected | recorded_again

// Whatever the zone and the hour, the promise is made on 2 July at the cemetery.
test "a promised burial can be dated from the day of its promise, however it gets its date" (
  east: HoursEast,
  hour: time.Hour,
  route: Route,
) {
  set_time_limit(5m)
  play(() => {
    start(["TZ=CEM{-east}"])
    set_clock(time.format(day("2027-07-02").start_of_day() + 1h * (hour - east) + 30m))
    c = open_cemetery()
    may = c.keep("May", :urn)
    set_clock("2027-07-06T12:00:00Z")
    if route is not :recorded {
      c.sam.send(c.burying(promised_burial(may, urn_place(1), date: "2027-07-05")))
    }

    if route is :recorded_again { strike_out_latest(c) }
    for date in ["2027-07-01", "2027-07-02"] {
      reply = if route is :corrected {
        c.sam.post_call(correcting(c.id, c.grave().plot.ground.burials[0], "May", date))
      } else {
        c.sam.post_call(c.burying(promised_burial(may, urn_place(1), date: date)))
      }

      expect reply.status() == if date == "2027-07-02" { 200 } else { 400 }
    }
  })
}

fn strike_out_latest(c: Cemetery) {
  shown = c.grave()
  burial = shown.plot.ground.burials.last() else panic("nobody is buried")
  c.admin.send(Server.burials.strike_out(c.id, Seen.of(shown.revision), burial.id, "A slip"))
}
