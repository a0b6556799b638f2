// A burial can't fulfill a promise that was made on a later day.
import server/scenarios
import ../share/ground { level }
import ./cemetery { burial_of, details, open_cemetery, promised_burial, set_clock }
import ./graves
import ./main { play }

with scenarios

test "a grandmother's burial doesn't use up the place that's kept for her namesake" {
  play(() => {
    set_clock("2027-01-10T09:00:00Z")
    c = open_cemetery(grave: details("A 1", 2, 0))
    mary = c.keep("Mary Hale", :coffin)
    set_clock("2027-01-12T09:00:00Z")
    (grave, entries) = (c.grave(), c.sam.send(Server.graves.history_of(c.id)))
    for date in ["1931-03-14", "2027-01-09"] {
      expect c.sam.send(c.burying(promised_burial(mary, level(2), date: date))) fails e
        and e.message.contains("10 January 2027")
        and e.message.contains("enter them as someone else")
    }

    expect c.grave() == grave and c.sam.send(Server.graves.history_of(c.id)) == entries

    c.sam.send(c.burying(burial_of("Mary Hale", level(2), date: "1931-03-14")))
    expect c.grave().plot.promises == [mary] and c.grave().plot.ground.remaining(:coffin) == 1
  })
}
