import tasks
import server/scenarios { checkpoint, kill, set_peer, start, wait }
import ../share/ground { level, urn_place }
import ./cemetery {
  Cemetery, booked_burial, burial_of, details, funeral_of, mail_to, open_cemetery, open_in_january,
  set_clock,
}
import ./grave { Details }
import ./graves
import ./main { play }
import ./people { invited }

with scenarios

test "a holder is mailed about a new size, a burial and a new reference, with no names" {
  play(() => {
    c = open_cemetery(grave: details("B 5", 1, 0))
    (_, since) = (c.keep("Mary", :coffin), checkpoint())
    c.amend(details("B 5", 2, 0))
    c.sam.send(c.burying(burial_of("Joe Stranger", level(2))))
    c.amend(details("B 50", 2, 0))
    mails = mail_to("ann", since)
    expect mails.size == 3
    for sent in mails {
      expect sent.header("subject") == "The record of your family grave has changed"
      expect sent.body.contains("https://app.example/graves/{c.id}")
      expect sent.body.contains("If you didn't expect this, please contact the office.")
      expect ["Mary", "Joe", "Stranger", "Hale"].all(name => not sent.contains(name))
    }

    c.amend(Details { ..details("B 50", 2, 0), location: "North terrace" })
    c.amend(Details { ..c.grave().details, family: "Hall" })
    joe = copy c.grave().plot.ground.burials[0]
    _ = c.sam.send(c.correcting(joe, joe.name, "{joe.date}"))
    unheld = Cemetery { ..c, id: c.sam.send(Server.graves.register(details("B 6", 2, 0))) }
    c.sam.send(unheld.burying(burial_of("Kit", level(2))))
    expect mail_to("ann", since).size == 3 and since.outgoing_calls("MAIL").size == 3
  })
}

test "a burial is saved at once while mail is down, and its mail outlasts a restart" {
  play(() => {
    c = open_cemetery()
    set_peer("smtp", each(:down, :stall))
    since = checkpoint()
    c.sam.send(c.burying(burial_of("Joe", level(3))))
    expect checkpoint().at - since.at < 1_000 and c.grave().plot.ground.burials.size == 1
    wait(5m)
    kill()
    start([])

    set_peer("smtp", :ok)
    back = checkpoint()
    wait(15m)
    expect mail_to("ann", back).size == 1
  })
}

test "the mail goes to whoever held the grave at the change, even if they're disabled" {
  play(() => {
    (c, (_, bo_id)) = (open_cemetery(), invited("bo"))
    c.sam.send(Server.people.set_disabled(c.ann_id, true))
    set_peer("smtp", :down)
    since = checkpoint()
    c.sam.send(c.burying(burial_of("Joe", level(3))))
    c.admin.send(c.giving_to(bo_id))
    set_peer("smtp", :ok)
    wait(1m)
    expect mail_to("bo", since).is_empty()
    expect mail_to("ann", since).map(it => it.header("subject")).sorted()
      == ["A grave is no longer in your name", "The record of your family grave has changed"]
  })
}

test "when two of the staff send the same burial at once, the holder is mailed once" {
  play(() => {
    c = open_cemetery()
    (burying, since) = (c.burying(burial_of("Joe", level(3))), checkpoint())
    _ = simulate(only: [], () => tasks.map([copy c.sam, copy c.admin], it => it.post_call(burying)))
    expect mail_to("ann", since).size == 1
  })
}

test "a burial is mailed if it's saved, even if the server crashes or its disk fails" {
  play(() => {
    c = open_cemetery()
    (burying, since) = (c.burying(burial_of("Joe", level(3))), checkpoint())
    _ = simulate(() => c.sam.post_call(burying))
    wait(1m)
    expect mail_to("ann", since).is_empty() == c.grave().plot.ground.burials.is_empty()
  })
}

// ## Funerals

test "a holder is mailed once as a funeral is booked, changed and cancelled, with no names" {
  play(() => {
    (c, since) = (open_in_january(2, kept: ["Mary"]), checkpoint())
    joe = c.book(funeral_of("Joe Stranger", level(2)))
    c.sam.send(c.changing(joe, funeral_of("Joe Stranger", level(2))))
    expect c.sam.send(c.booking(funeral_of("Mary", level(1)))) fails _
    expect mail_to("ann", since).size == 1

    c.sam.send(c.changing(joe, funeral_of("Joe Stranger", level(2), at: "14:00")))
    expect mail_to("ann", since).size == 2
    c.sam.send(c.cancelling(joe, reason: "Joe goes elsewhere"))
    mails = mail_to("ann", since)
    expect mails.size == 3
    for i, sent in mails {
      expect sent.header("subject") == "A funeral in your family grave"
      expect sent.body.contains(["has booked", "has changed", "has cancelled"][i])
      expect sent.body.contains("https://app.example/graves/{c.id}")
      expect ["Mary", "Joe", "Stranger", "Hale"].all(name => not sent.contains(name))
    }
  })
}

test "recording a booked funeral sends only the usual mail" {
  play(() => {
    c = open_in_january(2, kept: ["May"])
    joe = c.book(funeral_of("Joe Stranger", level(2)))
    wait(5s)
    set_clock("2027-01-15T12:00:00Z")
    since = checkpoint()
    c.sam.send(c.burying(booked_burial(joe)))
    expect mail_to("ann", since).map(it => it.header("subject"))
      == ["The record of your family grave has changed"]
  })
}

test "bookings survive a transfer, and the new holder gets one mail about them" {
  play(() => {
    (c, (bo, bo_id)) = (open_in_january(1, urn_places: 2), invited("bo"))
    _ = c.keep("Ida", :urn)
    bookings = [("Joe", level(1)), ("Kit", urn_place(1)), ("Ida", urn_place(2))].map(
      ((name, place)) => c.book(funeral_of(name, place))
    )
    wait(5s)
    since = checkpoint()
    c.admin.send(c.giving_to(bo_id))

    expect bo.send(Server.graves.one(c.id)).plot.bookings == bookings
    [sent] = mail_to("bo", since) else panic("Bo gets just one")
    expect sent.header("subject") == "A funeral in your family grave"
    expect sent.body.contains("a funeral is booked") and sent.body.contains("/graves/{c.id}")

    expect c.ann.send(Server.graves.mine()).is_empty()
    expect c.ann.send(Server.graves.one(c.id)) fails e and e.kind is :not_found
    c.sam.send(c.cancelling(bookings[0]))
    expect mail_to("ann", since).map(it => it.header("subject"))
      == ["A grave is no longer in your name"]
  })
}
