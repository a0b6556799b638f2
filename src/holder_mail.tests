import calls { Edit }
import server/scenarios { checkpoint }
import ../share/ground { level }
import ./burials { correcting }
import ./cemetery { Cemetery, burial_of, details, mail_to, open_cemetery }
import ./grave { Details }
import ./graves
import ./main { play }

with scenarios

fn amend(c: Cemetery, to: Details) {
  _ = c.sam.send(Server.graves.amend(c.id, Edit.of(c.grave().details, to)))
}

test "a holder is mailed about a new size, a burial and a new reference, with no names" {
  play(() => {
    c = open_cemetery(grave: details("B 5", 1, 0))
    (_, since) = (c.keep("Mary", :coffin), checkpoint())
    amend(c, details("B 5", 2, 0))
    c.sam.send(c.burying(burial_of("Joe Stranger", level(2))))
    amend(c, details("B 50", 2, 0))
    mails = mail_to("ann", since)
    expect mails.size == 3
    for sent in mails {
      expect sent.header("subject") == "The record of your family grave has changed"
      expect sent.body.contains("https://app.example/graves/{c.id}")
      expect sent.body.contains("If you didn't expect this, please contact the office.")
      expect ["Mary", "Joe", "Stranger", "Hale"].all(name => not sent.contains(name))
    }

    amend(c, Details { ..details("B 50", 2, 0), location: "North terrace" })
    amend(c, Details { ..c.grave().details, family: "Hall" })
    joe = copy c.grave().plot.ground.burials[0]
    _ = c.sam.send(correcting(c.id, joe, joe.name, "{joe.date}"))
    unheld = Cemetery { ..c, id: c.sam.send(Server.graves.register(details("B 6", 2, 0))) }
    c.sam.send(unheld.burying(burial_of("Kit", level(2))))
    expect mail_to("ann", since).size == 3 and since.outgoing_calls("MAIL").size == 3
  })
}
