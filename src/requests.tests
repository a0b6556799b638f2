import server/scenarios { checkpoint, becomes_true, last_as_reply }
import ../share/ground { Promise, level }
import ./account { joined }
import ./cemetery { Cemetery, open_cemetery, promised_burial }
import ./main { play }
import ./promises

with scenarios

// Has Sam ask for a release, and returns the request's id.
fn asked(c: Cemetery, promise: Promise) -> Int {
  c.sam.send(Server.requests.ask(c.id, promise.id, "The ground is waterlogged"))
  c.grave().requests.last()?.id else panic("it was just asked")
}

test "a request takes nothing away, and is mailed to the holder with no names in it" {
  play(() => {
    c = open_cemetery()
    (may, since) = (c.keep("May Hale", :coffin), checkpoint())
    _ = asked(c, may)
    expect c.promised_names() == ["May Hale"]
    expect c.admin.send(Server.requests.ask(c.id, may.id, "Please")) fails e
      and e.message.contains("already been asked")

    expect becomes_true(20s, () => since.outgoing_calls("MAIL ann@example.com").size == 1)
    body = copy last_as_reply(since.outgoing_calls("MAIL ann@example.com")).body
    expect body.contains("https://app.example/graves/{c.id}") and not body.contains("Hale")
  })
}

test "only the holder declines a request, and only staff make or withdraw one" {
  play(() => {
    (c, bo) = (open_cemetery(), joined("bo"))
    may = c.keep("May", :coffin)
    expect c.ann.send(Server.requests.ask(c.id, may.id, "Why not")) fails e and e.kind is :forbidden
    expect c.sam.send(Server.requests.ask(c.id, may.id, " ")) fails e
      and e.message.contains("why you're asking")

    first = asked(c, may)
    expect c.ann.send(Server.requests.withdraw(c.id, first)) fails e and e.kind is :forbidden
    expect c.admin.send(Server.requests.decline(c.id, first)) fails e and e.kind is :forbidden
    expect bo.send(Server.requests.decline(c.id, first)) fails e and e.kind is :not_found
    c.ann.send(Server.requests.decline(c.id, first))
    expect c.sam.send(Server.requests.withdraw(c.id, first)) fails e
      and e.message.contains("already been answered")
  })
}

test "a late answer to one request doesn't answer the next" {
  play(() => {
    c = open_cemetery()
    may = c.keep("May", :coffin)
    first = asked(c, may)
    c.sam.send(Server.requests.withdraw(c.id, first))
    _ = asked(c, may)
    expect c.ann.send(Server.requests.decline(c.id, first)) fails e and e.kind is :invalid
    expect c.grave().requests.map(it => it.is_declined) == [false]
  })
}

test "a request ends with its promise, by a release or a burial" {
  play(() => {
    c = open_cemetery()
    (may, tom) = (c.keep("May", :coffin), c.keep("Tom", :coffin))
    (_, for_tom) = (asked(c, may), asked(c, tom))
    c.ann.send(Server.promises.release(c.id, may.id, ""))
    expect c.grave().requests.map(it => it.id) == [for_tom]
    c.sam.send(c.burying(promised_burial(tom, level(3))))
    expect c.grave().requests.is_empty()
  })
}
