import server/scenarios { anonymous }
import ./account { joined }
import ./cemetery { details, open_cemetery }
import ./main { play }

with scenarios

test "only staff register a grave, which needs a place and a reference of its own" {
  play(() => {
    c = open_cemetery()
    expect c.sam.send(Server.graves.register(details("A 2", 0, 0))) fails e
      and e.message == "A grave needs at least one coffin level or urn place."
    expect c.sam.send(Server.graves.register(details("a1", 1, 0))) fails e
      and e.message == "Another grave has that reference."
    expect c.ann.send(Server.graves.register(details("A 2", 3, 2))) fails e and e.kind is :forbidden
  })
}

test "staff amend a grave, but not over a colleague's change" {
  play(() => {
    c = open_cemetery()
    (was, deeper) = (details("A 1", 3, 2), details("A 1", 4, 2))
    expect c.ann.send(Server.graves.amend(c.id, Edit.of(was, deeper))) fails e
      and e.kind is :forbidden
    _ = c.sam.send(Server.graves.amend(c.id, Edit.of(was, deeper)))
    expect c.admin.send(Server.graves.amend(c.id, Edit.of(was, details("A 9", 3, 2)))) fails _

    latest = copy c.ann.send(Server.graves.history_of(c.id))[0]
    expect latest.author == "sam" and latest.event == :amended(was: was, now: deeper)
    expect c.grave().details == deeper
  })
}

test "a holder sees their own graves, and can't tell another from one that doesn't exist" {
  play(() => {
    (c, bo) = (open_cemetery(), joined("bo"))
    _ = c.sam.send(Server.graves.register(details("A 2", 1, 0)))
    expect c.ann.send(Server.graves.mine()).map(it => it.id) == [c.id]
    expect bo.send(Server.graves.mine()).is_empty()

    id = each(copy c.id, "no-such-id")
    expect bo.send(Server.graves.one(id)) fails e
      and e.message == "That grave isn't in the register, or isn't one of yours."
    expect bo.send(Server.graves.history_of(id)) fails e and e.kind is :not_found
    expect anonymous().send(Server.graves.one(id)) fails e and e.kind is :signed_out
  })
}
