// Each test plays a scene twice, changing only a secret, and fails if any route then sends an
// outsider something different. Unlike the proofs, they cover routes that are added later.
import calls { Edit, Seen }
import server/scenarios { TestClient, anonymous }
import server/two_worlds
import ../share/ground { day, level }
import ./burials { Particulars }
import ./cemetery { Cemetery, burial_of, details, funeral_of, open_cemetery, promised_burial }
import ./diary
import ./funerals
import ./graves
import ./holders
import ./main { play }
import ./people { invited }

with scenarios

// Bo holds a grave of his own, so his queries have something to show.
fn neighbor(c: Cemetery) -> TestClient {
  (bo, bo_id) = invited("bo")
  id = c.sam.send(Server.graves.register(details("B 1", 2, 0)))
  c.sam.send(Cemetery { ..c, id }.giving_to(bo_id))
  bo
}

// two_worlds doesn't make up a write whose arguments have to agree, so this sends those. In each
// scene the grave's promise has the id 3, and its burial, booking or request has 4.
fn try_to_change(outsider: TestClient, id: Text) {
  for call in [
    Server.promises.keep(id, "May", "", :coffin),
    Server.promises.release(id, 3, ""),
    Server.requests.decline(id, 4),
  ] {
    expect outsider.send(call) fails e and e.kind is :not_found
  }

  for call in [
    Server.requests.ask(id, 3, "Why not"),
    Server.requests.withdraw(id, 4),
    Server.burials.record(id, Seen.of(4), burial_of("Joe", level(3))),
    Server.burials.strike_out(id, Seen.of(4), 4, "Why not"),
    Server.funerals.book(id, Seen.of(4), 3, funeral_of("May", level(3), date: "2027-03-05")),
    Server.funerals.change(id, Seen.of(4), 4, funeral_of("May", level(2), date: "2027-03-05")),
    Server.funerals.cancel(id, Seen.of(4), 4, "Why not"),
  ] {
    expect outsider.send(call) fails e and e.kind is :forbidden
  }

  expect outsider.send(Server.diary.order(id, 4)) fails e and e.kind is :forbidden
  funeral = funeral_of("May", level(2), date: "2027-03-05")
  expect outsider.send(Server.diary.overlaps_at("any", (funeral.date, funeral.time))) fails e
    and e.kind is :forbidden

  may = Particulars { name: "May", date: day("2020-05-01") }
  expect outsider.send(Server.burials.correct(id, 4, Edit.of(may, may))) fails e
    and e.kind is :forbidden
}

test "a holder can't tell whether another grave exists, even from one that they're given later" {
  set_time_limit(5m)
  two_worlds.run(play, worlds => {
    c = open_cemetery()
    reply = worlds.secretly(
      owner: c.sam,
      outsiders: [c.ann, anonymous()],
      () => c.sam.post_call(Server.graves.register(details("B 1", 2, 0))),
    )

    id = c.sam.send(Server.graves.register(details("B 2", 2, 0)))
    c.sam.send(Server.holders.change(id, Seen.of(1), c.ann_id, ""))
    try_to_change(c.ann, reply.text_at(""))
  })
}

test "another holder can't tell that someone has been buried in a grave" {
  set_time_limit(5m)
  two_worlds.run(play, worlds => {
    c = open_cemetery()
    (bo, may) = (neighbor(c), c.keep("May", :coffin))
    burying = c.burying(promised_burial(may, level(1)))
    _ = worlds.secretly(owner: c.sam, outsiders: [bo, anonymous()], () => c.sam.post_call(burying))
    try_to_change(bo, c.id)
  })
}

test "another holder can't tell that a funeral has been booked" {
  set_time_limit(5m)
  two_worlds.run(play, worlds => {
    c = open_cemetery()
    (bo, _) = (neighbor(c), c.keep("May", :coffin))
    booking = c.booking(funeral_of("May", level(2), date: "2027-03-05"))
    _ = worlds.secretly(owner: c.sam, outsiders: [bo, anonymous()], () => c.sam.post_call(booking))
    try_to_change(bo, c.id)
  })
}

test "a holder can't tell that their own funeral overlaps one in another grave" {
  set_time_limit(5m)
  two_worlds.run(play, worlds => {
    (c, (_, bo_id), visitor) = (open_cemetery(), invited("bo"), anonymous())
    other = Cemetery { ..c, id: c.sam.send(Server.graves.register(details("B 1", 2, 0))) }
    c.sam.send(other.giving_to(bo_id))
    booking = other.booking(funeral_of("Joe", level(2), date: "2027-03-05"))
    _ = worlds.secretly(owner: c.sam, outsiders: [c.ann, visitor], () => c.sam.post_call(booking))

    may = c.book(c.confirmed(funeral_of("May", level(3), date: "2027-03-05")))
    c.sam.send(
      c.changing(may, c.confirmed(funeral_of("May", level(3), date: "2027-03-05", at: "11:30")))
    )
    _ = c.ann.send(Server.graves.history_of(c.id))
    expect visitor.send(Server.diary.overlaps_at(c.id, (may.date, may.time))) fails _
    try_to_change(c.ann, other.id)
  })
}

test "a former holder can't tell whether a funeral has since been moved or cancelled" {
  set_time_limit(5m)
  two_worlds.run(play, worlds => {
    (c, (_, bo_id)) = (open_cemetery(), invited("bo"))
    _ = c.keep("May", :coffin)
    may = c.book(funeral_of("May", level(2), date: "2027-03-05"))
    c.admin.send(c.giving_to(bo_id))
    (moving, cancelling) =
      (c.changing(may, funeral_of("May", level(3), date: "2027-03-06")), c.cancelling(may))
    _ = worlds.secretly_either(
      owner: c.sam,
      outsiders: [c.ann, anonymous()],
      () => c.sam.post_call(moving),
      () => c.sam.post_call(cancelling),
    )

    try_to_change(c.ann, c.id)
  })
}

test "another holder can't tell that a release has been asked for" {
  set_time_limit(5m)
  two_worlds.run(play, worlds => {
    c = open_cemetery()
    (bo, may) = (neighbor(c), c.keep("May", :coffin))
    asking = Server.requests.ask(c.id, may.id, "The ground is waterlogged")
    _ = worlds.secretly(owner: c.ann, outsiders: [bo, anonymous()], () => c.sam.post_call(asking))
    try_to_change(bo, c.id)
  })
}

test "a former holder can't tell who has the grave now, or why" {
  set_time_limit(5m)
  two_worlds.run(play, worlds => {
    (c, (_, bo_id)) = (open_cemetery(), invited("bo"))
    _ = c.keep("May", :coffin)
    (to_bo, to_nobody) =
      (c.giving_to(bo_id, reason: "By deed"), c.giving_to(none, reason: "Lapsed"))
    _ = worlds.secretly_either(
      owner: c.admin,
      outsiders: [c.ann, anonymous()],
      () => c.admin.post_call(to_bo),
      () => c.admin.post_call(to_nobody),
    )

    try_to_change(c.ann, c.id)
  })
}

test "a former holder can't tell that a place which they kept has since been released" {
  set_time_limit(5m)
  two_worlds.run(play, worlds => {
    (c, (bo, bo_id)) = (open_cemetery(), invited("bo"))
    may = c.keep("May", :coffin)
    c.sam.send(Server.requests.ask(c.id, may.id, "The ground is waterlogged"))
    c.admin.send(c.giving_to(bo_id))
    releasing = Server.promises.release(c.id, may.id, "She has moved away")
    _ = worlds.secretly(owner: bo, outsiders: [c.ann, anonymous()], () => bo.post_call(releasing))
    try_to_change(c.ann, c.id)
  })
}
