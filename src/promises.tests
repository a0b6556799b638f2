import tasks
import server/scenarios { kill, start }
import ./account { joined }
import ./cemetery { open_cemetery }
import ./main { play }
import ./people { invited }
import ./graves

with scenarios

test "a holder keeps places until none remain, and a release frees one" {
  play(() => {
    c = open_cemetery()
    (may, _) = (c.keep("May", :urn), c.keep("Tom", :urn))
    expect c.ann.send(Server.promises.keep(c.id, "Ida", "", :urn)) fails e
      and e.message == "There's no urn place left to promise in this grave."

    c.ann.send(Server.promises.release(c.id, may.id, "She has moved abroad"))
    latest = copy c.sam.send(Server.graves.history_of(c.id))[0]
    expect latest.author == "ann"
      and latest.event == :released(promise: may, note: "She has moved abroad")

    _ = c.keep("Ida", :urn)
    expect c.ann.send(Server.promises.release(c.id, may.id, "")) fails e
      and e.message == "That place is no longer being kept."
    expect c.promised_names() == ["Tom", "Ida"]
  })
}

test "two places aren't kept under one name" {
  play(() => {
    c = open_cemetery()
    _ = c.keep("May Hale", :coffin)
    expect c.ann.send(Server.promises.keep(c.id, " may hale", "", :urn)) fails e
      and e.message.contains("already kept")
  })
}

test "neither staff nor a stranger can keep or release a place" {
  play(() => {
    (c, bo) = (open_cemetery(), joined("bo"))
    may = c.keep("May", :coffin)
    for call in [
      Server.promises.keep(c.id, "Tom", "", :urn),
      Server.promises.release(c.id, may.id, ""),
    ] {
      expect c.sam.send(call) fails e and e.message == "Only the grave's holder can do that."
      expect c.admin.send(call) fails e and e.kind is :forbidden
      expect bo.send(call) fails e and e.kind is :not_found
    }
  })
}

test "promises stay through a transfer, and staff can't pass on a grave that has them" {
  play(() => {
    (c, (bo, bo_id)) = (open_cemetery(), invited("bo"))
    may = c.keep("May", :coffin)
    c.admin.send(c.giving_to(none))
    expect c.sam.send(c.giving_to(bo_id)) fails e and e.kind is :forbidden
    c.admin.send(c.giving_to(bo_id))
    expect c.ann.send(Server.promises.release(c.id, may.id, "")) fails e and e.kind is :not_found
    bo.send(Server.promises.release(c.id, may.id, ""))
  })
}

test "of five promises that race for three levels, exactly three are kept" {
  play(() => {
    simulate(only: [], () => {
      c = open_cemetery()
      replies = tasks.map_index(
        5,
        i => c.ann.post_call(Server.promises.keep(c.id, "Child {i}", "", :coffin)),
      )
      expect replies.count(reply => reply.status() == 200) == 3 and c.promised_names().size == 3
    })
  })
}

test "a promise is kept once, even if it's sent again after the server is killed" {
  play(() => {
    c = open_cemetery()
    same_call = c.ann.with_header("idempotency-key", "first-promise")
    same_call.send(Server.promises.keep(c.id, "May", "", :coffin))
    kill()
    start([])
    same_call.send(Server.promises.keep(c.id, "May", "", :coffin))
    expect c.promised_names() == ["May"]
  })
}
