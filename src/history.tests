// The history is never shortened, so these see that nobody can make it a burden.
import server/scenarios
import ./cemetery { open_cemetery }
import ./main { play }
import ./promises

with scenarios

test "a holder who keeps and releases a place over and over is stopped" {
  play(() => {
    c = open_cemetery()
    for _ in 0..99 {
      c.ann.send(Server.promises.release(c.id, c.keep("May", :urn).id, ""))
    }

    expect c.ann.send(Server.promises.keep(c.id, "May", "", :urn)) fails e
      and e.message.contains("try again tomorrow")
  })
}
