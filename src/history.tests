// The history is never shortened, so these see that nobody can make it a burden.
import server/scenarios { wait }
import ../share/ground { Kind }
import ./cemetery { Cemetery, open_cemetery }
import ./graves
import ./main { play }
import ./promises

with scenarios

test "a holder who keeps and releases a place over and over is stopped" {
  play(() => {
    c = open_cemetery()
    for _ in 0..99 {
      c.ann.send(Server.promises.release(c.id, c.keep("May", :urn).id, ""))
    }

    expect c.ann.send(Server.promises.keep(c.id, "May", "", :urn)) fails e
      and e.message.contains("try again tomorrow")
  })
}

type Call = keep(Kind) | release_first | release_last
type Habit = List<Call> where 1 <= it.size <= 4

// Has Ann go through these calls until she has made 300.
fn pester(c: Cemetery, habit: [Call]) {
  for turn in 0..300 {
    kept = copy c.grave().plot.promises
    _ = c.ann.post_call(match habit[turn % habit.size] {
      :keep(kind) => Server.promises.keep(c.id, "Child {turn}", "", kind)
      :release_first => Server.promises.release(c.id, kept.first()?.id else 0, "")
      :release_last => Server.promises.release(c.id, kept.last()?.id else 0, "")
    })
  }
}

// A day allows 200 changes, and then the release of the grave's five places.
test "whatever a holder does, the history grows slowly and a reply stays small" (habit: Habit) {
  set_time_limit(5m)
  play(() => {
    c = open_cemetery()
    for days in 1..=2 {
      pester(c, habit)
      expect c.grave().revision <= days * 205
      expect c.admin.send(Server.graves.history_of(c.id)).size <= 200
      wait(24h)
    }
  })
}
