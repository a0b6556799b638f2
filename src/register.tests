import server/scenarios
import ../share/ground { level, urn_place }
import ./cemetery { Cemetery, burial_of, details, open_cemetery }
import ./grave { Details }
import ./graves
import ./main { play }

with scenarios

// A 1 has a closed level, a burial, a kept level and two free urn places. A 10 is unused, and A 2
// is full.
pub fn three_graves() -> Cemetery {
  c = open_cemetery()
  c.sam.send(c.burying(burial_of("Joe Hale", level(2))))
  _ = c.keep("Zoë Marsh", :coffin)
  _ = c.sam.send(Server.graves.register(Details { ..details("A 10", 4, 1), family: "Abbot" }))
  id = c.sam.send(Server.graves.register(Details { ..details("A 2", 0, 1), family: "Young" }))
  c.sam.send(Cemetery { ..c, id }.burying(burial_of("Lou Young", urn_place(1))))
  c
}

fn references(c: Cemetery, query: Query) -> List<Text> {
  c.sam.send(Server.register.list(query)).page.rows.map(row => row.reference)
}

test "the register is searched by any name in a grave, filtered, sorted and paged" {
  play(() => {
    c = three_graves()
    expect references(c, Query {}) == ["A 1", "A 2", "A 10"]
    expect references(c, Query { search: each("zoe", "joe hale", "ann") }) == ["A 1"]
    expect references(c, Query { search: "a10" }) == ["A 10"]
    expect references(c, Query { filter: "status:full" }) == ["A 2"]
    expect references(c, Query { sort: "family" }) == ["A 10", "A 1", "A 2"]
    expect references(c, Query { sort: "-urns" }) == ["A 1", "A 10", "A 2"]
    expect references(c, Query { page: 2, page_size: 2 }) == ["A 10"]
    expect c.ann.send(Server.register.list(Query {})) fails e and e.kind is :forbidden
  })
}

test "the totals leave out closed and promised places, and ignore the search" {
  play(() => {
    totals = three_graves().sam.send(Server.register.list(Query { search: "young" })).totals
    expect totals == Totals { graves: 3, free_levels: 4, free_urn_places: 3, promised: 1 }
  })
}
