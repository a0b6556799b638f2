import test_tabs { css }
import server/scenarios { becomes_true, wait }
import ../share/ground { level, urn_place }
import ./cemetery { Cemetery, burial_of, details, funeral_of, open_cemetery, open_in_january }
import ./grave { Details }
import ./graves
import ./main { play }
import ./promises

with scenarios

// A 1 has a closed level, a burial, a kept level and two free urn places. A 10 is unused, and A 2
// is full.
pub fn three_graves() -> Cemetery {
  c = open_cemetery()
  c.sam.send(c.burying(burial_of("Joe Hale", level(2))))
  _ = c.keep("Zoë Marsh", :coffin)
  _ = c.sam.send(Server.graves.register(Details { ..details("A 10", 4, 1), family: "Abbot" }))
  id = c.sam.send(Server.graves.register(Details { ..details("A 2", 0, 1), family: "Young" }))
  c.sam.send(Cemetery { ..c, id }.burying(burial_of("Lou Young", urn_place(1))))
  c
}

fn references(c: Cemetery, query: Query) -> List<Text> {
  c.sam.send(Server.register.list(query)).page.rows.map(row => row.reference)
}

test "the register is searched by any name in a grave, filtered, sorted and paged" {
  play(() => {
    c = three_graves()
    expect references(c, Query {}) == ["A 1", "A 2", "A 10"]
    expect references(c, Query { search: each("zoe", "joe hale", "ann") }) == ["A 1"]
    expect references(c, Query { search: "a10" }) == ["A 10"]
    expect references(c, Query { filter: "status:full" }) == ["A 2"]
    expect references(c, Query { sort: "family" }) == ["A 10", "A 1", "A 2"]
    expect references(c, Query { sort: "-urns" }) == ["A 1", "A 10", "A 2"]
    expect references(c, Query { page: 2, page_size: 2 }) == ["A 10"]
    expect c.ann.send(Server.register.list(Query {})) fails e and e.kind is :forbidden
  })
}

test "among 2,000 graves, the plot that's searched for comes first" {
  set_time_limit(5m)
  play(() => {
    c = open_cemetery(grave: Details { ..details("A 1", 2, 0), family: "Carter" })
    c.admin.send(c.giving_to(none))
    for letter in "ABCDEFGHIJKLMNOPQRST".chars {
      for number in 1..=100 {
        grave = Details { ..details("{letter} {number}", 2, 0), family: "Carter" }
        if grave.reference != "A 1" { _ = c.sam.send(Server.graves.register(grave)) }
      }
    }

    expect c.sam.send(Server.register.list(Query { search: "R 1" })).page.total == 400
    found =
      [1, 2, 3, 4].flat_map(page => references(c, Query { search: "R 1", page, page_size: 100 }))
    expect found.size == 400 and found[..3] == ["R 1", "A 1", "A 10"] and not found[1..].has("R 1")
    expect references(c, Query { search: "R 1", sort: "-reference" })[..2] == ["R 1", "T 100"]
    twelves = references(c, Query { search: "r 12" })
    expect twelves.size == 20 and twelves[..2] == ["R 12", "A 12"]
    expect references(c, Query { search: "R 1", filter: "status:full" }).is_empty()
    carters = c.sam.send(Server.register.list(Query { search: "Carter" })).page
    expect carters.total == 2_000 and carters.rows[0].reference == "A 1"
  })
}

// These references and families have each other's words in them, so most searches match several.
const similar_plots: List<Text> = ["A-1", "A-11", "R-1", "R-10", "R-11", "RR-1", "T-1"]
type Family = carter | hale | abbot
data Filling { family: Family, has_urn_place: Bool, is_buried_in: Bool }
type Fillings = List<Filling> where it.size == 7
type Column = reference | family | holder | levels | urns | status

test "a plot comes first however it's typed, sorted or filtered, and nothing else moves" (
  fillings: Fillings,
  column: Column,
  is_descending: Bool,
  status: Status,
) {
  set_time_limit(2m)
  play(() => {
    c = open_cemetery()
    for i, filling in fillings {
      plain = details(similar_plots[i], 1, if filling.has_urn_place { 1 } else { 0 })
      added = c.with_grave(Details { ..plain, family: filling.family.name })
      if filling.is_buried_in { c.sam.send(added.burying(burial_of("Joe", level(1)))) }
    }

    sort: Text = "{if is_descending { "-" } else { "" }}{column.name}"
    filters: List<Text> = ["", "status:{status.name}"]
    for filter in filters {
      listed = references(c, Query { sort, filter })
      for wanted in similar_plots {
        for dash in ["-", " – ", "\u{200b}-"] {
          search = wanted.replace("R", "r").replace("-", dash)

          // Typed twice, it has the same words but is no grave's reference.
          by_words = references(c, Query { search: "{search} {search}", sort, filter })
          expect references(c, Query { search, sort, filter })
            == listed.filter(it => it == wanted) + by_words.filter(it => it != wanted)
        }
      }
    }
  })
}

test "the totals leave out closed and promised places, and ignore the search" {
  play(() => {
    totals = three_graves().sam.send(Server.register.list(Query { search: "young" })).totals
    expect totals == Totals { graves: 3, free_levels: 4, free_urn_places: 3, promised: 1 }
  })
}

test "a grave whose last places are promised isn't called full" {
  play(() => {
    c = three_graves()
    (_, _) = (c.keep("Ida", :urn), c.keep("Kit", :urn))
    expect references(c, Query { filter: "status:all_promised" }) == ["A 1"]
    expect references(c, Query { filter: "status:has_room" }) == ["A 10"]
  })
}

test "a booked place and the levels beneath it aren't free, and a booked promise still counts" {
  play(() => {
    c = open_in_january(2, kept: ["May"])
    totals = Totals { graves: 1, free_levels: 1, free_urn_places: 0, promised: 1 }
    expect c.sam.send(Server.register.list(Query {})).totals == totals
    _ = c.book(each(funeral_of("Joe Stranger", level(2)), funeral_of("May", level(1))))
    expect c.sam.send(Server.register.list(Query {})).totals == Totals { ..totals, free_levels: 0 }
  })
}

test "a grave whose last place is booked has no room, but isn't called full" {
  play(() => {
    c = open_in_january(1)
    _ = c.book(funeral_of("Joe", level(1)))
    expect references(c, Query { filter: "status:all_promised" }) == ["A 1"]
  })
}

// ## Through the page

test "staff see each grave's free places and the totals, and can search" with test_tabs {
  play(() => {
    tab = three_graves().sam.open_tab("/")
    expect tab.texts(css(".stats dd")) == ["3", "1", "4", "3"]
    expect tab.texts(css("tbody .places"))
      == ["0 of 3 free", "2 of 2 free", "None", "0 of 1 free", "4 of 4 free", "1 of 1 free"]
    expect tab.texts(css("tbody .badge")) == ["Has room", "Full", "Has room"]
    expect tab.count(css("tbody .mark.closed")) == 1 and tab.count(css("tbody .mark.kept")) == 1

    tab.type(css("input[type=search]"), "marsh")
    expect becomes_true(5s, () => tab.texts(css("tbody a")) == ["A 1"])
    expect tab.is_visible("Zoë Marsh")
  })
}

test "a search finds anyone whose funeral is booked, and the row names them once" with test_tabs {
  play(() => {
    a1 = open_in_january(2, kept: ["May Wren"])
    b2 = a1.with_grave(details("B 2", 2, 0))
    joe = b2.book(funeral_of("Joe Stranger", level(2)))
    _ = a1.book(funeral_of("May Wren", level(2), date: "2027-01-18"))
    expect found_by(a1, "stranger") == ["B 2", "Joe Stranger"]
    expect found_by(a1, "wren") == ["A 1", "May Wren"]
    b2.sam.send(b2.cancelling(joe))
    expect found_by(a1, "stranger").is_empty()
  })
}

// The office may book someone before the holder keeps their place, and spell them differently.
type Turn = keep | book | cancel | release
type Turns = List<Turn> where 1 <= it.size <= 6

test "someone is found and named once, for just as long as they have a place or a funeral" (
  turns: Turns,
) with test_tabs {
  set_time_limit(5m)
  play(() => {
    c = open_in_january(2)
    for turn in [Turn.book] + turns {
      plot = copy c.grave().plot
      match (turn, plot.promises.first(), plot.bookings.first()) {
        (:keep, none, _) => _ = c.keep("Jo Anne Wren", :coffin)
        (:book, kept, none) => _ = c.book(funeral_of(kept?.name else "Joanne Wren", level(2)))
        (:cancel, _, some(booking)) => c.sam.send(c.cancelling(booking))
        (:release, some(kept), _) if not plot.is_booked(kept) =>
          c.ann.send(Server.promises.release(c.id, kept.id, ""))
        else => continue
      }

      names = c.promised_names() + c.grave().plot.bookings.map(it => Text(it.name))
      for search in ["Wren", "Joanne"] {
        name = names.first_where(it => it.contains(search))
        expect found_by(c, search).join(": ") == if name is some(it) { "A 1: {it}" } else { "" }
      }
    }
  })
}

test "the table draws the plot that's searched for first" with test_tabs {
  play(() => {
    c = open_cemetery(grave: Details { ..details("A 1", 2, 0), location: "North" })
    _ = c.with_grave(Details { ..details("R 1", 2, 0), location: "South" })
    expect found_by(c, "R 1") == ["R 1", "South", "A 1", "North"]
  })
}

// Gives the plot of each row that Sam's search finds, and then whom that row names.
fn found_by(c: Cemetery, search: Str) -> List<Text> {
  tab = c.sam.open_tab("/")
  tab.type(css("input[type=search]"), search)
  wait(5s)
  found = tab.texts(css("tbody a, .family small"))
  tab.close()
  found
}

test "a grave with no free place is called all promised or booked, and found by that status"
    with test_tabs {
  play(() => {
    c = open_in_january(2, urn_places: 2).with_grave(details("B 2", 2, 2))
    _ = c.book(funeral_of("Joe Stranger", level(2)))
    c.amend(details("B 2", 2, 0))
    _ = c.keep("Tom", :coffin)
    tab = c.sam.open_tab("/")
    expect tab.texts(css("tbody .badge")) == ["Has room", "All promised or booked"]
    tab.click("Filter by Status")
    tab.click("All promised or booked")
    expect becomes_true(5s, () => tab.texts(css("tbody a")) == ["B 2"])
  })
}

test "staff register a grave, and are told what's wrong with their first tries" with test_tabs {
  play(() => {
    c = open_cemetery()
    tab = c.sam.open_tab("/")
    tab.click("Register a grave")
    tab.type("Plot reference", "a 1")
    tab.type("Family name", "Okafor")
    tab.type("Coffin levels", "7")
    tab.type("Urn places", "2")
    tab.click("Register")
    expect tab.is_visible("Enter from 0 to 6 coffin levels.")
    tab.type("Coffin levels", "4")
    tab.click("Register")
    expect tab.has_text(css("dialog"), "Another grave has that reference.")

    tab.type("Plot reference", "B 1")
    tab.set_network(:lost_reply(1))
    tab.click("Register")
    expect becomes_true(45s, () => tab.address().starts_with("/graves/"))
    expect references(c, Query {}) == ["A 1", "B 1"]
  })
}
