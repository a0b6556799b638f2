// A reference or a name that reads the same as a saved one is refused, however it was typed.
import calls { Edit }
import test_tabs { css }
import unicode
import server/scenarios
import ./cemetery { details, open_cemetery }
import ./graves
import ./main { play }
import ./promises

with scenarios

test "a second place isn't kept under the same name, and the burial form knows the name"
    with test_tabs {
  play(() => {
    (first, second) = each(
      ("J. R. Hale", "J.R. Hale"),
      ("Margaret 'Peggy' Hale", "Margaret ‘Peggy’ Hale"),
      ("Gerard 't Hooft", "Gerard ‘t Hooft"),
      (`Margaret "Peggy" Hale`, "Margaret “Peggy” Hale"),
      ("Ayşe Yılmaz", "AYŞE YILMAZ"),
      ("İpek Kaya", "ipek kaya"),
      ("Mary Smith-Hale", "Mary Smith – Hale"),
      ("Jo Anne Hale", "Joanne Hale"),
    )
    c = open_cemetery(grave: details("A 1", 2, 0))
    _ = c.keep(first, :coffin)
    expect c.ann.send(Server.promises.keep(c.id, second, "", :coffin)) fails e
      and e.message.starts_with("A place is already kept for that name")

    tab = c.sam.open_tab("/graves/{c.id}/burial")
    tab.click("Someone else, in a coffin level 1 free")
    tab.type("Their full name", second)
    expect tab.has_text(css("form"), "A place is kept under this name.")
  })
}

test "other accents and punctuation tell two names apart" {
  play(() => {
    (first, second) = each(("Zoë Hale", "Zoe Hale"), ("J. R. Hale", "J R Hale"))
    c = open_cemetery()
    (_, _) = (c.keep(first, :coffin), c.keep(second, :coffin))
    expect c.promised_names() == [first, second]
  })
}

test "another shape of dash doesn't make a reference new, though a grave's own can be respelled" {
  play(() => {
    b2 = open_cemetery(grave: details("B-2", 2, 0))
    c1 = b2.with_grave(details("C 1", 2, 0))
    for reference in ["b - 2", "B\u{2011}2", "B\u{2013}2", "B\u{2212}2"] {
      twin = details(reference, 2, 0)
      expect c1.sam.send(Server.graves.register(twin)) fails e
        and e.message == "Another grave has that reference."
      expect c1.sam.send(Server.graves.amend(c1.id, Edit.of(c1.grave().details, twin))) fails e
        and e.message == "Another grave has that reference."
    }

    for reference in ["B2", "B/2"] { _ = b2.with_grave(details(reference, 2, 0)) }
    _ = b2.sam.send(Server.graves.amend(b2.id, Edit.of(b2.grave().details, details("B–2", 2, 0))))
    expect b2.grave().details.reference == "B–2"
  })
}

// Each number picks a character. `space` parts two words, and `hidden` goes inside a word.
data Disguise { space: u16, hidden: u16, is_doubled: Bool, is_in_capitals: Bool }
type Disguises = List<Disguise> where 1 <= it.size <= 20

fn Disguise.of(self, plain: Str) -> Text {
  space: Text = "{pick("White_Space", @space)}".repeat(if @is_doubled { 2 } else { 1 })
  hidden = pick("Default_Ignorable_Code_Point", @hidden)
  typed: Text = "{plain[..1]}{hidden}{plain[1..].replace(" ", space)}{space}"
  if @is_in_capitals { unicode.upper(typed) } else { typed }
}

// Gives the first or last character in one of the ranges that Unicode lists under this property.
fn pick(property: Str, number: Int) -> Char {
  ends = unicode.property_ranges(property) else panic("Unicode has that property")
  Char.of(u32(ends[number % ends.size])) else panic("a range ends in a character")
}

test "no space or invisible character makes a reference or a name new" (disguises: Disguises) {
  set_time_limit(2m)
  play(() => {
    c = open_cemetery()
    (_, _) = (c.sam.send(Server.graves.register(details("Yew 12", 1, 0))), c.keep("May Hale", :urn))
    for disguise in disguises {
      twin = details(disguise.of("Yew 12"), 3, 2)
      expect c.sam.send(Server.graves.register(twin)) fails e and e.message.contains("reference")
      expect c.sam.send(Server.graves.amend(c.id, Edit.of(c.grave().details, twin))) fails e
        and e.message.contains("reference")
      expect c.ann.send(Server.promises.keep(c.id, disguise.of("May Hale"), "", :urn)) fails e
        and e.message.contains("already kept")
    }

    // What reads differently is still accepted.
    _ = c.sam.send(Server.graves.register(details(disguises[0].of("Yew 13"), 3, 2)))
    _ = c.keep(disguises[0].of("May Hall"), :urn)
  })
}
