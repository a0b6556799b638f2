// A reference or a name that reads the same as a saved one is refused, however it was typed.
import calls { Edit }
import unicode
import server/scenarios
import ./cemetery { details, open_cemetery }
import ./graves
import ./main { play }
import ./promises

with scenarios

// Each number picks a character. `space` parts two words, and `hidden` goes inside a word.
data Disguise { space: u16, hidden: u16, is_doubled: Bool, is_in_capitals: Bool }
type Disguises = List<Disguise> where 1 <= it.size <= 20

fn Disguise.of(self, plain: Str) -> Text {
  space: Text = "{pick("White_Space", @space)}".repeat(if @is_doubled { 2 } else { 1 })
  hidden = pick("Default_Ignorable_Code_Point", @hidden)
  typed: Text = "{plain[..1]}{hidden}{plain[1..].replace(" ", space)}{space}"
  if @is_in_capitals { unicode.upper(typed) } else { typed }
}

// Gives the first or last character in one of the ranges that Unicode lists under this property.
fn pick(property: Str, number: Int) -> Char {
  ends = unicode.property_ranges(property) else panic("Unicode has that property")
  Char.of(u32(ends[number % ends.size])) else panic("a range ends in a character")
}

test "no space or invisible character makes a reference or a name new" (disguises: Disguises) {
  set_time_limit(2m)
  play(() => {
    c = open_cemetery()
    (_, _) = (c.sam.send(Server.graves.register(details("Yew 12", 1, 0))), c.keep("May Hale", :urn))
    for disguise in disguises {
      twin = details(disguise.of("Yew 12"), 3, 2)
      expect c.sam.send(Server.graves.register(twin)) fails e and e.message.contains("reference")
      expect c.sam.send(Server.graves.amend(c.id, Edit.of(c.grave().details, twin))) fails e
        and e.message.contains("reference")
      expect c.ann.send(Server.promises.keep(c.id, disguise.of("May Hale"), "", :urn)) fails e
        and e.message.contains("already kept")
    }

    // What reads differently is still accepted.
    _ = c.sam.send(Server.graves.register(details(disguises[0].of("Yew 13"), 3, 2)))
    _ = c.keep(disguises[0].of("May Hall"), :urn)
  })
}
