// A reference or a name that reads the same as a saved one is refused, however it was typed.
import test_tabs { css }
import unicode
import server/scenarios
import ../share/spelling
import ./cemetery { details, open_cemetery }
import ./graves
import ./main { play }
import ./promises

with scenarios

test "a second place isn't kept under the same name, and the burial form knows the name"
    with test_tabs {
  play(() => {
    (first, second) = each(
      ("J. R. Hale", "J.R. Hale"),
      ("Margaret 'Peggy' Hale", "Margaret ‘Peggy’ Hale"),
      ("Gerard 't Hooft", "Gerard ‘t Hooft"),
      (`Margaret "Peggy" Hale`, "Margaret “Peggy” Hale"),
      ("Ayşe Yılmaz", "AYŞE YILMAZ"),
      ("İpek Kaya", "ipek kaya"),
      ("Mary Smith-Hale", "Mary Smith – Hale"),
      ("Jo Anne Hale", "Joanne Hale"),
    )
    c = open_cemetery(grave: details("A 1", 2, 0))
    _ = c.keep(first, :coffin)
    expect c.ann.send(Server.promises.keep(c.id, second, "", :coffin)) fails e
      and e.message.starts_with("A place is already kept for that name")

    tab = c.sam.open_tab("/graves/{c.id}/burial")
    tab.click("Someone else, in a coffin level 1 free")
    tab.type("Their full name", second)
    expect tab.has_text(css("form"), "A place is kept under this name.")
  })
}

test "other accents and punctuation tell two names apart" {
  play(() => {
    (first, second) = each(("Zoë Hale", "Zoe Hale"), ("J. R. Hale", "J R Hale"))
    c = open_cemetery()
    (_, _) = (c.keep(first, :coffin), c.keep(second, :coffin))
    expect c.promised_names() == [first, second]
  })
}

test "another shape of dash doesn't make a reference new, though a grave's own can be respelled" {
  play(() => {
    b2 = open_cemetery(grave: details("B-2", 2, 0))
    c1 = b2.with_grave(details("C 1", 2, 0))
    for reference in ["b - 2", "B\u{2011}2", "B\u{2013}2", "B\u{2212}2"] {
      twin = details(reference, 2, 0)
      expect c1.sam.send(Server.graves.register(twin)) fails e
        and e.message == "Another grave has that reference."
      expect c1.sam.send(c1.amending(twin)) fails e
        and e.message == "Another grave has that reference."
    }

    for reference in ["B2", "B/2"] { _ = b2.with_grave(details(reference, 2, 0)) }
    b2.amend(details("B–2", 2, 0))
    expect b2.grave().details.reference == "B–2"
  })
}

// Each number picks a character. `space` parts two words, and `hidden` goes inside a word.
data Disguise { space: u16, hidden: u16, is_doubled: Bool, is_in_capitals: Bool }
type Disguises = List<Disguise> where 1 <= it.size <= 20

fn Disguise.of(self, plain: Str) -> Text {
  space: Text = "{pick("White_Space", @space)}".repeat(if @is_doubled { 2 } else { 1 })
  hidden = pick("Default_Ignorable_Code_Point", @hidden)
  typed: Text = "{plain[..1]}{hidden}{plain[1..].replace(" ", space)}{space}"
  if @is_in_capitals { unicode.upper(typed) } else { typed }
}

// Gives the first or last character in one of the ranges that Unicode lists under this property.
fn pick(property: Str, number: Int) -> Char {
  ends = unicode.property_ranges(property) else panic("Unicode has that property")
  Char.of(u32(ends[number % ends.size])) else panic("a range ends in a character")
}

test "no space or invisible character makes a reference or a name new" (disguises: Disguises) {
  set_time_limit(2m)
  play(() => {
    c = open_cemetery()
    (_, _) = (c.sam.send(Server.graves.register(details("Yew 12", 1, 0))), c.keep("May Hale", :urn))
    for disguise in disguises {
      twin = details(disguise.of("Yew 12"), 3, 2)
      expect c.sam.send(Server.graves.register(twin)) fails e and e.message.contains("reference")
      expect c.sam.send(c.amending(twin)) fails e and e.message.contains("reference")
      expect c.ann.send(Server.promises.keep(c.id, disguise.of("May Hale"), "", :urn)) fails e
        and e.message.contains("already kept")
    }

    // What reads differently is still accepted.
    _ = c.sam.send(Server.graves.register(details(disguises[0].of("Yew 13"), 3, 2)))
    _ = c.keep(disguises[0].of("May Hall"), :urn)
  })
}

// ## Every way to write a name

// What a reader sees. Two names are the same exactly when they have the same signs.
type Sign = i | i_acute | e | e_acute | one | stop | stroke | apostrophe | quotation_mark | dash

// Unicode doesn't say which of its quotation marks are single.
const single_quotes = "'‘’‚‛‹›＇"

fn Sign.shapes(self) -> List<Text> {
  match self {
    :i => ["i", "I", "ı", "İ", "I\u{307}", unicode.lower("İ")]
    :i_acute => ["í", "Í", "ı\u{301}"]
    :e => ["e", "E"]
    :e_acute => ["é", "É", "e\u{301}", "E\u{200d}\u{301}"]
    :one => ["1"]
    :stop => ["."]
    :stroke => ["/"]
    :apostrophe => "{single_quotes}`´ʹʻʼʽʾʿ՚׳′".chars.list().map(c => "{c}")
    :quotation_mark => all_with("Quotation_Mark").filter(it => not single_quotes.contains(it))
      + ["\u{02ba}", "\u{02ee}", "\u{05f4}", "\u{2033}"]
    :dash => all_with("Dash")
  }
}

fn all_with(property: Str) -> List<Text> {
  ends = unicode.property_ranges(property) else panic("Unicode has that property")
  var found = List<Text>()
  for range in ends.chunks(2) {
    for code in range[0]..=range[1] {
      found.push("{Char.of(u32(code)) else panic("a range has only characters")}")
    }
  }

  found
}

test "two shapes are the same exactly when they're of one sign" {
  shapes = Sign.all.flat_map(sign => sign.shapes().map(shape => (sign, Text(shape))))
  for (sign, shape) in shapes {
    for (other_sign, other_shape) in shapes {
      expect spelling.is_same_name("A{shape}B", "A{other_shape}B") == (sign == other_sign)
    }
  }
}

// What may come between two signs. Each number picks a character.
type Gap = nothing | space(u16) | hidden(u16) | control(u16)

data Written { sign: Sign, shape: u16, gap: Gap }

fn Written.typed(self) -> Text {
  shapes = @sign.shapes()
  gap: Text = match @gap {
    :nothing => ""
    :space(number) => "{pick("White_Space", number)}"
    :hidden(number) => "{pick("Default_Ignorable_Code_Point", number)}"
    :control(number) => "{pick("Control", number)}"
  }

  "{shapes[Int(@shape) % shapes.size]}{gap}"
}

fn are_same(first: [Written], second: [Written]) -> Bool {
  spelling.is_same_name(first.map(it => it.typed()).join(""), second.map(it => it.typed()).join(""))
}

test "two names are the same exactly when their signs are" (pairs: List<(Written, Written)>) {
  (first, second) = (pairs.map(it => it.0), pairs.map(it => it.1))
  expect are_same(first, pairs.map(it => Written { ..it.1, sign: it.0.sign }))
  expect are_same(first, second) == pairs.all(it => it.0.sign == it.1.sign)
  expect are_same(first, first + second) == second.is_empty()
}
