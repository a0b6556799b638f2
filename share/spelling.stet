// Says when two things that people have typed or pasted read the same.
import unicode

// Names have the same key if they differ only in capitals, spacing, invisible characters or the
// shape of an apostrophe, which a phone curls.
pub fn name_key(name: Str) -> Text {
  var visible = ""
  for c in name.chars {
    if not unicode.is_default_ignorable(c) { visible.push_char(c) }
  }

  unicode.words(unicode.name_key(visible)).join(" ").replace("’", "'")
}

pub fn is_same_name(first: Str, second: Str) -> Bool { name_key(first) == name_key(second) }

expect is_same_name(" Zoë  O’Neill\u{200b}", "ZOE\u{308} o'neill")
expect not is_same_name("Zoë Hale", "Zoe Hale") and not is_same_name("Jo Anne", "Joanne")
