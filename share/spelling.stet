// Says when two names, or two plot references, are the same.
import unicode

// These have what people type in place of each mark too, such as an acute accent or a prime.
const apostrophes =
  "'‘’‚‛‹›`\u{b4}\u{2b9}\u{2bb}\u{2bc}\u{2bd}\u{2be}\u{2bf}\u{55a}\u{5f3}\u{2032}\u{ff07}"

const quotation_marks = "\"“”„\u{201f}«»\u{2ba}\u{2ee}\u{5f4}\u{2033}\u{2e42}\u{ff02}"
  + "\u{300c}\u{300d}\u{300e}\u{300f}\u{301d}\u{301e}\u{301f}"
  + "\u{fe41}\u{fe42}\u{fe43}\u{fe44}\u{ff62}\u{ff63}"

const dash_ranges: List<Int> =
  unicode.property_ranges("Dash") else panic("Unicode has that property")

// Two texts have the same key if they differ only in capitals, spaces, invisible characters, or the
// shape of an apostrophe, a quotation mark or a dash. The letters i, I, ı and İ count as one.
pub fn name_key(name: Str) -> Text {
  var plain = ""
  for c in name.chars {
    if not is_invisible(c) { plain.push_char(plain_shape(c)) }
  }

  // İ folds to an i with a second dot.
  unicode.name_key(plain).replace("i\u{307}", "i")
}

pub fn is_same_name(first: Str, second: Str) -> Bool { name_key(first) == name_key(second) }

fn is_invisible(c: Char) -> Bool {
  c.is_space() or c is '\u{0}'..='\u{1f}' | '\u{7f}'..='\u{9f}' or unicode.is_default_ignorable(c)
}

fn plain_shape(c: Char) -> Char {
  if c is 'a'..='z' | 'A'..='Z' | '0'..='9' { return c }
  if c == 'ı' { return 'i' }
  if apostrophes.contains("{c}") { return '\'' }
  if quotation_marks.contains("{c}") { return '"' }
  if dash_ranges.chunks(2).any(range => range[0] <= Int(c) <= range[1]) { '-' } else { c }
}

expect is_same_name(" Zoë  O’Neill\u{200b}", "ZOE\u{308} o'neill")
expect not is_same_name("Zoë Hale", "Zoe Hale") and is_same_name("Jo Anne", "Joanne")
