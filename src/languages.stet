// Compares BCP 47 language tags, such as "en", "pt-BR" and "zh-Hant-TW". Case doesn't matter, and
// an underscore does for a hyphen, since some televisions report their locale that way.

const separators = ascii_set("-_")

// Returns the first subtag, and the rest of the tag.
fn split_first(tag: Str) -> (Str, Str) {
  at = tag.find_in(separators) else return (tag, "")
  (tag[..at], tag[at + 1..])
}

// Whether someone who knows one could follow the other. The region doesn't matter, but the script
// does if both name one.
pub fn is_same(a: Str, b: Str) -> Bool {
  (a_language, a_rest) = split_first(a)
  (b_language, b_rest) = split_first(b)
  if not a_language.equals_no_case_ascii(b_language) { return false }

  a_script = script(a_rest) else return true
  b_script = script(b_rest) else return true
  a_script.equals_no_case_ascii(b_script)
}

// A script is a subtag of four letters. Only extended language subtags, which have three, can come
// between it and the language, as in "zh-cmn-Hans".
fn script(rest: Str) -> Str? {
  var left = rest
  loop {
    (subtag, after) = split_first(left)
    if not subtag.bytes.all(c => c.is_letter()) { return none }
    if subtag.size != 3 {
      return if subtag.size == 4 { subtag } else { none }
    }

    left = after
  }
}

// Whether a tag has all that the wish asks for, as "en-GB" has for "en" but not for "en-US".
pub fn is_dialect_of(tag: Str, wish: Str) -> Bool {
  is_same(tag, wish) and wish.split_in(separators).all(wanted => {
    tag.split_in(separators).any(subtag => subtag.equals_no_case_ascii(wanted))
  })
}

// An empty list of wishes accepts any language.
pub fn accepts(wishes: [Text], tag: Str) -> Bool {
  wishes.is_empty() or wishes.any(wish => is_same(wish, tag))
}

// Returns the position of the first wish for the tag's language, or the list's size if it has none.
pub fn language_rank(wishes: [Text], tag: Str) -> Size {
  wishes.find_where(wish => is_same(wish, tag)) else wishes.size
}

// The same, for the first wish that the tag meets in full.
pub fn dialect_rank(wishes: [Text], tag: Str) -> Size {
  wishes.find_where(wish => is_dialect_of(tag, wish)) else wishes.size
}
