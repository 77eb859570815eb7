// Compares BCP 47 language tags, such as "en", "pt-br" and "zh-hant-tw". An underscore does for a
// hyphen, since some televisions report their locale that way.
//
// Each tag has to have been through `spelling.standard`, which puts it in lower case and gives its
// language the usual code. Here "EN", "eng" and "en" would be three different languages.

const separators = ascii_set("-_")

// BCP 47 lets only these come before an extended language subtag. It names one language of the
// group, and means the same without them, so "zh-yue" and "yue" are both Cantonese.
const groups: List<Text> = ["ar", "kok", "lv", "ms", "sgn", "sw", "uz", "zh"]

// The claims use these spec functions, and never the code below them.

pub spec fn first_subtag(tag: [u8]) -> [u8] {
  tag[..tag.find_where(c => c == '-' or c == '_') else tag.size]
}

spec fn after_first_subtag(tag: [u8]) -> [u8] { tag[min(first_subtag(tag).size + 1, tag.size)..] }

spec fn has_letters(subtag: [u8], count: Int) -> Bool {
  subtag.size == count and every c in subtag { 'a' <= c <= 'z' }
}

// The script that the subtags after a language name, which is empty if they name none.
spec fn script_in(rest: [u8]) -> [u8] {
  decreases rest.size

  if has_letters(first_subtag(rest), 3) { return script_in(after_first_subtag(rest)) }
  if has_letters(first_subtag(rest), 4) { first_subtag(rest) } else { [] }
}

spec fn second_subtag(tag: [u8]) -> [u8] { first_subtag(after_first_subtag(tag)) }

// The tag from the narrowest name that it gives its language.
spec fn from_language(tag: Str) -> Str {
  first = first_subtag(tag)
  is_group = any group in groups { first == group }
  if is_group and has_letters(second_subtag(tag), 3) { tag[first.size + 1..] } else { tag }
}

// Whether the first tag's language is the second's, or is the group that the second begins with.
spec fn takes_in(wide: Str, tag: Str) -> Bool {
  language = first_subtag(from_language(wide))
  language == first_subtag(from_language(tag)) or language == first_subtag(tag)
}

// Whether two tags name different languages or scripts. A first subtag of one letter, as in
// "x-elvish", only says that the name comes next.
pub spec fn differ(a: Str, b: Str) -> Bool {
  opaque

  a_script = script_in(after_first_subtag(a))
  b_script = script_in(after_first_subtag(b))
  not (takes_in(a, b) or takes_in(b, a))
    or (first_subtag(a).size == 1 and second_subtag(a) != second_subtag(b))
    or (a_script.size > 0 and b_script.size > 0 and a_script != b_script)
}

// Whether the viewer listed some languages, and the tag is none of them.
pub spec fn is_foreign(wishes: [Text], tag: Str) -> Bool {
  wishes.size > 0 and every wish in wishes { differ(wish, tag) }
}

// Whether a subtag is a single letter, or comes after one, as in "fr-fr-u-ca-gregory".
spec fn is_in_extension(subtags: [Str], at: Int) -> Bool {
  any earlier, subtag in subtags { earlier <= at and subtag.size == 1 }
}

// The same letters can be a language, a region or part of an extension, and one isn't the other.
pub spec fn meets_in_full(tag: Str, wish: Str) -> Bool {
  opaque

  has = from_language(tag).split_in(separators)
  wants = from_language(wish).split_in(separators)
  not differ(tag, wish) and takes_in(wish, tag) and every wanted in 1..wants.size {
    any at in 1..has.size {
      has[at] == wants[wanted] and is_in_extension(has, at) == is_in_extension(wants, wanted)
    }
  }
}

// How many wishes come before the first that the tag's language meets.
pub spec fn language_place(wishes: [Text], tag: Str) -> Int {
  wishes.find_where(wish => not differ(wish, tag)) else wishes.size
}

pub spec fn dialect_place(wishes: [Text], tag: Str) -> Int {
  wishes.find_where(wish => meets_in_full(tag, wish)) else wishes.size
}

// Where the subtags after a language have their region, if they name no script.
spec fn region_in(rest: [u8]) -> [u8] {
  decreases rest.size

  if has_letters(first_subtag(rest), 3) { return region_in(after_first_subtag(rest)) }
  first_subtag(rest)
}

spec fn is_chinese_of(tag: Str, region: Str) -> Bool {
  first_subtag(tag) == "zh" and region_in(after_first_subtag(tag)) == region
}

// The tag's likely script, which is empty if it has none.
spec fn script_for(tag: Str) -> [u8] {
  opaque

  named = script_in(after_first_subtag(tag))
  if named.size > 0 { return named }
  if is_chinese_of(tag, "tw") or is_chinese_of(tag, "hk") or is_chinese_of(tag, "mo") {
    return "hant".bytes
  }

  if is_chinese_of(tag, "cn") or is_chinese_of(tag, "sg") or is_chinese_of(tag, "my") {
    return "hans".bytes
  }

  []
}

pub spec fn script_place(wish: Str, tag: Str) -> Int {
  (wanted, has) = (script_for(wish), script_for(tag))
  if wanted.size == 0 or has == wanted { 0 } else if has.size == 0 { 1 } else { 2 }
}

// Returns the first subtag, and the rest of the tag.
pub fn split_first(tag: Str) -> (Str, Str) {
  claim result.0.bytes == first_subtag(tag) and result.1.bytes == after_first_subtag(tag)

  at = tag.find_in(separators) else return (tag, "")
  (tag[..at], tag[at + 1..])
}

fn is_letters(subtag: Str, count: Size) -> Bool {
  claim result == has_letters(subtag, count)

  subtag.size == count and subtag.bytes.all(c => c is 'a'..='z')
}

// Turns "zh-yue-hk" into "yue-hk", and leaves a tag with no extended language subtag as it is.
fn without_group(tag: Str) -> Str {
  claim result == from_language(tag)

  (first, rest) = split_first(tag)
  is_extended = is_letters(split_first(rest).0, 3) and groups.any(group => first == group)
  if is_extended { rest } else { tag }
}

// Whether the tag's language is the wide one, or one of its group, as "zh-yue" is of "zh".
fn covers(wide: Str, tag: Str) -> Bool {
  claim result == takes_in(wide, tag)

  language = split_first(without_group(wide)).0
  language == split_first(tag).0 or language == split_first(without_group(tag)).0
}

// Whether someone who knows one could follow the other. The region doesn't matter, but the script
// does if both name one.
pub fn is_same(a: Str, b: Str) -> Bool {
  claim result != differ(a, b)

  if not covers(a, b) and not covers(b, a) { return false }

  (a_first, a_rest) = split_first(a)
  b_rest = split_first(b).1
  if a_first.size == 1 and split_first(a_rest).0 != split_first(b_rest).0 { return false }

  a_script = script(a_rest) else return true
  b_script = script(b_rest) else return true
  a_script == b_script
}

// Returns the script, or failing that the region. Only extended language subtags, which have three
// letters, can come between those and the language, as in "zh-cmn-hans".
fn script_or_region(rest: Str) -> Str {
  claim result.bytes == region_in(rest)
  claim script_in(rest) == if has_letters(result, 4) { result.bytes } else { [] }

  var left = rest
  loop {
    decreases left.size

    (subtag, after) = split_first(left)
    if not is_letters(subtag, 3) { return subtag }
    left = after
  }
}

// A script is a subtag of four letters.
fn script(rest: Str) -> Str? {
  claim (result else "").bytes == script_in(rest) and result != ""

  subtag = script_or_region(rest)
  if is_letters(subtag, 4) { subtag } else { none }
}

// This may be a guess, so it's only for ranking, and `is_same` doesn't use it.
fn likely_script(tag: Str) -> Str? {
  claim (result else "").bytes == script_for(tag) and result != ""

  (first, rest) = split_first(tag)
  if script(rest) is some(named) { return named }
  if first != "zh" { return none }

  region = script_or_region(rest)
  if region is "tw" | "hk" | "mo" { return "hant" }
  if region is "cn" | "sg" | "my" { return "hans" }
  none
}

// Returns 0 if the tag has the wish's likely script, 1 if it has none, and 2 if it has another. All
// tags tie for a wish that has none.
pub fn script_rank(wish: Str, tag: Str) -> u8 {
  claim result == script_place(wish, tag)

  wanted = likely_script(wish) else return 0
  has = likely_script(tag) else return 1
  if has == wanted { 0 } else { 2 }
}

// Whether a tag has all that the wish asks for, as "en-gb" has for "en" but not for "en-us".
pub fn is_dialect_of(tag: Str, wish: Str) -> Bool {
  claim result == meets_in_full(tag, wish)

  if not is_same(tag, wish) or not covers(wish, tag) { return false }

  // The language is left out, or the "pt" of "pt-br" would do for the region of "pt-pt".
  has = without_group(tag).split_in(separators)
  wants = without_group(wish).split_in(separators)
  (has_end, wants_end) = (extensions_start(has), extensions_start(wants))
  has_all(has[1..has_end], wants[1..wants_end]) and has_all(has[has_end..], wants[wants_end..])
}

// Extensions begin at a subtag of one letter, and take up the rest of the tag.
fn extensions_start(subtags: [Str]) -> Size {
  require subtags.size > 0
  claim 1 <= result <= subtags.size
  claim every at in 1..subtags.size { is_in_extension(subtags, at) == (at >= result) }

  max(1, subtags.find_where(subtag => subtag.size == 1) else subtags.size)
}

fn has_all(subtags: [Str], wanted: [Str]) -> Bool {
  wanted.all(each => subtags.any(subtag => subtag == each))
}

// An empty list of wishes accepts any language.
pub fn accepts(wishes: [Text], tag: Str) -> Bool {
  claim result != is_foreign(wishes, tag)

  wishes.is_empty() or wishes.any(wish => is_same(wish, tag))
}

// Returns the position of the first wish for the tag's language, or the list's size if it has none.
pub fn language_rank(wishes: [Text], tag: Str) -> Size {
  claim result == language_place(wishes, tag)

  wishes.find_where(wish => is_same(wish, tag)) else wishes.size
}

// The same, for the first wish that the tag meets in full.
pub fn dialect_rank(wishes: [Text], tag: Str) -> Size {
  claim result == dialect_place(wishes, tag)

  wishes.find_where(wish => is_dialect_of(tag, wish)) else wishes.size
}
