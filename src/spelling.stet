// Cleans up tags and wishes as a server sends them, so that languages.stet can compare them.

import ./codes
import ./languages { first_subtag, split_first }

const wish_ends = ascii_set(".;")

// The claims use these spec functions, and never the code below them.

// The tag in lower case, beginning with the code that its first subtag counts as.
pub spec fn standard_form(tag: [u8]) -> [u8] {
  opaque

  first = first_subtag(tag.lower_ascii())
  entry = codes.usual.entry_list().first_where(each => each.key.bytes == first)
    else return tag.lower_ascii()
  entry.value.bytes + tag.lower_ascii()[first.size..]
}

spec fn tag_in(wish: Str) -> Str {
  opaque

  wish[..wish.bytes.find_where(c => c == '.' or c == ';') else wish.size].trim_chars(" ")
}

// Whether the tags are the standard forms of those wishes that name a language, in their order.
pub spec fn are_standard_for(tags: [Text], wishes: [Text]) -> Bool {
  named = wishes.filter(wish => tag_in(wish) != "" and tag_in(wish) != "*")
  tags.size == named.size
    and every at, tag in tags { tag.bytes == standard_form(tag_in(named[at])) }
}

// Turns "GER-AT" into "de-at", so that all of a language's codes give the same tag.
pub fn standard(tag: Str) -> Text {
  claim result.bytes == standard_form(tag)

  lower = tag.lower_ascii()
  code = split_first(lower).0
  usual = codes.usual.get(code) else return lower
  usual + lower[code.size..]
}

// A wish may have been copied from a locale, as "en.UTF-8" is, or from a request, as " en;q=0.9"
// is.
fn trimmed(wish: Str) -> Str {
  claim result == tag_in(wish)

  wish[..wish.find_in(wish_ends) else wish.size].trim_chars(" ")
}

// A wish that names no language is dropped, so a list of only those accepts any.
pub fn standard_wishes(wishes: [Text]) -> List<Text> {
  claim are_standard_for(result, wishes)

  wishes.filter(wish => trimmed(wish) is not "" | "*").map(wish => standard(trimmed(wish)))
}
