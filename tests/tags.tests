// Builds language tags from their parts, and expects the library to compare them part by part.
// Nothing here reads a tag, so it can't share a mistake in doing that.

import random { Rng }
import /src/languages
import /src/spelling
import ./drawing { pick }

// A part that the tag leaves out is empty. It has a language, or a group of them, or both.
data Parts {
  group: Text,
  language: Text,
  script: Text = "",
  region: Text = "",
  variant: Text = "",
  extension: Text = "",
}

// Each list has groups and languages that could be mistaken for each other.
const lookalikes: List<List<(Text, Text)>> = [
  [("", "fr"), ("", "ca")],
  [("zh", ""), ("zh", "yue"), ("zh", "cmn"), ("", "yue"), ("", "cmn")],
  [("sgn", ""), ("sgn", "ase"), ("sgn", "bfi"), ("", "bfi")],
  [("ar", ""), ("ar", "arz"), ("ar", "ary"), ("zh", "")],
  [("", "x-elvish"), ("", "x-fr"), ("", "fr"), ("", "i-navajo"), ("", "i-klingon")],
]

// The same letters turn up in different parts: "ca" is Catalan, Canada and the key for a calendar.
fn draw_parts(edit rng: Rng, names: [(Text, Text)]) -> Parts {
  (group, language) = pick(edit rng, names)

  // A private or an irregular tag is only a name. BCP 47 gives it no script or region.
  if language.has('-') { return Parts { group, language } }

  Parts {
    group,
    language,
    script: pick(edit rng, ["", "", "Latn", "Brai"]),
    region: pick(edit rng, ["", "FR", "CA", "419"]),
    variant: pick(edit rng, ["", "", "1996"]),
    extension: pick(edit rng, ["", "", "", "u-ca-gregory", "x-fr-brai", "t-es-419"]),
  }
}

fn Parts.spell(self, edit rng: Rng) -> Text {
  tag = [@group, @language, @script, @region, @variant, @extension]
    .filter(part => not part.is_empty())
    .join(pick(edit rng, ["-", "_"]))
  pick(edit rng, [tag, tag.lower_ascii(), tag.upper_ascii()])
}

fn agree(a: Str, b: Str) -> Bool { a.is_empty() or b.is_empty() or a == b }

fn meets(part: Str, wanted: Str) -> Bool { wanted.is_empty() or part == wanted }

fn Parts.is_same(self, other: Parts) -> Bool {
  agree(@script, other.script)
    and if @language.is_empty() or other.language.is_empty() {
      @group == other.group
    } else {
      @language == other.language
    }
}

fn Parts.is_dialect_of(self, wish: Parts) -> Bool {
  @is_same(wish)
    and meets(@language, wish.language)
    and meets(@script, wish.script)
    and meets(@region, wish.region)
    and meets(@variant, wish.variant)
    and meets(@extension, wish.extension)
}

test "each part of a tag is compared only with the same part of a wish" (seed: u64) {
  var rng = random.new(seed)
  for names in lookalikes {
    for _ in 0..200 {
      (has, wants) = (draw_parts(edit rng, names), draw_parts(edit rng, names))
      (tag, wish) = (has.spell(edit rng), wants.spell(edit rng))
      (a, b) = (spelling.standard(tag), spelling.standard(wish))
      expect (tag, wish, languages.is_same(a, b), languages.is_dialect_of(a, b))
        == (tag, wish, has.is_same(wants), has.is_dialect_of(wants))
    }
  }
}
