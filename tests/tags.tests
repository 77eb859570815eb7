// Builds language tags from their parts, and expects the library to compare them part by part.
// Nothing here reads a tag, so it can't share a mistake in doing that.

import random { Rng }
import /src/languages
import ./drawing { pick }

// A part that the tag leaves out is empty.
data Parts { language: Text, script: Text, region: Text, variant: Text, extension: Text }

// The same letters turn up in different parts: "ca" is Catalan, Canada and the key for a calendar.
fn draw_parts(edit rng: Rng) -> Parts {
  Parts {
    language: pick(edit rng, ["fr", "ca"]),
    script: pick(edit rng, ["", "", "Latn", "Brai"]),
    region: pick(edit rng, ["", "FR", "CA", "419"]),
    variant: pick(edit rng, ["", "", "1996"]),
    extension: pick(edit rng, ["", "", "", "u-ca-gregory", "x-fr-brai", "t-es-419"]),
  }
}

fn Parts.spell(self, edit rng: Rng) -> Text {
  tag = [@language, @script, @region, @variant, @extension]
    .filter(part => not part.is_empty())
    .join(pick(edit rng, ["-", "_"]))
  pick(edit rng, [tag, tag.lower_ascii(), tag.upper_ascii()])
}

fn agree(a: Str, b: Str) -> Bool { a.is_empty() or b.is_empty() or a == b }

fn meets(part: Str, wanted: Str) -> Bool { wanted.is_empty() or part == wanted }

test "each part of a tag is compared only with the same part of a wish" (seed: u64) {
  var rng = random.new(seed)
  for _ in 0..200 {
    (has, wants) = (draw_parts(edit rng), draw_parts(edit rng))
    is_same = has.language == wants.language and agree(has.script, wants.script)
    is_dialect = is_same
      and meets(has.script, wants.script)
      and meets(has.region, wants.region)
      and meets(has.variant, wants.variant)
      and meets(has.extension, wants.extension)

    (tag, wish) = (has.spell(edit rng), wants.spell(edit rng))
    expect (tag, wish, languages.is_same(tag, wish), languages.is_dialect_of(tag, wish))
      == (tag, wish, is_same, is_dialect)
  }
}
